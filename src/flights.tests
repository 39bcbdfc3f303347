import ./bad_lines { problems }

const span = "2027-01-07T12:00Z 2027-01-07T13:00Z"
const wrong_count = "expected a flight, an airfield, a role, a start and an end"

test "a stop's fields are read, whatever their case and spacing" {
  role = each(Role.all)
  line = " xy101\txbrk  {role.name.upper_ascii()}\u{a0}2027-01-07t12:00z 2027-01-07T13:00Z "
  [stop] = parse("\u{feff}\r\n{line}{each("", "\n", "\r\n\n")}") else panic("expected one stop")
  expect stop.flight == "XY101" and stop.airfield == "XBRK" and stop.role == role
  expect "{stop.start} {stop.end}" == span
}

expect parse(each("", "\n", " \t\r\n")).is_empty()
expect problems(parse, "101 9 departure 2027-01-07T12:00Z 2027-01-07T12:00Z").is_empty()
expect parse("XY1 XALD departure {span}\n".repeat(2)).size == 2

test "every bad line is reported" {
  file = """
    XY1 XALD departure {span}
    XY1 XALD {span}
    XY1 XALD departure {span} # late

    #XY1 XALD departure {span}
    XÝ1 XALD departure {span}
    XY1 X-LD departure {span}
    XY1 XALD arrival {span}
    XY1 XALD departure noon 2027-01-07T13:00Z
    XY1 XALD departure 2027-01-07T12:00Z PERM
    XY1 XALD departure 2027-01-07T12:00Z 2027-01-07T11:59Z
    XY1 XALD departure\r{span}
    """
  expect problems(parse, file) == [
    "2: {wrong_count}",
    "3: {wrong_count}",
    "5: \"#XY1\" isn't a flight such as XY101",
    "6: \"XÝ1\" isn't a flight such as XY101",
    "7: \"X-LD\" isn't an airfield such as XALD",
    "8: \"arrival\" isn't departure, destination or alternate",
    "9: \"noon\" isn't a time such as 2027-01-07T06:00Z",
    "10: \"PERM\" isn't a time such as 2027-01-07T06:00Z",
    "11: the stop ends before it starts",
    "12: lines must end with LF or CR LF, not a bare CR",
  ]
  expect problems(parse, ['\n', 0xff]) == ["2: the line isn't UTF-8"]
}

test "a line that's cut short, or runs into the next, is refused" {
  line = "XY101 XBRK destination {span}"
  for size in 1..line.size {
    expect (size, problems(parse, line[..size]).size) == (size, 1)
  }

  expect problems(parse, "{line}{each("", " ")}{line}") == ["1: {wrong_count}"]
}
