import random
import ./bad_lines { problems }
import ./times { Time }

const window = "2027-01-07T06:00Z 2027-01-07T18:00Z"
const no_body = "expected a reference, an airfield, a start, an end and a body"
const nothing_to_continue = "an indented line has no notice to continue"
const like_a_notice = "an indented line looks like a new notice"

test "a notice's fields are read, whatever their case and spacing" {
  [notice] = parse(
    "\u{feff}\r\n\u{a0}a101/27\txald  2027-01-07t06:00z perm  Crane  erected \r\n\n"
  ).notices else panic("expected one notice")
  expect notice.reference == "A101/27" and notice.airfield == "XALD"
  expect "{notice.window.start}" == "2027-01-07T06:00Z" and notice.window.end is none
  expect notice.body == "Crane  erected"
}

expect parse("").notices.is_empty()
expect problems(parse, "A1 XALD 2027-01-07T06:00Z 2027-01-07T06:00Z one minute").is_empty()

test "a line of any kind of space is blank, but the notices have no comments" {
  expect parse(" \t\n\u{a0}\u{2003}\r\n").notices.is_empty()
  expect problems(parse, "#A1 XALD {window} RWY CLSD")
    == ["1: \"#A1\" isn't a reference such as A101"]
  expect problems(parse, "A1 XALD {window} \u{a0}")
    == ["1: expected a reference, an airfield, a start, an end and a body"]
}

test "only LF ends a line, and any other break in a body is refused" {
  body = "one{each("\u{b}", "\u{c}", "\u{85}", "\u{2028}")}two"
  [problem] = problems(parse, "A1 XALD {window} {body}") else panic("expected one bad line")
  expect problem.starts_with("1: lines must end with LF or CR LF, not ")
}

// Any minute of the first 28 days of any month, from the year 0 to 9999.
fn draw_time(edit rng: random.Rng) -> Text {
  year = [2026, 2027, rng.below(10_000)][rng.below(3)]
  date = "{year.zero_pad(4)}-{(1 + rng.below(12)).zero_pad(2)}-{(1 + rng.below(28)).zero_pad(2)}"
  "{date}T{rng.below(24).zero_pad(2)}:{rng.below(60).zero_pad(2)}Z"
}

// Times in this format are in the same order as their texts.
test "a window is printed as it was written, and covers the times between its ends" (seed: u32) {
  var rng = random.new(seed)
  [start, end] = [draw_time(edit rng), draw_time(edit rng)].sorted() else panic("there are two")
  [notice] = parse("A1 XALD {start} {end} ice").notices else panic("expected one notice")
  expect "{notice.window.start}" == start and notice.window.end.map(time => "{time}") == end
  for text in [start, end, draw_time(edit rng)] {
    minute = Time.read(text) else panic("expected a time")
    expect notice.window.covers(minute) == (start <= text and text <= end)
  }
}

test "every bad line is reported" {
  file = """
    A1 XALD {window} fine
    A2 XALD {window}

    101 XALD {window} no letter
    A3 X-LD {window} odd airfield
    A4 XALD PERM PERM no start
    A5 XALD 2027-01-07T06:00Z soon no end
    A6 XALD 2027-01-07T06:00Z 2027-01-07T05:59Z backward
    a1 XBRK {window} used twice
    A7 XALD {window} one\rA8 XALD {window} two
    """
  expect problems(parse, file) == [
    "2: expected a reference, an airfield, a start, an end and a body",
    "4: \"101\" isn't a reference such as A101",
    "5: \"X-LD\" isn't an airfield such as XALD",
    "6: \"PERM\" isn't a time such as 2027-01-07T06:00Z",
    "7: \"soon\" isn't a time such as 2027-01-07T06:00Z",
    "8: the window ends before it starts",
    "9: A1 is already used on line 1",
    "10: lines must end with LF or CR LF, not a bare CR",
  ]
  expect problems(parse, ['\n', 0xff]) == ["2: the line isn't UTF-8"]
}

fn bodies(file: Str) -> List<Text> { parse(file).notices.map(notice => notice.body) }

test "a body's lines are trimmed, and joined with one space" {
  indent = each(" ", "\t", " \t\u{a0}")
  end = each("\n", "\r\n", " \t\u{a0}\n")
  file = "A1 X {window} one{end}{indent}two  2{end}{indent}#three{end}A2 X {window} four{end}"
  expect bodies(file) == ["one two  2 #three", "four"]
}

test "only a space or a tab makes a continuation" {
  start = "A1 X {window} one\n{each("\u{a0}", "\u{2003}", "\u{c}", "\r")} "
  expect bodies("{start}A2 X {window} two") == ["one", "two"]
  expect problems(parse, "{start}two") == ["2: {no_body}"]
}

test "a continuation at the top of the file or after a blank line is bad" {
  expect problems(parse, "{each("", "\u{feff}")} RWY CLSD") == ["1: {nothing_to_continue}"]

  blank = each("", "\r", " \t", "\u{a0}", "\u{c}")
  expect problems(parse, "A1 X {window} one\n two\n{blank}\n three\n four")
    == ["4: {nothing_to_continue}"]
}

test "an indented line that begins like a notice is reported as that, whatever is above it" {
  line = " B1 X {window} one\n"
  expect problems(parse, "{each("", "\u{feff}")}{line}") == ["1: {like_a_notice}"]
  expect problems(parse, "A1 X {window} one\n\n{line}") == ["3: {like_a_notice}"]
  expect problems(parse, "RWY\n{line}{line} two\n")
    == ["1: {no_body}", "2: {like_a_notice}", "3: {like_a_notice}"]
}

test "the README's limits of the rule for an indented notice" {
  start = "A1 X {window} one\n "
  expect problems(parse, "{start}RWY09 CLSD 2027-01-08 only") == ["2: {like_a_notice}"]

  line = each(
    "RWY09 CLSD 0600-1800",
    "RWY09 CLSD from 2027-01-08",
    "B1 XBRK 27-01-07T06:00Z PERM RWY CLSD",
    "B1 XBRK 2027/01/07T06:00Z PERM RWY CLSD",
    "B1 2027-01-07T6:00Z PERM RWY CLSD",
    "101 XBRK 2027-01-07T6:00Z PERM RWY CLSD",
  )
  expect bodies("{start}{line}") == ["one {line}"]
}

test "a body has to begin on its notice's first line" {
  expect problems(parse, "A1 X {window}{each("", " ")}\n  RWY CLSD") == ["1: {no_body}"]
  expect problems(parse, "A1 X\n  {window} RWY CLSD") == ["1: {no_body}"]
}

test "a continuation is reported only for a fault of its own, by the file's line numbers" {
  file = concat([
    "RWY\n CLSD\n",
    "A1 X {window} one\n two\n three\rfour\n five\n",
    "A1 X {window} six\n seven\n\n",
    [0xff],
    "\n eight\n ",
    [0xff],
    "\n nine\n",
  ])
  expect problems(parse, file) == [
    "1: {no_body}",
    "5: lines must end with LF or CR LF, not a bare CR",
    "7: A1 is already used on line 3",
    "10: the line isn't UTF-8",
    "12: the line isn't UTF-8",
  ]
}

test "a damaged line is read or reported, and never skipped" (position: u16, byte: u8) {
  var file = copy "A1 XALD {window} one\nA2 XBRK 2027-01-07T06:00Z PERM two".bytes
  file[Int(position) % file.size] = byte
  if problems(parse, file).is_empty() {
    expect parse(file).notices.size == file.split('\n').filter(line => not line.is_empty()).size
  }
}
