// Bodies that go on over several lines.
import server/scenarios { CommandResult, run_command, write_file }
import ./harness { expect_bad_line, expect_list, shown, window, with_tool }

test "a wrapped body is classified whole, and printed on one line" with scenarios {
  day = """
    A101 XALD {window} Fuel from the
     north apron  only,
    \tcall ahead
    A103 XALD {window} Resurfacing, RWY 09/27
        CLSD to all traffic
    B1 XBRK {window} crane erected

    """
  stdout = """
    XALD
      CLOSURE   A103  {shown}  Resurfacing, RWY 09/27 CLSD to all traffic
      ADVISORY  A101  {shown}  Fuel from the north apron  only, call ahead

    XBRK
      HAZARD    B1  {shown}  crane erected

    """
  expect_list(day, CommandResult { stdout })
}

test "a phrase may run over a break" with scenarios {
  day = "A1 XALD {window} TWY B no longer  \r\n  closed\r\n   \r\n"
    + "A2 XALD {window} Apron work\r\n\tin\t\r\n  progress\r\n"
  stdout = """
    XALD
      HAZARD    A2  {shown}  Apron work in progress
      ADVISORY  A1  {shown}  TWY B no longer closed

    """
  expect_list(day, CommandResult { stdout })
}

test "a cancellation and its list may run over a break" with scenarios {
  day = """
    A1 XALD {window} RWY 09 CLSD
    A2 XALD {window} TWY B closed
    A3 XALD {window} crane erected
    A4 XALD {window} TWY C closed
    A5 XALD {window} Cancels
      A1, A2
      and A3.
    A6 XALD {window} Works complete,
      A4
      cancelled

    """
  stdout = """
    XALD
      ADVISORY  A5  {shown}  Cancels A1, A2 and A3.
      ADVISORY  A6  {shown}  Works complete, A4 cancelled

    """
  expect_list(day, CommandResult { stdout })
}

test "a briefing joins bodies, but not indented phrases or stops" with scenarios {
  stops = """
    XY101 XALD departure 2027-01-07T09:00Z 2027-01-07T10:00Z
      XY101 XBRK destination 2027-01-07T11:00Z 2027-01-07T12:00Z

    """
  day = """
    B1 XBRK {window} RWY 09
      CLSD
    B2 XBRK 2027-01-07T18:00Z PERM Works complete,
      cancels B1
    A1 XALD {window} 300 ft
      crane erected

    """
  stdout = """
    Flight XY101: HAZARD
    XALD departure, 2027-01-07T09:00Z to 2027-01-07T10:00Z
      HAZARD    A1  {shown}  300 ft crane erected
    XBRK destination, 2027-01-07T11:00Z to 2027-01-07T12:00Z
      No active notices.
      Removed B1: RWY 09 CLSD
        by B2, valid from 2027-01-07T18:00Z: Works complete, cancels B1

    """
  top = each("", " ", "\n\t")
  with_tool(() => {
    write_file("phrases", "{top}closure: clsd\n  hazard: crane\n\tcancel: cancels\n")
    write_file("flights", top + stops)
    expect run_command("-p phrases --flights flights", input: day) == CommandResult { stdout }
  })
}

test "nothing is listed if a continuation is at the top of the file" with scenarios {
  day = "  CLSD to all traffic\nA1 XALD {window} crane erected\n"
  expect_bad_line(day, 1, "an indented line has no notice to continue")
}

test "nothing is listed if a continuation follows a blank line" with scenarios {
  day = "A1 XALD {window} Resurfacing,\n  RWY 09/27\n\n  CLSD to all traffic\n"
  expect_bad_line(day, 4, "an indented line has no notice to continue")
}

test "nothing is listed if a body begins on its notice's second line" with scenarios {
  day = "A1 XALD {window} 300 ft\n  crane\n  erected\nA2 XALD {window}\n  RWY 09 CLSD\n"
  expect_bad_line(day, 4, "expected a reference, an airfield, a start, an end and a body")
}
