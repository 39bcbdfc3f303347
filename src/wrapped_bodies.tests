// These tests run the real main on bodies that go on over several lines, on a simulated machine.
import server/scenarios { CommandResult, run_command, write_file }
import ./command/harness { expect_bad_line, expect_list, shown, window, with_tool }

const like_a_notice = "an indented line looks like a new notice"

test "a wrapped body is classified whole, and printed on one line" with scenarios {
  day = """
    A101 XALD {window} Fuel from the
     north apron  only,
    \tcall ahead
    A103 XALD {window} Resurfacing, RWY 09/27
        CLSD to all traffic
    B1 XBRK {window} crane erected

    """
  stdout = """
    XALD
      CLOSURE   A103  {shown}  Resurfacing, RWY 09/27 CLSD to all traffic
      ADVISORY  A101  {shown}  Fuel from the north apron  only, call ahead

    XBRK
      HAZARD    B1  {shown}  crane erected

    """
  expect_list(day, CommandResult { stdout })
}

test "a phrase may run over a break" with scenarios {
  day = "A1 XALD {window} TWY B no longer  \r\n  closed\r\n   \r\n"
    + "A2 XALD {window} Apron work\r\n\tin\t\r\n  progress\r\n"
  stdout = """
    XALD
      HAZARD    A2  {shown}  Apron work in progress
      ADVISORY  A1  {shown}  TWY B no longer closed

    """
  expect_list(day, CommandResult { stdout })
}

test "a cancellation and its list may run over a break" with scenarios {
  day = """
    A1 XALD {window} RWY 09 CLSD
    A2 XALD {window} TWY B closed
    A3 XALD {window} crane erected
    A4 XALD {window} TWY C closed
    A5 XALD {window} Cancels
      A1, A2
      and A3.
    A6 XALD {window} Works complete,
      A4
      cancelled

    """
  stdout = """
    XALD
      ADVISORY  A5  {shown}  Cancels A1, A2 and A3.
      ADVISORY  A6  {shown}  Works complete, A4 cancelled

    """
  expect_list(day, CommandResult { stdout })
}

test "a briefing joins bodies, but not indented phrases or stops" with scenarios {
  stops = """
    XY101 XALD departure 2027-01-07T09:00Z 2027-01-07T10:00Z
      XY101 XBRK destination 2027-01-07T11:00Z 2027-01-07T12:00Z

    """
  day = """
    B1 XBRK {window} RWY 09
      CLSD
    B2 XBRK 2027-01-07T18:00Z PERM Works complete,
      cancels B1
    A1 XALD {window} 300 ft
      crane erected

    """
  stdout = """
    Flight XY101: HAZARD
    XALD departure, 2027-01-07T09:00Z to 2027-01-07T10:00Z
      HAZARD    A1  {shown}  300 ft crane erected
    XBRK destination, 2027-01-07T11:00Z to 2027-01-07T12:00Z
      No active notices.
      Removed B1: RWY 09 CLSD
        by B2, valid from 2027-01-07T18:00Z: Works complete, cancels B1

    """
  top = each("", " ", "\n\t")
  with_tool(() => {
    write_file("phrases", "{top}closure: clsd\n  hazard: crane\n\tcancel: cancels\n")
    write_file("flights", top + stops)
    expect run_command("-p phrases --flights flights", input: day) == CommandResult { stdout }
  })
}

test "nothing is listed if a continuation is at the top of the file" with scenarios {
  day = "  CLSD to all traffic\nA1 XALD {window} crane erected\n"
  expect_bad_line(day, 1, "an indented line has no notice to continue")
}

test "nothing is listed if a continuation follows a blank line" with scenarios {
  day = "A1 XALD {window} Resurfacing,\n  RWY 09/27\n\n  CLSD to all traffic\n"
  expect_bad_line(day, 4, "an indented line has no notice to continue")
}

test "nothing is listed if a body begins on its notice's second line" with scenarios {
  day = "A1 XALD {window} 300 ft\n  crane\n  erected\nA2 XALD {window}\n  RWY 09 CLSD\n"
  expect_bad_line(day, 4, "expected a reference, an airfield, a start, an end and a body")
}

test "a last continuation with no line break is reported, and listed as read" with scenarios {
  expect_list("A1 XALD {window} Resurfacing,\n  RWY 09/27 CL", CommandResult {
    exit_code: 1,
    stdout: "XALD\n  ADVISORY  A1  {shown}  Resurfacing, RWY 09/27 CL\n",
    stderr: "notices: A1 may be cut off, since no line break ends it\n",
  })
}

test "a notice that's indented by mistake is refused, even if it's mistyped too" with scenarios {
  rest = each("2027-01-07T06:00Z PERM", "2027-01-07T6:00Z PERM", "2027-01-07T09:00Z\n  PERM")
  expect_bad_line("A1 XALD {window} Fuel only\n B1 XBRK {rest} RWY 09 CLSD\n", 2, like_a_notice)
}

test "an indented notice can't leave a briefing along with the one above it" with scenarios {
  day = """
    A1 XALD {window} Fuel from the
      north apron only
    \tb1 xbrk 2027-1-07T6:00Z PERM RWY 09 CLSD
    A2 XALD {window} Cancels A1

    """
  with_tool(() => {
    write_file("flights", "XY101 XBRK destination 2027-01-07T11:00Z 2027-01-07T12:00Z\n")
    expect run_command("-p phrases --flights flights", input: day) == CommandResult {
      exit_code: 2,
      stderr: "notices: standard input, line 3: {like_a_notice}\n",
    }
  })
}

test "an indented notice that doesn't begin like one is reported for its window" with scenarios {
  start = each("101 XBRK", "B1", "B1 XBRK\n ")
  day = "A1 XALD {window} Fuel only\n {start} 2027-01-07T09:00Z{each(" ", "\n  ")}PERM RWY CLSD\n"
  body = "Fuel only {start.trim()} 2027-01-07T09:00Z PERM RWY CLSD"
  expect_list(day, CommandResult {
    exit_code: 1,
    stdout: "XALD\n  CLOSURE   A1  {shown}  {body}\n",
    stderr: "notices: A1 may have another notice inside its body\n",
  })
}

// This goes by the damage that was done, and not by the rule that finds it.
test "a wrapped body that's cut anywhere but before a line's text never passes for whole"
    with scenarios {
  day = "A1 XALD {window} RWY\r\n  09 fermé \n\tCLSD\n"
  with_tool(() => {
    for size in 1..=day.size {
      kept = day.bytes[..size]
      outcome = run_command("-p phrases", input: kept)
      is_told = match outcome.exit_code {
        1 => outcome.stderr.contains("A1 may be cut off")
        2 => outcome.stdout.is_empty()
        else => false
      }

      expect (size, is_told) == (size, not kept.trim_end_chars(ascii_set(" \t")).ends_with("\n"))
    }
  })
}

const readme: [u8] = embed "../README.md"

fn as_example(text: Str) -> Text { text.lines().map(line => "    {line}\n").join("") }

test "the README's wrapped notice is listed as shown" with scenarios {
  day = "A103 XALD 2027-01-07T09:00Z 2027-01-07T12:00Z Resurfacing, RWY 09/27\n    CLSD to all traffic\n"
  with_tool(() => {
    outcome = run_command("-p phrases", input: day)
    expect outcome.exit_code == 0 and readme.contains(as_example(day))
    expect readme.contains("listed on one line:\n\n{as_example(outcome.stdout)}\n")
  })
}
