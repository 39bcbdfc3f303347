// Files that are empty, zeroed or cut off, or whose notices have run together.
import server/scenarios { CommandResult, run_command, write_file }
import ./harness {
  classify, day_of, expect_bad_line, expect_briefing, expect_list, one_closure, one_stop, shown,
  window, with_tool,
}

const holds_nul = "the line holds a NUL, so the file may be damaged"
const like_a_notice = "an indented line looks like a new notice"

test "an empty day says so, and is reported" with scenarios {
  stderr = "notices: no notices were read\n"
  with_tool(() => {
    expect classify(each("", "\n", " ", "\u{feff}"))
      == CommandResult { exit_code: 1, stdout: "No active notices.\n", stderr }
  })
}

test "a briefing of an empty day is reported" with scenarios {
  stdout = """
    Flight XY101: no active notices
    XALD departure, 2027-01-07T09:00Z to 2027-01-07T10:00Z
      No notice names this airfield.

    """
  stderr = "notices: no notices were read\n"
  expect_briefing(one_stop, "\n", CommandResult { exit_code: 1, stdout, stderr })
}

test "a phrase list with no phrase is reported" with scenarios {
  with_tool(() => {
    write_file("phrases", each("", "\u{feff} \r\n", "# closure: clsd\n\n"))
    expect classify(day_of(["RWY 09 CLSD"])) == CommandResult {
      exit_code: 1,
      stdout: "XALD\n  ADVISORY  A1  {shown}  RWY 09 CLSD\n",
      stderr: "notices: no phrases were read\n",
    }
  })
}

test "warnings of empty files come before all others" with scenarios {
  with_tool(() => {
    write_file("phrases", "")
    expect classify("").stderr == "notices: no phrases were read\nnotices: no notices were read\n"
    expect classify("A1 XALD {window} or {window}").stderr.lines() == [
      "notices: no phrases were read",
      "notices: A1 may have another notice inside its body",
      "notices: A1 may be cut off, since no line break ends it",
    ]
  })
}

test "a block of zeros can't swallow the notices under it" with scenarios {
  zeros = "\u{0}".repeat(40)
  day = day_of(["crane erected", "Fuel on{zeros}09 CLSD", "TWY B closed"])
  with_tool(() => {
    expect classify(day)
      == CommandResult { exit_code: 2, stderr: "notices: standard input, line 2: {holds_nul}\n" }
  })
}

test "a NUL is refused even in a continuation or a comment" with scenarios {
  with_tool(() => {
    expect classify("A1 XALD {window} RWY\n  09\u{0}\n")
      == CommandResult { exit_code: 2, stderr: "notices: standard input, line 2: {holds_nul}\n" }

    write_file("phrases", "hazard: crane\n# Clos\u{0}\u{0}\u{0}: clsd\n")
    expect classify(day_of(["RWY CLSD"]))
      == CommandResult { exit_code: 2, stderr: "notices: phrases, line 2: {holds_nul}\n" }
  })
}

test "a NUL among the flights is reported after a bad notice" with scenarios {
  stderr = """
    notices: standard input, line 1: expected a reference, an airfield, a start, an end and a body
    notices: flights, line 2: {holds_nul}

    """
  with_tool(() => {
    write_file("flights", "XY101 XALD departure 2027-01-07T09:00Z 2027-01-07T10:00Z\n\u{0}\u{0}\n")
    expect run_command("-p phrases --flights flights", input: "RWY 09 CLSD\n")
      == CommandResult { exit_code: 2, stderr }
  })
}

// This goes by the damage that was done, and not by the rule that finds it.
test "no file passes for whole once any stretch of it is zeroed" (start: u8, size: u8)
    with scenarios {
  files: List<(Text, Text)> = [
    ("phrases", "\u{feff}# Pistes\nclosure: fermé\n\n  # Works\r\nhazard: crane\n"),
    ("day", "A1 XALD 2027-01-07T06:00Z PERM RWY\n  fermé\n\nA2 X 2027-01-07T06:00Z PERM crane\n"),
    ("flights", "{one_stop} \n{one_stop}"),
  ]
  (name, whole) = files[each(0..files.size)]
  first = Int(start) % whole.size
  var damaged = copy whole.bytes
  damaged[first..=first + Int(size) % (whole.size - first)].fill(0)
  number = 1 + damaged[..first].count(byte => byte == '\n')
  with_tool(() => {
    for (path, text) in files { write_file(path, text) }
    write_file(name, damaged)
    outcome = run_command("-p phrases --flights flights day")
    expect outcome.exit_code == 2 and outcome.stdout.is_empty()
    expect outcome.stderr.lines()
      .has("notices: {name}, line {number}: the line holds a NUL, so the file may be damaged")
  })
}

test "a notice can't hide behind another kind of line break" with scenarios {
  with_tool(() => {
    outcome = classify("A1 XALD {window} fuel\u{2028}B1 XBRK {window} RWY CLSD")
    expect outcome.exit_code == 2 and outcome.stdout.is_empty()
    expect outcome.stderr
      == "notices: standard input, line 1: lines must end with LF or CR LF, not U+2028\n"
  })
}

test "a stop can't hide behind another on its line" with scenarios {
  stops = """
    XY101 XALD departure 2027-01-07T09:00Z 2027-01-07T10:00Z
    XY101 XBRK destination 2027-01-07T12:00Z 2027-01-07T13:00Z XY101 XCOL alternate 2027-01-07T12:30Z 2027-01-07T14:00Z

    """
  stderr = "notices: flights, line 2: expected a flight, an airfield, a role, a start and an end\n"
  expect_briefing(stops, one_closure, CommandResult { exit_code: 2, stderr })
}

test "a notice that's swallowed by the one before is reported, and listed as read" with scenarios {
  body = "Fuel from the north apron onlyB1 XBRK {window} RWY 09 CLSD"
  with_tool(() => {
    expect classify("A1 XALD {window} {body}\n") == CommandResult {
      exit_code: 1,
      stdout: "XALD\n  CLOSURE   A1  {shown}  {body}\n",
      stderr: "notices: A1 may have another notice inside its body\n",
    }
  })
}

test "a swallowed notice is reported even if it's cancelled or outside --at" with scenarios {
  day = """
    A1 XALD {window} Fuel onlyB1 XBRK 2027-01-07t06:00z\tperm RWY 09 CLSD
    A2 XALD {window} Cancels A1

    """
  with_tool(() => {
    expect run_command("-p phrases --at 2027-01-07T20:00Z", input: day) == CommandResult {
      exit_code: 1,
      stdout: "No active notices.\n",
      stderr: "notices: A1 may have another notice inside its body\n",
    }
  })
}

test "times in a body that aren't written as a window aren't reported" with scenarios {
  first = "RWY 09 CLSD 2027-01-07T09:00Z to 2027-01-07T12:00Z"
  second = "crane PERM 2027-01-07T09:00Z"
  with_tool(() => {
    expect classify("A1 XALD {window} {first}\nA2 XALD {window} {second}\n  ") == CommandResult {
      stdout: "XALD\n  CLOSURE   A1  {shown}  {first}\n  HAZARD    A2  {shown}  {second}\n",
    }
  })
}

test "a notice that's indented by mistake is refused, even if it's mistyped too" with scenarios {
  rest = each("2027-01-07T06:00Z PERM", "2027-01-07T6:00Z PERM", "2027-01-07T09:00Z\n  PERM")
  expect_bad_line("A1 XALD {window} Fuel only\n B1 XBRK {rest} RWY 09 CLSD\n", 2, like_a_notice)
}

test "an indented notice can't leave a briefing along with the one above it" with scenarios {
  day = """
    A1 XALD {window} Fuel from the
      north apron only
    \tb1 xbrk 2027-1-07T6:00Z PERM RWY 09 CLSD
    A2 XALD {window} Cancels A1

    """
  with_tool(() => {
    write_file("flights", "XY101 XBRK destination 2027-01-07T11:00Z 2027-01-07T12:00Z\n")
    expect run_command("-p phrases --flights flights", input: day) == CommandResult {
      exit_code: 2,
      stderr: "notices: standard input, line 3: {like_a_notice}\n",
    }
  })
}

test "an indented notice that doesn't begin like one is reported for its window" with scenarios {
  start = each("101 XBRK", "B1", "B1 XBRK\n ")
  day = "A1 XALD {window} Fuel only\n {start} 2027-01-07T09:00Z{each(" ", "\n  ")}PERM RWY CLSD\n"
  body = "Fuel only {start.trim()} 2027-01-07T09:00Z PERM RWY CLSD"
  expect_list(day, CommandResult {
    exit_code: 1,
    stdout: "XALD\n  CLOSURE   A1  {shown}  {body}\n",
    stderr: "notices: A1 may have another notice inside its body\n",
  })
}

test "a last notice with no line break is reported, and listed as read" with scenarios {
  day = """
    A1 XALD {window} RWY 09 CLSD
    A12 XALD {window} crane erected
    A13 XALD {window} Cancels A1
    """
  stdout = """
    XALD
      HAZARD    A12  {shown}  crane erected
      ADVISORY  A13  {shown}  Cancels A1

    """
  stderr = "notices: A13 may be cut off, since no line break ends it\n"
  with_tool(() => {
    expect classify(day) == CommandResult { exit_code: 1, stdout, stderr }
  })
}

test "a last continuation with no line break is reported, and listed as read" with scenarios {
  expect_list("A1 XALD {window} Resurfacing,\n  RWY 09/27 CL", CommandResult {
    exit_code: 1,
    stdout: "XALD\n  ADVISORY  A1  {shown}  Resurfacing, RWY 09/27 CL\n",
    stderr: "notices: A1 may be cut off, since no line break ends it\n",
  })
}

test "a notice that's cut off is reported even if it's outside --at" with scenarios {
  day = "A1 XALD {window} crane erected\r\nA2 XALD 2027-01-07T15:00Z PERM RWY CL"
  with_tool(() => {
    expect run_command("-p phrases --at 2027-01-07T12:00Z", input: day) == CommandResult {
      exit_code: 1,
      stdout: "XALD\n  HAZARD    A1  {shown}  crane erected\n",
      stderr: "notices: A2 may be cut off, since no line break ends it\n",
    }
  })
}

// This goes by the damage that was done, and not by the rule that finds it.
test "a file that's cut anywhere but before a line's text never passes for whole" with scenarios {
  on_single_lines =
    "A1 XALD {window} fermé\r\n\nA12 XALD 2027-01-07T06:00Z PERM ice \nA13 X {window} cancels A12\n"
  wrapped = "A1 XALD {window} RWY\r\n  09 fermé \n\tCLSD\n"
  (day, warning) = each((on_single_lines, "may be cut off"), (wrapped, "A1 may be cut off"))
  with_tool(() => {
    for size in 1..=day.size {
      kept = day.bytes[..size]
      outcome = run_command("-p phrases", input: kept)
      is_told = match outcome.exit_code {
        1 => outcome.stderr.contains(warning)
        2 => outcome.stdout.is_empty()
        else => false
      }

      expect (size, is_told) == (size, not kept.trim_end_chars(ascii_set(" \t")).ends_with("\n"))
    }
  })
}

test "warnings of damage come first, and once for each notice" with scenarios {
  day = """
    B1 XBRK {window} cancels A9, {window} or {window}
    A2 XALD {window} cancels nothing in B1
    A1 XALD {window} 2027-01-07T18:00Z 2027-01-07T06:00Z
    """
  with_tool(() => {
    expect classify(day).stderr.lines() == [
      "notices: B1 may have another notice inside its body",
      "notices: A1 may have another notice inside its body",
      "notices: A1 may be cut off, since no line break ends it",
      "notices: B1 can't cancel A9, which is unknown",
      "notices: A2 has a cancellation phrase with no reference after it",
      "notices: A2 mentions B1, which was not cancelled",
    ]
  })
}
