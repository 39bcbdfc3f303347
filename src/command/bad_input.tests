// Options, files and lines that are refused, and output that has no reader.
import server/scenarios { CommandResult, run_command, start_command, write_file }
import ./harness {
  classify, day_of, expect_briefing, one_closure, one_stop, shown, window, with_tool,
}

test "nothing is listed unless all the notices can be read" with scenarios {
  stderr = """
    notices: standard input, line 2: A1 is already used on line 1
    notices: standard input, line 3: expected a reference, an airfield, a start, an end and a body

    """
  with_tool(() => {
    expect classify("A1 XALD {window} one\nA1 XALD {window} two\nRWY CLSD")
      == CommandResult { exit_code: 2, stderr }
    expect run_command(each("-p phrases gone", "-p gone"))
      == CommandResult { exit_code: 2, stderr: "notices: \"gone\": no such file or folder\n" }
  })
}

test "a reference that's used twice is refused, by the file's own line numbers" with scenarios {
  stderr = "notices: day, line 4: A1 is already used on line 1\n"
  with_tool(() => {
    write_file("day", "A1 XALD {window} RWY 09\n  CLSD\n\na1 XBRK {window} crane erected\n")
    expect run_command("-p phrases day") == CommandResult { exit_code: 2, stderr }
  })
}

test "nothing is listed without a good phrase list" with scenarios {
  with_tool(() => {
    expect run_command("").exit_code == 2
    write_file("phrases", "closure: clsd\nhazard:")
    expect classify("A1 XALD {window} RWY CLSD")
      == CommandResult { exit_code: 2, stderr: "notices: phrases, line 2: the phrase is empty\n" }
  })
}

test "a comment after a phrase is refused, and can't switch it off" with scenarios {
  (list, number) =
    each(("hazard: crane\nclosure: clsd # runway\n", 2), ("closure: stand #4 closed#apron\n", 1))
  stderr = "notices: phrases, line {number}: a comment needs a line of its own\n"
  with_tool(() => {
    write_file("phrases", list)
    expect classify(day_of(["RWY 09 CLSD"])) == CommandResult { exit_code: 2, stderr }
  })
}

test "a # may begin a comment line, come before a digit, or be anywhere in a body" with scenarios {
  stdout = """
    XALD
      CLOSURE   A2  {shown}  STAND #4 CLOSED
      ADVISORY  A1  {shown}  Stand # 5 closed

    """
  with_tool(() => {
    write_file("phrases", "# Stands # and aprons\n  # indented\nclosure: stand #4 closed\n")
    expect classify(day_of(["Stand # 5 closed", "STAND #4 CLOSED"])) == CommandResult { stdout }
  })
}

test "each bad stop is reported, and nothing is printed" with scenarios {
  stops = """
    XY101 XALD departure 2027-01-07T10:00Z 2027-01-07T09:59Z
    XY101 XBRK arrival 2027-01-07T12:00Z 2027-01-07T13:00Z

    XY101 XCOL alternate 2027-01-07T12:30Z PERM

    """
  stderr = """
    notices: flights, line 1: the stop ends before it starts
    notices: flights, line 2: "arrival" isn't departure, destination or alternate
    notices: flights, line 4: "PERM" isn't a time such as 2027-01-07T06:00Z

    """
  expect_briefing(stops, one_closure, CommandResult { exit_code: 2, stderr })
}

test "a bad notice stops the briefing, and doesn't hide a bad stop" with scenarios {
  bad_notice = "notices: standard input, line 1: expected a reference, an airfield, a start, an end and a body\n"
  bad_stop =
    "notices: flights, line 1: expected a flight, an airfield, a role, a start and an end\n"
  (stops, stderr) = each((one_stop, bad_notice), ("XY101", "{bad_notice}{bad_stop}"[..]))
  expect_briefing(stops, "RWY CLSD\n", CommandResult { exit_code: 2, stderr })
}

test "a second phrase list is refused, and can't replace the first" with scenarios {
  with_tool(() => {
    write_file("hazards", "hazard: ice")
    outcome = run_command("-p phrases {each("-p", "--phrases")} hazards", input: day_of(["CLSD"]))
    expect outcome.exit_code == 2 and outcome.stdout.is_empty()
    expect outcome.stderr.contains("was given twice")
  })
}

test "a second time is refused, and can't replace the first" with scenarios {
  with_tool(() => {
    times = "--at 2027-01-07T06:00Z --at 2027-01-07T19:00Z"
    outcome = run_command("-p phrases {times}", input: day_of(["CLSD"]))
    expect outcome.exit_code == 2 and outcome.stdout.is_empty()
    expect outcome.stderr.contains("was given twice")
  })
}

test "--flights is refused twice, with --at, or if its file is missing" with scenarios {
  (options, reason) = each(
    ("--flights flights --flights flights", "was given twice"),
    ("--flights flights --at 2027-01-07T09:00Z", "--flights can't be used with --at"),
    ("--at 2027-01-07T09:00Z --flights flights", "--flights can't be used with --at"),
    ("--flights gone", "\"gone\": no such file or folder"),
  )
  with_tool(() => {
    write_file("flights", one_stop)
    outcome = run_command("-p phrases {options}", input: one_closure)
    expect outcome.exit_code == 2 and outcome.stdout.is_empty() and outcome.stderr.contains(reason)
  })
}

test "a reader that goes away ends the tool with 141" with scenarios {
  with_tool(() => {
    write_file("day", "")
    process = start_command("-p phrases day")
    process.close_output()
    expect process.wait_for_exit(1m) == 141
  })
}
