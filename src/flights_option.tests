// These tests run the real main with --flights, on a simulated machine.
import server/scenarios { CommandResult, run_command, write_file }
import ./command/harness { expect_briefing, with_tool }

const one_stop = "XY101 XALD departure 2027-01-07T09:00Z 2027-01-07T10:00Z\n"
const one_closure = "A1 XALD 2027-01-07T06:00Z PERM RWY 09 CLSD\n"

test "a stop shows its active notices, and what was removed" with scenarios {
  stops = """
    XY101 XALD departure 2027-01-07T09:00Z 2027-01-07T10:00Z
    XY101 XBRK destination 2027-01-07T12:00Z 2027-01-07T13:00Z

    """
  day = """
    A2 XALD 2027-01-07T06:00Z PERM crane erected
    B1 XBRK 2027-01-07T06:00Z 2027-01-07T20:00Z RWY 09 CLSD
    B2 XBRK 2027-01-07T18:00Z 2027-01-07T23:59Z Cancels B1

    """
  stdout = """
    Flight XY101: HAZARD
    XALD departure, 2027-01-07T09:00Z to 2027-01-07T10:00Z
      HAZARD    A2  2027-01-07T06:00Z to PERM               crane erected
    XBRK destination, 2027-01-07T12:00Z to 2027-01-07T13:00Z
      No active notices.
      Removed B1: RWY 09 CLSD
        by B2, valid from 2027-01-07T18:00Z: Cancels B1

    """
  expect_briefing(stops, day, CommandResult { stdout })
}

test "a stop has the notices that share any minute with it" with scenarios {
  stops = """
    XY101 XBRK destination 2027-01-07T12:00Z 2027-01-07T13:00Z

    """
  day = """
    B1 XBRK 2027-01-07T06:00Z 2027-01-07T11:59Z TWY A closed
    B2 XBRK 2027-01-07T06:00Z 2027-01-07T12:00Z Fuel from the north apron only
    B3 XBRK 2027-01-07T13:00Z PERM bird activity reported
    B40 XBRK 2027-01-07T12:20Z 2027-01-07T12:40Z RWY 09 CLSD
    B5000 XBRK 2027-01-07T13:01Z PERM TWY B closed
    B6 XBRK 2027-01-07T00:00Z 2027-01-07T23:59Z crane erected
    C1 XCOL 2027-01-07T00:00Z PERM RWY 18 CLSD

    """
  stdout = """
    Flight XY101: CLOSURE
    XBRK destination, 2027-01-07T12:00Z to 2027-01-07T13:00Z
      CLOSURE   B40  2027-01-07T12:20Z to 2027-01-07T12:40Z  RWY 09 CLSD
      HAZARD    B3   2027-01-07T13:00Z to PERM               bird activity reported
      HAZARD    B6   2027-01-07T00:00Z to 2027-01-07T23:59Z  crane erected
      ADVISORY  B2   2027-01-07T06:00Z to 2027-01-07T12:00Z  Fuel from the north apron only

    """
  expect_briefing(stops, day, CommandResult { stdout })
}

test "flights are gathered from their lines, and a mistyped airfield stands out" with scenarios {
  stops = """
    zz9 xald Departure 2027-01-07t09:00z 2027-01-07t09:00z\r
    AB1 XCOL departure 2027-01-07T09:00Z 2027-01-07T10:00Z

    ZZ9  XALD\tDESTINATION 2027-01-07T13:00Z 2027-01-07T14:00Z
    ab1 XBKR destination 2027-01-07T11:00Z 2027-01-07T12:00Z
    Zz9 XCOL alternate 2027-01-07T13:30Z 2027-01-07T14:30Z
    """
  day = """
    A1 XALD 2027-01-07T06:00Z PERM Fuel from the north apron only
    C10 XCOL 2027-01-07T14:00Z 2027-01-07T15:00Z RWY 18 CLSD

    """
  stdout = """
    Flight ZZ9: CLOSURE
    XALD departure, 2027-01-07T09:00Z to 2027-01-07T09:00Z
      ADVISORY  A1  2027-01-07T06:00Z to PERM               Fuel from the north apron only
    XALD destination, 2027-01-07T13:00Z to 2027-01-07T14:00Z
      ADVISORY  A1  2027-01-07T06:00Z to PERM               Fuel from the north apron only
    XCOL alternate, 2027-01-07T13:30Z to 2027-01-07T14:30Z
      CLOSURE   C10  2027-01-07T14:00Z to 2027-01-07T15:00Z  RWY 18 CLSD

    Flight AB1: no active notices
    XCOL departure, 2027-01-07T09:00Z to 2027-01-07T10:00Z
      No active notices.
    XBKR destination, 2027-01-07T11:00Z to 2027-01-07T12:00Z
      No notice names this airfield.

    """
  expect_briefing(stops, day, CommandResult { stdout })
}

test "a removed notice comes with the first that really cancelled it" with scenarios {
  stops = """
    XY101 XALD departure 2027-01-07T09:00Z 2027-01-07T10:00Z
    XY101 XDUN destination 2027-01-07T12:00Z 2027-01-07T13:00Z

    """
  day = """
    C1 XCOL 2027-01-07T05:00Z PERM Cancels A200
    A1 XALD 2027-01-07T06:00Z PERM crane erected
    A200 XALD 2027-01-07T06:00Z 2027-01-07T18:00Z RWY 09\tCLSD
    A3 XALD 2027-01-07T06:00Z 2027-01-07T07:00Z TWY A closed
    D1 XDUN 2027-01-07T06:00Z PERM RWY 01 CLSD
    C2 XCOL 2027-01-07T20:00Z 2027-01-07T21:00Z Cancels A200, A3 and D1
    A4 XALD 2027-01-07T08:00Z PERM Works may cancel A1, A200
    C3 XCOL 2027-01-07T06:00Z PERM Cancels C2

    """
  stdout = """
    Flight XY101: ADVISORY
    XALD departure, 2027-01-07T09:00Z to 2027-01-07T10:00Z
      ADVISORY  A4  2027-01-07T08:00Z to PERM               Works may cancel A1, A200
      Removed A1: crane erected
        by A4, valid from 2027-01-07T08:00Z: Works may cancel A1, A200
      Removed A200: RWY 09 CLSD
        by C2, valid from 2027-01-07T20:00Z: Cancels A200, A3 and D1
    XDUN destination, 2027-01-07T12:00Z to 2027-01-07T13:00Z
      No active notices.
      Removed D1: RWY 01 CLSD
        by C2, valid from 2027-01-07T20:00Z: Cancels A200, A3 and D1

    """
  stderr = """
    notices: C1 can't cancel A200, which was issued after it
    notices: C2 at XCOL cancels A200 at XALD
    notices: C2 at XCOL cancels A3 at XALD
    notices: C2 at XCOL cancels D1 at XDUN

    """
  expect_briefing(stops, day, CommandResult { exit_code: 1, stdout, stderr })
}

test "the day's warnings are given even with no flights" with scenarios {
  stderr = "notices: A1 may be cut off, since no line break ends it\n"
  expect_briefing("\n", one_closure.trim(), CommandResult {
    exit_code: 1,
    stdout: "No flights.\n",
    stderr,
  })
}

test "a briefing of an empty day is reported" with scenarios {
  stdout = """
    Flight XY101: no active notices
    XALD departure, 2027-01-07T09:00Z to 2027-01-07T10:00Z
      No notice names this airfield.

    """
  stderr = "notices: no notices were read\n"
  expect_briefing(one_stop, "\n", CommandResult { exit_code: 1, stdout, stderr })
}

test "neither body of a removal can control the terminal" with scenarios {
  day = """
    A1 XALD 2027-01-07T06:00Z PERM up\t\u{1b}[2J
    B1 XBRK 2027-01-07T07:00Z PERM cancels A1\t\u{1b}[1A

    """
  stdout = """
    Flight XY101: no active notices
    XALD departure, 2027-01-07T09:00Z to 2027-01-07T10:00Z
      No active notices.
      Removed A1: up \u{fffd}[2J
        by B1, valid from 2027-01-07T07:00Z: cancels A1 \u{fffd}[1A

    """
  stderr = "notices: B1 at XBRK cancels A1 at XALD\n"
  expect_briefing(one_stop, day, CommandResult { exit_code: 1, stdout, stderr })
}

test "a stop can't hide behind another on its line" with scenarios {
  stops = """
    XY101 XALD departure 2027-01-07T09:00Z 2027-01-07T10:00Z
    XY101 XBRK destination 2027-01-07T12:00Z 2027-01-07T13:00Z XY101 XCOL alternate 2027-01-07T12:30Z 2027-01-07T14:00Z

    """
  stderr = "notices: flights, line 2: expected a flight, an airfield, a role, a start and an end\n"
  expect_briefing(stops, one_closure, CommandResult { exit_code: 2, stderr })
}

test "each bad stop is reported, and nothing is printed" with scenarios {
  stops = """
    XY101 XALD departure 2027-01-07T10:00Z 2027-01-07T09:59Z
    XY101 XBRK arrival 2027-01-07T12:00Z 2027-01-07T13:00Z

    XY101 XCOL alternate 2027-01-07T12:30Z PERM

    """
  stderr = """
    notices: flights, line 1: the stop ends before it starts
    notices: flights, line 2: "arrival" isn't departure, destination or alternate
    notices: flights, line 4: "PERM" isn't a time such as 2027-01-07T06:00Z

    """
  expect_briefing(stops, one_closure, CommandResult { exit_code: 2, stderr })
}

test "a bad notice stops the briefing, and doesn't hide a bad stop" with scenarios {
  bad_notice = "notices: standard input, line 1: expected a reference, an airfield, a start, an end and a body\n"
  bad_stop =
    "notices: flights, line 1: expected a flight, an airfield, a role, a start and an end\n"
  (stops, stderr) = each((one_stop, bad_notice), ("XY101", "{bad_notice}{bad_stop}"[..]))
  expect_briefing(stops, "RWY CLSD\n", CommandResult { exit_code: 2, stderr })
}

// This goes by the damage that was done, and not by the rule that finds it.
test "no file passes for whole once any stretch of it is zeroed" (start: u8, size: u8)
    with scenarios {
  files: List<(Text, Text)> = [
    ("phrases", "\u{feff}# Pistes\nclosure: fermé\n\n  # Works\r\nhazard: crane\n"),
    ("day", "A1 XALD 2027-01-07T06:00Z PERM RWY\n  fermé\n\nA2 X 2027-01-07T06:00Z PERM crane\n"),
    ("flights", "{one_stop} \n{one_stop}"),
  ]
  (name, whole) = files[each(0..files.size)]
  first = Int(start) % whole.size
  var damaged = copy whole.bytes
  damaged[first..=first + Int(size) % (whole.size - first)].fill(0)
  number = 1 + damaged[..first].count(byte => byte == '\n')
  with_tool(() => {
    for (path, text) in files { write_file(path, text) }
    write_file(name, damaged)
    outcome = run_command("-p phrases --flights flights day")
    expect outcome.exit_code == 2 and outcome.stdout.is_empty()
    expect outcome.stderr.lines()
      .has("notices: {name}, line {number}: the line holds a NUL, so the file may be damaged")
  })
}

test "--flights is refused twice, with --at, or if its file is missing" with scenarios {
  (options, reason) = each(
    ("--flights flights --flights flights", "was given twice"),
    ("--flights flights --at 2027-01-07T09:00Z", "--flights can't be used with --at"),
    ("--at 2027-01-07T09:00Z --flights flights", "--flights can't be used with --at"),
    ("--flights gone", "\"gone\": no such file or folder"),
  )
  with_tool(() => {
    write_file("flights", one_stop)
    outcome = run_command("-p phrases {options}", input: one_closure)
    expect outcome.exit_code == 2 and outcome.stdout.is_empty() and outcome.stderr.contains(reason)
  })
}

const readme: [u8] = embed "../README.md"
const example_phrases: [u8] = embed "../examples/phrases.txt"
const example_flights: [u8] = embed "../examples/flights.txt"
const example_day: [u8] = embed "../examples/day.txt"

test "the README's briefing runs as shown" with scenarios {
  arguments = "--phrases examples/phrases.txt --flights examples/flights.txt examples/day.txt"
  files = [
    ("examples/phrases.txt", example_phrases),
    ("examples/flights.txt", example_flights),
    ("examples/day.txt", example_day),
  ]
  with_tool(() => {
    for (path, contents) in files { write_file(path, contents) }
    outcome = run_command(arguments)
    indented =
      outcome.stdout.lines().map(line => if line.is_empty() { "\n" } else { "    {line}\n" })
    expect outcome.exit_code == 0
    expect readme.contains("$ tmp/main {arguments}\n{indented.join("")}\nWrite one stop")
  })
}
