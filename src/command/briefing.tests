// What --flights prints.
import server/scenarios { CommandResult }
import ./harness { expect_briefing, one_closure, one_stop }

test "a stop shows its active notices, and what was removed" with scenarios {
  stops = """
    XY101 XALD departure 2027-01-07T09:00Z 2027-01-07T10:00Z
    XY101 XBRK destination 2027-01-07T12:00Z 2027-01-07T13:00Z

    """
  day = """
    A2 XALD 2027-01-07T06:00Z PERM crane erected
    B1 XBRK 2027-01-07T06:00Z 2027-01-07T20:00Z RWY 09 CLSD
    B2 XBRK 2027-01-07T18:00Z 2027-01-07T23:59Z Cancels B1

    """
  stdout = """
    Flight XY101: HAZARD
    XALD departure, 2027-01-07T09:00Z to 2027-01-07T10:00Z
      HAZARD    A2  2027-01-07T06:00Z to PERM               crane erected
    XBRK destination, 2027-01-07T12:00Z to 2027-01-07T13:00Z
      No active notices.
      Removed B1: RWY 09 CLSD
        by B2, valid from 2027-01-07T18:00Z: Cancels B1

    """
  expect_briefing(stops, day, CommandResult { stdout })
}

test "a stop has the notices that share any minute with it" with scenarios {
  stops = """
    XY101 XBRK destination 2027-01-07T12:00Z 2027-01-07T13:00Z

    """
  day = """
    B1 XBRK 2027-01-07T06:00Z 2027-01-07T11:59Z TWY A closed
    B2 XBRK 2027-01-07T06:00Z 2027-01-07T12:00Z Fuel from the north apron only
    B3 XBRK 2027-01-07T13:00Z PERM bird activity reported
    B40 XBRK 2027-01-07T12:20Z 2027-01-07T12:40Z RWY 09 CLSD
    B5000 XBRK 2027-01-07T13:01Z PERM TWY B closed
    B6 XBRK 2027-01-07T00:00Z 2027-01-07T23:59Z crane erected
    C1 XCOL 2027-01-07T00:00Z PERM RWY 18 CLSD

    """
  stdout = """
    Flight XY101: CLOSURE
    XBRK destination, 2027-01-07T12:00Z to 2027-01-07T13:00Z
      CLOSURE   B40  2027-01-07T12:20Z to 2027-01-07T12:40Z  RWY 09 CLSD
      HAZARD    B3   2027-01-07T13:00Z to PERM               bird activity reported
      HAZARD    B6   2027-01-07T00:00Z to 2027-01-07T23:59Z  crane erected
      ADVISORY  B2   2027-01-07T06:00Z to 2027-01-07T12:00Z  Fuel from the north apron only

    """
  expect_briefing(stops, day, CommandResult { stdout })
}

test "flights are gathered from their lines, and a mistyped airfield stands out" with scenarios {
  stops = """
    zz9 xald Departure 2027-01-07t09:00z 2027-01-07t09:00z\r
    AB1 XCOL departure 2027-01-07T09:00Z 2027-01-07T10:00Z

    ZZ9  XALD\tDESTINATION 2027-01-07T13:00Z 2027-01-07T14:00Z
    ab1 XBKR destination 2027-01-07T11:00Z 2027-01-07T12:00Z
    Zz9 XCOL alternate 2027-01-07T13:30Z 2027-01-07T14:30Z
    """
  day = """
    A1 XALD 2027-01-07T06:00Z PERM Fuel from the north apron only
    C10 XCOL 2027-01-07T14:00Z 2027-01-07T15:00Z RWY 18 CLSD

    """
  stdout = """
    Flight ZZ9: CLOSURE
    XALD departure, 2027-01-07T09:00Z to 2027-01-07T09:00Z
      ADVISORY  A1  2027-01-07T06:00Z to PERM               Fuel from the north apron only
    XALD destination, 2027-01-07T13:00Z to 2027-01-07T14:00Z
      ADVISORY  A1  2027-01-07T06:00Z to PERM               Fuel from the north apron only
    XCOL alternate, 2027-01-07T13:30Z to 2027-01-07T14:30Z
      CLOSURE   C10  2027-01-07T14:00Z to 2027-01-07T15:00Z  RWY 18 CLSD

    Flight AB1: no active notices
    XCOL departure, 2027-01-07T09:00Z to 2027-01-07T10:00Z
      No active notices.
    XBKR destination, 2027-01-07T11:00Z to 2027-01-07T12:00Z
      No notice names this airfield.

    """
  expect_briefing(stops, day, CommandResult { stdout })
}

test "a removed notice comes with the first that really cancelled it" with scenarios {
  stops = """
    XY101 XALD departure 2027-01-07T09:00Z 2027-01-07T10:00Z
    XY101 XDUN destination 2027-01-07T12:00Z 2027-01-07T13:00Z

    """
  day = """
    C1 XCOL 2027-01-07T05:00Z PERM Cancels A200
    A1 XALD 2027-01-07T06:00Z PERM crane erected
    A200 XALD 2027-01-07T06:00Z 2027-01-07T18:00Z RWY 09\tCLSD
    A3 XALD 2027-01-07T06:00Z 2027-01-07T07:00Z TWY A closed
    D1 XDUN 2027-01-07T06:00Z PERM RWY 01 CLSD
    C2 XCOL 2027-01-07T20:00Z 2027-01-07T21:00Z Cancels A200, A3 and D1
    A4 XALD 2027-01-07T08:00Z PERM Works may cancel A1, A200
    C3 XCOL 2027-01-07T06:00Z PERM Cancels C2

    """
  stdout = """
    Flight XY101: ADVISORY
    XALD departure, 2027-01-07T09:00Z to 2027-01-07T10:00Z
      ADVISORY  A4  2027-01-07T08:00Z to PERM               Works may cancel A1, A200
      Removed A1: crane erected
        by A4, valid from 2027-01-07T08:00Z: Works may cancel A1, A200
      Removed A200: RWY 09 CLSD
        by C2, valid from 2027-01-07T20:00Z: Cancels A200, A3 and D1
    XDUN destination, 2027-01-07T12:00Z to 2027-01-07T13:00Z
      No active notices.
      Removed D1: RWY 01 CLSD
        by C2, valid from 2027-01-07T20:00Z: Cancels A200, A3 and D1

    """
  stderr = """
    notices: C1 can't cancel A200, which was issued after it
    notices: C2 at XCOL cancels A200 at XALD
    notices: C2 at XCOL cancels A3 at XALD
    notices: C2 at XCOL cancels D1 at XDUN

    """
  expect_briefing(stops, day, CommandResult { exit_code: 1, stdout, stderr })
}

test "the day's warnings are given even with no flights" with scenarios {
  stderr = "notices: A1 may be cut off, since no line break ends it\n"
  expect_briefing("\n", one_closure.trim(), CommandResult {
    exit_code: 1,
    stdout: "No flights.\n",
    stderr,
  })
}

test "neither body of a removal can control the terminal" with scenarios {
  day = """
    A1 XALD 2027-01-07T06:00Z PERM up\t\u{1b}[2J
    B1 XBRK 2027-01-07T07:00Z PERM cancels A1\t\u{1b}[1A

    """
  stdout = """
    Flight XY101: no active notices
    XALD departure, 2027-01-07T09:00Z to 2027-01-07T10:00Z
      No active notices.
      Removed A1: up \u{fffd}[2J
        by B1, valid from 2027-01-07T07:00Z: cancels A1 \u{fffd}[1A

    """
  stderr = "notices: B1 at XBRK cancels A1 at XALD\n"
  expect_briefing(one_stop, day, CommandResult { exit_code: 1, stdout, stderr })
}
