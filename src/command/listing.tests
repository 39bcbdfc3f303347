// What the list shows, and in what order.
import server/scenarios { CommandResult, run_command, write_file }
import ./harness { classify, day_of, listed, phrase_list, shown, window, with_tool }

test "notices are grouped by airfield, with the strongest class first" with scenarios {
  day = """
    B7 XBRK {window} bird activity reported
    A3 XALD {window} apron repainted
    A2 XALD {window} new fuel supplier
    A101 XALD 2027-01-07T06:00Z PERM crane erected 300 ft
    A9 xald {window} RWY 09/27 CLSD

    """
  stdout = """
    XALD
      CLOSURE   A9    {shown}  RWY 09/27 CLSD
      HAZARD    A101  2027-01-07T06:00Z to PERM               crane erected 300 ft
      ADVISORY  A3    {shown}  apron repainted
      ADVISORY  A2    {shown}  new fuel supplier

    XBRK
      HAZARD    B7  {shown}  bird activity reported

    """
  with_tool(() => {
    write_file("day", day)
    expect run_command("-p phrases day") == CommandResult { stdout }
    expect classify(day) == CommandResult { stdout }
  })
}

test "length settles phrases that overlap, and the strongest of the rest decides" with scenarios {
  list = """
    closure: closed
    advisory: no longer closed
    advisory: rwy wet
    hazard: ice rwy
    hazard: bird activity

    """
  day = day_of([
    "TWY B no longer closed",
    "ice rwy wet",
    "ice rwy 09",
    "Closed due to bird activity",
    "RWY no longer closed, TWY closed",
  ])
  stdout = """
    XALD
      CLOSURE   A4  {shown}  Closed due to bird activity
      CLOSURE   A5  {shown}  RWY no longer closed, TWY closed
      HAZARD    A3  {shown}  ice rwy 09
      ADVISORY  A1  {shown}  TWY B no longer closed
      ADVISORY  A2  {shown}  ice rwy wet

    """
  with_tool(() => {
    write_file("phrases", list)
    expect classify(day) == CommandResult { stdout }
  })
}

test "phrases match whole words in any case, and accents count" with scenarios {
  day = day_of([
    "Fuel service resumed",
    "RWY27CLSD",
    "PISTE FERMÉE",
    "piste fermee",
    "snow/ICE on apron",
  ])
  stdout = """
    XALD
      CLOSURE   A2  {shown}  RWY27CLSD
      CLOSURE   A3  {shown}  PISTE FERMÉE
      HAZARD    A5  {shown}  snow/ICE on apron
      ADVISORY  A1  {shown}  Fuel service resumed
      ADVISORY  A4  {shown}  piste fermee

    """
  with_tool(() => {
    write_file("phrases", "closure: clsd\nclosure: fermée\nhazard: ice\n")
    expect classify(day) == CommandResult { stdout }
  })
}

test "a file may begin with a byte order mark, and a field may be in any case" with scenarios {
  day = """
    \u{feff}b1 xbrk 2027-01-07T06:00Z 2027-01-07T12:00Z crane erected
    A1 XALD 2027-01-07T12:00Z perm RWY 09 CLSD
    C1 XCOL 2027-01-07T06:00Z PERM RWY 18 CLSD
    C2 XCOL 2027-01-07T07:00Z 2027-01-07T08:00Z Cancels C1

    """
  stdout = """
    XALD
      CLOSURE   A1  2027-01-07T12:00Z to PERM               RWY 09 CLSD

    XBRK
      HAZARD    B1  2027-01-07T06:00Z to 2027-01-07T12:00Z  crane erected

    """
  with_tool(() => {
    write_file("phrases", "\u{feff}{phrase_list}")
    expect run_command("-p phrases --at 2027-01-07T12:00Z", input: day) == CommandResult { stdout }
  })
}

test "--at shows the notices that are valid at that minute" with scenarios {
  day = "A1 XALD {window} RWY CLSD\nA2 XALD 2027-01-07T18:00Z PERM crane\n"
  with_tool(() => {
    write_file("day", day)
    expect listed(run_command("-p phrases day --at 2027-01-07T05:59Z")).is_empty()
    expect listed(run_command("-p phrases day --at 2027-01-07T06:00Z")) == ["CLOSURE A1"]
    expect listed(run_command("-p phrases day --at 2027-01-07T18:00Z"))
      == ["CLOSURE A1", "HAZARD A2"]
    expect listed(run_command("-p phrases day --at 2027-01-07T18:01Z")) == ["HAZARD A2"]
    expect listed(run_command("-p phrases day --at 9999-12-31T23:59Z")) == ["HAZARD A2"]

    refused = run_command("-p phrases day --at noon")
    expect refused.exit_code == 2 and refused.stderr.contains("such as 2027-01-07T06:00Z")
  })
}

test "a day isn't empty just because nothing in it is listed" with scenarios {
  with_tool(() => {
    expect run_command("-p phrases --at 2027-01-07T19:00Z", input: day_of(["CLSD", "cancels A1"]))
      == CommandResult { stdout: "No active notices.\n" }
  })
}

test "a body can't control the terminal" with scenarios {
  with_tool(() => {
    expect classify("A1 XALD {window} up\t\u{1b}[2J").stdout.ends_with("  up \u{fffd}[2J\n")
  })
}

test "a body is printed as it was written, apart from its control characters" with scenarios {
  day = """
    A1 XALD {window} RWY clo\u{ad}sed
    NW-A1 XALD {window} TWY B CLSD
    A2 XALD {window} NW\u{2011}A1 cancelled
    A3 XALD {window} crane\tup\u{1b}[2J

    """
  stdout = """
    XALD
      CLOSURE   A1  {shown}  RWY clo\u{ad}sed
      HAZARD    A3  {shown}  crane up\u{fffd}[2J
      ADVISORY  A2  {shown}  NW\u{2011}A1 cancelled

    """
  with_tool(() => { expect classify(day) == CommandResult { stdout } })
}
