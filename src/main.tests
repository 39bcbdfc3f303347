// These tests run the real main on a simulated machine.
import server/scenarios { CommandResult, run_command, start_command, write_file }

const window = "2027-01-07T06:00Z 2027-01-07T18:00Z"
const shown = "2027-01-07T06:00Z to 2027-01-07T18:00Z"

const phrase_list = """
  closure: clsd
  hazard: crane
  hazard: bird activity
  """

fn with_tool(scene: fn()) {
  scenarios.run(main, autostart: false, files: [("phrases", phrase_list)], scene)
}

// Runs the command with these notices as its standard input.
fn classify(day: Str) -> CommandResult { run_command("-p phrases", input: day) }

test "notices are grouped by airfield, with the strongest class first" with scenarios {
  day = """
    B7 XBRK {window} bird activity reported
    A3 XALD {window} apron repainted
    A2 XALD {window} new fuel supplier
    A101 XALD 2027-01-07T06:00Z PERM crane erected 300 ft
    A9 xald {window} RWY 09/27 CLSD
    """
  stdout = """
    XALD
      CLOSURE   A9    {shown}  RWY 09/27 CLSD
      HAZARD    A101  2027-01-07T06:00Z to PERM               crane erected 300 ft
      ADVISORY  A3    {shown}  apron repainted
      ADVISORY  A2    {shown}  new fuel supplier

    XBRK
      HAZARD    B7  {shown}  bird activity reported

    """
  with_tool(() => {
    write_file("day", day)
    expect run_command("-p phrases day") == CommandResult { stdout }
    expect classify(day) == CommandResult { stdout }
  })
}

test "an empty day says so" with scenarios {
  with_tool(() => {
    expect classify("\n") == CommandResult { stdout: "No active notices.\n" }
  })
}

test "a body can't control the terminal" with scenarios {
  with_tool(() => {
    expect classify("A1 XALD {window} up\t\u{1b}[2J").stdout.ends_with("  up \u{fffd}[2J\n")
  })
}

test "nothing is listed unless all the notices can be read" with scenarios {
  stderr = """
    notices: standard input, line 2: A1 is already used on line 1
    notices: standard input, line 3: expected a reference, an airfield, a start, an end and a body

    """
  with_tool(() => {
    expect classify("A1 XALD {window} one\nA1 XALD {window} two\nRWY CLSD")
      == CommandResult { exit_code: 2, stderr }
    expect run_command(each("-p phrases gone", "-p gone"))
      == CommandResult { exit_code: 2, stderr: "notices: \"gone\": no such file or folder\n" }
  })
}

test "nothing is listed without a good phrase list" with scenarios {
  with_tool(() => {
    expect run_command("").exit_code == 2
    write_file("phrases", "closure: clsd\nhazard:")
    expect classify("A1 XALD {window} RWY CLSD")
      == CommandResult { exit_code: 2, stderr: "notices: phrases, line 2: the phrase is empty\n" }
  })
}

test "a reader that goes away ends the tool with 141" with scenarios {
  with_tool(() => {
    write_file("day", "")
    process = start_command("-p phrases day")
    process.close_output()
    expect process.wait_for_exit(1m) == 141
  })
}
