// What the command's tests share. They run the real main on a simulated machine.
import server/scenarios { CommandResult, run_command, write_file }
import ../main

pub const window = "2027-01-07T06:00Z 2027-01-07T18:00Z"
pub const shown = "2027-01-07T06:00Z to 2027-01-07T18:00Z"
pub const one_stop = "XY101 XALD departure 2027-01-07T09:00Z 2027-01-07T10:00Z\n"
pub const one_closure = "A1 XALD 2027-01-07T06:00Z PERM RWY 09 CLSD\n"

pub const phrase_list = """
  closure: clsd
  closure: closed
  hazard: crane
  hazard: bird activity
  hazard: work in progress
  advisory: no longer closed
  advisory: not cancelled
  cancel: cancel
  cancel: cancels
  cancelled: cancelled
  cancelled: are cancelled
  """

// Runs the scene on a machine whose file "phrases" has that list.
pub fn with_tool(scene: fn()) {
  scenarios.run(main.main, autostart: false, files: [("phrases", phrase_list)], scene)
}

// Runs the command with these notices as its standard input.
pub fn classify(day: Str) -> CommandResult { run_command("-p phrases", input: day) }

// Returns the class and the reference of each notice that's listed, in order.
pub fn listed(outcome: CommandResult) -> List<Text> {
  rows = outcome.stdout.lines().filter(line => line.starts_with("  "))
  rows.map(row => row.words().list().first_items(2).join(" "))
}

// Makes a day at one airfield, whose notices are A1, A2 and so on.
pub fn day_of(bodies: [Str]) -> Text {
  List.filled_by(bodies.size, at => "A{at + 1} XALD {window} {bodies[at]}\n").join("")
}

// Makes a day whose A1 and A2 are closures, and whose next notices have these bodies.
pub fn after_closures(bodies: List<Text>) -> Text {
  day_of((["RWY 09 CLSD", "TWY B closed"] + bodies).map(body => body[..]))
}

pub fn expect_list(day: Str, expected: CommandResult) {
  with_tool(() => { expect classify(day) == expected })
}

pub fn expect_bad_line(day: Str, number: Int, reason: Str) {
  stderr = "notices: standard input, line {number}: {reason}\n"
  expect_list(day, CommandResult { exit_code: 2, stderr })
}

pub fn expect_briefing(stops: Str, day: Str, expected: CommandResult) {
  with_tool(() => {
    write_file("flights", stops)
    expect run_command("-p phrases --flights flights", input: day) == expected
  })
}
