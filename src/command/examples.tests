// The files in examples/, and README.md's examples and limits.
import server/scenarios { CommandResult, read_file, run_command, write_file }
import ./harness {
  after_closures, classify, day_of, expect_briefing, listed, one_stop, window, with_tool,
}

const readme: [u8] = embed "../../README.md"
const example_phrases: [u8] = embed "../../examples/phrases.txt"
const example_day: [u8] = embed "../../examples/day.txt"
const example_files = embed "../../examples/"

// Returns which of A1, A2 and A3 the body cancels, and which it raises a doubt about.
fn effect_of(body: Str) -> (Text, Text) {
  outcome = classify(day_of(["RWY CLSD", "RWY CLSD", "RWY CLSD", body]))
  names: List<Text> = ["A1", "A2", "A3"]
  cancelled = names.filter(name => not listed(outcome).has("CLOSURE {name}"))
  doubted = names.filter(name => outcome.stderr.contains("A4 mentions {name},"))
  (cancelled.join(" "), doubted.join(" "))
}

test "the example phrases cancel a notice whose reference comes first" with scenarios {
  with_tool(() => {
    write_file("phrases", example_phrases)
    body = each(
      "A2 cancelled",
      "A2 is cancelled",
      "A2 are cancelled",
      "A1 is not cancelled; A2 is cancelled",
    )
    expect listed(classify(after_closures([body]))) == ["CLOSURE A1", "ADVISORY A3"]
  })
}

test "the example phrases know the spelling \"canceled\"" with scenarios {
  with_tool(() => {
    write_file("phrases", example_phrases)
    expect effect_of("A1 canceled") == ("A1", "")
  })
}

test "the example phrases know a denied or promised cancellation" with scenarios {
  with_tool(() => {
    write_file("phrases", example_phrases)
    phrase = each("don't cancel", "will cancel", "not cancelled")
    outcome = classify(after_closures(["A2 {phrase}{each("", " notice")} A1"]))
    expect listed(outcome) == ["CLOSURE A1", "CLOSURE A2", "ADVISORY A3"] and outcome.exit_code == 0
  })
}

test "the example phrases know \"cannot cancel\", and a denial of CNL" with scenarios {
  with_tool(() => {
    write_file("phrases", example_phrases)
    expect effect_of(each("Do not CNL A1", "Cannot cancel A1", "Didn't cancel A1")) == ("", "")
  })
}

test "an invisible character neither hides a closure nor changes what's cancelled" with scenarios {
  with_tool(() => {
    write_file("phrases", example_phrases)
    expect listed(classify(day_of(["RWY clo\u{ad}sed"]))) == ["CLOSURE A1"]
    expect effect_of("Can\u{ad}cels A1") == ("A1", "")
    expect effect_of("Cancels A1, A\u{200b}2") == ("A1 A2", "")
    expect effect_of("Do not\u{200b} cancel A1") == ("", "")
  })
}

test "the example phrases classify the example day" with scenarios {
  with_tool(() => {
    write_file("phrases", example_phrases)
    outcome = run_command("-p phrases", input: example_day)
    expect outcome.exit_code == 0
    expect listed(outcome)
      == ["CLOSURE A103", "HAZARD A102", "ADVISORY A101", "HAZARD B202", "ADVISORY B203"]
  })
}

// Returns each command that README.md shows, with the indented lines below it.
fn readme_commands() -> List<(Text, Text)> {
  var commands = List<(Text, Text)>(), is_below_command = false
  for line in readme.utf8_lossy().lines() {
    if line.strip_prefix("    $ ") is some(command) {
      commands.push((command, ""))
      is_below_command = true
    } else if is_below_command and (line == "" or line.starts_with("    ")) {
      commands[commands.size - 1].1.add("{line.trim_prefix("    ")}\n")
    } else {
      is_below_command = false
    }
  }

  commands
}

// Returns the first column of README.md's table of warnings, as the command would print it.
fn readme_warnings() -> Text {
  text = readme.utf8_lossy()
  (_, some(from_table)) = text.cut_text("\n| Warning |") else panic("README.md has that table")
  rows = from_table.cut_text("\n\n").0.lines()
  rows[2..].map(row => "notices: {row.split('|').list()[1].trim()}\n").join("")
}

test "each of the README's commands runs as shown" with scenarios {
  commands = readme_commands()
  expect commands.size == 6
  with_tool(() => {
    for (name, contents) in example_files { write_file("examples/{name}", contents) }
    for (command, below) in commands {
      stdout = "{below.trim_end()}\n"
      match command.cut(' ') {
        ("cat", some(path)) => expect read_file(path) == stdout
        ("tmp/main", some(arguments)) => expect run_command(arguments) == CommandResult { stdout }
        else => panic("README.md shows an unknown command")
      }
    }
  })
}

test "the README gives each warning in the order that it's printed" with scenarios {
  day = """
    A1 XALD {window} RWY CLSD
    A2 XALD {window} TWY CLSD
    A3 XALD {window} crane {window}
    A4 XALD {window} cancels A40
    A5 XALD {window} cancels all
    A6 XALD {window} cancels A4, A2 remains
    A7 XALD 2027-01-07T18:00Z PERM cancels A1
    B1 XBRK {window} cancels A3
    """
  with_tool(() => {
    write_file("empty", "")
    of_empty_files = run_command("-p empty empty").stderr
    others = run_command("-p phrases --at 2027-01-07T12:00Z", input: day).stderr
    expect of_empty_files + others == readme_warnings()
  })
}

test "the README's limits of the cancellation rules" with scenarios {
  with_tool(() => {
    write_file("phrases", example_phrases)
    expect effect_of("Cancels A1, A2 and A3.") == ("A1 A2 A3", "")
    expect effect_of("Works complete, A1 and A2 are cancelled") == ("A1 A2", "")
    expect effect_of("Cancels A1, A2 remains in force") == ("A1", "A2")
    expect effect_of("Cancels A1 and A2 from noon") == ("A1", "A2")
    expect effect_of("Cancels A1 (runway) and A2 (taxiway)") == ("A1", "A2")
    expect effect_of("Update: A1 and A2 cancelled") == ("A2", "A1")
    expect effect_of("A1 has been cancelled") == ("", "A1")

    expect effect_of("Cancels A1, A2, however, remains") == ("A1 A2", "")
    expect effect_of("may cancel A1") == ("A1", "")
    expect effect_of("Work on TWY A1 cancelled") == ("A1", "")
    expect effect_of("RWY CLSD until A1 is cancelled") == ("A1", "")
    expect effect_of("A1 withdrawn") == ("", "")
    expect effect_of("Cancellation of A1") == ("", "")
    expect effect_of("Cancels A1, 2 and 3") == ("A1", "")
    expect effect_of("Still in force: A1\n  Cancelled: none") == ("A1", "")

    limited =
      "A1 X {window} CLSD\nA2 X 2027-01-07T12:00Z 2027-01-07T13:00Z Cancels A1 for one hour\n"
    expect run_command("-p phrases --at 2027-01-07T15:00Z", input: limited)
      == CommandResult { stdout: "No active notices.\n" }

    start = "A1 X {window} CLSD\nNW-A1 X {window} CLSD\nWIP12 X {window} CLSD\nB1 X {window}"
    dash = classify("{start} NW–A1 cancelled\n")
    expect listed(dash) == ["CLOSURE NW-A1", "CLOSURE WIP12", "ADVISORY B1"] and dash.exit_code == 0
    inside = classify("{start} Cancels WIP12\n")
    expect listed(inside) == ["CLOSURE A1", "CLOSURE NW-A1", "HAZARD B1"] and inside.exit_code == 0

    range = each("A1-A3", "A1/A2")
    expect effect_of("Cancels {range}") == ("", "")
    expect classify(day_of(["Cancels {range}"])).stderr
      == "notices: A1 can't cancel {range}, which is unknown\n"
  })
}

test "the README's limits of matching a phrase" with scenarios {
  (phrase, body) = each(
    ("clsd, closed", "RWY CLSD"),
    ("\"clsd\"", "RWY CLSD"),
    ("clsd #1 runway", "RWY CLSD"),
    ("kapalı", "KAPALI"),
    ("fermée", "FERMEE"),
    ("关闭", "跑道关闭"),
  )
  with_tool(() => {
    write_file("phrases", "closure: {phrase}\n")
    outcome = classify(day_of([body, phrase]))
    expect listed(outcome) == ["CLOSURE A2", "ADVISORY A1"] and outcome.exit_code == 0
  })
}

test "the README's limits of a briefing" with scenarios {
  day = """
    A1 XALD 2026-01-07T06:00Z 2026-01-07T18:00Z RWY CLSD
    A2 XADL {window} RWY CLSD
    B1 XBRK {window} RWY CLSD here and at XALD

    """
  stdout = """
    Flight XY101: no active notices
    XALD departure, 2027-01-07T09:00Z to 2027-01-07T10:00Z
      No active notices.

    """
  expect_briefing(one_stop, day, CommandResult { stdout })
}
