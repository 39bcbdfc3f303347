// The files in examples/, and README.md's examples and limits.
import server/scenarios { run_command, write_file }
import ./harness { after_closures, classify, day_of, listed, window, with_tool }

const readme: [u8] = embed "../../README.md"
const example_phrases: [u8] = embed "../../examples/phrases.txt"
const example_flights: [u8] = embed "../../examples/flights.txt"
const example_day: [u8] = embed "../../examples/day.txt"

// Returns which of A1, A2 and A3 the body cancels, and which it raises a doubt about.
fn effect_of(body: Str) -> (Text, Text) {
  outcome = classify(day_of(["RWY CLSD", "RWY CLSD", "RWY CLSD", body]))
  names: List<Text> = ["A1", "A2", "A3"]
  cancelled = names.filter(name => not listed(outcome).has("CLOSURE {name}"))
  doubted = names.filter(name => outcome.stderr.contains("A4 mentions {name},"))
  (cancelled.join(" "), doubted.join(" "))
}

fn as_example(text: Str) -> Text { text.lines().map(line => "    {line}\n").join("") }

test "the example phrases cancel a notice whose reference comes first" with scenarios {
  with_tool(() => {
    write_file("phrases", example_phrases)
    body = each(
      "A2 cancelled",
      "A2 is cancelled",
      "A2 are cancelled",
      "A1 is not cancelled; A2 is cancelled",
    )
    expect listed(classify(after_closures([body]))) == ["CLOSURE A1", "ADVISORY A3"]
  })
}

test "the example phrases know the spelling \"canceled\"" with scenarios {
  with_tool(() => {
    write_file("phrases", example_phrases)
    expect effect_of("A1 canceled") == ("A1", "")
  })
}

test "the example phrases know a denied or promised cancellation" with scenarios {
  with_tool(() => {
    write_file("phrases", example_phrases)
    phrase = each("don't cancel", "will cancel", "not cancelled")
    outcome = classify(after_closures(["A2 {phrase}{each("", " notice")} A1"]))
    expect listed(outcome) == ["CLOSURE A1", "CLOSURE A2", "ADVISORY A3"] and outcome.exit_code == 0
  })
}

test "the example phrases know \"cannot cancel\", and a denial of CNL" with scenarios {
  with_tool(() => {
    write_file("phrases", example_phrases)
    expect effect_of(each("Do not CNL A1", "Cannot cancel A1", "Didn't cancel A1")) == ("", "")
  })
}

test "an invisible character neither hides a closure nor changes what's cancelled" with scenarios {
  with_tool(() => {
    write_file("phrases", example_phrases)
    expect listed(classify(day_of(["RWY clo\u{ad}sed"]))) == ["CLOSURE A1"]
    expect effect_of("Can\u{ad}cels A1") == ("A1", "")
    expect effect_of("Cancels A1, A\u{200b}2") == ("A1 A2", "")
    expect effect_of("Do not\u{200b} cancel A1") == ("", "")
  })
}

test "the README's example" with scenarios {
  with_tool(() => {
    write_file("phrases", example_phrases)
    outcome = run_command("-p phrases", input: example_day)
    expect outcome.exit_code == 0
    expect listed(outcome)
      == ["CLOSURE A103", "HAZARD A102", "ADVISORY A101", "HAZARD B202", "ADVISORY B203"]
  })
}

test "the README's wrapped notice is listed as shown" with scenarios {
  day = "A103 XALD 2027-01-07T09:00Z 2027-01-07T12:00Z Resurfacing, RWY 09/27\n    CLSD to all traffic\n"
  with_tool(() => {
    outcome = run_command("-p phrases", input: day)
    expect outcome.exit_code == 0 and readme.contains(as_example(day))
    expect readme.contains("listed on one line:\n\n{as_example(outcome.stdout)}\n")
  })
}

test "the README's briefing runs as shown" with scenarios {
  arguments = "--phrases examples/phrases.txt --flights examples/flights.txt examples/day.txt"
  files = [
    ("examples/phrases.txt", example_phrases),
    ("examples/flights.txt", example_flights),
    ("examples/day.txt", example_day),
  ]
  with_tool(() => {
    for (path, contents) in files { write_file(path, contents) }
    outcome = run_command(arguments)
    indented =
      outcome.stdout.lines().map(line => if line.is_empty() { "\n" } else { "    {line}\n" })
    expect outcome.exit_code == 0
    expect readme.contains("$ tmp/main {arguments}\n{indented.join("")}\nWrite one stop")
  })
}

test "the README's limits of the cancellation rules" with scenarios {
  with_tool(() => {
    write_file("phrases", example_phrases)
    expect effect_of("Cancels A1, A2 and A3.") == ("A1 A2 A3", "")
    expect effect_of("Works complete, A1 and A2 are cancelled") == ("A1 A2", "")
    expect effect_of("Cancels A1, A2 remains in force") == ("A1", "A2")
    expect effect_of("Cancels A1 and A2 from noon") == ("A1", "A2")
    expect effect_of("Cancels A1 (runway) and A2 (taxiway)") == ("A1", "A2")
    expect effect_of("Update: A1 and A2 cancelled") == ("A2", "A1")
    expect effect_of("A1 has been cancelled") == ("", "A1")

    expect effect_of("Cancels A1, A2, however, remains") == ("A1 A2", "")
    expect effect_of("may cancel A1") == ("A1", "")
    expect effect_of("Work on TWY A1 cancelled") == ("A1", "")
    expect effect_of("RWY CLSD until A1 is cancelled") == ("A1", "")
    expect effect_of("A1 withdrawn") == ("", "")
    expect effect_of("Cancellation of A1") == ("", "")

    start = "A1 X {window} CLSD\nNW-A1 X {window} CLSD\nWIP12 X {window} CLSD\nB1 X {window}"
    dash = classify("{start} NW–A1 cancelled\n")
    expect listed(dash) == ["CLOSURE NW-A1", "CLOSURE WIP12", "ADVISORY B1"] and dash.exit_code == 0
    inside = classify("{start} Cancels WIP12\n")
    expect listed(inside) == ["CLOSURE A1", "CLOSURE NW-A1", "HAZARD B1"] and inside.exit_code == 0

    range = each("A1-A3", "A1/A2")
    expect effect_of("Cancels {range}") == ("", "")
    expect classify(day_of(["Cancels {range}"])).stderr
      == "notices: A1 can't cancel {range}, which is unknown\n"
  })
}
