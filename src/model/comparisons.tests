// Compares the program with the model.
import random
import server/scenarios { CommandResult, run_command }
import ../lines { BadLines }
import ../main
import ../notices
import ../phrases as program { PhraseList }
import ./draw {
  draw_any_phrases, draw_body, draw_cancelling_day, draw_notice, draw_notice_lines, draw_phrases,
  draw_spelling, draw_stop, draw_stop_line, draw_word, endings, file_of, gaps, indents, invisible,
  line_of, pick, references, sprinkle,
}
import ./model {
  LineKind, Notice, Phrase, begins_like_notice, expected_briefing, expected_list, expected_outcome,
  expected_reading, expected_refusal, expected_warnings, has_comment, hour, said_in, text_of,
}

test "the command agrees with the model" (seed: u32) with scenarios {
  var rng = random.new(seed), names = copy references
  rng.shuffle(edit names)
  phrases = draw_phrases(edit rng)
  day = names.first_items(rng.below(7)).map(name => draw_notice(edit rng, name, phrases))
  time: Int? = if rng.below(2) == 0 { none } else { rng.below(5) }
  ending = pick(edit rng, endings)
  input = day.map(notice => draw_notice_lines(edit rng, notice)).join("\n") + ending

  said = day.map(notice => said_in(notice.body, phrases))
  arguments = if time is none { "-p list" } else { "-p list --at {hour(time)}" }
  stdout = expected_list(day, said, time)
  stderr = expected_warnings(phrases, day, ending, time)
  scenarios.run(main.main, autostart: false, files: [("list", file_of(phrases))], () => {
    expect run_command(arguments, input) == expected_outcome(input, stdout, stderr)
  })
}

test "a day of many cancellations agrees with the model at each hour" (seed: u32) with scenarios {
  var rng = random.new(seed)
  (phrases, day) = draw_cancelling_day(edit rng)
  input = day.map(notice => draw_notice_lines(edit rng, notice) + "\n").join("")

  said = day.map(notice => said_in(notice.body, phrases))
  scenarios.run(main.main, autostart: false, files: [("list", file_of(phrases))], () => {
    for time in 0..3 {
      stderr = expected_warnings(phrases, day, "\n", time)
      expect run_command("-p list --at {hour(time)}", input)
        == expected_outcome(input, expected_list(day, said, time), stderr)
    }
  })
}

test "a briefing agrees with the model" (seed: u32) with scenarios {
  var rng = random.new(seed)
  (phrases, day) = draw_cancelling_day(edit rng)
  stops = List.filled_by(rng.below(8), _ => draw_stop(edit rng))
  ending = pick(edit rng, endings)
  input = day.map(notice => draw_notice_lines(edit rng, notice)).join("\n") + ending
  flights = stops.map(stop => draw_stop_line(edit rng, stop)).join("\n")

  said = day.map(notice => said_in(notice.body, phrases))
  stdout = expected_briefing(stops, day, said)
  stderr = expected_warnings(phrases, day, ending, none)
  scenarios.run(
    main.main,
    autostart: false,
    files: [("list", file_of(phrases)), ("flights", flights)],
    () => {
      expect run_command("-p list --flights flights", input)
        == expected_outcome(input, stdout, stderr)
    },
  )
}

// This goes by the damage that was done, and not by the rule that finds it.
test "no notice is swallowed in silence when a line break is lost" (seed: u32) with scenarios {
  var rng = random.new(seed)
  phrases = draw_phrases(edit rng)
  day = references.map(name => draw_notice_lines(edit rng, draw_notice(edit rng, name, phrases)))
  lost = rng.below(day.size - 1)
  input = day[..lost + 1].join("\n") + day[lost + 1..].join("\n") + "\n"
  scenarios.run(main.main, autostart: false, files: [("list", file_of(phrases))], () => {
    outcome = run_command("-p list", input)
    if expected_refusal(input) is some(refusal) {
      expect outcome == refusal
    } else {
      expect outcome.stderr.contains(": {references[lost]} may have another notice inside its body")
      expect outcome.exit_code == 1
    }
  })
}

// This goes by the damage that was done too.
test "no notice is swallowed when it's indented, whatever follows its month" (seed: u32)
    with scenarios {
  var rng = random.new(seed)
  phrases = draw_phrases(edit rng)
  var day =
    references.map(name => draw_notice_lines(edit rng, draw_notice(edit rng, name, phrases)))
  slipped = rng.below(day.size)
  (start, some(rest)) = day[slipped].cut_text("2027-01-") else panic("a notice has a start")
  month = pick(edit rng, ["2027-01-", "2027-1-", "0000-13-"])
  mistyped = text_of(rest.char_list().filter(char => char.is_space() or rng.below(8) > 0))
  day[slipped] = "{pick(edit rng, indents)}{start}{month}{mistyped}"
  number = 1 + day[..slipped].sum(notice => 1 + notice.count("\n"))
  scenarios.run(main.main, autostart: false, files: [("list", file_of(phrases))], () => {
    outcome = run_command("-p list", input: day.join("\n") + "\n")
    expect outcome.stderr.contains("line {number}: an indented line looks like a new notice\n")
    expect outcome.exit_code == 2 and outcome.stdout.is_empty()
  })
}

test "any character, put anywhere in an indented line, is judged as the model judges it" {
  line = each("B1 X9 2027-01-07", "nw-1/2 x 2027-1-", "B1 X 202-01-", "B1 X 2027--", "B X 2027-1-")
  for char in List.filled_by(95, code => Char(u8(32 + code))) + "\t\u{a0}é٣\u{2011}".char_list() {
    for at in 0..=line.size {
      changed = " {line[..at]}{char}{line[at..]}"
      file = "A1 XALD {hour(0)} PERM ice\n{changed}\n"
      bodies = notices.parse(file).notices.size catch _ { 0 }
      expect (changed, bodies) == (changed, if begins_like_notice(changed) { 0 } else { 1 })
    }
  }
}

fn actual_reading(kinds: [LineKind]) -> (List<Text>, List<Int>) {
  file = List.filled_by(kinds.size, at => line_of(kinds[at], at + 1)).join("\n")
  day = notices.parse(file) catch BadLines(bad) { return ([], bad.lines.map(line => line.number)) }
  (day.notices.map(notice => notice.body), [])
}

test "five lines of any kinds give the model's bodies, or its bad lines" {
  count = LineKind.all.size
  for choice in 0..count.pow(5) {
    kinds = List.filled_by(5, at => LineKind.all[choice / count.pow(at) % count])
    expect (kinds, actual_reading(kinds)) == (kinds, expected_reading(kinds))
  }
}

test "each phrase with a comment is refused, and no other" (seed: u32) with scenarios {
  var rng = random.new(seed), phrases = draw_any_phrases(edit rng), stderr = ""
  for index, edit phrase in phrases {
    if rng.below(8) == 0 {
      phrase.text += draw_spelling(edit rng, ["", "#", draw_word(edit rng)])
    }

    if has_comment(phrase) {
      stderr += "notices: list, line {index + 1}: a comment needs a line of its own\n"
    }
  }

  (exit_code, stdout) = if stderr == "" { (1, "No active notices.\n") } else { (2, "") }
  if stderr == "" { stderr = expected_warnings(phrases, [], "", none) }
  scenarios.run(main.main, autostart: false, files: [("list", file_of(phrases))], () => {
    expect run_command("-p list", input: "") == CommandResult { exit_code, stdout, stderr }
  })
}

test "a list is reported as empty exactly if it has only blank lines and comments" (seed: u32)
    with scenarios {
  var rng = random.new(seed)
  phrases = draw_phrases(edit rng).first_items(rng.below(2)).list()
  var file = List.filled_by(rng.below(4), _ => pick(edit rng, gaps + ["", "# closure: ice", " #"]))
  file.insert(rng.below(file.size + 1), file_of(phrases))
  day = [Notice { reference: "A1", airfield: "XALD", start: 0, end: none, body: "w1" }]
  input = "A1 XALD {hour(0)} PERM w1\n"

  stdout = expected_list(day, [said_in("w1", phrases)], none)
  stderr = expected_warnings(phrases, day, "\n", none)
  scenarios.run(main.main, autostart: false, files: [("list", file.join("\n"))], () => {
    expect run_command("-p list", input) == expected_outcome(input, stdout, stderr)
  })
}

fn expect_agreement(body: Str, phrases: [Phrase], list: PhraseList) {
  reading = list.read(body)
  said = said_in(body, phrases)

  // The body is on both sides so that a failure shows it.
  expect (body, reading.class.name, reading.cancels, reading.mentions)
    == (body, said.class[..], said.targets(), said.mentions)
  expect (body, reading.lacks_reference_after, reading.lacks_reference_before)
    == (body, said.after.has(""), said.before.has(""))
}

// This needs no simulated machine, so it tries far more bodies than the test of the command can.
test "a body is read as the model reads it" (seed: u32) {
  var rng = random.new(seed)
  phrases = draw_phrases(edit rng)
  list = program.parse(file_of(phrases))
  for _ in 0..10 {
    expect_agreement(draw_body(edit rng, phrases), phrases, list)
  }
}

// Random bodies seldom have one particular character at the one place where it matters.
test "any character, put anywhere in a cancellation, is read as the model reads it" {
  phrases = [
    Phrase { label: "cancel", text: "cnl" },
    Phrase { label: "cancelled", text: "void" },
    Phrase { label: "closure", text: "rwy 9" },
  ]
  list = program.parse(file_of(phrases))
  body = each("cnl A1 and A2, B3", "cnl A1 A2.5", "A1, A2 and B3 void", "rwy 9; A1&A2 void")
  for char in List.filled_by(95, code => Char(u8(32 + code)))
      + "\t\u{a0}é’\u{2010}\u{2011}".char_list() {
    for at in 0..=body.size {
      expect_agreement("{body[..at]}{char}{body[at..]}", phrases, list)
    }
  }
}

test "invisible characters in a body or a phrase change nothing" (seed: u32) {
  var rng = random.new(seed)
  phrases = draw_phrases(edit rng)
  list = program.parse(file_of(phrases))
  pasted_phrases =
    phrases.map(phrase => Phrase { ..phrase, text: sprinkle(edit rng, phrase.text, invisible) })
  pasted_list = program.parse(file_of(pasted_phrases))
  for _ in 0..10 {
    body = draw_body(edit rng, phrases)
    pasted = sprinkle(edit rng, body, invisible)
    expect (pasted, list.read(pasted)) == (pasted, list.read(body))
    expect (body, pasted_list.read(body)) == (body, list.read(body))
  }
}
