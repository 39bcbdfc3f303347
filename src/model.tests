// Compares the whole command with a slow model of the spec, which works on lists of words and
// shares no code with the program.
import random
import server/scenarios { CommandResult, run_command }
import ./main

// There are few words, so phrases often overlap and tie. Some are parts of others.
const vocabulary: List<Text> = ["ice", "rwy", "fermé", "service"]
const classes: List<Text> = ["closure", "hazard", "advisory"]
const separators: List<Text> = [",", "&", "and"]
const marks: List<Text> = [",", ";", ".", "!", "(", ")", ":"]
const airfields: List<Text> = ["XALD", "XBRK"]

data Phrase { label: Text, words: List<Text> }
data Notice { reference: Text, airfield: Text, start: Int, end: Int, words: List<Text>, body: Text }
data Found { phrase: Phrase, start: Int, end: Int }

fn pick(edit rng: random.Rng, choices: [Text]) -> Text { choices[rng.below(choices.size)] }

fn draw_phrase(edit rng: random.Rng) -> Phrase {
  label = pick(edit rng, classes + ["cancel", "cancelled"])
  Phrase { label, words: List.filled_by(1 + rng.below(3), _ => pick(edit rng, vocabulary)) }
}

fn draw_list(edit rng: random.Rng) -> List<Text> {
  var words: List<Text> = ["a{rng.below(7)}"]
  for _ in 0..rng.below(4) {
    for _ in 0..rng.below(3) { words.push(pick(edit rng, separators)) }
    words.push("a{rng.below(7)}")
  }

  words
}

// A mark counts as a word here. Phrases and lists are drawn whole, so that they often meet.
fn draw_words(edit rng: random.Rng, phrases: [Phrase]) -> List<Text> {
  var words = List<Text>()
  for _ in 0..=rng.below(9) {
    match rng.below(8) {
      0 | 1 => words.append(draw_list(edit rng))
      2 | 3 => words.push(pick(edit rng, marks + separators))
      4 | 5 if not phrases.is_empty() => words.extend(phrases[rng.below(phrases.size)].words)
      else => words.push(pick(edit rng, vocabulary))
    }
  }

  words
}

// The notices are written in capitals, and the phrases aren't. Some spaces by marks are left out.
fn draw_body(edit rng: random.Rng, words: [Text]) -> Text {
  var body = words[0]
  for at in 1..words.size {
    may_touch = ",&;(".contains(words[at - 1]) or ",&;.!):".contains(words[at])
    body += if may_touch and rng.below(2) == 0 { words[at] } else { " {words[at]}" }
  }

  body.upper_ascii().replace("é", "É")
}

fn draw_notice(edit rng: random.Rng, reference: Str, phrases: [Phrase]) -> Notice {
  words = draw_words(edit rng, phrases)
  body = draw_body(edit rng, words)
  airfield = pick(edit rng, airfields)
  start = rng.below(3)
  Notice { reference, airfield, start, end: start + rng.below(3), words, body }
}

// Takes the longest match that's still free, the first listed among equals, until none is left.
fn matches(words: [Text], phrases: [Phrase]) -> List<Found> {
  var found = List<Found>()
  loop {
    var best: Found? = none, best_length = 0
    for phrase in phrases {
      length = phrase.words.join(" ").char_count()
      for start in 0..words.size {
        end = start + phrase.words.size
        if end > words.size or words[start..end] != phrase.words { continue }
        if length > best_length and found.all(other => other.end <= start or end <= other.start) {
          best = Found { phrase, start, end }
          best_length = length
        }
      }
    }

    found.push(best else return found)
  }
}

fn class_of(notice: Notice, phrases: [Phrase]) -> Text {
  labels = matches(notice.words, phrases).map(found => found.phrase.label)
  classes.first_where(class => labels.has(class)) else "advisory"
}

fn labeled(notice: Notice, phrases: [Phrase], label: Str) -> List<Found> {
  matches(notice.words, phrases).filter(found => found.phrase.label == label)
}

fn is_reference(word: Str) -> Bool { word.bytes.any(byte => byte.is_digit()) }

// Takes the words on one side of a cancellation phrase, nearest first, and returns the references
// that it cancels, or just "" if it has none.
fn cancelled_among(words: [Text], set_off_by: Str) -> List<Text> {
  if words.is_empty() or not is_reference(words[0]) { return [""] }

  var size = 1
  for end in 1..=words.size {
    is_list = words[..end].all(word => is_reference(word) or separators.has(word))
    if is_list and is_reference(words[end - 1]) { size = end }
  }

  is_set_off = size == words.size or set_off_by.contains(words[size])
  words[..if is_set_off { size } else { 1 }].filter(is_reference).map(word => word.upper_ascii())
}

fn targets_after(notice: Notice, phrases: [Phrase]) -> List<Text> {
  labeled(notice, phrases, "cancel").flat_map(found => {
    after = notice.words[found.end..]
    first = after.find_where(word => word != ":" and word != "(") else after.size
    cancelled_among(after[first..], ",;.!)")
  })
}

fn targets_before(notice: Notice, phrases: [Phrase]) -> List<Text> {
  labeled(notice, phrases, "cancelled").flat_map(found => {
    cancelled_among(notice.words[..found.start].reversed(), ",;.!(")
  })
}

fn targets(notice: Notice, phrases: [Phrase]) -> List<Text> {
  targets_after(notice, phrases) + targets_before(notice, phrases)
}

fn is_cancelled(day: [Notice], index: Int, phrases: [Phrase]) -> Bool {
  day[index + 1..].any(later => targets(later, phrases).has(day[index].reference))
}

fn hour(number: Int) -> Text { "2027-01-07T0{number}:00Z" }

fn expected_list(day: [Notice], phrases: [Phrase], at: Int?) -> Text {
  var sections = List<Text>()
  for airfield in airfields {
    var rows = ""
    for class in classes {
      for index, notice in day {
        if notice.airfield != airfield or class_of(notice, phrases) != class { continue }
        if is_cancelled(day, index, phrases) { continue }
        if at is some(now) and (now < notice.start or now > notice.end) { continue }
        rows += "  {class.upper_ascii().pad_end(8)}  {notice.reference}"
        rows += "  {hour(notice.start)} to {hour(notice.end)}  {notice.body}\n"
      }
    }

    if rows != "" { sections.push("{airfield}\n{rows}") }
  }

  if sections.is_empty() { "No active notices.\n" } else { sections.join("\n") }
}

fn expected_warnings(day: [Notice], phrases: [Phrase]) -> Text {
  var text = ""
  for index, notice in day {
    for target in List.filled_by(7, number => "A{number}") {
      if not targets(notice, phrases).has(target) { continue }
      why = match day.find_where(other => other.reference == target) {
        none => "is unknown"
        some(place) if place > index => "was issued after it"
        some(place) if place == index => "is its own reference"
        else => continue
      }

      text += "notices: {notice.reference} can't cancel {target}, which {why}\n"
    }
  }

  for notice in day {
    start = "notices: {notice.reference} has a cancellation phrase with no reference"
    if targets_after(notice, phrases).has("") { text += "{start} after it\n" }
    if targets_before(notice, phrases).has("") { text += "{start} before it\n" }
  }

  for index, notice in day {
    if targets(notice, phrases).is_empty() { continue }
    for name in List.filled_by(7, number => "A{number}") {
      earlier = day[..index].find_where(other => other.reference == name) else continue
      if notice.words.has(name.lower_ascii()) and not is_cancelled(day, earlier, phrases) {
        text += "notices: {notice.reference} mentions {name}, which was not cancelled\n"
      }
    }
  }

  text
}

test "the command agrees with the model" (seed: u32) with scenarios {
  var rng = random.new(seed), references = List.filled_by(rng.below(7), number => "A{number}")
  rng.shuffle(edit references)
  phrases = List.filled_by(rng.below(10), _ => draw_phrase(edit rng))
  day = references.map(reference => draw_notice(edit rng, reference, phrases))
  at: Int? = if rng.below(2) == 0 { none } else { rng.below(5) }

  list = phrases.map(phrase => "{phrase.label}: {phrase.words.join(" ")}\n").join("")
  input = day.map(notice => {
    "{notice.reference} {notice.airfield} {hour(notice.start)} {hour(notice.end)} {notice.body}\n"
  })

  arguments = if at is some(now) { "-p list --at {hour(now)}" } else { "-p list" }
  stdout = expected_list(day, phrases, at)
  stderr = expected_warnings(day, phrases)
  scenarios.run(main.main, autostart: false, files: [("list", list)], () => {
    expect run_command(arguments, input: input.join(""))
      == CommandResult { exit_code: if stderr == "" { 0 } else { 1 }, stdout, stderr }
  })
}
