// Compares the program with a slow model of README.md and NOTES.md, which works on lists of
// characters and shares no code with it.
import random
import unicode
import server/scenarios { CommandResult, run_command }
import ./lines { BadLines }
import ./main
import ./notices
import ./phrases as program { PhraseList }

// There are few words, so phrases often overlap and tie. Some are parts of others, and some have a
// digit or a mark at one end.
const vocabulary: List<Text> = ["ice", "rwy", "fermé", "service"]

const odd_words: List<Text> = [
  "ferme", "9", "09", "rwy9", "a/c", "de-ice", "don't", "#ice", "#9", "rwy:", "a",
]

// Some references begin or end with another, and one has a phrase's word in it.
const references: List<Text> = ["A1", "A2", "A10", "A1B", "A1/27", "NW-A2", "ICE9"]
const near_references: List<Text> = ["09/27", "A1/", "A2-", "-A1", "ÉA1", "A2é", "A1.5", "A2'S"]

// What may stand in a body where a window's start or end could, and isn't either.
const near_times: List<Text> = [
  "to",
  "PERMANENT",
  "2027-01-07T06:00",
  "2027-01-07T06:00Z,",
  "2027-01-07T06:00:00Z",
  "2027-02-30T06:00Z",
  "2027\u{2011}01\u{2011}07T06:00Z",
  "2027-01-07T06:00Z\u{200b}",
]

const classes: List<Text> = ["closure", "hazard", "advisory"]
const separators: List<Text> = [",", "&", "and"]
const marks = ",;.!():#?'’-/\"_"
const hyphens: List<Text> = ["-", "\u{2010}", "\u{2011}"]
const gaps: List<Text> = ["\t", "  ", " \t", "\u{a0}"]
const endings: List<Text> = ["", " ", "\r", "\u{2028}", "\n", "\r\n", "\n\n", "\n \t", "\n\u{a0}\r"]
const line_ends: List<Text> = ["\n", "\r\n", " \n", "\t\u{a0}\r\n"]
const indents: List<Text> = [" ", "\t", "    ", " \t\u{a0}"]
const airfields: List<Text> = ["X10", "X9", "XALD", "XALDA"]  // in alphabetical order
const flight_names: List<Text> = ["ZZ9", "AB1", "AB12", "7"]
const roles: List<Text> = ["departure", "destination", "alternate"]

data Phrase { label: Text, text: Text }
data Notice { reference: Text, airfield: Text, start: Int, end: Int?, body: Text }
data Stop { flight: Text, airfield: Text, role: Text, start: Int, end: Int }
data Found { label: Text, start: Int, end: Int }

// What a body says. `after` and `before` have a "" for each phrase with no reference on that side.
data Said { class: Text, after: List<Text>, before: List<Text>, mentions: List<Text> }

fn pick(edit rng: random.Rng, choices: [Text]) -> Text { choices[rng.below(choices.size)] }

fn draw_word(edit rng: random.Rng) -> Text {
  if rng.below(5) == 0 { pick(edit rng, odd_words) } else { pick(edit rng, vocabulary) }
}

fn draw_mark(edit rng: random.Rng) -> Text { "{marks.char_list()[rng.below(marks.char_count())]}" }

fn draw_reference(edit rng: random.Rng) -> Text {
  if rng.below(10) == 0 { pick(edit rng, near_references) } else { pick(edit rng, references) }
}

// Writes the words in any case, with any spacing. Marks often touch their neighbors, and so
// sometimes do two words.
fn draw_spelling(edit rng: random.Rng, words: [Text]) -> Text {
  var text = ""
  for at, word in words {
    if at > 0 {
      is_by_mark = word.char_count() == 1 or words[at - 1].char_count() == 1
      touches = rng.below(if is_by_mark { 2 } else { 8 }) == 0
      text += if touches { "" } else if rng.below(4) == 0 { pick(edit rng, gaps) } else { " " }
    }

    text += match rng.below(3) {
      0 => word.upper_ascii().replace("é", "É")
      1 => word.lower_ascii().replace("é", "e\u{301}")
      else => word
    }
  }

  text
}

// A notice's own fields take only "-", but free text may have any kind of hyphen.
fn draw_free_text(edit rng: random.Rng, words: [Text]) -> Text {
  draw_spelling(edit rng, words).replace("-", pick(edit rng, hyphens))
}

fn draw_any_phrases(edit rng: random.Rng) -> List<Phrase> {
  List.filled_by(rng.below(10), _ => {
    label = pick(edit rng, classes + ["cancel", "cancelled"])
    words = List.filled_by(1 + rng.below(3), _ => draw_word(edit rng))
    Phrase { label, text: draw_free_text(edit rng, words) }
  })
}

fn has_comment(phrase: Phrase) -> Bool {
  phrase.text.count("#") > List.filled_by(10, digit => phrase.text.count("#{digit}")).sum()
}

fn draw_phrases(edit rng: random.Rng) -> List<Phrase> {
  draw_any_phrases(edit rng).filter(phrase => not has_comment(phrase))
}

// A list often has a mark at either end, since those decide how much of it is cancelled.
fn draw_list(edit rng: random.Rng) -> List<Text> {
  var words = List<Text>()
  if rng.below(3) == 0 { words.push(draw_mark(edit rng)) }
  words.push(draw_reference(edit rng))
  for _ in 0..rng.below(4) {
    for _ in 0..rng.below(3) { words.push(pick(edit rng, separators)) }
    words.push(draw_reference(edit rng))
  }

  if rng.below(3) == 0 { words.push(draw_mark(edit rng)) }
  words
}

// Phrases and lists are drawn whole, so that they often meet.
fn draw_body(edit rng: random.Rng, phrases: [Phrase]) -> Text {
  var words = List<Text>()
  for _ in 0..=rng.below(9) {
    match rng.below(9) {
      0 | 1 | 2 => words.append(draw_list(edit rng))
      3 => words.push(draw_mark(edit rng))
      4 => words.push(pick(edit rng, separators))
      5 | 6 | 7 if not phrases.is_empty() => words.push(phrases[rng.below(phrases.size)].text)
      else => words.push(draw_word(edit rng))
    }
  }

  draw_free_text(edit rng, words)
}

// A few times in any order, among other words that a window might be taken to have.
fn draw_times(edit rng: random.Rng) -> Text {
  words = List.filled_by(1 + rng.below(4), _ => match rng.below(5) {
    0 => pick(edit rng, near_times)
    1 => "PERM"
    else => hour(rng.below(10))
  })

  draw_spelling(edit rng, words)
}

fn draw_notice(edit rng: random.Rng, reference: Str, phrases: [Phrase]) -> Notice {
  var parts = [draw_body(edit rng, phrases)].list()
  while rng.below(4) == 0 {
    parts.insert(rng.below(parts.size + 1), draw_times(edit rng))
  }

  body = parts.join(" ")
  airfield = pick(edit rng, airfields.last_items(1 + rng.below(airfields.size)))
  start = rng.below(3)
  end: Int? = if rng.below(4) == 0 { none } else { start + rng.below(3) }
  Notice { reference, airfield, start, end, body }
}

fn draw_stop(edit rng: random.Rng) -> Stop {
  flight = pick(edit rng, flight_names)
  airfield = pick(edit rng, airfields.last_items(1 + rng.below(airfields.size)))
  start = rng.below(5)
  Stop { flight, airfield, role: pick(edit rng, roles), start, end: start + rng.below(3) }
}

// Evens out case, spacing and hyphens, for the characters that are drawn here.
fn evened(text: Str) -> List<Char> {
  capitals = text.upper_ascii().replace("é", "É").replace("E\u{301}", "É")
  plain = capitals.replace("\u{2010}", "-").replace("\u{2011}", "-")
  plain.replace("\u{a0}", " ").words().list().join(" ").char_list()
}

fn text_of(chars: [Char]) -> Text { chars.map(char => "{char}").join("") }
fn is_letter(char: Char) -> Bool { char is 'A'..='Z' | 'É' }
fn is_digit(char: Char) -> Bool { char is '0'..='9' }
fn is_in_run(char: Char) -> Bool { is_letter(char) or is_digit(char) or char is '/' | '-' }
fn is_among(char: Char, set: Str) -> Bool { set.char_list().has(char) }

fn is_break(body: [Char], at: Int) -> Bool {
  if at == 0 or at == body.size { return true }
  pair = body[at - 1..at + 1]
  not pair.all(is_letter) and not pair.all(is_digit)
}

// Takes the longest match that's still free, the first listed among equals, until none is left.
fn matches(body: [Char], phrases: [Phrase]) -> List<Found> {
  var found = List<Found>()
  loop {
    var best: Found? = none, best_length = 0
    for phrase in phrases {
      chars = evened(phrase.text)
      for start in 0..body.size {
        end = start + chars.size
        if end > body.size or chars.size <= best_length or body[start..end] != chars { continue }
        is_free = found.all(other => other.end <= start or end <= other.start)
        if is_free and is_break(body, start) and is_break(body, end) {
          best = Found { label: phrase.label, start, end }
          best_length = chars.size
        }
      }
    }

    found.push(best else return found)
  }
}

fn is_reference(word: [Char]) -> Bool {
  word.any(is_digit)
    and word.all(char => is_in_run(char) and char != 'É')
    and is_letter(word[0])
    and word[word.size - 1] is not '/' | '-'
}

// Returns the references in a stretch of a body, if it's a list that begins and ends with one.
fn list_in(stretch: [Char]) -> List<Text>? {
  words = stretch.split_where(char => is_among(char, " ,&"))
  if not is_reference(words[0]) or not is_reference(words[words.size - 1]) { return none }
  for word in words {
    if not (word.is_empty() or is_reference(word) or text_of(word) == "AND") { return none }
  }

  words.filter(is_reference).map(text_of)
}

// Takes the characters past a list's far end, nearest first.
fn cancelled_of(list: List<Text>, beyond: [Char], set_off_by: Str) -> List<Text> {
  mark = beyond.first_where(char => char != ' ') else return list
  if is_among(mark, set_off_by) { list } else { [list[0]] }
}

fn targets_after(after: [Char]) -> List<Text> {
  rest = after[after.find_where(char => not is_among(char, " :#(")) else after.size..]
  var word = rest.split_where(char => is_among(char, " ,;&"))[0]
  while word.last() is some('.' | ':' | ')' | '!') { word = word[..word.size - 1] }
  if not is_reference(word) { return [""] }

  for end in reverse 0..=rest.size {
    beyond = rest[end..]
    if beyond.first() is some(char) and (is_in_run(char) or is_among(char, "'’")) { continue }
    if beyond is ['.', '0'..='9', ..] { continue }
    if list_in(rest[..end]) is some(list) { return cancelled_of(list, beyond, ",;.!)") }
  }

  panic("one reference is a list")
}

fn targets_before(before: [Char]) -> List<Text> {
  rest = if before.last() == ' ' { before[..before.size - 1] } else { before }
  for start in 0..rest.size {
    if start > 0 and is_in_run(rest[start - 1]) { continue }
    list = list_in(rest[start..]) else continue
    return cancelled_of(list.reversed(), rest[..start].reversed(), ",;.!(")
  }

  [""]
}

fn said_in(written: Str, phrases: [Phrase]) -> Said {
  body = evened(written)
  found = matches(body, phrases)
  labels = found.map(each => each.label)
  runs = body.split_where(char => not is_in_run(char)).filter(is_reference).map(text_of)
  Said {
    class: classes.first_where(class => labels.has(class)) else "advisory",
    after: found
      .filter(each => each.label == "cancel")
      .flat_map(each => targets_after(body[each.end..])),
    before: found
      .filter(each => each.label == "cancelled")
      .flat_map(each => targets_before(body[..each.start])),
    mentions: if labels.has("cancel") or labels.has("cancelled") { in_order(runs) } else { [] },
  }
}

fn in_order(names: [Text]) -> List<Text> {
  Set.of(names).keys().filter(name => name != "").sorted()
}

fn Said.targets(self) -> List<Text> { in_order(@after + @before) }

fn is_cancelled(day: [Notice], said: [Said], index: Int) -> Bool {
  said[index + 1..].any(later => later.targets().has(day[index].reference))
}

fn hour(number: Int?) -> Text {
  if number is some(n) { "2027-01-07T0{n}:00Z" } else { "PERM" }
}

fn expected_rows(shown: [(Text, Notice)]) -> Text {
  var rows = "", width = 0
  for (_, notice) in shown { width = max(width, notice.reference.size) }
  for (class, notice) in shown {
    rows += "  {class.upper_ascii().pad_end(8)}  {notice.reference.pad_end(width)}"
    rows += "  {hour(notice.start)} to {hour(notice.end).pad_end(17)}"
    rows += "  {notice.body.replace("\t", " ")}\n"
  }

  rows
}

fn expected_list(day: [Notice], said: [Said], time: Int?) -> Text {
  var sections = List<Text>()
  for airfield in airfields {
    var shown = List<(Text, Notice)>()
    for class in classes {
      for index, notice in day {
        if notice.airfield != airfield or said[index].class != class { continue }
        if is_cancelled(day, said, index) { continue }
        if time is some(now) and (now < notice.start or now > (notice.end else now)) { continue }
        shown.push((class, notice))
      }
    }

    if not shown.is_empty() { sections.push("{airfield}\n{expected_rows(shown)}") }
  }

  if sections.is_empty() { "No active notices.\n" } else { sections.join("\n") }
}

fn touches(notice: Notice, stop: Stop) -> Bool {
  for now in stop.start..=stop.end {
    if notice.airfield == stop.airfield and notice.start <= now <= (notice.end else now) {
      return true
    }
  }

  false
}

fn shown_at(stop: Stop, day: [Notice], said: [Said]) -> List<(Text, Notice)> {
  var shown = List<(Text, Notice)>()
  for class in classes {
    for index, notice in day {
      if said[index].class == class
          and touches(notice, stop)
          and not is_cancelled(day, said, index) {
        shown.push((class, notice))
      }
    }
  }

  shown
}

fn expected_stop(stop: Stop, day: [Notice], said: [Said]) -> Text {
  var text = "{stop.airfield} {stop.role}, {hour(stop.start)} to {hour(stop.end)}\n"
  shown = shown_at(stop, day, said)
  text += expected_rows(shown)
  if shown.is_empty() {
    is_named = day.any(notice => notice.airfield == stop.airfield)
    text += if is_named { "  No active notices.\n" } else { "  No notice names this airfield.\n" }
  }

  for index, notice in day {
    for later in index + 1..day.size {
      if not touches(notice, stop) or not said[later].targets().has(notice.reference) { continue }
      text += "  Removed {notice.reference}: {notice.body}\n".replace("\t", " ")
      text += "    by {day[later].reference}, valid from {hour(day[later].start)}: "
      text += "{day[later].body}\n".replace("\t", " ")
      break
    }
  }

  text
}

fn expected_briefing(stops: [Stop], day: [Notice], said: [Said]) -> Text {
  var sections = List<Text>()
  for index, first in stops {
    if stops[..index].any(earlier => earlier.flight == first.flight) { continue }

    route = stops.filter(stop => stop.flight == first.flight)
    shown = route.flat_map(stop => shown_at(stop, day, said))
    strongest = classes.first_where(class => shown.any(row => row.0 == class))
    heading = if strongest is some(class) { class.upper_ascii() } else { "no active notices" }
    sections.push(
      "Flight {first.flight}: {heading}\n"
        + route.map(stop => expected_stop(stop, day, said)).join("")
    )
  }

  if sections.is_empty() { "No flights.\n" } else { sections.join("\n") }
}

// This knows only the times that are drawn here.
fn holds_window(body: Str) -> Bool {
  starts = List.filled_by(10, number => hour(number))
  spaced = " {body.upper_ascii().replace("\u{a0}", " ").words().list().join(" ")} "
  starts.any(start => (starts + ["PERM"]).any(end => spaced.contains(" {start} {end} ")))
}

fn expected_warnings(phrases: [Phrase], day: [Notice], ending: Str, time: Int?) -> Text {
  said = day.map(notice => said_in(notice.body, phrases))
  var text = ""
  if phrases.is_empty() { text += "notices: no phrases were read\n" }
  if day.is_empty() { text += "notices: no notices were read\n" }
  for notice in day {
    if holds_window(notice.body) {
      text += "notices: {notice.reference} may have another notice inside its body\n"
    }
  }

  if day.last() is some(last) and not ending.contains("\n") {
    text += "notices: {last.reference} may be cut off, since no line break ends it\n"
  }

  for index, notice in day {
    for target in said[index].targets() {
      why = match day.find_where(other => other.reference == target) {
        none => "is unknown"
        some(place) if place > index => "was issued after it"
        some(place) if place == index => "is its own reference"
        else => continue
      }

      text += "notices: {notice.reference} can't cancel {target}, which {why}\n"
    }
  }

  for index, notice in day {
    start = "notices: {notice.reference} has a cancellation phrase with no reference"
    if said[index].after.has("") { text += "{start} after it\n" }
    if said[index].before.has("") { text += "{start} before it\n" }
  }

  for index, notice in day {
    for name in said[index].mentions {
      earlier = day[..index].find_where(other => other.reference == name) else continue
      if not is_cancelled(day, said, earlier) {
        text += "notices: {notice.reference} mentions {name}, which was not cancelled\n"
      }
    }
  }

  for index, notice in day {
    for name in said[index].targets() {
      target = day[..index].first_where(other => other.reference == name) else continue
      if time is some(now) and now < notice.start and target.start <= now <= (target.end else now) {
        text += "notices: {notice.reference} cancels {name}, "
        text += "but isn't valid until {hour(notice.start)}\n"
      }
    }
  }

  for index, notice in day {
    for name in said[index].targets() {
      target = day[..index].first_where(other => other.reference == name) else continue
      if target.airfield != notice.airfield {
        text += "notices: {notice.reference} at {notice.airfield} "
        text += "cancels {name} at {target.airfield}\n"
      }
    }
  }

  text
}

fn begins_like_notice(line: Str) -> Bool {
  words = line.upper_ascii().replace("\u{a0}", " ").words().map(word => word.char_list())
  [name, airfield, start, ..] = words else return false
  shape = text_of(start.map(char => if is_digit(char) { '9' } else { char }))
  is_reference(name)
    and airfield.all(char => char is 'A'..='Z' | '0'..='9')
    and (shape.starts_with("9999-9-") or shape.starts_with("9999-99-"))
}

// A day that's drawn here has no other kind of bad line.
fn expected_refusal(input: Str) -> CommandResult? {
  var stderr = ""
  for at, line in input.split('\n').list() {
    if (line.starts_with(" ") or line.starts_with("\t")) and begins_like_notice(line) {
      stderr += "notices: standard input, line {at + 1}: an indented line looks like a new notice\n"
    }
  }

  if stderr == "" { none } else { CommandResult { exit_code: 2, stderr } }
}

fn expected_outcome(input: Str, stdout: Str, stderr: Str) -> CommandResult {
  expected_refusal(input)
    else CommandResult { exit_code: if stderr == "" { 0 } else { 1 }, stdout, stderr }
}

fn file_of(phrases: [Phrase]) -> Text {
  phrases.map(phrase => "{phrase.label}: {phrase.text}\n").join("")
}

fn draw_fields(edit rng: random.Rng, fields: [Text]) -> Text {
  fields.map(field => draw_spelling(edit rng, [field])).join(pick(edit rng, gaps + [" "]))
}

// Breaks the body at none, some or all of the places where one space stands alone. The rest of the
// model only sees the body on one line.
fn draw_wrapping(edit rng: random.Rng, body: Str) -> Text {
  chars = body.char_list()
  breaks_in_three = rng.below(4)
  var text = ""
  for at, char in chars {
    may_break = char == ' ' and not chars[at - 1].is_space() and not chars[at + 1].is_space()
    if may_break and rng.below(3) < breaks_in_three {
      text += pick(edit rng, line_ends) + pick(edit rng, indents)
    } else {
      text.push_char(char)
    }
  }

  text
}

fn draw_notice_lines(edit rng: random.Rng, notice: Notice) -> Text {
  fields = [notice.reference, notice.airfield, hour(notice.start), hour(notice.end)]
  "{draw_fields(edit rng, fields)} {draw_wrapping(edit rng, notice.body)}"
}

fn draw_stop_line(edit rng: random.Rng, stop: Stop) -> Text {
  fields = [stop.flight, stop.airfield, stop.role, hour(stop.start), hour(stop.end)]
  draw_fields(edit rng, fields) + pick(edit rng, endings)
}

test "the command agrees with the model" (seed: u32) with scenarios {
  var rng = random.new(seed), names = copy references
  rng.shuffle(edit names)
  phrases = draw_phrases(edit rng)
  day = names.first_items(rng.below(7)).map(name => draw_notice(edit rng, name, phrases))
  time: Int? = if rng.below(2) == 0 { none } else { rng.below(5) }
  ending = pick(edit rng, endings)
  input = day.map(notice => draw_notice_lines(edit rng, notice)).join("\n") + ending

  said = day.map(notice => said_in(notice.body, phrases))
  arguments = if time is none { "-p list" } else { "-p list --at {hour(time)}" }
  stdout = expected_list(day, said, time)
  stderr = expected_warnings(phrases, day, ending, time)
  scenarios.run(main.main, autostart: false, files: [("list", file_of(phrases))], () => {
    expect run_command(arguments, input) == expected_outcome(input, stdout, stderr)
  })
}

// With a phrase that's sure to cancel, several notices often name the same one.
fn draw_cancelling_day(edit rng: random.Rng) -> (List<Phrase>, List<Notice>) {
  var names = copy references
  rng.shuffle(edit names)
  phrases = draw_phrases(edit rng) + [Phrase { label: "cancel", text: "cnl" }]
  var day = names.first_items(rng.below(8)).map(name => draw_notice(edit rng, name, phrases))
  for edit notice in day {
    while rng.below(2) == 0 {
      notice.body += "; cnl {pick(edit rng, names.first_items(3))}"
    }
  }

  (phrases, day)
}

test "a day of many cancellations agrees with the model at each hour" (seed: u32) with scenarios {
  var rng = random.new(seed)
  (phrases, day) = draw_cancelling_day(edit rng)
  input = day.map(notice => draw_notice_lines(edit rng, notice) + "\n").join("")

  said = day.map(notice => said_in(notice.body, phrases))
  scenarios.run(main.main, autostart: false, files: [("list", file_of(phrases))], () => {
    for time in 0..3 {
      stderr = expected_warnings(phrases, day, "\n", time)
      expect run_command("-p list --at {hour(time)}", input)
        == expected_outcome(input, expected_list(day, said, time), stderr)
    }
  })
}

test "a briefing agrees with the model" (seed: u32) with scenarios {
  var rng = random.new(seed)
  (phrases, day) = draw_cancelling_day(edit rng)
  stops = List.filled_by(rng.below(8), _ => draw_stop(edit rng))
  ending = pick(edit rng, endings)
  input = day.map(notice => draw_notice_lines(edit rng, notice)).join("\n") + ending
  flights = stops.map(stop => draw_stop_line(edit rng, stop)).join("\n")

  said = day.map(notice => said_in(notice.body, phrases))
  stdout = expected_briefing(stops, day, said)
  stderr = expected_warnings(phrases, day, ending, none)
  scenarios.run(
    main.main,
    autostart: false,
    files: [("list", file_of(phrases)), ("flights", flights)],
    () => {
      expect run_command("-p list --flights flights", input)
        == expected_outcome(input, stdout, stderr)
    },
  )
}

// This goes by the damage that was done, and not by the rule that finds it.
test "no notice is swallowed in silence when a line break is lost" (seed: u32) with scenarios {
  var rng = random.new(seed)
  phrases = draw_phrases(edit rng)
  day = references.map(name => draw_notice_lines(edit rng, draw_notice(edit rng, name, phrases)))
  lost = rng.below(day.size - 1)
  input = day[..lost + 1].join("\n") + day[lost + 1..].join("\n") + "\n"
  scenarios.run(main.main, autostart: false, files: [("list", file_of(phrases))], () => {
    outcome = run_command("-p list", input)
    if expected_refusal(input) is some(refusal) {
      expect outcome == refusal
    } else {
      expect outcome.stderr.contains(": {references[lost]} may have another notice inside its body")
      expect outcome.exit_code == 1
    }
  })
}

// This goes by the damage that was done too.
test "no notice is swallowed when it's indented, whatever follows its month" (seed: u32)
    with scenarios {
  var rng = random.new(seed)
  phrases = draw_phrases(edit rng)
  var day =
    references.map(name => draw_notice_lines(edit rng, draw_notice(edit rng, name, phrases)))
  slipped = rng.below(day.size)
  (start, some(rest)) = day[slipped].cut_text("2027-01-") else panic("a notice has a start")
  month = pick(edit rng, ["2027-01-", "2027-1-", "0000-13-"])
  mistyped = text_of(rest.char_list().filter(char => char.is_space() or rng.below(8) > 0))
  day[slipped] = "{pick(edit rng, indents)}{start}{month}{mistyped}"
  number = 1 + day[..slipped].sum(notice => 1 + notice.count("\n"))
  scenarios.run(main.main, autostart: false, files: [("list", file_of(phrases))], () => {
    outcome = run_command("-p list", input: day.join("\n") + "\n")
    expect outcome.stderr.contains("line {number}: an indented line looks like a new notice\n")
    expect outcome.exit_code == 2 and outcome.stdout.is_empty()
  })
}

test "any character, put anywhere in an indented line, is judged as the model judges it" {
  line = each("B1 X9 2027-01-07", "nw-1/2 x 2027-1-", "B1 X 202-01-", "B1 X 2027--", "B X 2027-1-")
  for char in List.filled_by(95, code => Char(u8(32 + code))) + "\t\u{a0}é٣\u{2011}".char_list() {
    for at in 0..=line.size {
      changed = " {line[..at]}{char}{line[at..]}"
      file = "A1 XALD {hour(0)} PERM ice\n{changed}\n"
      bodies = notices.parse(file).notices.size catch _ { 0 }
      expect (changed, bodies) == (changed, if begins_like_notice(changed) { 0 } else { 1 })
    }
  }
}

type LineKind =
  | notice
  | no_body
  | garbled
  | indented_notice
  | continuation
  | garbled_continuation
  | blank

// Each line's last word has its number, so that no two are alike.
fn line_of(kind: LineKind, number: Int) -> List<u8> {
  match kind {
    :notice => concat(["A{number} XALD {hour(0)} PERM w{number}"])
    :no_body => concat(["A{number} XALD {hour(0)} PERM"])
    :garbled => [0xff]
    :indented_notice => concat([" A{number} XALD {hour(0)} PERM w{number}"])
    :continuation => concat([" w{number}"])
    :garbled_continuation => [' ', 0xff]
    :blank => [' ']
  }
}

// Returns the bodies, or else the numbers of the bad lines.
fn expected_reading(kinds: [LineKind]) -> (List<Text>, List<Int>) {
  var bodies = List<Text>(), bad = List<Int>()
  for at, kind in kinds {
    match kind {
      :notice => {
        end = at + 1 + kinds[at + 1..].split_where(below => below != :continuation)[0].size
        bodies.push(List.filled_by(end - at, line => "w{at + 1 + line}").join(" "))
      }

      :continuation => if at == 0 or kinds[at - 1] == :blank { bad.push(at + 1) }
      :no_body | :garbled | :indented_notice | :garbled_continuation => bad.push(at + 1)
      :blank => {}
    }
  }

  if bad.is_empty() { (bodies, []) } else { ([], bad) }
}

fn actual_reading(kinds: [LineKind]) -> (List<Text>, List<Int>) {
  file = List.filled_by(kinds.size, at => line_of(kinds[at], at + 1)).join("\n")
  day = notices.parse(file) catch BadLines(bad) { return ([], bad.lines.map(line => line.number)) }
  (day.notices.map(notice => notice.body), [])
}

test "five lines of any kinds give the model's bodies, or its bad lines" {
  count = LineKind.all.size
  for choice in 0..count.pow(5) {
    kinds = List.filled_by(5, at => LineKind.all[choice / count.pow(at) % count])
    expect (kinds, actual_reading(kinds)) == (kinds, expected_reading(kinds))
  }
}

test "each phrase with a comment is refused, and no other" (seed: u32) with scenarios {
  var rng = random.new(seed), phrases = draw_any_phrases(edit rng), stderr = ""
  for index, edit phrase in phrases {
    if rng.below(8) == 0 {
      phrase.text += draw_spelling(edit rng, ["", "#", draw_word(edit rng)])
    }

    if has_comment(phrase) {
      stderr += "notices: list, line {index + 1}: a comment needs a line of its own\n"
    }
  }

  (exit_code, stdout) = if stderr == "" { (1, "No active notices.\n") } else { (2, "") }
  if stderr == "" { stderr = expected_warnings(phrases, [], "", none) }
  scenarios.run(main.main, autostart: false, files: [("list", file_of(phrases))], () => {
    expect run_command("-p list", input: "") == CommandResult { exit_code, stdout, stderr }
  })
}

test "a list is reported as empty exactly if it has only blank lines and comments" (seed: u32)
    with scenarios {
  var rng = random.new(seed)
  phrases = draw_phrases(edit rng).first_items(rng.below(2)).list()
  var file = List.filled_by(rng.below(4), _ => pick(edit rng, gaps + ["", "# closure: ice", " #"]))
  file.insert(rng.below(file.size + 1), file_of(phrases))
  day = [Notice { reference: "A1", airfield: "XALD", start: 0, end: none, body: "w1" }]
  input = "A1 XALD {hour(0)} PERM w1\n"

  stdout = expected_list(day, [said_in("w1", phrases)], none)
  stderr = expected_warnings(phrases, day, "\n", none)
  scenarios.run(main.main, autostart: false, files: [("list", file.join("\n"))], () => {
    expect run_command("-p list", input) == expected_outcome(input, stdout, stderr)
  })
}

fn expect_agreement(body: Str, phrases: [Phrase], list: PhraseList) {
  reading = list.read(body)
  said = said_in(body, phrases)

  // The body is on both sides so that a failure shows it.
  expect (body, reading.class.name, reading.cancels, reading.mentions)
    == (body, said.class[..], said.targets(), said.mentions)
  expect (body, reading.lacks_reference_after, reading.lacks_reference_before)
    == (body, said.after.has(""), said.before.has(""))
}

// This needs no simulated machine, so it tries far more bodies than the test of the command can.
test "a body is read as the model reads it" (seed: u32) {
  var rng = random.new(seed)
  phrases = draw_phrases(edit rng)
  list = program.parse(file_of(phrases))
  for _ in 0..10 {
    expect_agreement(draw_body(edit rng, phrases), phrases, list)
  }
}

// Random bodies seldom have one particular character at the one place where it matters.
test "any character, put anywhere in a cancellation, is read as the model reads it" {
  phrases = [
    Phrase { label: "cancel", text: "cnl" },
    Phrase { label: "cancelled", text: "void" },
    Phrase { label: "closure", text: "rwy 9" },
  ]
  list = program.parse(file_of(phrases))
  body = each("cnl A1 and A2, B3", "cnl A1 A2.5", "A1, A2 and B3 void", "rwy 9; A1&A2 void")
  for char in List.filled_by(95, code => Char(u8(32 + code)))
      + "\t\u{a0}é’\u{2010}\u{2011}".char_list() {
    for at in 0..=body.size {
      expect_agreement("{body[..at]}{char}{body[at..]}", phrases, list)
    }
  }
}

// Scatters the characters through the text, at about one place in four.
fn sprinkle(edit rng: random.Rng, text: Str, extras: [Char]) -> Text {
  var chars = text.char_list()
  for _ in 0..=chars.size / 4 {
    chars.insert(rng.below(chars.size + 1), extras[rng.below(extras.size)])
  }

  text_of(chars)
}

// Every character that Unicode calls invisible, apart from the thousands that it only reserves.
fn list_invisible() -> List<Char> {
  chars = List.filled_by(0x110000, code => u32(code)).filter_map(code => Char.of(code))
  chars.filter(char => unicode.is_default_ignorable(char) and unicode.category(char) != :unassigned)
}

const invisible: List<Char> = list_invisible()

test "invisible characters in a body or a phrase change nothing" (seed: u32) {
  var rng = random.new(seed)
  phrases = draw_phrases(edit rng)
  list = program.parse(file_of(phrases))
  pasted_phrases =
    phrases.map(phrase => Phrase { ..phrase, text: sprinkle(edit rng, phrase.text, invisible) })
  pasted_list = program.parse(file_of(pasted_phrases))
  for _ in 0..10 {
    body = draw_body(edit rng, phrases)
    pasted = sprinkle(edit rng, body, invisible)
    expect (pasted, list.read(pasted)) == (pasted, list.read(body))
    expect (body, pasted_list.read(body)) == (body, list.read(body))
  }
}
