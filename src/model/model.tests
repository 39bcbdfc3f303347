// A slow model of README.md and NOTES.md, which works on lists of characters and shares no code
// with the program. It knows only the characters and times that draw.tests draws.
import server/scenarios { CommandResult }

pub const classes: List<Text> = ["closure", "hazard", "advisory"]
pub const airfields: List<Text> = ["X10", "X9", "XALD", "XALDA"]  // in alphabetical order

pub data Phrase { label: Text, text: Text }
pub data Notice { reference: Text, airfield: Text, start: Int, end: Int?, body: Text }
pub data Stop { flight: Text, airfield: Text, role: Text, start: Int, end: Int }
data Found { label: Text, start: Int, end: Int }

// What a body says. `after` and `before` have a "" for each phrase with no reference on that side.
pub data Said { class: Text, after: List<Text>, before: List<Text>, mentions: List<Text> }

pub fn has_comment(phrase: Phrase) -> Bool {
  phrase.text.count("#") > List.filled_by(10, digit => phrase.text.count("#{digit}")).sum()
}

// Evens out case, spacing and hyphens.
fn evened(text: Str) -> List<Char> {
  capitals = text.upper_ascii().replace("é", "É").replace("E\u{301}", "É")
  plain = capitals.replace("\u{2010}", "-").replace("\u{2011}", "-")
  plain.replace("\u{a0}", " ").words().list().join(" ").char_list()
}

pub fn text_of(chars: [Char]) -> Text { chars.map(char => "{char}").join("") }

fn is_letter(char: Char) -> Bool { char is 'A'..='Z' | 'É' }

fn is_digit(char: Char) -> Bool { char is '0'..='9' }

fn is_in_run(char: Char) -> Bool { is_letter(char) or is_digit(char) or char is '/' | '-' }

fn is_among(char: Char, set: Str) -> Bool { set.char_list().has(char) }

fn is_break(body: [Char], at: Int) -> Bool {
  if at == 0 or at == body.size { return true }
  pair = body[at - 1..at + 1]
  not pair.all(is_letter) and not pair.all(is_digit)
}

// Takes the longest match that's still free, the first listed among equals, until none is left.
fn matches(body: [Char], phrases: [Phrase]) -> List<Found> {
  var found = List<Found>()
  loop {
    var best: Found? = none, best_length = 0
    for phrase in phrases {
      chars = evened(phrase.text)
      for start in 0..body.size {
        end = start + chars.size
        if end > body.size or chars.size <= best_length or body[start..end] != chars { continue }
        is_free = found.all(other => other.end <= start or end <= other.start)
        if is_free and is_break(body, start) and is_break(body, end) {
          best = Found { label: phrase.label, start, end }
          best_length = chars.size
        }
      }
    }

    found.push(best else return found)
  }
}

fn is_reference(word: [Char]) -> Bool {
  word.any(is_digit)
    and word.all(char => is_in_run(char) and char != 'É')
    and is_letter(word[0])
    and word[word.size - 1] is not '/' | '-'
}

// Returns the references in a stretch of a body, if it's a list that begins and ends with one.
fn list_in(stretch: [Char]) -> List<Text>? {
  words = stretch.split_where(char => is_among(char, " ,&"))
  if not is_reference(words[0]) or not is_reference(words[words.size - 1]) { return none }
  for word in words {
    if not (word.is_empty() or is_reference(word) or text_of(word) == "AND") { return none }
  }

  words.filter(is_reference).map(text_of)
}

// Takes the characters past a list's far end, nearest first.
fn cancelled_of(list: List<Text>, beyond: [Char], set_off_by: Str) -> List<Text> {
  mark = beyond.first_where(char => char != ' ') else return list
  if is_among(mark, set_off_by) { list } else { [list[0]] }
}

fn targets_after(after: [Char]) -> List<Text> {
  rest = after[after.find_where(char => not is_among(char, " :#(")) else after.size..]
  var word = rest.split_where(char => is_among(char, " ,;&"))[0]
  while word.last() is some('.' | ':' | ')' | '!') { word = word[..word.size - 1] }
  if not is_reference(word) { return [""] }

  for end in reverse 0..=rest.size {
    beyond = rest[end..]
    if beyond.first() is some(char) and (is_in_run(char) or is_among(char, "'’")) { continue }
    if beyond is ['.', '0'..='9', ..] { continue }
    if list_in(rest[..end]) is some(list) { return cancelled_of(list, beyond, ",;.!)") }
  }

  panic("one reference is a list")
}

fn targets_before(before: [Char]) -> List<Text> {
  rest = if before.last() == ' ' { before[..before.size - 1] } else { before }
  for start in 0..rest.size {
    if start > 0 and is_in_run(rest[start - 1]) { continue }
    list = list_in(rest[start..]) else continue
    return cancelled_of(list.reversed(), rest[..start].reversed(), ",;.!(")
  }

  [""]
}

pub fn said_in(written: Str, phrases: [Phrase]) -> Said {
  body = evened(written)
  found = matches(body, phrases)
  labels = found.map(each => each.label)
  runs = body.split_where(char => not is_in_run(char)).filter(is_reference).map(text_of)
  Said {
    class: classes.first_where(class => labels.has(class)) else "advisory",
    after: found
      .filter(each => each.label == "cancel")
      .flat_map(each => targets_after(body[each.end..])),
    before: found
      .filter(each => each.label == "cancelled")
      .flat_map(each => targets_before(body[..each.start])),
    mentions: if labels.has("cancel") or labels.has("cancelled") { in_order(runs) } else { [] },
  }
}

fn in_order(names: [Text]) -> List<Text> {
  Set.of(names).keys().filter(name => name != "").sorted()
}

pub fn Said.targets(self) -> List<Text> { in_order(@after + @before) }

fn is_cancelled(day: [Notice], said: [Said], index: Int) -> Bool {
  said[index + 1..].any(later => later.targets().has(day[index].reference))
}

pub fn hour(number: Int?) -> Text {
  if number is some(n) { "2027-01-07T0{n}:00Z" } else { "PERM" }
}

fn expected_rows(shown: [(Text, Notice)]) -> Text {
  var rows = "", width = 0
  for (_, notice) in shown { width = max(width, notice.reference.size) }
  for (class, notice) in shown {
    rows += "  {class.upper_ascii().pad_end(8)}  {notice.reference.pad_end(width)}"
    rows += "  {hour(notice.start)} to {hour(notice.end).pad_end(17)}"
    rows += "  {notice.body.replace("\t", " ")}\n"
  }

  rows
}

pub fn expected_list(day: [Notice], said: [Said], time: Int?) -> Text {
  var sections = List<Text>()
  for airfield in airfields {
    var shown = List<(Text, Notice)>()
    for class in classes {
      for index, notice in day {
        if notice.airfield != airfield or said[index].class != class { continue }
        if is_cancelled(day, said, index) { continue }
        if time is some(now) and (now < notice.start or now > (notice.end else now)) { continue }
        shown.push((class, notice))
      }
    }

    if not shown.is_empty() { sections.push("{airfield}\n{expected_rows(shown)}") }
  }

  if sections.is_empty() { "No active notices.\n" } else { sections.join("\n") }
}

fn touches(notice: Notice, stop: Stop) -> Bool {
  for now in stop.start..=stop.end {
    if notice.airfield == stop.airfield and notice.start <= now <= (notice.end else now) {
      return true
    }
  }

  false
}

fn shown_at(stop: Stop, day: [Notice], said: [Said]) -> List<(Text, Notice)> {
  var shown = List<(Text, Notice)>()
  for class in classes {
    for index, notice in day {
      if said[index].class == class
          and touches(notice, stop)
          and not is_cancelled(day, said, index) {
        shown.push((class, notice))
      }
    }
  }

  shown
}

fn expected_stop(stop: Stop, day: [Notice], said: [Said]) -> Text {
  var text = "{stop.airfield} {stop.role}, {hour(stop.start)} to {hour(stop.end)}\n"
  shown = shown_at(stop, day, said)
  text += expected_rows(shown)
  if shown.is_empty() {
    is_named = day.any(notice => notice.airfield == stop.airfield)
    text += if is_named { "  No active notices.\n" } else { "  No notice names this airfield.\n" }
  }

  for index, notice in day {
    for later in index + 1..day.size {
      if not touches(notice, stop) or not said[later].targets().has(notice.reference) { continue }
      text += "  Removed {notice.reference}: {notice.body}\n".replace("\t", " ")
      text += "    by {day[later].reference}, valid from {hour(day[later].start)}: "
      text += "{day[later].body}\n".replace("\t", " ")
      break
    }
  }

  text
}

pub fn expected_briefing(stops: [Stop], day: [Notice], said: [Said]) -> Text {
  var sections = List<Text>()
  for index, first in stops {
    if stops[..index].any(earlier => earlier.flight == first.flight) { continue }

    route = stops.filter(stop => stop.flight == first.flight)
    shown = route.flat_map(stop => shown_at(stop, day, said))
    strongest = classes.first_where(class => shown.any(row => row.0 == class))
    heading = if strongest is some(class) { class.upper_ascii() } else { "no active notices" }
    sections.push(
      "Flight {first.flight}: {heading}\n"
        + route.map(stop => expected_stop(stop, day, said)).join("")
    )
  }

  if sections.is_empty() { "No flights.\n" } else { sections.join("\n") }
}

fn holds_window(body: Str) -> Bool {
  starts = List.filled_by(10, number => hour(number))
  spaced = " {body.upper_ascii().replace("\u{a0}", " ").words().list().join(" ")} "
  starts.any(start => (starts + ["PERM"]).any(end => spaced.contains(" {start} {end} ")))
}

pub fn expected_warnings(phrases: [Phrase], day: [Notice], ending: Str, time: Int?) -> Text {
  said = day.map(notice => said_in(notice.body, phrases))
  var text = ""
  if phrases.is_empty() { text += "notices: no phrases were read\n" }
  if day.is_empty() { text += "notices: no notices were read\n" }
  for notice in day {
    if holds_window(notice.body) {
      text += "notices: {notice.reference} may have another notice inside its body\n"
    }
  }

  if day.last() is some(last) and not ending.contains("\n") {
    text += "notices: {last.reference} may be cut off, since no line break ends it\n"
  }

  for index, notice in day {
    for target in said[index].targets() {
      why = match day.find_where(other => other.reference == target) {
        none => "is unknown"
        some(place) if place > index => "was issued after it"
        some(place) if place == index => "is its own reference"
        else => continue
      }

      text += "notices: {notice.reference} can't cancel {target}, which {why}\n"
    }
  }

  for index, notice in day {
    start = "notices: {notice.reference} has a cancellation phrase with no reference"
    if said[index].after.has("") { text += "{start} after it\n" }
    if said[index].before.has("") { text += "{start} before it\n" }
  }

  for index, notice in day {
    for name in said[index].mentions {
      earlier = day[..index].find_where(other => other.reference == name) else continue
      if not is_cancelled(day, said, earlier) {
        text += "notices: {notice.reference} mentions {name}, which was not cancelled\n"
      }
    }
  }

  for index, notice in day {
    for name in said[index].targets() {
      target = day[..index].first_where(other => other.reference == name) else continue
      if time is some(now) and now < notice.start and target.start <= now <= (target.end else now) {
        text += "notices: {notice.reference} cancels {name}, "
        text += "but isn't valid until {hour(notice.start)}\n"
      }
    }
  }

  for index, notice in day {
    for name in said[index].targets() {
      target = day[..index].first_where(other => other.reference == name) else continue
      if target.airfield != notice.airfield {
        text += "notices: {notice.reference} at {notice.airfield} "
        text += "cancels {name} at {target.airfield}\n"
      }
    }
  }

  text
}

pub fn begins_like_notice(line: Str) -> Bool {
  words = line.upper_ascii().replace("\u{a0}", " ").words().map(word => word.char_list())
  [name, airfield, start, ..] = words else return false
  shape = text_of(start.map(char => if is_digit(char) { '9' } else { char }))
  is_reference(name)
    and airfield.all(char => char is 'A'..='Z' | '0'..='9')
    and (shape.starts_with("9999-9-") or shape.starts_with("9999-99-"))
}

// A day that's drawn has no other kind of bad line.
pub fn expected_refusal(input: Str) -> CommandResult? {
  var stderr = ""
  for at, line in input.split('\n').list() {
    if (line.starts_with(" ") or line.starts_with("\t")) and begins_like_notice(line) {
      stderr += "notices: standard input, line {at + 1}: an indented line looks like a new notice\n"
    }
  }

  if stderr == "" { none } else { CommandResult { exit_code: 2, stderr } }
}

pub fn expected_outcome(input: Str, stdout: Str, stderr: Str) -> CommandResult {
  expected_refusal(input)
    else CommandResult { exit_code: if stderr == "" { 0 } else { 1 }, stdout, stderr }
}

pub type LineKind =
  | notice
  | no_body
  | garbled
  | indented_notice
  | continuation
  | garbled_continuation
  | blank

// Returns the bodies, or else the numbers of the bad lines.
pub fn expected_reading(kinds: [LineKind]) -> (List<Text>, List<Int>) {
  var bodies = List<Text>(), bad = List<Int>()
  for at, kind in kinds {
    match kind {
      :notice => {
        end = at + 1 + kinds[at + 1..].split_where(below => below != :continuation)[0].size
        bodies.push(List.filled_by(end - at, line => "w{at + 1 + line}").join(" "))
      }

      :continuation => if at == 0 or kinds[at - 1] == :blank { bad.push(at + 1) }
      :no_body | :garbled | :indented_notice | :garbled_continuation => bad.push(at + 1)
      :blank => {}
    }
  }

  if bad.is_empty() { (bodies, []) } else { ([], bad) }
}
