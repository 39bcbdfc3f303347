// Draws random phrases, days and flights, and writes them out as files.
import random
import unicode
import ./model { LineKind, Notice, Phrase, Stop, airfields, classes, has_comment, hour, text_of }

// There are few words, so phrases often overlap and tie. Some are parts of others, and some have a
// digit or a mark at one end.
const vocabulary: List<Text> = ["ice", "rwy", "fermé", "service"]

const odd_words: List<Text> = [
  "ferme", "9", "09", "rwy9", "a/c", "de-ice", "don't", "#ice", "#9", "rwy:", "a",
]

// Some references begin or end with another, and one has a phrase's word in it.
pub const references: List<Text> = ["A1", "A2", "A10", "A1B", "A1/27", "NW-A2", "ICE9"]
const near_references: List<Text> = ["09/27", "A1/", "A2-", "-A1", "ÉA1", "A2é", "A1.5", "A2'S"]

// What may stand in a body where a window's start or end could, and isn't either.
const near_times: List<Text> = [
  "to",
  "PERMANENT",
  "2027-01-07T06:00",
  "2027-01-07T06:00Z,",
  "2027-01-07T06:00:00Z",
  "2027-02-30T06:00Z",
  "2027\u{2011}01\u{2011}07T06:00Z",
  "2027-01-07T06:00Z\u{200b}",
]

const separators: List<Text> = [",", "&", "and"]
const marks = ",;.!():#?'’-/\"_"
const hyphens: List<Text> = ["-", "\u{2010}", "\u{2011}"]
pub const gaps: List<Text> = ["\t", "  ", " \t", "\u{a0}"]

pub const endings: List<Text> = [
  "",
  " ",
  "\r",
  "\u{2028}",
  "\n",
  "\r\n",
  "\n\n",
  "\n \t",
  "\n\u{a0}\r",
]

const line_ends: List<Text> = ["\n", "\r\n", " \n", "\t\u{a0}\r\n"]
pub const indents: List<Text> = [" ", "\t", "    ", " \t\u{a0}"]
const flight_names: List<Text> = ["ZZ9", "AB1", "AB12", "7"]
const roles: List<Text> = ["departure", "destination", "alternate"]

pub fn pick(edit rng: random.Rng, choices: [Text]) -> Text { choices[rng.below(choices.size)] }

pub fn draw_word(edit rng: random.Rng) -> Text {
  if rng.below(5) == 0 { pick(edit rng, odd_words) } else { pick(edit rng, vocabulary) }
}

fn draw_mark(edit rng: random.Rng) -> Text { "{marks.char_list()[rng.below(marks.char_count())]}" }

fn draw_reference(edit rng: random.Rng) -> Text {
  if rng.below(10) == 0 { pick(edit rng, near_references) } else { pick(edit rng, references) }
}

// Writes the words in any case, with any spacing. Marks often touch their neighbors, and so
// sometimes do two words.
pub fn draw_spelling(edit rng: random.Rng, words: [Text]) -> Text {
  var text = ""
  for at, word in words {
    if at > 0 {
      is_by_mark = word.char_count() == 1 or words[at - 1].char_count() == 1
      touches = rng.below(if is_by_mark { 2 } else { 8 }) == 0
      text += if touches { "" } else if rng.below(4) == 0 { pick(edit rng, gaps) } else { " " }
    }

    text += match rng.below(3) {
      0 => word.upper_ascii().replace("é", "É")
      1 => word.lower_ascii().replace("é", "e\u{301}")
      else => word
    }
  }

  text
}

// A notice's own fields take only "-", but free text may have any kind of hyphen.
fn draw_free_text(edit rng: random.Rng, words: [Text]) -> Text {
  draw_spelling(edit rng, words).replace("-", pick(edit rng, hyphens))
}

pub fn draw_any_phrases(edit rng: random.Rng) -> List<Phrase> {
  List.filled_by(rng.below(10), _ => {
    label = pick(edit rng, classes + ["cancel", "cancelled"])
    words = List.filled_by(1 + rng.below(3), _ => draw_word(edit rng))
    Phrase { label, text: draw_free_text(edit rng, words) }
  })
}

pub fn draw_phrases(edit rng: random.Rng) -> List<Phrase> {
  draw_any_phrases(edit rng).filter(phrase => not has_comment(phrase))
}

// A list often has a mark at either end, since those decide how much of it is cancelled.
fn draw_list(edit rng: random.Rng) -> List<Text> {
  var words = List<Text>()
  if rng.below(3) == 0 { words.push(draw_mark(edit rng)) }
  words.push(draw_reference(edit rng))
  for _ in 0..rng.below(4) {
    for _ in 0..rng.below(3) { words.push(pick(edit rng, separators)) }
    words.push(draw_reference(edit rng))
  }

  if rng.below(3) == 0 { words.push(draw_mark(edit rng)) }
  words
}

// Phrases and lists are drawn whole, so that they often meet.
pub fn draw_body(edit rng: random.Rng, phrases: [Phrase]) -> Text {
  var words = List<Text>()
  for _ in 0..=rng.below(9) {
    match rng.below(9) {
      0 | 1 | 2 => words.append(draw_list(edit rng))
      3 => words.push(draw_mark(edit rng))
      4 => words.push(pick(edit rng, separators))
      5 | 6 | 7 if not phrases.is_empty() => words.push(phrases[rng.below(phrases.size)].text)
      else => words.push(draw_word(edit rng))
    }
  }

  draw_free_text(edit rng, words)
}

// A few times in any order, among other words that a window might be taken to have.
fn draw_times(edit rng: random.Rng) -> Text {
  words = List.filled_by(1 + rng.below(4), _ => match rng.below(5) {
    0 => pick(edit rng, near_times)
    1 => "PERM"
    else => hour(rng.below(10))
  })

  draw_spelling(edit rng, words)
}

pub fn draw_notice(edit rng: random.Rng, reference: Str, phrases: [Phrase]) -> Notice {
  var parts = [draw_body(edit rng, phrases)].list()
  while rng.below(4) == 0 {
    parts.insert(rng.below(parts.size + 1), draw_times(edit rng))
  }

  body = parts.join(" ")
  airfield = pick(edit rng, airfields.last_items(1 + rng.below(airfields.size)))
  start = rng.below(3)
  end: Int? = if rng.below(4) == 0 { none } else { start + rng.below(3) }
  Notice { reference, airfield, start, end, body }
}

pub fn draw_stop(edit rng: random.Rng) -> Stop {
  flight = pick(edit rng, flight_names)
  airfield = pick(edit rng, airfields.last_items(1 + rng.below(airfields.size)))
  start = rng.below(5)
  Stop { flight, airfield, role: pick(edit rng, roles), start, end: start + rng.below(3) }
}

pub fn file_of(phrases: [Phrase]) -> Text {
  phrases.map(phrase => "{phrase.label}: {phrase.text}\n").join("")
}

fn draw_fields(edit rng: random.Rng, fields: [Text]) -> Text {
  fields.map(field => draw_spelling(edit rng, [field])).join(pick(edit rng, gaps + [" "]))
}

// Breaks the body at none, some or all of the places where one space stands alone. The rest of the
// model only sees the body on one line.
fn draw_wrapping(edit rng: random.Rng, body: Str) -> Text {
  chars = body.char_list()
  breaks_in_three = rng.below(4)
  var text = ""
  for at, char in chars {
    may_break = char == ' ' and not chars[at - 1].is_space() and not chars[at + 1].is_space()
    if may_break and rng.below(3) < breaks_in_three {
      text += pick(edit rng, line_ends) + pick(edit rng, indents)
    } else {
      text.push_char(char)
    }
  }

  text
}

pub fn draw_notice_lines(edit rng: random.Rng, notice: Notice) -> Text {
  fields = [notice.reference, notice.airfield, hour(notice.start), hour(notice.end)]
  "{draw_fields(edit rng, fields)} {draw_wrapping(edit rng, notice.body)}"
}

pub fn draw_stop_line(edit rng: random.Rng, stop: Stop) -> Text {
  fields = [stop.flight, stop.airfield, stop.role, hour(stop.start), hour(stop.end)]
  draw_fields(edit rng, fields) + pick(edit rng, endings)
}

// With a phrase that's sure to cancel, several notices often name the same one.
pub fn draw_cancelling_day(edit rng: random.Rng) -> (List<Phrase>, List<Notice>) {
  var names = copy references
  rng.shuffle(edit names)
  phrases = draw_phrases(edit rng) + [Phrase { label: "cancel", text: "cnl" }]
  var day = names.first_items(rng.below(8)).map(name => draw_notice(edit rng, name, phrases))
  for edit notice in day {
    while rng.below(2) == 0 {
      notice.body += "; cnl {pick(edit rng, names.first_items(3))}"
    }
  }

  (phrases, day)
}

// Each line's last word has its number, so that no two are alike.
pub fn line_of(kind: LineKind, number: Int) -> List<u8> {
  match kind {
    :notice => concat(["A{number} XALD {hour(0)} PERM w{number}"])
    :no_body => concat(["A{number} XALD {hour(0)} PERM"])
    :garbled => [0xff]
    :indented_notice => concat([" A{number} XALD {hour(0)} PERM w{number}"])
    :continuation => concat([" w{number}"])
    :garbled_continuation => [' ', 0xff]
    :blank => [' ']
  }
}

// Scatters the characters through the text, at about one place in four.
pub fn sprinkle(edit rng: random.Rng, text: Str, extras: [Char]) -> Text {
  var chars = text.char_list()
  for _ in 0..=chars.size / 4 {
    chars.insert(rng.below(chars.size + 1), extras[rng.below(extras.size)])
  }

  text_of(chars)
}

// Every character that Unicode calls invisible, apart from the thousands that it only reserves.
fn list_invisible() -> List<Char> {
  chars = List.filled_by(0x110000, code => u32(code)).filter_map(code => Char.of(code))
  chars.filter(char => unicode.is_default_ignorable(char) and unicode.category(char) != :unassigned)
}

pub const invisible: List<Char> = list_invisible()
