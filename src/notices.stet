// The notices and their file, which has them in the order of issue. Each begins a line, and its
// body may go on over indented ones:
//
//     A101 XALD 2027-01-07T06:00Z 2027-01-07T18:00Z Resurfacing, RWY 09/27
//         CLSD to all traffic
part proofs/notices

import time
import unicode
import ./lines { Refusal }

// A minute in UTC.
pub data Time { moment: Moment }

pub Time is Shown, FromText {
  misfit = "must be a time such as 2027-01-07T06:00Z"

  fn text(self) -> Text {
    clock = time.time_of_day(@moment)
    "{time.date(@moment)}T{clock.hour.zero_pad(2)}:{clock.minute.zero_pad(2)}Z"
  }

  fn read(text: Str) -> Time? {
    if text.size != "2027-01-07T06:00Z".size { return none }
    upper = text.upper_ascii()
    (date, after_date) = (try upper.strip_suffix("Z")).cut('T')
    clock = try after_date
    Time { moment: (try time.Date.parse(date)).at(try time.TimeOfDay.parse(clock)) }
  }
}

// When a notice is valid. A permanent notice has no end.
pub data Window { start: Time, end: Time? }

// A window includes its last minute, so that one ending at 23:59 lasts the day.
pub fn Window.covers(self, minute: Time) -> Bool {
  @start.moment <= minute.moment
    and (if @end is some(end) { minute.moment <= end.moment } else { true })
}

// Whether the window shares a minute with the span, which includes both of its ends too.
pub fn Window.overlaps(self, start: Time, end: Time) -> Bool {
  first_shared = if @start.moment < start.moment { start } else { @start }
  @covers(first_shared) and first_shared.moment <= end.moment
}

// The reference and the airfield are in upper case, however they were written.
pub data Notice { reference: Text, airfield: Text, window: Window, body: Text }

pub data NoticeFile {
  notices: List<Notice>,
  may_be_cut_off: Bool,  // no LF ends the last notice's last line
}

pub spec fn is_reference_byte(byte: u8) -> Bool {
  byte is 'a'..='z' | 'A'..='Z' | '0'..='9' | '/' | '-'
}

pub spec fn has_reference_form(word: [u8]) -> Bool {
  word is ['a'..='z' | 'A'..='Z', ..]
    and word[word.size - 1] is not '/' | '-'
    and (any byte in word { byte is '0'..='9' })
    and every byte in word { is_reference_byte(byte) }
}

pub spec fn is_in_capitals(word: [u8], capitals: [u8]) -> Bool {
  capitals.size == word.size and every at in 0..word.size { capitals[at] == word[at].upper_ascii() }
}

// Returns the word in upper case, if it has the form of a reference. A reference begins with a
// letter and has a digit, so that neither an ordinary word nor a quantity can be taken for one.
pub fn parse_reference(word: Str) -> Text? {
  claim (result is not none) == has_reference_form(word.bytes)
  claim if result is some(reference) { is_in_capitals(word.bytes, reference.bytes) }

  is_reference = (try word.get(0)).is_letter()
    and word.bytes.any(byte => byte.is_digit())
    and word.bytes.all(byte => is_letter_or_digit(byte) or byte is '/' | '-')
    and is_letter_or_digit(word[word.size - 1])
  if is_reference { word.upper_ascii() } else { none }
}

fn is_letter_or_digit(byte: u8) -> Bool { byte.is_letter() or byte.is_digit() }

// Removes the first word from `rest`, and returns it.
fn next_word(edit rest: Str) -> Text {
  (word, after) = unicode.split_prefix_where(rest, char => not char.is_space())
  rest = unicode.trim(after)
  word
}

fn is_name(word: Str) -> Bool { word.bytes.all(is_letter_or_digit) }

// Returns the name of an airfield or a flight in upper case. `kind` says which, for a refusal.
pub fn parse_name(word: Str, kind: Str) -> Text {
  if not is_name(word) { fail Refusal { reason: "\"{word}\" isn't {kind}" } }
  word.upper_ascii()
}

pub fn parse_airfield(word: Str) -> Text { parse_name(word, "an airfield such as XALD") }

pub fn parse_time(word: Str) -> Time {
  Time.read(word) else fail Refusal { reason: "\"{word}\" isn't a time such as 2027-01-07T06:00Z" }
}

fn is_permanent(word: Str) -> Bool { word.equals_no_case_ascii("PERM") }

fn parse_window(first: Str, last: Str) -> Window {
  // So any notice's own window would be noticed if it ended up in a body.
  claim if succeeds { has_window_form(first, last) }

  start = parse_time(first)
  if is_permanent(last) { return Window { start, end: none } }

  end = parse_time(last)
  if end.moment < start.moment { fail Refusal { reason: "the window ends before it starts" } }
  Window { start, end }
}

spec fn has_window_form(first: Str, last: Str) -> Bool {
  Time.read(first) is not none
    and (Time.read(last) is not none or last.equals_no_case_ascii("PERM"))
}

// Whether two words in a row look like a window, as they do where a line break was lost.
pub fn holds_window(body: Str) -> Bool {
  spec words = unicode.words(body)
  claim result == any at in 1..words.size { has_window_form(words[at - 1], words[at]) }

  var is_after_time = false
  for next, word in unicode.words(body) {
    invariant is_after_time == (next > 0 and Time.read(words[next - 1]) is not none)
    invariant every at in 1..next { not has_window_form(words[at - 1], words[at]) }

    is_time = Time.read(word) is not none
    if is_after_time and (is_time or is_permanent(word)) { return true }
    is_after_time = is_time
  }

  false
}

fn parse_notice(line: Str) -> Notice {
  var rest = line
  name = next_word(edit rest)
  airfield = next_word(edit rest)
  start = next_word(edit rest)
  end = next_word(edit rest)
  if rest.is_empty() {
    fail Refusal { reason: "expected a reference, an airfield, a start, an end and a body" }
  }

  reference = parse_reference(name)
    else fail Refusal { reason: "\"{name}\" isn't a reference such as A101" }
  Notice {
    reference,
    airfield: parse_airfield(airfield),
    window: parse_window(start, end),
    body: rest,
  }
}

fn starts_like_date(word: [u8]) -> Bool {
  [year, month, _, ..] = word.split('-').list() else return false
  year.size == 4 and 1 <= month.size <= 2 and (year + month).all(byte => byte.is_digit())
}

// This looks no further than the month, so that it also knows a notice whose window is mistyped.
fn begins_like_notice(line: Str) -> Bool {
  var rest = line
  if parse_reference(next_word(edit rest)) is none { return false }
  airfield = next_word(edit rest)
  start = next_word(edit rest)
  is_name(airfield) and starts_like_date(start.bytes)
}

spec fn is_indented(line: [u8]) -> Bool { line.size > 0 and (line[0] == ' ' or line[0] == '\t') }

// The notice on a first line, and what the indented lines below it add to its body.
spec data Wrapped { first: Notice, more: [u8] }

// This leaves out the lines that can't be read, which `parse` separately claims to refuse.
spec fn notices_in(file_lines: [[u8]]) -> [Wrapped] {
  line = file_lines.last() else return []
  above = notices_in(file_lines[..file_lines.size - 1])
  text = lines.trimmed(line) else return above
  if text.is_empty() { return above }
  if not is_indented(line) {
    return if parse_notice(text) returns first {
      above + [Wrapped { first, more: [] }]
    } else {
      above
    }
  }

  last = above.last() else return above
  above[..above.size - 1] + [Wrapped { first: last.first, more: last.more + " " + text.bytes }]
}

spec fn is_joined(notice: Notice, wrapped: Wrapped) -> Bool {
  notice.reference == wrapped.first.reference
    and notice.airfield == wrapped.first.airfield
    and notice.window == wrapped.first.window
    and notice.body.bytes == wrapped.first.body.bytes + wrapped.more
}

spec fn are_joined(notices: [Notice], written: [Wrapped]) -> Bool {
  notices.size == written.size
    and every at in 0..notices.size { is_joined(notices[at], written[at]) }
}

spec fn is_continuation(line: [u8]) -> Bool {
  is_indented(line) and lines.trimmed(line) is some(text) and not text.is_empty()
}

spec fn has_no_stray_continuation(file_lines: [[u8]]) -> Bool {
  every at in 0..file_lines.size {
    if is_continuation(file_lines[at]) { at > 0 and not lines.is_blank(file_lines[at - 1]) }
  }
}

spec fn holds_text_of(body: [u8], line: [u8]) -> Bool {
  lines.trimmed(line) is some(text) and body.contains(text.bytes)
}

// Returns the file's notices in order. No two have the same reference.
pub fn parse(file: [u8]) -> NoticeFile {
  spec all_lines = (file.strip_prefix("\u{feff}") else file).parts('\n')

  // No line is passed over: each is blank, begins a notice or continues one, or else the whole file
  // is refused.
  claim every line in all_lines { lines.text_of(line) called }
  claim if succeeds { lines.text_of never failed and parse_notice never failed }
  claim after lines.text_of(line) returned text {
    text.is_empty() or is_indented(line) or parse_notice(text) called
  }

  claim if succeeds { result.notices.size == parse_notice.calls.size }
  claim if succeeds { has_no_stray_continuation(all_lines) }

  // An indented line that begins like a notice never becomes part of another's body.
  claim if succeeds { begins_like_notice never returned true }
  claim after lines.text_of(line) returned text {
    text.is_empty() or not is_indented(line) or begins_like_notice(text) called
  }

  // It may be cut off unless all that follows the last LF is blank, and then it has a last notice.
  claim if succeeds {
    any lines.text_of(line) returned text {
      line == all_lines.last() and result.may_be_cut_off == not text.is_empty()
    }
  }

  claim if succeeds and result.may_be_cut_off { not result.notices.is_empty() }

  // The notices are kept as they were read, and in that order, each with all of its body.
  claim if succeeds { are_joined(result.notices, notices_in(all_lines)) }

  // No word of a wrapped body is lost.
  claim if succeeds {
    every line in all_lines {
      if is_continuation(line) {
        any notice in result.notices { holds_text_of(notice.body.bytes, line) }
      }
    }
  }

  claim if succeeds {
    every later in 0..result.notices.size {
      every earlier in 0..later {
        result.notices[earlier].reference != result.notices[later].reference
      }
    }
  }

  var notices = List<Notice>(), line_of = Map<Text, Int>()
  spec var is_refused = false  // for a line that can be read, but not where it stands
  may_be_cut_off = lines.each_line(file, (number, line, indent) => {
    invariant every kept in notices { line_of.has(kept.reference) }
    invariant every later in 0..notices.size {
      every earlier in 0..later { notices[earlier].reference != notices[later].reference }
    }

    invariant 1 <= number <= all_lines.size + 1
    invariant is_refused or are_joined(notices, notices_in(all_lines[..number - 1]))
    invariant is_refused or has_no_stray_continuation(all_lines[..number - 1])

    if indent is not :flush and begins_like_notice(line) {
      spec is_refused = true
      fail Refusal { reason: "an indented line looks like a new notice" }
    }

    match indent {
      :flush => {
        notice = parse_notice(line)
        if line_of.get(notice.reference) is some(first) {
          spec is_refused = true
          fail Refusal { reason: "{notice.reference} is already used on line {first}" }
        }

        line_of[notice.reference] = number
        notices.push(notice)
      }

      // Below a bad line this finds an earlier notice or none, but then the whole file is refused.
      :under_text => if edit notices.last() is some(notice) { notice.body.add(" {line}") }
      :under_nothing => {
        spec is_refused = true
        fail Refusal { reason: "an indented line has no notice to continue" }
      }
    }
  })

  prove not is_refused
  prove all_lines[..all_lines.size] == all_lines
  prove are_joined(notices, notices_in(all_lines[..all_lines.size]))
  proof bodies_hold_continuations(notices, all_lines)
  NoticeFile { notices, may_be_cut_off }
}
