// Which references a body cancels or mentions. Each text here is part of a folded body, so it's in
// lower case, and its only whitespace is the space.
import unicode
import ./names

// What may come between a `cancel:` phrase and its reference, and what ends that word.
const before_reference = ascii_set(" :#(")
const word_end = ascii_set(" ,;&")

// The punctuation that may end that word, and isn't part of the reference.
const closing_marks = ascii_set(".:)!")

// What separates the references of a list, along with the word "and".
const separators = ascii_set(" ,&")

// What sets a list off from the rest of its sentence.
const after_list = ascii_set(",;.!)")
const before_list = ascii_set(",;.!(")

// Whether it's a letter, or a mark that belongs to one, such as an accent or a vowel sign.
pub fn is_alphabetic(char: Char) -> Bool {
  claim if Int(char) < 128 { result == u8(Int(char)).is_letter() }

  unicode.is_letter(char)
    or (Int(char) >= 128 and unicode.category(char) is :nonspacing_mark | :spacing_mark)
}

fn is_word_char(char: Char) -> Bool {
  claim if Int(char) < 128 { result == names.is_reference_byte(u8(Int(char))) }

  is_alphabetic(char) or unicode.is_digit(char) or char is '/' | '-'
}

// Whether the text has the reference at this byte, in any case.
spec fn is_written_at(text: [u8], at: Int, reference: [u8]) -> Bool {
  0 <= at
    and at + reference.size <= text.size
    and not reference.is_empty()
    and every i in 0..reference.size { reference[i] == text[at + i].upper_ascii() }
}

pub spec fn is_written_in(text: [u8], reference: [u8]) -> Bool {
  any at in 0..text.size { is_written_at(text, at, reference) }
}

spec fn has_reference_byte(text: [u8], at: Int) -> Bool {
  0 <= at < text.size and names.is_reference_byte(text[at])
}

// Whether it's written there whole, and not as A1 is in "A12" or "NW-A1".
spec fn stands_at(text: [u8], at: Int, reference: [u8]) -> Bool {
  is_written_at(text, at, reference)
    and not has_reference_byte(text, at - 1)
    and not has_reference_byte(text, at + reference.size)
}

pub spec fn stands_in(text: [u8], reference: [u8]) -> Bool {
  any at in 0..text.size { stands_at(text, at, reference) }
}

pub proof fn written_in_whole(text: [u8], from: Int, to: Int, reference: [u8]) {
  require 0 <= from <= to <= text.size, stands_in(text[from..to], reference)
  claim is_written_in(text, reference)

  prove every at in 0..to - from {
    if stands_at(text[from..to], at, reference) { is_written_at(text, from + at, reference) }
  }
}

spec fn is_plain_break(text: [u8], at: Int) -> Bool {
  not (0 <= at < text.size) or (text[at] < 128 and not names.is_reference_byte(text[at]))
}

// Whether `start..end` is a whole reference. One that touches a character outside ASCII is left
// out, since that may be a letter.
spec fn is_plain_reference(text: [u8], start: Int, end: Int) -> Bool {
  0 <= start < end <= text.size
    and names.has_reference_form(text[start..end])
    and is_plain_break(text, start - 1)
    and is_plain_break(text, end)
}

// Returns the run of word characters that `text` begins with, and the text after it.
fn split_first_run(text: Str) -> (Str, Str) {
  claim result.0.bytes + result.1.bytes == text.bytes and not has_reference_byte(result.1.bytes, 0)
  claim every byte in result.0.bytes { byte >= 128 or names.is_reference_byte(byte) }

  unicode.split_prefix_where(text, is_word_char)
}

// Returns the text before the run of word characters that it ends with, and that run.
fn split_last_run(text: Str) -> (Str, Str) {
  claim result.0.bytes + result.1.bytes == text.bytes
  claim not has_reference_byte(result.0.bytes, result.0.size - 1)
  claim every byte in result.1.bytes { byte >= 128 or names.is_reference_byte(byte) }

  unicode.split_suffix_where(text, is_word_char)
}

// Whether the reference stands in the text, and `after` is all that follows it.
spec fn is_followed_by(text: [u8], reference: [u8], after: [u8]) -> Bool {
  stands_at(text, text.size - after.size - reference.size, reference)
    and text[text.size - after.size..] == after
}

// Whether the reference stands in the text, and `before` is all that precedes it.
spec fn is_preceded_by(text: [u8], reference: [u8], before: [u8]) -> Bool {
  stands_at(text, before.size, reference) and text[..before.size] == before
}

// Returns the reference that `text` begins with, and the text after it. It has to be a whole word,
// so that "cancels A1's time limit" doesn't remove A1.
fn leading_reference(text: Str) -> (Text, Str)? {
  claim if result is some((reference, after)) {
    reference.size + after.size == text.size
      and is_followed_by(text.bytes, reference.bytes, after.bytes)
  }

  claim every end in 0..=text.size {
    every stop in 0..=text.size {
      if is_first_word(text.bytes, 0, end, stop) {
        result is some((reference, _)) and names.is_in_capitals(text.bytes[..end], reference.bytes)
      }
    }
  }

  (word, _) = text.cut_in(word_end)
  reference = word.trim_end_chars(closing_marks)
  (try names.parse_reference(reference), text[reference.size..])
}

// Whether the word before `text` goes on into it, as in "A2's" or "A2.5".
fn continues_word(text: Str) -> Bool {
  text.starts_with("'") or text.starts_with("’") or text.bytes is ['.', '0'..='9', ..]
}

// Takes the text after a list so far, and returns its next reference and the text after that.
// A reference with a mark attached, such as "A3?", still belongs to the list. Otherwise the comma
// before it would pass for the end of "A1, A2, A3?".
fn next_in_list(text: Str) -> (Text, Str)? {
  claim if result is some((reference, after)) and not has_reference_byte(text.bytes, 0) {
    is_followed_by(text.bytes, reference.bytes, after.bytes)
  }

  var rest = text
  loop {
    invariant rest.size <= text.size and text.bytes[text.size - rest.size..] == rest.bytes
    invariant has_reference_byte(text.bytes, 0) or not has_reference_byte(rest.bytes, 0)

    (word, after) = split_first_run(rest.trim_start_chars(separators))
    if continues_word(after) { return none }
    if word != "and" { return (try names.parse_reference(word), after) }
    rest = after
  }
}

// Whether the first word is a reference at `start..end`, and then closing punctuation up to `stop`.
spec fn is_first_word(text: [u8], start: Int, end: Int, stop: Int) -> Bool {
  0 <= start < end <= stop <= text.size
    and (every at in 0..start { text[at] is ' ' | ':' | '#' | '(' })
    and names.has_reference_form(text[start..end])
    and (every at in end..stop { text[at] is '.' | ':' | ')' | '!' })
    and (stop == text.size or text[stop] is ' ' | ',' | ';' | '&')
}

// Takes the text after a `cancel:` phrase, and returns the references that the phrase cancels.
pub fn cancelled_at_start(text: Str) -> List<Text> {
  claim every reference in result { stands_in(text.bytes, reference.bytes) }

  // The reference straight after the phrase is always cancelled, whatever comes next.
  claim every start in 0..text.size {
    every end in 0..=text.size {
      every stop in 0..=text.size {
        if is_first_word(text.bytes, start, end, stop) {
          result.size > 0 and names.is_in_capitals(text.bytes[start..end], result[0].bytes)
        }
      }
    }
  }

  (nearest, after_nearest) =
    leading_reference(text.trim_start_chars(before_reference)) else return []
  prove stands_at(text.bytes, text.size - after_nearest.size - nearest.size, nearest.bytes)
  var list: List<Text> = [nearest], rest = after_nearest
  while next_in_list(rest) is some((reference, after)) {
    invariant list.size > 0 and list[0] == nearest
    invariant rest.size <= text.size and text.bytes[text.size - rest.size..] == rest.bytes
    invariant not has_reference_byte(rest.bytes, 0)
    invariant every name in list { stands_in(text.bytes, name.bytes) }

    prove stands_at(text.bytes, text.size - after.size - reference.size, reference.bytes)
    list.push(reference)
    rest = after
  }

  mark = rest.trim_start().bytes.first() else return list
  if after_list.has(mark) { list } else { [nearest] }
}

// Returns the reference that `text` ends with, and the text before it.
fn trailing_reference(text: Str) -> (Text, Str)? {
  claim if result is some((reference, before)) {
    before.size + reference.size == text.size
      and has_reference_byte(text.bytes, text.size - 1)
      and is_preceded_by(text.bytes, reference.bytes, before.bytes)
  }

  claim every start in 0..text.size {
    if is_last_word(text.bytes, start, text.size) {
      result is some((reference, _)) and names.is_in_capitals(text.bytes[start..], reference.bytes)
    }
  }

  (before, word) = split_last_run(text)
  (try names.parse_reference(word), before)
}

// Takes the text before a list so far, and returns its previous reference and the text before that.
fn previous_in_list(text: Str) -> (Text, Str)? {
  claim if result is some((reference, before))
      and not has_reference_byte(text.bytes, text.size - 1) {
    is_preceded_by(text.bytes, reference.bytes, before.bytes)
  }

  var rest = text.trim_end_chars(separators)
  while split_last_run(rest) is (before, "and") {
    invariant rest.size <= text.size and text.bytes[..rest.size] == rest.bytes
    invariant not has_reference_byte(text.bytes, rest.size)
      or not has_reference_byte(text.bytes, rest.size - 1)

    rest = before.trim_end_chars(separators)
  }

  trailing_reference(rest)
}

// Whether the last word is a reference at `start..end`.
spec fn is_last_word(text: [u8], start: Int, end: Int) -> Bool {
  is_plain_reference(text, start, end) and every at in end..text.size { text[at] == ' ' }
}

// Takes the text before a `cancelled:` phrase, and returns the references that the phrase cancels.
pub fn cancelled_at_end(text: Str) -> List<Text> {
  claim every reference in result { stands_in(text.bytes, reference.bytes) }

  // The reference straight before the phrase is always cancelled, whatever comes before it.
  claim every start in 0..text.size {
    every end in 0..=text.size {
      if is_last_word(text.bytes, start, end) {
        result.size > 0 and names.is_in_capitals(text.bytes[start..end], result[0].bytes)
      }
    }
  }

  (nearest, before_nearest) = trailing_reference(text.trim_end()) else return []
  prove stands_at(text.bytes, before_nearest.size, nearest.bytes)
  var list: List<Text> = [nearest], rest = before_nearest
  while previous_in_list(rest) is some((reference, before)) {
    invariant rest.size <= text.size and text.bytes[..rest.size] == rest.bytes
    invariant not has_reference_byte(rest.bytes, rest.size - 1)

    prove stands_at(text.bytes, before.size, reference.bytes)
    list.push(reference)
    rest = before
  }

  mark = rest.trim_end().bytes.last() else return list
  if before_list.has(mark) { list } else { [nearest] }
}

// Returns the text from its first word character on.
fn skip_to_run(text: Str) -> Str {
  claim result.size <= text.size and text.bytes[text.size - result.size..] == result.bytes
  claim every at in 0..text.size - result.size { not has_reference_byte(text.bytes, at) }

  unicode.split_prefix_where(text, char => not is_word_char(char)).1
}

// Whether the list has each plain reference that starts in the text's first `count` bytes.
spec fn has_references_of(text: [u8], count: Int, references: [Text]) -> Bool {
  every start in 0..count {
    every end in 0..=text.size {
      if is_plain_reference(text, start, end) {
        any reference in references { names.is_in_capitals(text[start..end], reference.bytes) }
      }
    }
  }
}

// Returns the references that stand anywhere in the text, sorted and with no repeats.
pub fn mentions(text: Str) -> List<Text> {
  claim every reference in result { stands_in(text.bytes, reference.bytes) }
  claim has_references_of(text.bytes, text.size, result)

  var references = List<Text>(), rest = text
  while not rest.is_empty() {
    spec at = text.size - rest.size

    invariant at >= 0 and text.bytes[at..] == rest.bytes
    invariant not has_reference_byte(text.bytes, at - 1) or not has_reference_byte(text.bytes, at)
    invariant every name in references { stands_in(text.bytes, name.bytes) }
    invariant has_references_of(text.bytes, at, references)

    (word, after) = split_first_run(rest)
    if names.parse_reference(word) is some(reference) { references.push(reference) }
    rest = skip_to_run(after)
  }

  references.sort()
  references.dedup()
  references
}
