// Which references a body cancels or mentions. Each text here is part of a folded body, so it's in
// lower case, and its only whitespace is the space.
import unicode
import ./notices

// What may come between a `cancel:` phrase and its reference, and what ends that word.
const before_reference = ascii_set(" :#(")
const word_end = ascii_set(" ,;&")

// What separates the references of a list, along with the word "and".
const separators = ascii_set(" ,&")

// What sets a list off from the rest of its sentence.
const after_list = ascii_set(",;.!)")
const before_list = ascii_set(",;.!(")

fn is_word_char(char: Char) -> Bool {
  unicode.is_letter(char) or unicode.is_digit(char) or char is '/' | '-'
}

// Returns the reference that `text` begins with, and the text after it. It has to be a whole word,
// so that "cancels A1's time limit" doesn't remove A1.
fn leading_reference(text: Str) -> (Text, Str)? {
  (word, _) = text.cut_in(word_end)
  (reference, _) = unicode.split_suffix_where(word, char => char is '.' | ':' | ')' | '!')
  (try notices.parse_reference(reference), text[reference.size..])
}

// Whether the word before `text` goes on into it, as in "A2's" or "A2.5".
fn continues_word(text: Str) -> Bool {
  text.starts_with("'") or text.starts_with("’") or text.bytes is ['.', '0'..='9', ..]
}

// Takes the text after a list so far, and returns its next reference and the text after that.
// A reference with a mark attached, such as "A3?", still belongs to the list. Otherwise the comma
// before it would pass for the end of "A1, A2, A3?".
fn next_in_list(text: Str) -> (Text, Str)? {
  var rest = text
  loop {
    (word, after) = unicode.split_prefix_where(rest.trim_start_chars(separators), is_word_char)
    if continues_word(after) { return none }
    if word != "and" { return (try notices.parse_reference(word), after) }
    rest = after
  }
}

// Takes the text after a `cancel:` phrase, and returns the references that the phrase cancels.
pub fn cancelled_at_start(text: Str) -> List<Text> {
  (nearest, after_nearest) =
    leading_reference(text.trim_start_chars(before_reference)) else return []
  var list: List<Text> = [nearest], rest = after_nearest
  while next_in_list(rest) is some((reference, after)) {
    list.push(reference)
    rest = after
  }

  mark = rest.trim_start().bytes.first() else return list
  if after_list.has(mark) { list } else { [nearest] }
}

// Returns the reference that `text` ends with, and the text before it.
fn trailing_reference(text: Str) -> (Text, Str)? {
  (before, word) = unicode.split_suffix_where(text, is_word_char)
  (try notices.parse_reference(word), before)
}

// Takes the text before a list so far, and returns its previous reference and the text before that.
fn previous_in_list(text: Str) -> (Text, Str)? {
  var rest = text.trim_end_chars(separators)
  while unicode.split_suffix_where(rest, is_word_char) is (before, "and") {
    rest = before.trim_end_chars(separators)
  }

  trailing_reference(rest)
}

// Takes the text before a `cancelled:` phrase, and returns the references that the phrase cancels.
pub fn cancelled_at_end(text: Str) -> List<Text> {
  (nearest, before_nearest) = trailing_reference(text.trim_end()) else return []
  var list: List<Text> = [nearest], rest = before_nearest
  while previous_in_list(rest) is some((reference, before)) {
    list.push(reference)
    rest = before
  }

  mark = rest.trim_end().bytes.last() else return list
  if before_list.has(mark) { list } else { [nearest] }
}

// Returns the references that stand anywhere in the text, sorted and with no repeats.
pub fn mentions(text: Str) -> List<Text> {
  words = unicode.split_where(text, char => not is_word_char(char))
  var references = words.filter_map(notices.parse_reference)
  references.sort()
  references.dedup()
  references
}
