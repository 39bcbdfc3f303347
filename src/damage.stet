// The signs that one notice has ended up in the body of another.
import unicode
import ./lines
import ./names
import ./times { Time }

// Whether two words in a row look like a window, as they do where a line break was lost.
pub fn holds_window(body: Str) -> Bool {
  spec words = unicode.words(body)
  claim result == any at in 1..words.size { times.has_window_form(words[at - 1], words[at]) }

  var is_after_time = false
  for next, word in unicode.words(body) {
    invariant is_after_time == (next > 0 and Time.read(words[next - 1]) is not none)
    invariant every at in 1..next { not times.has_window_form(words[at - 1], words[at]) }

    is_time = Time.read(word) is not none
    if is_after_time and (is_time or times.is_permanent(word)) { return true }
    is_after_time = is_time
  }

  false
}

fn starts_like_date(word: [u8]) -> Bool {
  [year, month, _, ..] = word.split('-').list() else return false
  year.size == 4 and 1 <= month.size <= 2 and (year + month).all(byte => byte.is_digit())
}

// This looks no further than the month, so that it also knows a notice whose window is mistyped.
pub fn begins_like_notice(line: Str) -> Bool {
  var rest = line
  if names.parse_reference(lines.next_word(edit rest)) is none { return false }
  airfield = lines.next_word(edit rest)
  start = lines.next_word(edit rest)
  names.is_name(airfield) and starts_like_date(start.bytes)
}
