// Reads a file line by line.
import unicode

// Why a line was refused. The caller of `each_line` fails with this.
pub data Refusal { reason: Text }

pub data BadLine { number: Int, reason: Text }

// Every line of a file that was refused, so that they can all be mended at once.
pub data BadLines { lines: List<BadLine> }

// Whether a line begins with a space or a tab, and if so, what's straight above it.
pub type Indent =
  | flush
  | under_text     // even if that line is bad
  | under_nothing  // a blank line, or the top of the file

// The characters besides LF that start a new line, in Unicode's rules.
table name_of_break(char: Char) -> Str? {
  '\r'       => "a bare CR"
  '\u{b}'    => "a vertical tab"
  '\u{c}'    => "a form feed"
  '\u{85}'   => "U+0085"
  '\u{2028}' => "U+2028"
  '\u{2029}' => "U+2029"
  else       => none
}

fn text_of(line: [u8]) -> Str {
  // This comes first, since zeros that begin inside a character also spoil the UTF-8.
  if line.has(0) {
    fail Refusal { reason: "the line holds a NUL, so the file may be damaged" }
  }

  text = unicode.trim(line.utf8() else fail Refusal { reason: "the line isn't UTF-8" })

  // A file whose lines end in some other way would otherwise pass for one long line.
  for char in text.chars {
    if name_of_break(char) is some(name) {
      fail Refusal { reason: "lines must end with LF or CR LF, not {name}" }
    }
  }

  text
}

// The line's text, unless it can't be read.
pub spec fn trimmed(line: [u8]) -> Str? {
  if line.size > Size.max_items() { return none }  // Only a proof's lists can be that long.
  if text_of(line) returns text { text } else { none }
}

pub spec fn is_blank(line: [u8]) -> Bool { trimmed(line) is some(text) and text.is_empty() }

// Some editors begin a UTF-8 file with this. It would otherwise spoil the first line's first word.
const byte_order_mark = "\u{feff}"

fn contents_of(file: [u8]) -> [u8] { file.strip_prefix(byte_order_mark) else file }

// The file's lines, for claims. This doesn't use `contents_of`, so that they check it too.
pub spec fn all_in(file: [u8]) -> [[u8]] { (file.strip_prefix("\u{feff}") else file).parts('\n') }

fn indent_of(line: [u8], is_under_text: Bool) -> Indent {
  if line is not [' ' | '\t', ..] { return :flush }
  if is_under_text { :under_text } else { :under_nothing }
}

// Calls `read` with the number, the trimmed text and the indent of each line that isn't blank.
pub fn each_line(file: [u8], read: fn(Int, Str, Indent) fails Refusal) {
  spec all_lines = all_in(file)
  claim every line in all_lines { text_of(line) called }

  // Zeros may have replaced any number of lines, so no file that has one is accepted.
  claim if succeeds {
    every line in all_lines { not line.has(0) }
  }

  var bad = List<BadLine>(), number = 0, is_under_text = false
  for line in contents_of(file).split('\n') {
    invariant number <= all_lines.size and _rest.remaining() == all_lines[number..]
    invariant is_under_text == (number > 0 and not is_blank(all_lines[number - 1]))
    invariant every done in all_lines[..number] { text_of(done) called }

    number += 1
    indent = indent_of(line, is_under_text)
    {
      text = text_of(line)
      is_under_text = not text.is_empty()
      if not text.is_empty() { read(number, text, indent) }
    } catch refusal {
      is_under_text = true  // A line that isn't UTF-8 isn't blank either.
      bad.push(BadLine { number, reason: refusal.reason })
    }
  }

  if not bad.is_empty() { fail BadLines { lines: bad } }
}

// Whether the file stops in a line that isn't blank, with no LF after it.
pub fn ends_inside_line(file: [u8]) -> Bool {
  claim if all_in(file).last() is some(line) and trimmed(line) is some(text) {
    result == not text.is_empty()
  }

  (before, after) = contents_of(file).cut_last('\n')
  last_line = (after else before).utf8() else return true
  not unicode.trim(last_line).is_empty()
}

// Removes the first word from `rest`, and returns it.
pub fn next_word(edit rest: Str) -> Text {
  (word, after) = unicode.split_prefix_where(rest, char => not char.is_space())
  rest = unicode.trim(after)
  word
}
