// Reads a file that has one entry on each line.
import unicode

// Why a line was refused. The caller of `each_entry` fails with this.
pub data Refusal { reason: Text }

pub data BadLine { number: Int, reason: Text }

// Every line of a file that was refused, so that they can all be mended at once.
pub data BadLines { lines: List<BadLine> }

fn text_of(line: [u8]) -> Str {
  text = unicode.trim(line.utf8() else fail Refusal { reason: "the line isn't UTF-8" })

  // A file whose lines end with a bare CR would otherwise pass for one long entry.
  if text.has('\r') {
    fail Refusal { reason: "lines must end with LF or CR LF, not a bare CR" }
  }

  text
}

// Calls `read` with the number and the trimmed text of each line that isn't blank.
pub fn each_entry(file: [u8], read: fn(Int, Str) fails Refusal) {
  spec all_lines = (file.strip_prefix("\u{feff}") else file).parts('\n')
  claim every line in all_lines { text_of(line) called }

  var bad = List<BadLine>(), number = 0
  for line in (file.strip_prefix("\u{feff}") else file).split('\n') {
    invariant number <= all_lines.size and _rest.remaining() == all_lines[number..]
    invariant every done in all_lines[..number] { text_of(done) called }

    number += 1
    {
      text = text_of(line)
      if not text.is_empty() { read(number, text) }
    } catch refusal {
      bad.push(BadLine { number, reason: refusal.reason })
    }
  }

  if not bad.is_empty() { fail BadLines { lines: bad } }
}
