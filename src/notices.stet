// The notices and their file, which has them in the order of issue. Each begins a line, and its
// body may go on over indented ones:
//
//     A101 XALD 2027-01-07T06:00Z 2027-01-07T18:00Z Resurfacing, RWY 09/27
//         CLSD to all traffic
part proofs/notices

import ./damage
import ./lines { Indent, Refusal }
import ./names
import ./times { Window }

// The reference and the airfield are in upper case, however they were written.
pub data Notice { reference: Text, airfield: Text, window: Window, body: Text }

pub data NoticeFile {
  notices: List<Notice>,
  may_be_cut_off: Bool,  // no LF ends the last notice's last line
}

fn parse_notice(line: Str) -> Notice {
  var rest = line
  name = lines.next_word(edit rest)
  airfield = lines.next_word(edit rest)
  start = lines.next_word(edit rest)
  end = lines.next_word(edit rest)
  if rest.is_empty() {
    fail Refusal { reason: "expected a reference, an airfield, a start, an end and a body" }
  }

  reference = names.parse_reference(name)
    else fail Refusal { reason: "\"{name}\" isn't a reference such as A101" }
  Notice {
    reference,
    airfield: names.parse_airfield(airfield),
    window: times.parse_window(start, end),
    body: rest,
  }
}

// `line_of` has the number of each notice's first line, by its reference.
fn begin_notice(edit notices: List<Notice>, edit line_of: Map<Text, Int>, number: Int, line: Str) {
  notice = parse_notice(line)
  if line_of.get(notice.reference) is some(first) {
    fail Refusal { reason: "{notice.reference} is already used on line {first}" }
  }

  line_of[notice.reference] = number
  notices.push(notice)
}

fn continue_body(edit notices: List<Notice>, line: Str, indent: Indent) {
  if damage.begins_like_notice(line) {
    fail Refusal { reason: "an indented line looks like a new notice" }
  }

  if indent is :under_nothing {
    fail Refusal { reason: "an indented line has no notice to continue" }
  }

  // Below a bad line this finds an earlier notice or none, but then the whole file is refused.
  if edit notices.last() is some(notice) { notice.body.add(" {line}") }
}

spec fn is_indented(line: [u8]) -> Bool { line.size > 0 and (line[0] == ' ' or line[0] == '\t') }

// Whether the line can be read, and is blank, indented or a good first line of a notice.
spec fn is_readable(line: [u8]) -> Bool {
  lines.trimmed(line) is some(text)
    and (text.is_empty() or is_indented(line) or parse_notice(text) returns _)
}

// The notice on a first line, and what the indented lines below it add to its body.
spec data Wrapped { first: Notice, more: [u8] }

// This leaves out the lines that can't be read, which `parse` separately claims to refuse.
spec fn notices_in(file_lines: [[u8]]) -> [Wrapped] {
  line = file_lines.last() else return []
  above = notices_in(file_lines[..file_lines.size - 1])
  text = lines.trimmed(line) else return above
  if text.is_empty() { return above }
  if not is_indented(line) {
    return if parse_notice(text) returns first {
      above + [Wrapped { first, more: [] }]
    } else {
      above
    }
  }

  last = above.last() else return above
  above[..above.size - 1] + [Wrapped { first: last.first, more: last.more + " " + text.bytes }]
}

spec fn is_joined(notice: Notice, wrapped: Wrapped) -> Bool {
  notice.reference == wrapped.first.reference
    and notice.airfield == wrapped.first.airfield
    and notice.window == wrapped.first.window
    and notice.body.bytes == wrapped.first.body.bytes + wrapped.more
}

spec fn are_joined(notices: [Notice], written: [Wrapped]) -> Bool {
  notices.size == written.size
    and every at in 0..notices.size { is_joined(notices[at], written[at]) }
}

spec fn is_continuation(line: [u8]) -> Bool {
  is_indented(line) and lines.trimmed(line) is some(text) and not text.is_empty()
}

spec fn has_no_stray_continuation(file_lines: [[u8]]) -> Bool {
  every at in 0..file_lines.size {
    if is_continuation(file_lines[at]) { at > 0 and not lines.is_blank(file_lines[at - 1]) }
  }
}

spec fn holds_text_of(body: [u8], line: [u8]) -> Bool {
  lines.trimmed(line) is some(text) and body.contains(text.bytes)
}

// Returns the file's notices in order. No two have the same reference.
//
// Its proof takes minutes, and small rewrites have lost it, so check an edit with
// `stet prove --thorough src/notices.stet`.
pub fn parse(file: [u8]) -> NoticeFile {
  spec all_lines = lines.all_in(file)

  // No line is passed over: each is blank, begins a notice or continues one, or else the whole file
  // is refused.
  claim every line in all_lines { lines.text_of(line) called }
  claim if succeeds {
    every line in all_lines { is_readable(line) }
  }

  claim after lines.text_of(line) returned text {
    text.is_empty() or is_indented(line) or parse_notice(text) called
  }

  claim if succeeds { result.notices.size == parse_notice.calls.size }
  claim if succeeds { has_no_stray_continuation(all_lines) }

  // An indented line that begins like a notice never becomes part of another's body.
  claim if succeeds { damage.begins_like_notice never returned true }
  claim after lines.text_of(line) returned text {
    text.is_empty() or not is_indented(line) or damage.begins_like_notice(text) called
  }

  // It may be cut off unless all that follows the last LF is blank, and then it has a last notice.
  claim if succeeds {
    all_lines.last() is some(line) and result.may_be_cut_off == not lines.is_blank(line)
  }

  claim if succeeds and result.may_be_cut_off { not result.notices.is_empty() }

  // The notices are kept as they were read, and in that order, each with all of its body.
  claim if succeeds { are_joined(result.notices, notices_in(all_lines)) }

  // No word of a wrapped body is lost.
  claim if succeeds {
    every line in all_lines {
      if is_continuation(line) {
        any notice in result.notices { holds_text_of(notice.body.bytes, line) }
      }
    }
  }

  claim if succeeds {
    every later in 0..result.notices.size {
      every earlier in 0..later {
        result.notices[earlier].reference != result.notices[later].reference
      }
    }
  }

  var notices = List<Notice>(), line_of = Map<Text, Int>()
  spec var is_refused = false  // whether the closure has refused a line
  lines.each_line(file, (number, line, indent) => {
    invariant every kept in notices { line_of.has(kept.reference) }
    invariant every later in 0..notices.size {
      every earlier in 0..later { notices[earlier].reference != notices[later].reference }
    }

    invariant 1 <= number <= all_lines.size + 1
    invariant is_refused or are_joined(notices, notices_in(all_lines[..number - 1]))
    invariant is_refused or has_no_stray_continuation(all_lines[..number - 1])

    {
      match indent {
        :flush => begin_notice(edit notices, edit line_of, number, line)
        :under_text | :under_nothing => continue_body(edit notices, line, indent)
      }
    } catch refusal {
      spec is_refused = true
      fail refusal
    }
  })

  prove not is_refused
  prove all_lines[..all_lines.size] == all_lines
  prove are_joined(notices, notices_in(all_lines[..all_lines.size]))
  proof bodies_hold_continuations(notices, all_lines)
  NoticeFile { notices, may_be_cut_off: lines.ends_inside_line(file) }
}
