// Why each continuation ends up in a notice's body, if every line can be read.
part of notices

// So a continuation that came next would have a notice to join.
proof fn has_notice_above(file_lines: [[u8]]) {
  require has_no_stray_continuation(file_lines), every line in file_lines { is_readable(line) }
  claim if file_lines.size > 0 and not lines.is_blank(file_lines[file_lines.size - 1]) {
    notices_in(file_lines).size > 0
  }

  if file_lines.size > 0 { has_notice_above(file_lines[..file_lines.size - 1]) }
}

proof fn continuation_is_kept(file_lines: [[u8]], at: Int) {
  require has_no_stray_continuation(file_lines), every line in file_lines { is_readable(line) }
  require 0 <= at < file_lines.size, is_continuation(file_lines[at])
  claim any wrapped in notices_in(file_lines) { holds_text_of(wrapped.more, file_lines[at]) }

  earlier = file_lines[..file_lines.size - 1]
  above = notices_in(earlier)
  whole = notices_in(file_lines)
  if lines.trimmed(file_lines[at]) is some(text) {
    if at == earlier.size {
      has_notice_above(earlier)
      prove appears_at(whole[above.size - 1].more, text.bytes, above[above.size - 1].more.size + 1)
    } else {
      continuation_is_kept(earlier, at)
    }
  }
}

proof fn bodies_hold_continuations(notices: [Notice], file_lines: [[u8]]) {
  require has_no_stray_continuation(file_lines), every line in file_lines { is_readable(line) }
  require are_joined(notices, notices_in(file_lines))
  claim every line in file_lines {
    if is_continuation(line) {
      any notice in notices { holds_text_of(notice.body.bytes, line) }
    }
  }

  prove every at in 0..file_lines.size {
    if is_continuation(file_lines[at]) {
      any notice in notices { holds_text_of(notice.body.bytes, file_lines[at]) }
    }
  } by {
    if is_continuation(file_lines[at]) { continuation_is_kept(file_lines, at) }
  }
}
