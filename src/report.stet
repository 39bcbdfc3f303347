// The list and the warnings that the dispatcher reads.
import printf
import ./cancellations { Fault }
import ./entries { Entry }
import ./notices { Window }

const class_width = "ADVISORY".size
const window_width = "2027-01-07T06:00Z to 2027-01-07T18:00Z".size

fn window_text(window: Window) -> Text {
  if window.end is some(end) { "{window.start} to {end}" } else { "{window.start} to PERM" }
}

// A body mustn't be able to move the cursor and hide another notice.
fn body_text(body: Str) -> Text { printf.replace_control_chars(body.replace("\t", " ")) }

fn airfield_section(entries: [Entry]) -> Text {
  reference_width =
    entries.map(entry => entry.notice.reference.size).max() else panic("a section has a notice")
  var section = "{entries[0].notice.airfield}\n"
  for entry in entries {
    class = entry.class.name.upper_ascii().pad_end(class_width)
    reference = entry.notice.reference.pad_end(reference_width)
    window = window_text(entry.notice.window).pad_end(window_width)
    section.add("  {class}  {reference}  {window}  {body_text(entry.notice.body)}\n")
  }

  section
}

// Lists the entries in the order given, with a heading wherever the airfield changes.
pub fn render(entries: [Entry]) -> Text {
  if entries.is_empty() { return "No active notices.\n" }
  entries.chunks_by(entry => entry.notice.airfield).map(airfield_section).join("\n")
}

table explanation(fault: Fault) -> Str {
  :unknown      => "is unknown"
  :issued_later => "was issued after it"
  :itself       => "is its own reference"
}

fn no_reference(entry: Entry, side: Str) -> Text {
  "{entry.notice.reference} has a cancellation phrase with no reference {side} it"
}

// What has to be said if `day[at]` names the target, and no earlier notice has that reference.
spec fn void_warning(day: [Entry], at: Int, target: Str) -> [u8] {
  source = day[at].notice.reference
  if target == source {
    return "{source} can't cancel {target}, which is its own reference".bytes
  }

  if any later in at + 1..day.size { day[later].notice.reference == target } {
    return "{source} can't cancel {target}, which was issued after it".bytes
  }

  "{source} can't cancel {target}, which is unknown".bytes
}

spec fn is_void_warning(day: [Entry], line: [u8]) -> Bool {
  any at in 0..day.size {
    any target in day[at].cancels {
      not cancellations.is_issued_before(day, at, target) and line == void_warning(day, at, target)
    }
  }
}

spec fn is_unnamed_warning(day: [Entry], line: [u8]) -> Bool {
  any entry in day {
    start = "{entry.notice.reference} has a cancellation phrase with no reference".bytes
    (entry.lacks_reference_after and line == start + " after it")
      or (entry.lacks_reference_before and line == start + " before it")
  }
}

spec fn is_doubt_warning(day: [Entry], line: [u8]) -> Bool {
  any at in 0..day.size {
    any target in day[at].mentions {
      cancellations.stands_before(day, at, target)
        and line == "{day[at].notice.reference} mentions {target}, which was not cancelled".bytes
    }
  }
}

fn void_warnings(day: [Entry]) -> List<Text> {
  claim every line in result { is_void_warning(day, line.bytes) }
  claim every line: Text {
    if is_void_warning(day, line.bytes) { result.has(line) }
  }

  cancellations.find_ignored(day).map(attempt => {
    "{attempt.source} can't cancel {attempt.target}, which {explanation(attempt.fault)}"
  })
}

fn unnamed_warnings(day: [Entry]) -> List<Text> {
  claim every line: Text { result.has(line) == is_unnamed_warning(day, line.bytes) }

  var unnamed = List<Text>()
  for at, entry in day {
    invariant every line: Text {
      unnamed.has(line) == is_unnamed_warning(day[..at], line.bytes)
    }

    if entry.lacks_reference_after { unnamed.push(no_reference(entry, "after")) }
    if entry.lacks_reference_before { unnamed.push(no_reference(entry, "before")) }
  }

  unnamed
}

fn doubt_warnings(day: [Entry]) -> List<Text> {
  claim every line in result { is_doubt_warning(day, line.bytes) }
  claim every line: Text {
    if is_doubt_warning(day, line.bytes) { result.has(line) }
  }

  cancellations.find_doubts(day).map(doubt => {
    "{doubt.source} mentions {doubt.target}, which was not cancelled"
  })
}

// Returns a line about each cancellation that had no effect, and then about each doubt.
pub fn warnings(day: [Entry]) -> List<Text> {
  claim every line: Text {
    result.has(line)
      == (is_void_warning(day, line.bytes)
        or is_unnamed_warning(day, line.bytes)
        or is_doubt_warning(day, line.bytes))
  }

  // There's never silence while a notice that a cancelling one mentions stays in force.
  claim every at in 0..day.size {
    every earlier in 0..at {
      if result.is_empty() and day[at].mentions.has(day[earlier].notice.reference) {
        cancellations.is_cancelled(day, earlier)
      }
    }
  }

  void_warnings(day) + unnamed_warnings(day) + doubt_warnings(day)
}
