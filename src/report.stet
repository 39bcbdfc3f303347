// The list and the warnings that the dispatcher reads.
import printf
import ./cancellations { Fault }
import ./entries { Entry }
import ./notices { Window }

const class_width = "ADVISORY".size
const window_width = "2027-01-07T06:00Z to 2027-01-07T18:00Z".size

fn window_text(window: Window) -> Text {
  if window.end is some(end) { "{window.start} to {end}" } else { "{window.start} to PERM" }
}

// A body mustn't be able to move the cursor and hide another notice.
fn body_text(body: Str) -> Text { printf.replace_control_chars(body.replace("\t", " ")) }

fn airfield_section(entries: [Entry]) -> Text {
  reference_width =
    entries.map(entry => entry.notice.reference.size).max() else panic("a section has a notice")
  var section = "{entries[0].notice.airfield}\n"
  for entry in entries {
    class = entry.class.name.upper_ascii().pad_end(class_width)
    reference = entry.notice.reference.pad_end(reference_width)
    window = window_text(entry.notice.window).pad_end(window_width)
    section.add("  {class}  {reference}  {window}  {body_text(entry.notice.body)}\n")
  }

  section
}

// Lists the entries in the order given, with a heading wherever the airfield changes.
pub fn render(entries: [Entry]) -> Text {
  if entries.is_empty() { return "No active notices.\n" }
  entries.chunks_by(entry => entry.notice.airfield).map(airfield_section).join("\n")
}

table explanation(fault: Fault) -> Str {
  :unknown      => "is unknown"
  :issued_later => "was issued after it"
  :itself       => "is its own reference"
}

fn no_reference(entry: Entry, side: Str) -> Text {
  "{entry.notice.reference} has a cancellation phrase with no reference {side} it"
}

// Returns a line about each cancellation that had no effect, and then about each doubt.
pub fn warnings(day: [Entry]) -> List<Text> {
  // There's never silence while a notice that a cancelling one mentions stays in force.
  claim every at in 0..day.size {
    every earlier in 0..at {
      if result.is_empty() and day[at].mentions.has(day[earlier].notice.reference) {
        cancellations.is_cancelled(day, earlier)
      }
    }
  }

  ignored = cancellations.find_ignored(day).map(attempt => {
    "{attempt.source} can't cancel {attempt.target}, which {explanation(attempt.fault)}"
  })

  var unnamed = List<Text>()
  for entry in day {
    if entry.lacks_reference_after { unnamed.push(no_reference(entry, "after")) }
    if entry.lacks_reference_before { unnamed.push(no_reference(entry, "before")) }
  }

  doubts = cancellations.find_doubts(day).map(doubt => {
    "{doubt.source} mentions {doubt.target}, which was not cancelled"
  })

  ignored + unnamed + doubts
}
