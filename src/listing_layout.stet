// Lays out the list. A briefing uses its rows too.
import printf
import ./entries { Entry }
import ./phrases { Class }
import ./times { Window }

const class_width = "ADVISORY".size
const window_width = "2027-01-07T06:00Z to 2027-01-07T18:00Z".size

pub spec fn is_printable(text: [u8]) -> Bool {
  every byte in text { byte >= ' ' and byte != 127 }
}

fn window_text(window: Window) -> Text {
  claim is_printable(result.bytes)

  if window.end is some(end) { "{window.start} to {end}" } else { "{window.start} to PERM" }
}

// A body mustn't be able to move the cursor and hide another notice.
pub fn body_text(body: Str) -> Text {
  claim is_printable(result.bytes)

  printf.replace_control_chars(body.replace("\t", " "))
}

spec fn label_of(class: Class) -> [u8] {
  match class {
    :closure => "CLOSURE "
    :hazard => "HAZARD  "
    :advisory => "ADVISORY"
  }
}

// Whether the text begins with the entry's class and its whole reference, and is one line
// with no control bytes after those.
pub spec fn is_row(text: [u8], entry: Entry) -> Bool {
  start = "  ".bytes + label_of(entry.reading.class) + "  " + entry.notice.reference.bytes + " "
  start.is_prefix_of(text)
    and start.size < text.size
    and is_printable(text[start.size..text.size - 1])
    and text.last() == '\n'
}

// Whether the text is the heading of the entries' one airfield, and then a row for each in turn.
spec fn is_section(text: [u8], entries: [Entry]) -> Bool {
  any rows: List<Text> {
    rows.size == entries.size and every at in 0..entries.size {
      is_row(rows[at].bytes, entries[at])
        and text == entries[at].notice.airfield.bytes + "\n" + rows.join("")
    }
  }
}

// Whether the text is a section for each run of entries at one airfield, with a blank line between.
spec fn is_listing(text: [u8], entries: [Entry]) -> Bool {
  if entries.is_empty() { return text == "No active notices.\n" }
  runs = entries.chunks_by(entry => entry.notice.airfield)
  any sections: List<Text> {
    sections.size == runs.size
      and text == sections.join("\n")
      and every at in 0..runs.size { is_section(sections[at].bytes, runs[at]) }
  }
}

fn class_text(class: Class) -> Text {
  claim result.bytes == label_of(class)

  name = class.name.upper_ascii()
  prove name == match class {
    :closure => "CLOSURE"
    :hazard => "HAZARD"
    :advisory => "ADVISORY"
  }

  name.pad_end(class_width)
}

pub fn row(entry: Entry, reference_width: Int) -> Text {
  claim is_row(result.bytes, entry)

  class = class_text(entry.reading.class)
  reference = entry.notice.reference.pad_end(reference_width)
  window = window_text(entry.notice.window).pad_end(window_width)
  "  {class}  {reference}  {window}  {body_text(entry.notice.body)}\n"
}

fn airfield_section(entries: [Entry]) -> Text {
  claim if every entry in entries { entry.notice.airfield == entries[0].notice.airfield } {
    is_section(result.bytes, entries)
  }

  reference_width =
    entries.map(entry => entry.notice.reference.size).max() else panic("a section has a notice")
  rows = entries.map(entry => row(entry, reference_width))
  "{entries[0].notice.airfield}\n{rows.join("")}"
}

// Lists the entries in the order given, with a heading wherever the airfield changes.
pub fn render(entries: [Entry]) -> Text {
  claim is_listing(result.bytes, entries)

  if entries.is_empty() { return "No active notices.\n" }
  entries.chunks_by(entry => entry.notice.airfield).map(airfield_section).join("\n")
}
