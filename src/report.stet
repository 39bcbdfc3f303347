// The list that the dispatcher reads.
import printf
import ./notices { Notice, Window }

const window_width = "2027-01-07T06:00Z to 2027-01-07T18:00Z".size

fn window_text(window: Window) -> Text {
  if window.end is some(end) { "{window.start} to {end}" } else { "{window.start} to PERM" }
}

// A body mustn't be able to move the cursor and hide another notice.
fn body_text(body: Str) -> Text { printf.replace_control_chars(body.replace("\t", " ")) }

fn airfield_section(notices: [Notice]) -> Text {
  reference_width = notices.map(notice => notice.reference.size).max() else 0
  var section = "{notices[0].airfield}\n"
  for notice in notices {
    reference = notice.reference.pad_end(reference_width)
    window = window_text(notice.window).pad_end(window_width)
    section.add("  {reference}  {window}  {body_text(notice.body)}\n")
  }

  section
}

// Prints the notices in the order given, with a heading wherever the airfield changes.
pub fn render(notices: [Notice]) -> Text {
  if notices.is_empty() { return "No active notices.\n" }
  notices.chunks_by(notice => notice.airfield).map(airfield_section).join("\n")
}
