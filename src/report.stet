// The list, the flights' briefing and the warnings that the dispatcher reads.
import printf
import ./briefing
import ./cancellations { Effective, Fault }
import ./entries { Day, Entry, has_distinct_references }
import ./flight_briefing { FlightBriefing, Removal, StopBriefing }
import ./notices { Time, Window }
import ./phrases { Class }

const class_width = "ADVISORY".size
const window_width = "2027-01-07T06:00Z to 2027-01-07T18:00Z".size

spec fn is_printable(text: [u8]) -> Bool {
  every byte in text { byte >= ' ' and byte != 127 }
}

fn window_text(window: Window) -> Text {
  claim is_printable(result.bytes)

  if window.end is some(end) { "{window.start} to {end}" } else { "{window.start} to PERM" }
}

// A body mustn't be able to move the cursor and hide another notice.
fn body_text(body: Str) -> Text {
  claim is_printable(result.bytes)

  printf.replace_control_chars(body.replace("\t", " "))
}

spec fn label_of(class: Class) -> [u8] {
  match class {
    :closure => "CLOSURE "
    :hazard => "HAZARD  "
    :advisory => "ADVISORY"
  }
}

// Whether the text begins with the entry's class and its whole reference, and is one line
// with no control bytes after those.
spec fn is_row(text: [u8], entry: Entry) -> Bool {
  start = "  ".bytes + label_of(entry.class) + "  " + entry.notice.reference.bytes + " "
  start.is_prefix_of(text)
    and start.size < text.size
    and is_printable(text[start.size..text.size - 1])
    and text.last() == '\n'
}

// Whether the text is the heading of the entries' one airfield, and then a row for each in turn.
spec fn is_section(text: [u8], entries: [Entry]) -> Bool {
  any rows: List<Text> {
    rows.size == entries.size and every at in 0..entries.size {
      is_row(rows[at].bytes, entries[at])
        and text == entries[at].notice.airfield.bytes + "\n" + rows.join("")
    }
  }
}

// Whether the text is a section for each run of entries at one airfield, with a blank line between.
pub spec fn is_listing(text: [u8], entries: [Entry]) -> Bool {
  if entries.is_empty() { return text == "No active notices.\n" }
  runs = entries.chunks_by(entry => entry.notice.airfield)
  any sections: List<Text> {
    sections.size == runs.size
      and text == sections.join("\n")
      and every at in 0..runs.size { is_section(sections[at].bytes, runs[at]) }
  }
}

fn class_text(class: Class) -> Text {
  claim result.bytes == label_of(class)

  name = class.name.upper_ascii()
  prove name == match class {
    :closure => "CLOSURE"
    :hazard => "HAZARD"
    :advisory => "ADVISORY"
  }

  name.pad_end(class_width)
}

fn row(entry: Entry, reference_width: Int) -> Text {
  claim is_row(result.bytes, entry)

  class = class_text(entry.class)
  reference = entry.notice.reference.pad_end(reference_width)
  window = window_text(entry.notice.window).pad_end(window_width)
  "  {class}  {reference}  {window}  {body_text(entry.notice.body)}\n"
}

fn airfield_section(entries: [Entry]) -> Text {
  claim if every entry in entries { entry.notice.airfield == entries[0].notice.airfield } {
    is_section(result.bytes, entries)
  }

  reference_width =
    entries.map(entry => entry.notice.reference.size).max() else panic("a section has a notice")
  rows = entries.map(entry => row(entry, reference_width))
  "{entries[0].notice.airfield}\n{rows.join("")}"
}

// Lists the entries in the order given, with a heading wherever the airfield changes.
pub fn render(entries: [Entry]) -> Text {
  claim is_listing(result.bytes, entries)

  if entries.is_empty() { return "No active notices.\n" }
  entries.chunks_by(entry => entry.notice.airfield).map(airfield_section).join("\n")
}

// Whether the text is a row for each of the stop's active notices in turn, or says why it has none.
spec fn is_stop_rows(text: [u8], briefed: StopBriefing) -> Bool {
  if briefed.active.is_empty() {
    if briefed.is_airfield_named { return text == "  No active notices.\n" }
    return text == "  No notice names this airfield.\n"
  }

  any rows: List<Text> {
    rows.size == briefed.active.size
      and text == rows.join("")
      and every at in 0..rows.size { is_row(rows[at].bytes, briefed.active[at]) }
  }
}

// Whether the text is two lines, which name the removed notice and its canceller, and have no
// control bytes after those.
spec fn is_removal_lines(text: [u8], removal: Removal) -> Bool {
  any first: Text {
    any second: Text {
      is_printable(first.bytes)
        and is_printable(second.bytes)
        and text
          == "  Removed {removal.notice.reference}: {first}\n".bytes
            + "    by {removal.canceller.reference}, valid from {second}\n".bytes
    }
  }
}

// Whether the text is the stop's heading, its rows, and the lines for each removed notice in turn.
spec fn is_stop_section(text: [u8], briefed: StopBriefing) -> Bool {
  stop = briefed.stop
  heading = "{stop.airfield} {stop.role.name}, {stop.start} to {stop.end}\n".bytes
  any rows: Text {
    any removals: List<Text> {
      is_stop_rows(rows.bytes, briefed)
        and removals.size == briefed.removed.size
        and text == heading + rows.bytes + removals.join("")
        and every at in 0..removals.size {
          is_removal_lines(removals[at].bytes, briefed.removed[at])
        }
    }
  }
}

spec fn summary_of(strongest: Class?) -> [u8] {
  match strongest {
    some(:closure) => "CLOSURE"
    some(:hazard) => "HAZARD"
    some(:advisory) => "ADVISORY"
    none => "no active notices"
  }
}

// Whether the text is the flight's heading, and then a section for each of its stops in turn.
spec fn is_flight_section(text: [u8], briefed: FlightBriefing) -> Bool {
  heading = "Flight {briefed.flight}: ".bytes + summary_of(briefed.strongest) + "\n"
  any sections: List<Text> {
    sections.size == briefed.stops.size
      and text == heading + sections.join("")
      and every at in 0..sections.size { is_stop_section(sections[at].bytes, briefed.stops[at]) }
  }
}

// Whether the text is a section for each flight in turn, with a blank line between.
spec fn is_briefing(text: [u8], flights: [FlightBriefing]) -> Bool {
  if flights.is_empty() { return text == "No flights.\n" }
  any sections: List<Text> {
    sections.size == flights.size
      and text == sections.join("\n")
      and every at in 0..flights.size { is_flight_section(sections[at].bytes, flights[at]) }
  }
}

fn stop_rows(briefed: StopBriefing) -> Text {
  claim is_stop_rows(result.bytes, briefed)

  reference_width = briefed.active.map(entry => entry.notice.reference.size).max() else {
    if briefed.is_airfield_named { return "  No active notices.\n" }
    return "  No notice names this airfield.\n"
  }

  briefed.active.map(entry => row(entry, reference_width)).join("")
}

fn removal_lines(removal: Removal) -> Text {
  claim is_removal_lines(result.bytes, removal)

  Removal { notice, canceller } = removal
  body = body_text(notice.body)
  cause = "{canceller.window.start}: {body_text(canceller.body)}"
  prove is_printable(cause.bytes)
  "  Removed {notice.reference}: {body}\n    by {canceller.reference}, valid from {cause}\n"
}

fn stop_section(briefed: StopBriefing) -> Text {
  claim is_stop_section(result.bytes, briefed)

  stop = briefed.stop
  heading = "{stop.airfield} {stop.role.name}, {stop.start} to {stop.end}"
  "{heading}\n{stop_rows(briefed)}{briefed.removed.map(removal_lines).join("")}"
}

fn flight_section(briefed: FlightBriefing) -> Text {
  claim is_flight_section(result.bytes, briefed)

  summary = briefed.strongest.map(class => class.name.upper_ascii()) else "no active notices"
  "Flight {briefed.flight}: {summary}\n{briefed.stops.map(stop_section).join("")}"
}

pub fn render_flights(flights: [FlightBriefing]) -> Text {
  claim is_briefing(result.bytes, flights)

  if flights.is_empty() { return "No flights.\n" }
  flights.map(flight_section).join("\n")
}

table explanation(fault: Fault) -> Str {
  :unknown      => "is unknown"
  :issued_later => "was issued after it"
  :itself       => "is its own reference"
}

fn no_reference(entry: Entry, side: Str) -> Text {
  "{entry.notice.reference} has a cancellation phrase with no reference {side} it"
}

// What has to be said if `day[at]` names the target, and no earlier notice has that reference.
spec fn void_warning(day: [Entry], at: Int, target: Str) -> [u8] {
  source = day[at].notice.reference
  if target == source {
    return "{source} can't cancel {target}, which is its own reference".bytes
  }

  if any later in at + 1..day.size { day[later].notice.reference == target } {
    return "{source} can't cancel {target}, which was issued after it".bytes
  }

  "{source} can't cancel {target}, which is unknown".bytes
}

spec fn is_empty_file_warning(day: Day, line: [u8]) -> Bool {
  (day.lacks_phrases and line == "no phrases were read")
    or (day.entries.is_empty() and line == "no notices were read")
}

spec fn is_joined_warning(day: [Entry], line: [u8]) -> Bool {
  any entry in day {
    notices.holds_window(entry.notice.body)
      and line == "{entry.notice.reference} may have another notice inside its body".bytes
  }
}

spec fn is_cut_warning(day: [Entry], line: [u8]) -> Bool {
  day.last() is some(entry)
    and line == "{entry.notice.reference} may be cut off, since no line break ends it".bytes
}

spec fn is_void_warning(day: [Entry], line: [u8]) -> Bool {
  any at in 0..day.size {
    any target in day[at].cancels {
      not cancellations.is_issued_before(day, at, target) and line == void_warning(day, at, target)
    }
  }
}

spec fn is_unnamed_warning(day: [Entry], line: [u8]) -> Bool {
  any entry in day {
    start = "{entry.notice.reference} has a cancellation phrase with no reference".bytes
    (entry.lacks_reference_after and line == start + " after it")
      or (entry.lacks_reference_before and line == start + " before it")
  }
}

spec fn is_doubt_warning(day: [Entry], line: [u8]) -> Bool {
  any at in 0..day.size {
    any target in day[at].mentions {
      cancellations.stands_before(day, at, target)
        and line == "{day[at].notice.reference} mentions {target}, which was not cancelled".bytes
    }
  }
}

spec fn is_early_warning(day: [Entry], at: Time?, line: [u8]) -> Bool {
  time = at else return false
  any later in 0..day.size {
    any earlier in 0..later {
      (source, target) = (day[later].notice, day[earlier].notice)
      cancellations.is_effective(day, later, earlier)
        and time.moment < source.window.start.moment
        and briefing.is_valid_at(target.window, time)
        and line
          == "{source.reference} cancels {target.reference}, ".bytes
            + "but isn't valid until {source.window.start}".bytes
    }
  }
}

spec fn is_elsewhere_warning(day: [Entry], line: [u8]) -> Bool {
  any later in 0..day.size {
    any earlier in 0..later {
      (source, target) = (day[later].notice, day[earlier].notice)
      cancellations.is_effective(day, later, earlier)
        and source.airfield != target.airfield
        and line
          == "{source.reference} at {source.airfield} ".bytes
            + "cancels {target.reference} at {target.airfield}".bytes
    }
  }
}

fn empty_file_warnings(day: Day) -> List<Text> {
  claim every line: Text { result.has(line) == is_empty_file_warning(day, line.bytes) }

  var empty = List<Text>()
  if day.lacks_phrases { empty.push("no phrases were read") }
  if day.entries.is_empty() { empty.push("no notices were read") }
  empty
}

fn joined_warnings(day: [Entry]) -> List<Text> {
  claim every line: Text { result.has(line) == is_joined_warning(day, line.bytes) }

  day
    .filter(entry => notices.holds_window(entry.notice.body))
    .map(entry => "{entry.notice.reference} may have another notice inside its body")
}

fn cut_warnings(day: [Entry], may_be_cut_off: Bool) -> List<Text> {
  claim every line: Text {
    result.has(line) == (may_be_cut_off and is_cut_warning(day, line.bytes))
  }

  if not may_be_cut_off { return [] }
  entry = day.last() else panic("only a notice can be cut off")
  ["{entry.notice.reference} may be cut off, since no line break ends it"]
}

fn void_warnings(day: [Entry]) -> List<Text> {
  claim every line in result { is_void_warning(day, line.bytes) }
  claim every line: Text {
    if is_void_warning(day, line.bytes) { result.has(line) }
  }

  cancellations.find_ignored(day).map(attempt => {
    "{attempt.source} can't cancel {attempt.target}, which {explanation(attempt.fault)}"
  })
}

fn unnamed_warnings(day: [Entry]) -> List<Text> {
  claim every line: Text { result.has(line) == is_unnamed_warning(day, line.bytes) }

  var unnamed = List<Text>()
  for at, entry in day {
    invariant every line: Text {
      unnamed.has(line) == is_unnamed_warning(day[..at], line.bytes)
    }

    if entry.lacks_reference_after { unnamed.push(no_reference(entry, "after")) }
    if entry.lacks_reference_before { unnamed.push(no_reference(entry, "before")) }
  }

  unnamed
}

fn doubt_warnings(day: [Entry]) -> List<Text> {
  claim every line in result { is_doubt_warning(day, line.bytes) }
  claim every line: Text {
    if is_doubt_warning(day, line.bytes) { result.has(line) }
  }

  cancellations.find_doubts(day).map(doubt => {
    "{doubt.source} mentions {doubt.target}, which was not cancelled"
  })
}

fn early_warnings(day: [Entry], at: Time?) -> List<Text> {
  proved require has_distinct_references(day)
  claim every line in result { is_early_warning(day, at, line.bytes) }
  claim every line: Text {
    if is_early_warning(day, at, line.bytes) { result.has(line) }
  }

  time = at else return []
  cancellations.find_effective(day)
    .filter(
      pair => time.moment < pair.source.window.start.moment and pair.target.window.covers(time)
    )
    .map(pair => {
      Effective { source, target } = pair
      "{source.reference} cancels {target.reference}, but isn't valid until {source.window.start}"
    })
}

fn elsewhere_warnings(day: [Entry]) -> List<Text> {
  proved require has_distinct_references(day)
  claim every line in result { is_elsewhere_warning(day, line.bytes) }
  claim every line: Text {
    if is_elsewhere_warning(day, line.bytes) { result.has(line) }
  }

  cancellations.find_effective(day)
    .filter(pair => pair.source.airfield != pair.target.airfield)
    .map(pair => {
      Effective { source, target } = pair
      "{source.reference} at {source.airfield} cancels {target.reference} at {target.airfield}"
    })
}

// Returns a line about each empty file and each sign of damage, then about each cancellation that
// had no effect, each doubt, each cancellation that's early for `at` and each from another
// airfield.
pub fn warnings(day: Day, at: Time?) -> List<Text> {
  spec all = day.entries
  proved require has_distinct_references(day.entries)
  claim every line: Text {
    result.has(line)
      == (is_empty_file_warning(day, line.bytes)
        or is_joined_warning(all, line.bytes)
        or (day.may_be_cut_off and is_cut_warning(all, line.bytes))
        or is_void_warning(all, line.bytes)
        or is_unnamed_warning(all, line.bytes)
        or is_doubt_warning(all, line.bytes)
        or is_early_warning(all, at, line.bytes)
        or is_elsewhere_warning(all, line.bytes))
  }

  // There's never silence about a file that's empty or may be damaged.
  claim if result.is_empty() { not all.is_empty() and not day.lacks_phrases }
  claim if result.is_empty() {
    not day.may_be_cut_off and every entry in all { not notices.holds_window(entry.notice.body) }
  }

  // There's never silence while a notice that a cancelling one mentions stays in force.
  claim every later in 0..all.size {
    every earlier in 0..later {
      if result.is_empty() and all[later].mentions.has(all[earlier].notice.reference) {
        cancellations.is_cancelled(all, earlier)
      }
    }
  }

  // There's never silence about a valid notice that's left out before a cancellation of it starts.
  claim if result.is_empty() and at is some(time) {
    briefing.is_whole_at(briefing.active(all, time), all, time)
  }

  // There's never silence about a notice that's removed from another airfield.
  claim every later in 0..all.size {
    every earlier in 0..later {
      if result.is_empty() and all[later].cancels.has(all[earlier].notice.reference) {
        all[later].notice.airfield == all[earlier].notice.airfield
      }
    }
  }

  empty_file_warnings(day)
    + joined_warnings(day.entries)
    + cut_warnings(day.entries, day.may_be_cut_off)
    + void_warnings(day.entries)
    + unnamed_warnings(day.entries)
    + doubt_warnings(day.entries)
    + early_warnings(day.entries, at)
    + elsewhere_warnings(day.entries)
}
