// Lays out the flights' briefing.
import ./flight_briefing { FlightBriefing, Removal, StopBriefing }
import ./listing_layout { body_text, is_printable, is_row, row }
import ./phrases { Class }

// Whether the text is a row for each of the stop's active notices in turn, or says why it has none.
spec fn is_stop_rows(text: [u8], briefed: StopBriefing) -> Bool {
  if briefed.active.is_empty() {
    if briefed.is_airfield_named { return text == "  No active notices.\n" }
    return text == "  No notice names this airfield.\n"
  }

  any rows: List<Text> {
    rows.size == briefed.active.size
      and text == rows.join("")
      and every at in 0..rows.size { is_row(rows[at].bytes, briefed.active[at]) }
  }
}

// Whether the text is two lines, which name the removed notice and its canceller, and have no
// control bytes after those.
spec fn is_removal_lines(text: [u8], removal: Removal) -> Bool {
  any first: Text {
    any second: Text {
      is_printable(first.bytes)
        and is_printable(second.bytes)
        and text
          == "  Removed {removal.notice.reference}: {first}\n".bytes
            + "    by {removal.canceller.reference}, valid from {second}\n".bytes
    }
  }
}

// Whether the text is the stop's heading, its rows, and the lines for each removed notice in turn.
spec fn is_stop_section(text: [u8], briefed: StopBriefing) -> Bool {
  stop = briefed.stop
  heading = "{stop.airfield} {stop.role.name}, {stop.start} to {stop.end}\n".bytes
  any rows: Text {
    any removals: List<Text> {
      is_stop_rows(rows.bytes, briefed)
        and removals.size == briefed.removed.size
        and text == heading + rows.bytes + removals.join("")
        and every at in 0..removals.size {
          is_removal_lines(removals[at].bytes, briefed.removed[at])
        }
    }
  }
}

spec fn summary_of(strongest: Class?) -> [u8] {
  match strongest {
    some(:closure) => "CLOSURE"
    some(:hazard) => "HAZARD"
    some(:advisory) => "ADVISORY"
    none => "no active notices"
  }
}

// Whether the text is the flight's heading, and then a section for each of its stops in turn.
spec fn is_flight_section(text: [u8], briefed: FlightBriefing) -> Bool {
  heading = "Flight {briefed.flight}: ".bytes + summary_of(briefed.strongest) + "\n"
  any sections: List<Text> {
    sections.size == briefed.stops.size
      and text == heading + sections.join("")
      and every at in 0..sections.size { is_stop_section(sections[at].bytes, briefed.stops[at]) }
  }
}

// Whether the text is a section for each flight in turn, with a blank line between.
spec fn is_briefing(text: [u8], flights: [FlightBriefing]) -> Bool {
  if flights.is_empty() { return text == "No flights.\n" }
  any sections: List<Text> {
    sections.size == flights.size
      and text == sections.join("\n")
      and every at in 0..flights.size { is_flight_section(sections[at].bytes, flights[at]) }
  }
}

fn stop_rows(briefed: StopBriefing) -> Text {
  claim is_stop_rows(result.bytes, briefed)

  reference_width = briefed.active.map(entry => entry.notice.reference.size).max() else {
    if briefed.is_airfield_named { return "  No active notices.\n" }
    return "  No notice names this airfield.\n"
  }

  briefed.active.map(entry => row(entry, reference_width)).join("")
}

fn removal_lines(removal: Removal) -> Text {
  claim is_removal_lines(result.bytes, removal)

  Removal { notice, canceller } = removal
  body = body_text(notice.body)
  cause = "{canceller.window.start}: {body_text(canceller.body)}"
  prove is_printable(cause.bytes)
  "  Removed {notice.reference}: {body}\n    by {canceller.reference}, valid from {cause}\n"
}

fn stop_section(briefed: StopBriefing) -> Text {
  claim is_stop_section(result.bytes, briefed)

  stop = briefed.stop
  heading = "{stop.airfield} {stop.role.name}, {stop.start} to {stop.end}"
  "{heading}\n{stop_rows(briefed)}{briefed.removed.map(removal_lines).join("")}"
}

fn flight_section(briefed: FlightBriefing) -> Text {
  claim is_flight_section(result.bytes, briefed)

  summary = briefed.strongest.map(class => class.name.upper_ascii()) else "no active notices"
  "Flight {briefed.flight}: {summary}\n{briefed.stops.map(stop_section).join("")}"
}

pub fn render(flights: [FlightBriefing]) -> Text {
  claim is_briefing(result.bytes, flights)

  if flights.is_empty() { return "No flights.\n" }
  flights.map(flight_section).join("\n")
}
