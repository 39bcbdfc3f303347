// The flights and their file, which has one stop on each line:
//
//     XY101 XBRK destination 2027-01-07T12:00Z 2027-01-07T13:00Z
import unicode
import ./lines { Refusal }
import ./names
import ./times { Time }

pub type Role = departure | destination | alternate

// The flight and the airfield are in upper case, however they were written.
pub data Stop { flight: Text, airfield: Text, role: Role, start: Time, end: Time }

fn parse_stop(line: Str) -> Stop {
  [flight, airfield, role, start, end] = unicode.words(line)
    else fail Refusal { reason: "expected a flight, an airfield, a role, a start and an end" }

  stop = Stop {
    flight: names.parse_name(flight, "a flight such as XY101"),
    airfield: names.parse_airfield(airfield),
    role: Role.from_name(role.lower_ascii())
      else fail Refusal { reason: "\"{role}\" isn't departure, destination or alternate" },
    start: times.parse_time(start),
    end: times.parse_time(end),
  }

  if stop.end.moment < stop.start.moment {
    fail Refusal { reason: "the stop ends before it starts" }
  }

  stop
}

// Returns the file's stops in order.
pub fn parse(file: [u8]) -> List<Stop> {
  spec all_lines = lines.all_in(file)

  // No line is passed over: each is blank or gives a stop, or else the whole file is refused.
  claim every line in all_lines { lines.text_of(line) called }
  claim if succeeds { lines.text_of never failed and parse_stop never failed }
  claim after lines.text_of(_) returned text { text.is_empty() or parse_stop(text) called }

  // The stops are kept as they were read, and in that order.
  claim if succeeds { result.size == parse_stop.calls.size }
  claim if succeeds {
    every at in 0..result.size { parse_stop.calls[at].result == result[at] }
  }

  // A line that's cut short is bad, so a last line with no line break needs no warning.
  var stops = List<Stop>()
  lines.each_line(file, (_, line, _) => {
    stop = parse_stop(line)
    stops.push(stop)
  })

  stops
}
