// The command. Only this module reads files or prints.
import cli
import io
import system
import ./briefing_layout
import ./entries { Day, Entry }
import ./flight_briefing
import ./flights { Stop }
import ./lines { BadLines }
import ./listing
import ./listing_layout
import ./notices
import ./phrases
import ./times { Time }
import ./warnings

// Classifies a day's notices, and prints the active ones for each airfield, strongest first.
data Options {
  phrases: cli.File,   // the list of phrases, with lines such as "closure: RWY CLSD"
  time: Time?,         // show only the notices that are valid then, as in 2027-01-07T06:00Z
  flights: cli.File?,  // print a briefing for each flight, from a file with a stop on each line
  notices: cli.File?,  // the day's notices, in the order of issue (default: standard input)
} where time is none or flights is none, "--flights can't be used with --at"

Options is cli.Cli {
  phrases as "-p --phrases FILE",
  time as "--at TIME",
  flights as "--flights FILE",
  notices as "NOTICES"
}

const exit_warnings = 1
const exit_bad_input = 2
const exit_output_lost = 3

// An input couldn't be used, and the user has been told why.
type BadInput {}

fn complain(message: Str) { Log.line("notices: {system.unquoted_line(message)}") }

// Parses the file, or standard input if there's none.
fn load<T: Owned>(file: cli.File?, parse: fn([u8]) -> T fails BadLines) -> T {
  contents = io.reader_or_stdin(file?.path()).read_all() catch e {
    complain("{e}")
    fail BadInput {}
  }

  parse(contents) catch bad {
    name = file?.text() else "standard input"
    for line in bad.lines { complain("{name}, line {line.number}: {line.reason}") }
    fail BadInput {}
  }
}

fn read_day(options: Options) -> Day {
  // The day has an entry for each notice that was read, in the same order.
  claim if succeeds {
    any phrases.parse(_) returned list {
      any notices.parse(_) returned parsed {
        result.entries == parsed.notices.map(notice => entries.interpret(notice, list))
          and result.may_be_cut_off == parsed.may_be_cut_off
          and result.lacks_phrases == list.is_empty()
      }
    }
  }

  claim if succeeds { entries.has_distinct_references(result.entries) }

  phrase_list = load(options.phrases, phrases.parse)
  file = load(options.notices, notices.parse)
  Day {
    entries: file.notices.map(notice => entries.interpret(notice, phrase_list)),
    may_be_cut_off: file.may_be_cut_off,
    lacks_phrases: phrase_list.is_empty(),
  }
}

// Returns none if no briefing was asked for.
fn read_stops(options: Options) -> List<Stop>? {
  claim if succeeds { (result is none) == (options.flights is none) }
  claim if succeeds and result is some(stops) {
    any flights.parse(_) returned parsed { stops == parsed }
  }

  if options.flights is none { none } else { load(options.flights, flights.parse) }
}

fn output_for(entries: [Entry], stops: List<Stop>?, time: Time?) -> Text {
  claim if stops is none {
    result == listing_layout.render(listing.active(entries, time))
  }

  claim if stops is some(all) {
    result == briefing_layout.render(flight_briefing.brief(entries, all))
  }

  match stops {
    none => listing_layout.render(listing.active(entries, time))
    some(all) => briefing_layout.render(flight_briefing.brief(entries, all))
  }
}

fn main() -> u8 {
  claim cli.read<Options>(_, _, _, _, _) called
  claim after cli.read<Options>(_, _, _, _, _) returned options {
    read_day(options) called and read_stops(options) called
  }

  // Nothing is listed unless all the files were read in full.
  claim before io.with_stdout(_) { read_day returned _ and read_stops returned _ }
  claim if read_day failed _ or read_stops failed _ { result == exit_bad_input }
  claim (result == exit_output_lost) == (io.with_stdout failed _)

  // Unless its output is lost, it prints the day's active notices or the briefing, and each
  // warning.
  claim result == exit_output_lost or every read_day(options) returned day {
    every read_stops(_) returned stops {
      io.printed() == output_for(day.entries, stops, options.time).bytes
    }
  }

  claim after read_day(options) returned day {
    result == exit_output_lost
      or read_stops failed _
      or every warning in warnings.for_day(day, options.time) { complain(warning) called }
  }

  claim result == exit_output_lost or read_stops failed _ or every read_day(options) returned day {
    result == if warnings.for_day(day, options.time).is_empty() { 0 } else { 1 }
  }

  // With --at, no all-clear comes early without a warning.
  claim result != 0 or every read_day(options) returned day {
    if options.time is some(time) {
      listing.is_whole_at(listing.active(day.entries, time), day.entries, time)
    }
  }

  // Nor does an empty file pass for a quiet day.
  claim result != 0
    or every read_day(_) returned day { not day.entries.is_empty() and not day.lacks_phrases }

  options = cli.read<Options>("notices", reject_repeats: true) catch e { return cli.report(e) }

  // The flights are read even if the day is bad, so that their bad lines are always reported.
  good_day: Day? = read_day(options) catch _ { none }
  stops = read_stops(options) catch _ { return exit_bad_input }
  day = good_day else return exit_bad_input

  list = output_for(day.entries, stops, options.time)
  io.with_stdout(print => print(list)) catch e {
    complain("the list is incomplete: {e}")
    return exit_output_lost
  }

  messages = warnings.for_day(day, options.time)
  for next, warning in messages {
    invariant every done in messages[..next] { complain(done) called }

    complain(warning)
  }

  if messages.is_empty() { 0 } else { exit_warnings }
}
