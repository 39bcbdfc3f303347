// The command. Only this module reads files or prints.
import cli
import io
import system
import ./lines { BadLines }
import ./notices
import ./report

// Prints a day's notices for each airfield.
data Options {
  notices: cli.File?,  // the day's notices, in the order of issue (default: standard input)
}

Options is cli.Cli { notices as "NOTICES" }

const exit_bad_input = 2
const exit_output_lost = 3

// An input couldn't be used, and the user has been told why.
type BadInput {}

fn complain(message: Str) { Log.line("notices: {system.unquoted_line(message)}") }

// Parses the file, or standard input if there's none.
fn load<T: Owned>(file: cli.File?, parse: fn([u8]) -> T fails BadLines) -> T {
  contents = io.reader_or_stdin(file?.path()).read_all() catch e {
    complain("{e}")
    fail BadInput {}
  }

  parse(contents) catch bad {
    name = file?.text() else "standard input"
    for line in bad.lines { complain("{name}, line {line.number}: {line.reason}") }
    fail BadInput {}
  }
}

fn main() -> u8 {
  options = cli.read<Options>("notices") catch e { return cli.report(e) }
  day = load(options.notices, notices.parse) catch _ { return exit_bad_input }

  io.with_stdout(print => print(report.render(day.sorted_by(notice => notice.airfield)))) catch e {
    complain("the list is incomplete: {e}")
    return exit_output_lost
  }

  0
}
