must only panic explicitly

import cli
import io
import system
import time { Date }
import zone
import ./register
import ./report

// Lists when each cemetery plot's lease expires, what set that date, and whether it has lapsed.
// FILE is CSV with the headings plot,date,event,years. An event is a lease, a renewal or a burial,
// whose years are its rest period. Dates are written as YYYY-MM-DD.
data Options {
  file: cli.FileOrDash,  // the plot histories, or - for standard input
  on: Date?,             // the day to check for lapses (default: today)
}

Options is cli.Cli { file as "FILE", on as "--on DATE" }

fn today() -> Date { zone.local(system.time_zone()).to_local(Clock.now()).date }

fn read_text(file: cli.FileOrDash) -> Text? {
  io.reader_or_stdin(file.path()).read_all().into_text()
}

fn complain(exit_code: u8, message: Str) -> u8 {
  io.report(exit_code, "tenure: {system.unquoted_line(message)}")
}

fn main() -> u8 {
  options = cli.read<Options>("tenure", reject_repeats: true) catch e { return cli.report(e) }
  day = (options.on else today()) catch e { return complain(2, "{e}: give the day with --on") }
  contents = read_text(options.file) catch e { return complain(2, "{e}") }
  text = contents else return complain(1, "the file isn't UTF-8 text: save it as CSV UTF-8")

  standings = report.standings(register.read(text), day) catch e {
    for mistake in e.mistakes { _ = complain(1, "line {mistake.line}: {mistake.message}") }
    return 1
  }

  io.with_stdout(add => add(report.format(standings, day))) catch e {
    return complain(3, "the report is incomplete: {e}")
  }

  0
}
