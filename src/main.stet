must only panic explicitly

import cli
import io
import system
import time { Date }
import zone
import ./register
import ./report
import ./statement

// Lists when each cemetery plot's lease expires, what set that date, and whether it has lapsed.
// FILE is CSV with the headings plot,date,event,years. An event is a lease, a renewal or a burial,
// whose years are its rest period. Dates are written as YYYY-MM-DD.
// FILE may also have a paid column, with yes, no or a blank, which means yes. An unpaid lease or
// renewal counts as 0 years. An unpaid burial still holds the plot for its whole rest period.
data Options {
  file: cli.FileOrDash,  // the plot histories, or - for standard input
  on: Date?,             // the day to check for lapses (default: today)
  plot: cli.AnyText?,    // print this plot's statement, event by event, in place of the report
  plan: List<Text>,      // with --plot, try out an event without changing the file
  until: Date?,          // with --plot, say how many years to renew for it to be held on this day
}
  where plot is not none or plan.is_empty(), "--plan needs --plot",
    plot is not none or until is none, "--until needs --plot"

Options is cli.Cli {
  file as "FILE",
  on as "--on DATE",
  plot as "--plot NAME",
  plan as "--plan DATE,EVENT,YEARS",
  until as "--until DATE"
}

fn today() -> Date { zone.local(system.time_zone()).to_local(Clock.now()).date }

fn read_text(file: cli.FileOrDash) -> Text? {
  io.reader_or_stdin(file.path()).read_all().into_text()
}

fn complain(exit_code: u8, message: Str) -> u8 {
  io.report(exit_code, "tenure: {system.unquoted_line(message)}")
}

fn main() -> u8 {
  // Nothing is printed unless the whole file is understood.
  claim if register.read failed _ or report.standings failed _ {
    result == 1 and io.printed() == ""
  }

  claim before io.with_stdout { register.read returned _ and report.standings returned _ }

  // What's printed is the report on all of the file's entries, for the day that was asked for.
  claim before register.read(text) {
    any read_text returned contents { contents == text }
  }

  claim before report.standings(entries, day) {
    (any register.read returned all { entries == all }) and any cli.read<Options> returned options {
      options.on == day or (options.on is none and any today returned now { day == now })
    }
  }

  claim if result == 0 { cli.read<Options> called }
  claim if result == 0 {
    after cli.read<Options> returned _ { report.standings returned _ }
  }

  claim if result == 0 and (every cli.read<Options> returned options { options.plot is none }) {
    every report.standings(_, day) returned plots { io.printed() == report.format(plots, day) }
  }

  // With --plot, it's the statement that the options ask for, from the same entries and day.
  claim before statement.of(entries, name, plans, until, day) {
    report.standings(entries, day) returned _ and any cli.read<Options> returned options {
      options.plot is some(plot)
        and plot.text() == name
        and options.until == until
        and plans.size == options.plan.size
    }
  }

  claim if result == 0 {
    after cli.read<Options> returned options { options.plot is none or statement.of returned _ }
  }

  claim if result == 0 {
    every statement.of(_, _, _, _, day) returned made {
      io.printed() == statement.format(made, day)
    }
  }

  claim if register.read_plan failed _ or statement.of failed _ {
    result == 2 and io.printed() == ""
  }

  options = cli.read<Options>("tenure", reject_repeats: true) catch e { return cli.report(e) }
  plans = options.plan.map(plan => register.read_plan(plan)) catch e {
    return complain(2, "--plan \"{e.text}\": {e.message}")
  }

  day = (options.on else today()) catch e { return complain(2, "{e}: give the day with --on") }
  contents = read_text(options.file) catch e { return complain(2, "{e}") }
  text = contents else return complain(1, "the file isn't UTF-8 text: save it as CSV UTF-8")

  output = {
    entries = register.read(text)
    standings = report.standings(entries, day)  // A statement needs the whole file checked too.
    if options.plot is some(name) {
      statement.format(statement.of(entries, name.text(), plans, options.until, day), day)
    } else {
      report.format(standings, day)
    }
  } catch e {
    match e {
      register.InvalidFile(file) => {
        for mistake in file.mistakes {
          _ = complain(1, "{mistake.source.text()}: {mistake.message}")
        }

        return 1
      }
      statement.Refusal(refusal) => return complain(2, refusal.message)
    }
  }

  io.with_stdout(add => add(output)) catch e { return complain(3, "the report is incomplete: {e}") }

  0
}
