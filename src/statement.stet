// One plot's statement, which shows a family how each event has moved its expiry date.
import time { Date }
import unicode
import ./anniversary { Years }
import ./names
import ./note
import ./register { Entry, Plan }
import ./report { Standing }
import ./tenure { Event, Expiry, InvalidHistory, Step }

pub data Statement {
  standing: Standing,
  steps: List<Step>,
  rest_ends: Date?,  // This is none if there are no burials.
  last_line: Int,    // The plans are numbered as rows after this one, which is the file's last.
  quote: Quote?,
}

// How many years one more renewal needs, for the plot to be held on `until`.
pub data Quote { until: Date, years: Years }

// Why a statement can't be made from a file that has no mistakes.
pub data Refusal { message: Text }

// The file's own mistakes are for the caller to find first, with `report.standings`.
pub fn of(entries: [Entry], name: Str, plans: [Plan], until: Date?, day: Date) -> Statement {
  key = names.key(name)
  in_file = entries.filter(entry => names.key(entry.plot) == key)
  first = in_file.first() else fail Refusal { message: "no plot is named \"{name}\"" }

  last_line = entries.map(entry => entry.event.line).max() else panic("this plot has a row")
  rows = in_file + as_rows(plans, first.plot, last_line)
  history = rows.map(row => row.event)
  (standing, steps, rest_ends) = (
    report.standing_of(rows, day),
    tenure.timeline(history),
    tenure.rest_ends(history),
  ) catch e {
    fail refused_plan(e, history, last_line)
  }

  quote = until.map(date => quote_for(standing.expiry, date))
  Statement { standing, steps, rest_ends, last_line, quote }
}

fn quote_for(expiry: Expiry, until: Date) -> Quote {
  years = expiry.end.years_to_reach(until)
    else fail Refusal { message: "--until {until}: a renewal would have to run past the year 9999" }
  Quote { until, years }
}

fn as_rows(plans: [Plan], plot: Str, last_line: Int) -> List<Entry> {
  List.filled_by(plans.size, at => {
    Plan { date, kind, years } = plans[at]
    line = last_line.checked_add(at + 1) else panic("no file has that many lines")
    Entry { plot, event: Event { date, kind, years, line } }
  })
}

// The event at fault may be in the file, since a plan can push a later renewal past the calendar.
fn refused_plan(invalid: InvalidHistory, history: [Event], last_line: Int) -> Refusal {
  event = history.first_where(event => event.line == invalid.line)
    else panic("the flaw is in one of these events")
  Refusal {
    message: "--plan would get the file refused: {describe(event, last_line)}: "
      + invalid.flaw.message,
  }
}

fn describe(event: Event, last_line: Int) -> Text {
  "{event.kind.name} on {event.date} ({source(event, last_line)})"
}

fn source(event: Event, last_line: Int) -> Text {
  if event.line > last_line { "planned" } else { "line {event.line}" }
}

pub fn format(statement: Statement, day: Date) -> Text {
  Statement { standing, steps, rest_ends, last_line, quote } = statement

  var rows: List<List<Text>> = [["Date", "Event", "Years", "From", "Expires", "Note"]]
  for at, step in steps {
    event = step.event
    rows.push([
      "{event.date}",
      event.kind.name,
      "{event.years}",
      source(event, last_line),
      "{step.expiry.date()}",
      note.of(step, steps.get(at - 1)?.expiry).text(),
    ])
  }

  // The name goes through a table, as in the report, to replace what isn't safe to print.
  var text = unicode.format_table([["Plot {standing.plot}"]], [])
  text.add(unicode.format_table(rows, []))
  text.add("Expires: {standing.expiry.date()}\n")
  text.add("Set by: {describe(standing.expiry.set_by, last_line)}\n")
  text.add(if rest_ends is some(end) { "Rest ends: {end}\n" } else { "Rest ends: none\n" })
  text.add("Lapsed by {day}: {if standing.has_lapsed { "yes" } else { "no" }}\n")
  if quote is some(Quote { until, years }) {
    text.add("Years to renew to reach {until}: {years}\n")
  }

  text
}
