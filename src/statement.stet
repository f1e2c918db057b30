// One plot's statement, which shows a family how each event has moved its expiry date.
import time { Date }
import unicode
import ./anniversary { Years }
import ./names
import ./note
import ./register { Entry, Plan }
import ./report { Standing }
import ./tenure { Event, Expiry, InvalidHistory, Step }

pub data Statement {
  standing: Standing,
  steps: List<Step>,
  rest_ends: Date?,  // This is none if there are no burials.
  quote: Quote?,
}

// How many years one more renewal needs, for the plot to be held on `until`.
pub data Quote {
  until: Date,
  years: Years,
  not_before: Date?,  // This is none if they can be bought on the given day, or none are needed.
}

// Why a statement can't be made from a file that has no mistakes.
pub data Refusal { message: Text }

// The file's own mistakes are for the caller to find first, with `report.standings`.
pub fn of(entries: [Entry], name: Str, plans: [Plan], until: Date?, day: Date) -> Statement {
  spec with_plans = entries + as_rows(plans, name)
  spec whole_history = report.history_of(name, with_plans)

  // It's refused for just these reasons.
  claim succeeds
    == (entries.any(entry => names.is_same_plot(entry.plot, name))
      and tenure.is_valid(whole_history)
      and (until is not some(date) or tenure.can_be_renewed_to(whole_history, date)))

  // It meets the report's own rule, for the file with the plans in it.
  claim if succeeds {
    names.is_same_plot(result.standing.plot, name)
      and report.is_right(result.standing, with_plans, day)
  }

  // Nobody who's in the file, or in a plan, is still resting in a plot that's shown as lapsed.
  claim if succeeds and result.standing.has_lapsed {
    every event in whole_history { not tenure.is_resting(event, day) }
  }

  // The steps lead to that date, which is no earlier than the end of the rest.
  claim if succeeds {
    tenure.is_timeline_of(whole_history, result.steps)
      and tenure.never_goes_back(result.steps)
      and result.steps.last() is some(last)
      and last.expiry.date() == result.standing.expiry.date()
  }

  claim if succeeds { tenure.is_end_of_rest(whole_history, result.rest_ends) }
  claim if succeeds and result.rest_ends is some(end) { end <= result.standing.expiry.date() }

  claim if succeeds { result.quote?.until == until }
  claim if succeeds and result.quote is some(quote) {
    tenure.is_fewest_to_hold(whole_history, quote.until, quote.years)
  }

  // A family that buys the quoted years when the statement tells it to gets what it paid for.
  claim if succeeds and result.quote is some(quote) and quote.years > 0 {
    tenure.is_held_if_renewed(whole_history, quote.not_before else day, quote.years, quote.until)
  }

  // It's told to wait only for a lease or a burial that's still to come, and then for the latest.
  claim if succeeds and result.quote is some(quote) {
    if quote.years > 0 {
      tenure.is_last_to_come(whole_history, day, quote.not_before)
    } else {
      quote.not_before is none
    }
  }

  key = names.key(name)
  in_file = entries.filter(entry => names.key(entry.plot) == key)
  if in_file.is_empty() { fail Refusal { message: "no plot is named \"{name}\"" } }

  rows = in_file + as_rows(plans, name)
  history = rows.map(row => row.event)
  prove rows == report.rows_of(name, with_plans)
  prove history == whole_history

  (standing, steps, rest_ends) = (
    report.standing_of(rows, day),
    tenure.timeline(history),
    tenure.rest_ends(history),
  ) catch e {
    fail refused_plan(e)
  }

  proof report.same_plot_same_rows(standing.plot, name, with_plans)
  prove report.is_right(standing, with_plans, day)
  prove if rest_ends is some(end) {
    any event in history { tenure.is_resting(event, end) }
  }

  proof tenure.only_one_expiry(history, standing.expiry, steps[steps.size - 1].expiry)
  proof if until is some(date) {
    tenure.quoted_years_are_fewest(history, standing.expiry, date)
  }

  quote = until.map(date => quote_for(history, standing.expiry, date, day))
  proof if quote is some(Quote { until: date, years, not_before }) and years > 0 {
    tenure.quoted_years_hold(history, day, not_before, years, date)
  }

  Statement { standing, steps, rest_ends, quote }
}

fn quote_for(history: [Event], expiry: Expiry, until: Date, day: Date) -> Quote {
  years = expiry.end.years_to_reach(until)
    else fail Refusal { message: "--until {until}: a renewal would have to run past the year 9999" }
  not_before = if years > 0 { tenure.last_to_come(history, day) } else { none }
  Quote { until, years, not_before }
}

fn as_rows(plans: [Plan], plot: Str) -> List<Entry> {
  claim result.size == plans.size
  claim every at, row in result {
    row.plot == plot
      and row.event.is_paid
      and row.event.source == :plan(at)
      and (row.event.date, row.event.kind, row.event.years)
        == (plans[at].date, plans[at].kind, plans[at].years)
  }

  List.filled_by(plans.size, at => {
    Plan { date, kind, years } = plans[at]
    Entry { plot, event: Event { date, kind, years, source: :plan(at) } }
  })
}

// The event at fault may be in the file, since a plan can push a later renewal past the calendar.
fn refused_plan(invalid: InvalidHistory) -> Refusal {
  InvalidHistory { event, flaw } = invalid
  Refusal { message: "--plan would get the file refused: {event.describe()}: {flaw.message}" }
}

// If the plans were written into the file as its last rows, the report would say the same of this
// plot. Where "Set by" is a plan, it would name that plan's line.
pub proof fn agrees_with_report(
  entries: [Entry],
  name: Str,
  plans: [Plan],
  until: Date?,
  day: Date,
  last_line: Size,
  written: [Entry],
  stated: Standing,
  listed: Standing,
) {
  spec with_plans = entries + as_rows(plans, name)

  require every entry in entries { tenure.is_within(entry.event, last_line) }
  require written == with_plans.map(row => row_as_written(row, last_line))
  require of(entries, name, plans, until, day) returns statement and statement.standing == stated
  require report.standings(written, day) returns plots and plots.has(listed)
  require names.is_same_plot(listed.plot, name)

  claim report.says_the_same(standing_as_written(stated, last_line), listed)

  right_when_written(stated, with_plans, day, last_line)
  report.only_one_is_right(standing_as_written(stated, last_line), listed, written, day)
}

proof fn right_when_written(standing: Standing, entries: [Entry], day: Date, last_line: Size) {
  require report.is_right(standing, entries, day)
  require every entry in entries { tenure.is_within(entry.event, last_line) }

  spec written = entries.map(row => row_as_written(row, last_line))
  claim report.is_right(standing_as_written(standing, last_line), written, day)

  spec history = report.history_of(standing.plot, entries)
  prove report.rows_of(standing.plot, written)
    == report.rows_of(standing.plot, entries).map(row => row_as_written(row, last_line))
  prove report.history_of(standing.plot, written)
    == history.map(event => tenure.as_written(event, last_line))
  tenure.plans_count_as_rows(history, last_line, standing.expiry)
}

spec fn row_as_written(row: Entry, last_line: Size) -> Entry {
  Entry { ..row, event: tenure.as_written(row.event, last_line) }
}

spec fn standing_as_written(standing: Standing, last_line: Size) -> Standing {
  set_by = tenure.as_written(standing.expiry.set_by, last_line)
  Standing { ..standing, expiry: Expiry { ..standing.expiry, set_by } }
}

pub fn format(statement: Statement, day: Date) -> Text {
  Statement { standing, steps, rest_ends, quote } = statement

  var rows: List<List<Text>> = [["Date", "Event", "Years", "From", "Expires", "Note"]]
  for at, step in steps {
    event = step.event
    rows.push([
      "{event.date}",
      event.kind.name,
      "{event.years}",
      event.source.text(),
      "{step.expiry.date()}",
      note.of(step, steps.get(at - 1)?.expiry).text(),
    ])
  }

  // The name goes through a table, as in the report, to replace what isn't safe to print.
  var text = unicode.format_table([["Plot {standing.plot}"]], [])
  text.add(unicode.format_table(rows, []))
  text.add("Expires: {standing.expiry.date()}\n")
  text.add("Set by: {standing.expiry.set_by.describe()}\n")
  text.add(if rest_ends is some(end) { "Rest ends: {end}\n" } else { "Rest ends: none\n" })
  text.add("Lapsed by {day}: {if standing.has_lapsed { "yes" } else { "no" }}\n")
  if quote is some(Quote { until, years, not_before }) {
    text.add("Years to renew to reach {until}: {years}\n")
    if not_before is some(date) { text.add("Renew on or after: {date}\n") }
  }

  text
}
