// One plot's statement, which shows a family how each event has moved its expiry date.
part statement/printing, statement/proofs

import time { Date }
import unicode
import ./anniversary { Years }
import ./names
import ./note
import ./register { Entry, Plan }
import ./report { Standing }
import ./tenure { Event, Expiry, InvalidHistory, Step }

pub data Statement {
  standing: Standing,
  steps: List<Step>,
  rest_ends: Date?,  // This is none if there are no burials.
  quote: Quote?,
}

// How many years one more renewal needs, for the plot to be held on `until`.
pub data Quote {
  until: Date,
  years: Years,
  not_before: Date?,  // This is none if they can be bought on the given day, or none are needed.
}

// Why a statement can't be made from a file that has no mistakes.
pub data Refusal { message: Text }

// The file's own mistakes are for the caller to find first, with `report.standings`.
pub fn of(entries: [Entry], name: Str, plans: [Plan], until: Date?, day: Date) -> Statement {
  spec with_plans = entries + as_rows(plans, name)
  spec whole_history = report.history_of(name, with_plans)

  // It's refused for just these reasons.
  claim succeeds
    == (entries.any(entry => names.is_same_plot(entry.plot, name))
      and tenure.is_valid(whole_history)
      and (until is not some(date) or tenure.can_be_renewed_to(whole_history, date)))

  // It meets the report's own rule, for the file with the plans in it.
  claim if succeeds {
    names.is_same_plot(result.standing.plot, name)
      and report.is_right(result.standing, with_plans, day)
  }

  // Nobody who's in the file, or in a plan, is still resting in a plot that's shown as lapsed.
  claim if succeeds and result.standing.has_lapsed {
    every event in whole_history { not tenure.is_resting(event, day) }
  }

  // The steps lead to that date, which is no earlier than the end of the rest.
  claim if succeeds {
    tenure.is_timeline_of(whole_history, result.steps)
      and tenure.never_goes_back(result.steps)
      and result.steps.last() is some(last)
      and last.expiry.date() == result.standing.expiry.date()
  }

  claim if succeeds { tenure.is_end_of_rest(whole_history, result.rest_ends) }
  claim if succeeds and result.rest_ends is some(end) { end <= result.standing.expiry.date() }

  claim if succeeds { result.quote?.until == until }
  claim if succeeds and result.quote is some(quote) {
    tenure.is_fewest_to_hold(whole_history, quote.until, quote.years)
  }

  // A family that buys the quoted years when the statement tells it to gets what it paid for.
  claim if succeeds and result.quote is some(quote) and quote.years > 0 {
    tenure.is_held_if_renewed(whole_history, quote.not_before else day, quote.years, quote.until)
  }

  // It's told to wait only for a lease or a burial that's still to come, and then for the latest.
  claim if succeeds and result.quote is some(quote) {
    if quote.years > 0 {
      tenure.is_last_to_come(whole_history, day, quote.not_before)
    } else {
      quote.not_before is none
    }
  }

  rows = rows_with_plans(entries, name, plans)
  history = rows.map(row => row.event)
  (standing, steps, rest_ends) = (
    report.standing_of(rows, day),
    tenure.timeline(history),
    tenure.rest_ends(history),
  ) catch e {
    fail refused_plan(e)
  }

  quote = until.map(date => quote_for(history, standing.expiry, date, day))

  // The last step and the standing were worked out separately, so they have to be shown to agree.
  proof tenure.only_one_expiry(history, standing.expiry, steps[steps.size - 1].expiry)
  proof rest_ends_by_expiry(history, standing.expiry, rest_ends)
  proof report.same_plot_same_rows(standing.plot, name, with_plans)

  Statement { standing, steps, rest_ends, quote }
}

// The plot's rows in the file, and then its plans.
fn rows_with_plans(entries: [Entry], name: Str, plans: [Plan]) -> List<Entry> {
  claim succeeds == entries.any(entry => names.is_same_plot(entry.plot, name))
  claim if succeeds {
    not result.is_empty() and result == report.rows_of(name, entries + as_rows(plans, name))
  }

  key = names.key(name)
  in_file = entries.filter(entry => names.key(entry.plot) == key)
  if in_file.is_empty() { fail Refusal { message: "no plot is named \"{name}\"" } }

  in_file + as_rows(plans, name)
}

fn as_rows(plans: [Plan], plot: Str) -> List<Entry> {
  claim result.size == plans.size
  claim every at, row in result {
    row.plot == plot
      and row.event.is_paid
      and row.event.source == :plan(at)
      and (row.event.date, row.event.kind, row.event.years)
        == (plans[at].date, plans[at].kind, plans[at].years)
  }

  List.filled_by(plans.size, at => {
    Plan { date, kind, years } = plans[at]
    Entry { plot, event: Event { date, kind, years, source: :plan(at) } }
  })
}

// The event at fault may be in the file, since a plan can push a later renewal past the calendar.
fn refused_plan(invalid: InvalidHistory) -> Refusal {
  InvalidHistory { event, flaw } = invalid
  Refusal { message: "--plan would get the file refused: {event.describe()}: {flaw.message}" }
}

fn quote_for(history: [Event], expiry: Expiry, until: Date, day: Date) -> Quote {
  proved require tenure.is_valid(history) and tenure.is_expiry_of(history, expiry)

  proof tenure.quoted_years_are_fewest(history, expiry, until)
  years = expiry.end.years_to_reach(until)
    else fail Refusal { message: "--until {until}: a renewal would have to run past the year 9999" }
  not_before = if years > 0 { tenure.last_to_come(history, day) } else { none }
  proof if years > 0 {
    tenure.quoted_years_hold(history, day, not_before, years, until)
  }

  Quote { until, years, not_before }
}
