// What a family can count on, proved for every history that `expiry` accepts.
part of tenure

// A burial never makes the date earlier, wherever it falls and whatever is renewed after it.
pub proof fn burial_never_shortens(history: History, burial: Event, extended: History) {
  require burial.kind is :burial, extended == history + [burial]
  require is_valid(history), is_valid(extended)

  claim expiry(extended).date() >= expiry(history).date()

  // A burial leaves every earlier promise standing.
  prove every event in history {
    extended.has(event) and promise(extended, event) == promise(history, event)
  }
}

// Marking any one event as unpaid doesn't get the history refused, or make it expire later.
pub proof fn unpaid_never_lengthens(
  above: [Event],
  row: Event,
  below: [Event],
  history: History,
  marked: History,
) {
  require history == above + [row] + below, is_valid(history)
  require marked == above + [Event { ..row, is_paid: false }] + below

  claim is_valid(marked)
  claim expiry(marked).date() <= expiry(history).date()

  prove every day: Date {
    years_renewed_since(marked, day) <= years_renewed_since(history, day)
  }

  prove promise(marked, Event { ..row, is_paid: false }) <= promise(history, row)
  prove keeps_every_promise(history, expiry(history).end)
  prove keeps_every_promise(marked, expiry(history).end)
}

// A term that began on February 29 ends on the last day of February.
pub proof fn leap_day_returns(history: History) {
  require is_valid(history)
  require every event in history {
    event.kind is :renewal or (event.date.month == 2 and event.date.day == 29)
  }

  claim expiry(history).date()
    == time.YearMonth { year: expiry(history).end.year, month: 2 }.last_day()
}

// Short renewals end on the same date as one long one, if no lease or burial comes between them.
pub proof fn short_renewals_add_up(
  history: History,
  short: [Event],
  long: Event,
  with_short: History,
  with_long: History,
) {
  require with_short == history + short, with_long == history + [long]
  require is_valid(with_short), is_valid(with_long)
  require long.kind is :renewal, years_counted(long) == short.sum(renewal => years_counted(renewal))
  require every renewal in short {
    renewal.kind is :renewal and every event in history {
      event.kind is :renewal or (event.date <= renewal.date) == (event.date <= long.date)
    }
  }

  claim expiry(with_short).date() == expiry(with_long).date()

  prove every event in history {
    event.kind is :renewal or promise(with_short, event) == promise(with_long, event)
  }

  only_one_expiry(with_short, expiry(with_short), expiry(with_long))
}

// A lease or a burial between the short renewals may already cover the years that were bought
// before it. Then the day of the long renewal matters too, and the short ones end between its
// extremes.
pub proof fn short_renewals_are_bounded(
  history: History,
  short: [Event],
  long: Event,
  with_short: History,
  with_long: History,
) {
  require with_short == history + short, with_long == history + [long]
  require is_valid(with_short), is_valid(with_long)
  require long.kind is :renewal, years_counted(long) == short.sum(renewal => years_counted(renewal))
  require every renewal in short { renewal.kind is :renewal }

  claim if every renewal in short { long.date <= renewal.date } {
    expiry(with_short).date() >= expiry(with_long).date()
  }

  claim if every renewal in short { long.date >= renewal.date } {
    expiry(with_short).date() <= expiry(with_long).date()
  }

  prove if every renewal in short { long.date <= renewal.date } {
    every event in history { promise(with_short, event) >= promise(with_long, event) }
  }

  prove if every renewal in short { long.date >= renewal.date } {
    every event in history { promise(with_short, event) <= promise(with_long, event) }
  }
}

// The order of the rows doesn't change the date.
pub proof fn order_is_ignored(a: History, b: History) {
  require is_permutation(a, b), is_valid(a)

  claim expiry(a).date() == expiry(b).date()

  expiry_ignores_order(a, b, expiry(a))
  only_one_expiry(b, expiry(a), expiry(b))  // Both are now known to be right for `b`.
}

// The years that are quoted are enough, and fewer aren't. If none are, no renewal would do.
pub proof fn quoted_years_are_fewest(history: [Event], found: Expiry, day: Date) {
  require is_valid(history), is_expiry_of(history, found)

  claim (found.end.years_to_reach(day) is not none) == can_be_renewed_to(history, day)
  claim if found.end.years_to_reach(day) is some(years) { is_fewest_to_hold(history, day, years) }

  prove every renewal: Event {
    if counts_in_full(renewal, history) {
      is_valid(history + [renewal]) == (found.end.plus(renewal.years) is not none)
        and if found.end.plus(renewal.years) is some(end) {
          reaches(history + [renewal], day) == (end.date() >= day)
        }
    }
  } by {
    full_renewal_adds_its_years(history, found, renewal, day)
  }

  if found.end.years_to_reach(day) is some(years) {
    spec renewal = Event {
      date: Date { year: 9999, month: 12, day: 31 },
      kind: :renewal,
      years,
      source: :plan(0),
    }

    prove counts_in_full(renewal, history)
      and is_valid(history + [renewal])
      and reaches(history + [renewal], day)
  }
}

// Once no lease or burial is still to come, the quoted years can be bought.
pub proof fn quoted_years_hold(
  history: [Event],
  day: Date,
  last: Date?,
  years: Years,
  until: Date,
) {
  require is_last_to_come(history, day, last), is_fewest_to_hold(history, until, years)

  claim is_held_if_renewed(history, last else day, years, until)
}
