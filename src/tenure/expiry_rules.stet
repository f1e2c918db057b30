// What a plot's expiry date and its "Set by" have to be. The claims hold the code to these rules.
part of tenure

// Writes a day as the number YYYYMMDD, which works for February 29 in any year.
spec fn stamp(year: Int, month: Int, day: Int) -> Int { year * 10_000 + month * 100 + day }

// A day is within the rest period if, that many years earlier, it wasn't yet past the burial. That
// doesn't depend on whether its fee was paid.
pub spec fn is_resting(burial: Event, day: Date) -> Bool {
  burial.kind is :burial
    and stamp(day.year - burial.years, day.month, day.day)
      <= stamp(burial.date.year, burial.date.month, burial.date.day)
}

// An unpaid lease or renewal is as if its years were 0.
spec fn years_counted(event: Event) -> Int {
  if event.kind is :lease | :renewal and not event.is_paid { 0 } else { event.years }
}

spec fn years_renewed_since(history: [Event], day: Date) -> Int {
  history.sum(event => if event.kind is :renewal and event.date >= day {
    years_counted(event)
  } else {
    0
  })
}

// A lease or a burial promises its own years, plus those of every renewal from its day on.
spec fn promise(history: [Event], event: Event) -> Int {
  year = event.date.year + years_counted(event) + years_renewed_since(history, event.date)
  stamp(year, event.date.month, event.date.day)
}

spec fn keeps_every_promise(history: [Event], end: Anniversary) -> Bool {
  every event in history {
    event.kind is :renewal or promise(history, event) <= stamp(end.year, end.month, end.day)
  }
}

spec fn is_promised(history: [Event], end: Anniversary) -> Bool {
  any event in history {
    event.kind is not :renewal and promise(history, event) == stamp(end.year, end.month, end.day)
  }
}

// The plot is held until the last promise runs out, and no longer.
pub spec fn is_expiry_of(history: [Event], expiry: Expiry) -> Bool {
  opaque
  keeps_every_promise(history, expiry.end) and is_promised(history, expiry.end)
}

pub spec fn is_valid(history: [Event]) -> Bool {
  opaque
  is_leased(history) and fits_calendar(history)
}

spec fn fits_calendar(history: [Event]) -> Bool {
  every event in history {
    event.kind is :renewal or promise(history, event) <= stamp(9999, 12, 31)
  }
}

spec fn is_leased(history: [Event]) -> Bool {
  any lease in history {
    lease.kind is :lease
      and every event in history { event.kind is not :renewal or lease.date <= event.date }
  }
}

// Events take effect by date. On one day, it's leases, burials and then renewals, each with the
// file's rows before the plans, and those in the order given.
spec fn comes_before(a: Event, b: Event) -> Bool {
  (a.date, a.kind is :renewal, a.kind is :burial, a.source is :plan(_), position(a.source))
    < (b.date, b.kind is :renewal, b.kind is :burial, b.source is :plan(_), position(b.source))
}

spec fn position(source: Source) -> Int {
  match source {
    :line(number) => number
    :plan(at) => at
  }
}

spec fn is_in_order(events: [Event]) -> Bool {
  every j in 0..events.size {
    every i in 0..j { not comes_before(events[j], events[i]) }
  }
}

// "Set by" is the event with which the history first reaches its expiry date. The events before it
// fall short of that date, and none after it is needed.
pub spec fn is_set_by(history: [Event], expiry: Expiry) -> Bool {
  opaque
  history.has(expiry.set_by)
    and not reaches(history.filter(event => comes_before(event, expiry.set_by)), expiry.date())
    and reaches(history.filter(event => not comes_before(expiry.set_by, event)), expiry.date())
}

spec fn reaches(history: [Event], day: Date) -> Bool {
  any event in history {
    event.kind is not :renewal and promise(history, event) >= stamp(day.year, day.month, day.day)
  }
}

// That's all that "Set by" shows of an event.
pub spec fn is_same_row(a: Event, b: Event) -> Bool {
  a.date == b.date and a.kind == b.kind and a.source == b.source
}
