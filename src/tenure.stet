// When one plot's lease expires, given its history.
part guarantees, set_by

import time { Date }
import ./anniversary { Anniversary, Years }

// Events on the same day are applied in this order, so that a rest period can't swallow a renewal
// that was bought on the day of the funeral.
pub type Kind = lease | burial | renewal

// A burial's `years` is its rest period. `line` is where the event is in the clerk's file.
pub data Event { date: Date, kind: Kind, years: Years, is_paid: Bool = true, line: Int }

// `set_by` is the last event that moved the expiry date.
pub data Expiry { end: Anniversary, set_by: Event }

// An event, and the expiry once it has taken effect.
pub data Step { event: Event, expiry: Expiry }

pub table Flaw      | message: Str {
  no_lease          | "it has no lease, so check how its name is spelled"
  renewal_too_early | "this renewal is dated before its first lease"
  past_calendar     | "this event would run past the year 9999"
}

pub data InvalidHistory { line: Int, flaw: Flaw }

pub type History = List<Event> where not it.is_empty()

// The last day on which the plot is held.
pub fn Expiry.date(self) -> Date {
  claim every day: Date {
    (day <= result)
      == (stamp(day.year, day.month, day.day) <= stamp(@end.year, @end.month, @end.day))
  }

  @end.date()
}

pub fn Expiry.has_lapsed_by(self, day: Date) -> Bool {
  claim result == (stamp(day.year, day.month, day.day) > stamp(@end.year, @end.month, @end.day))

  day > @date()
}

// The events may be in any order.
pub fn expiry(history: History) -> Expiry {
  claim succeeds == is_valid(history)
  claim if succeeds { is_expiry_of(history, result) and is_set_by(history, result) }

  // Nobody's rest is cut short.
  claim if succeeds {
    every event in history {
      every day: Date {
        if is_resting(event, day) { not result.has_lapsed_by(day) }
      }
    }
  }

  check_lease(history)

  events = in_order(history)
  prove events[0].kind is not :renewal  // No renewal comes before the first lease.
  proof promises_ignore_order(events, history)
  found = replay(events)
  proof set_by_ignores_order(events, history, found)
  found
}

// Every event, in the order that they take effect, with the expiry so far.
pub fn timeline(history: History) -> List<Step> {
  claim succeeds == is_valid(history)
  claim if succeeds { is_timeline_of(history, result) and never_goes_back(result) }
  claim if succeeds {
    result.last() is some(last) and is_expiry_of(history, last.expiry)
  }

  check_lease(history)

  events = in_order(history)
  prove events[0].kind is not :renewal  // No renewal comes before the first lease.
  proof promises_ignore_order(events, history)
  steps = replay_steps(events)
  proof same_events_same_expiry(events, history, steps[events.size - 1].expiry)
  steps
}

// The last day of the rest period that ends latest, or none if there are no burials.
pub fn rest_ends(history: [Event]) -> Date? {
  claim if is_valid(history) { succeeds }
  claim if succeeds {
    (result is none) == every event in history { event.kind is not :burial }
  }

  claim if succeeds { is_end_of_rest(history, result) }

  burials = history.filter(event => event.kind is :burial)
  burials.map(burial => burial.counted_from(Anniversary.of(burial.date)).date()).max()
}

// The date of the latest lease or burial after `day`, if there is one. It may cover the years that
// are renewed before it, so that they add nothing.
pub fn last_to_come(history: [Event], day: Date) -> Date? {
  claim is_last_to_come(history, day, result)

  to_come = history.filter(event => event.kind is not :renewal and event.date > day)
  to_come.map(event => event.date).max()
}

fn in_order(history: History) -> History {
  history.sorted_by(event => (event.date, Int(event.kind), event.line))
}

fn replay(events: History) -> Expiry {
  proved require is_in_order(events) and events[0].kind is not :renewal
  claim succeeds == fits_calendar(events)
  claim if succeeds {
    keeps_every_promise(events, result.end) and is_promised(events, result.end)
  }

  claim if succeeds { is_set_by(events, result) }

  var current = Expiry.starting_with(events[0])
  spec var moved_at = 0
  for at in 1..events.size {
    // The date is first reached with the event at `moved_at`.
    invariant 0 <= moved_at < at and events[moved_at] == current.set_by
    invariant reaches(events[..moved_at + 1], current.date())  // It's enough.
    invariant not reaches(events[..moved_at], current.date())  // Those before it aren't.

    invariant keeps_every_promise(events[..at], current.end)
    invariant is_promised(events[..at], current.end)

    proof next_event(events, at)
    spec before = current
    current = current.after(events[at])
    spec moved_at = if current.date() == before.date() { moved_at } else { at }
  }

  proof first_to_reach(events, moved_at, current)

  current
}

// As `replay`, but keeps every step, which a report on a whole cemetery has no use for.
fn replay_steps(events: History) -> List<Step> {
  proved require is_in_order(events) and events[0].kind is not :renewal
  claim succeeds == fits_calendar(events)
  claim if succeeds {
    result.map(step => step.event) == events and never_goes_back(result)
  }

  claim if succeeds {
    every i, step in result { is_expiry_after(events, i, step.expiry) }
  }

  var current = Expiry.starting_with(events[0])
  var steps: List<Step> = [Step { event: events[0], expiry: current }]
  for at in 1..events.size {
    invariant steps.size == at and steps[at - 1].expiry == current
    invariant every i, step in steps {
      step.event == events[i] and is_expiry_after(events, i, step.expiry)
    }

    proof next_step(events, at, current)
    current = current.after(events[at])
    steps.push(Step { event: events[at], expiry: current })
  }

  steps
}

// A burial may come before the first lease, since leases are often signed after the funeral.
fn check_lease(history: History) {
  claim succeeds == is_leased(history)

  first_lease = history.filter(event => event.kind is :lease).min_by(lease => lease.date)
    else fail InvalidHistory { line: history[0].line, flaw: :no_lease }

  for event in history {
    if event.kind is :renewal and event.date < first_lease.date {
      fail InvalidHistory { line: event.line, flaw: :renewal_too_early }
    }
  }
}

fn Expiry.starting_with(first: Event) -> Expiry {
  Expiry { end: first.counted_from(Anniversary.of(first.date)), set_by: first }
}

fn Expiry.after(self, event: Event) -> Expiry {
  claim if succeeds {
    result.set_by == if result.date() == @date() { @set_by } else { event }
  }

  start = match event.kind {
    :lease | :burial => Anniversary.of(event.date)
    :renewal => @end  // Even if it's late.
  }

  end = event.counted_from(start)
  if not end.is_after(@end) { return self }

  // February 29 takes over from its stand-in without moving the date.
  Expiry { end, set_by: if end.date() > @date() { event } else { @set_by } }
}

fn Event.counted_from(self, start: Anniversary) -> Anniversary {
  // An unpaid fee buys no time, but a rest period isn't bought: the grave can't be disturbed.
  years: Years = if @is_paid or @kind is :burial { @years } else { 0 }
  start.plus(years) else fail InvalidHistory { line: @line, flaw: :past_calendar }
}

// The rules, for proofs.

// Writes a day as the number YYYYMMDD, which works for February 29 in any year.
spec fn stamp(year: Int, month: Int, day: Int) -> Int { year * 10_000 + month * 100 + day }

// A day is within the rest period if, that many years earlier, it wasn't yet past the burial. That
// doesn't depend on whether its fee was paid.
pub spec fn is_resting(burial: Event, day: Date) -> Bool {
  burial.kind is :burial
    and stamp(day.year - burial.years, day.month, day.day)
      <= stamp(burial.date.year, burial.date.month, burial.date.day)
}

// An unpaid lease or renewal is as if its years were 0.
spec fn years_counted(event: Event) -> Int {
  if event.kind is :lease | :renewal and not event.is_paid { 0 } else { event.years }
}

spec fn years_renewed_since(history: [Event], day: Date) -> Int {
  history.sum(event => if event.kind is :renewal and event.date >= day {
    years_counted(event)
  } else {
    0
  })
}

// A lease or a burial promises its own years, plus those of every renewal from its day on.
spec fn promise(history: [Event], event: Event) -> Int {
  year = event.date.year + years_counted(event) + years_renewed_since(history, event.date)
  stamp(year, event.date.month, event.date.day)
}

spec fn keeps_every_promise(history: [Event], end: Anniversary) -> Bool {
  every event in history {
    event.kind is :renewal or promise(history, event) <= stamp(end.year, end.month, end.day)
  }
}

spec fn is_promised(history: [Event], end: Anniversary) -> Bool {
  any event in history {
    event.kind is not :renewal and promise(history, event) == stamp(end.year, end.month, end.day)
  }
}

// The plot is held until the last promise runs out, and no longer.
pub spec fn is_expiry_of(history: [Event], expiry: Expiry) -> Bool {
  opaque
  keeps_every_promise(history, expiry.end) and is_promised(history, expiry.end)
}

pub spec fn is_valid(history: [Event]) -> Bool {
  opaque
  is_leased(history) and fits_calendar(history)
}

spec fn fits_calendar(history: [Event]) -> Bool {
  every event in history {
    event.kind is :renewal or promise(history, event) <= stamp(9999, 12, 31)
  }
}

spec fn is_leased(history: [Event]) -> Bool {
  any lease in history {
    lease.kind is :lease
      and every event in history { event.kind is not :renewal or lease.date <= event.date }
  }
}

// Events take effect by date. On one day, it's leases, burials and then renewals, each by line.
spec fn comes_before(a: Event, b: Event) -> Bool {
  (a.date, a.kind is :renewal, a.kind is :burial, a.line)
    < (b.date, b.kind is :renewal, b.kind is :burial, b.line)
}

// "Set by" is the event with which the history first reaches its expiry date. The events before it
// fall short of that date, and none after it is needed.
pub spec fn is_set_by(history: [Event], expiry: Expiry) -> Bool {
  opaque
  history.has(expiry.set_by)
    and not reaches(history.filter(event => comes_before(event, expiry.set_by)), expiry.date())
    and reaches(history.filter(event => not comes_before(expiry.set_by, event)), expiry.date())
}

spec fn reaches(history: [Event], day: Date) -> Bool {
  any event in history {
    event.kind is not :renewal and promise(history, event) >= stamp(day.year, day.month, day.day)
  }
}

// Each event is listed once, in order, with the expiry that it and those above it give.
pub spec fn is_timeline_of(history: [Event], steps: [Step]) -> Bool {
  opaque
  events = steps.map(step => step.event)
  is_permutation(events, history)
    and is_in_order(events)
    and every i, step in steps { is_expiry_after(events, i, step.expiry) }
}

spec fn is_expiry_after(events: [Event], at: Int, expiry: Expiry) -> Bool {
  opaque
  0 <= at < events.size and is_expiry_of(events[..at + 1], expiry)
}

pub spec fn never_goes_back(steps: [Step]) -> Bool {
  every i in 1..steps.size { steps[i - 1].expiry.date() <= steps[i].expiry.date() }
}

// Someone is resting on each day up to `end`, and nobody is after it.
pub spec fn is_end_of_rest(history: [Event], end: Date?) -> Bool {
  every day: Date {
    (end is some(last) and day <= last) == any event in history { is_resting(event, day) }
  }
}

// A lease or a burial is still to come on each day from `day` that's before `last`, and on no
// other.
pub spec fn is_last_to_come(history: [Event], day: Date, last: Date?) -> Bool {
  opaque
  every now: Date {
    if now >= day {
      (last is some(date) and now < date)
        == any event in history { event.kind is :lease | :burial and event.date > now }
    }
  } and (last is not some(date) or date > day)
}

// The renewal that's quoted is paid for, and has no lease or burial after its day.
spec fn is_last_renewal(renewal: Event, history: [Event]) -> Bool {
  renewal.kind is :renewal
    and renewal.is_paid
    and every event in history { event.kind is :renewal or event.date <= renewal.date }
}

// One more renewal for `years` is accepted and holds the plot on `day`, and no shorter one does.
pub spec fn is_fewest_to_hold(history: [Event], day: Date, years: Years) -> Bool {
  opaque
  every renewal: Event {
    if is_last_renewal(renewal, history) and renewal.years <= years {
      is_valid(history + [renewal])
        and reaches(history + [renewal], day) == (renewal.years == years)
    }
  }
}

// A paid renewal for `years` that's dated `bought` is accepted, and holds the plot on `day`.
pub spec fn is_held_if_renewed(history: [Event], bought: Date, years: Years, day: Date) -> Bool {
  opaque
  every line: Int {
    renewed = history + [Event { date: bought, kind: :renewal, years, line }]
    is_valid(renewed) and reaches(renewed, day)
  }
}

pub spec fn can_be_renewed_to(history: [Event], day: Date) -> Bool {
  opaque
  any renewal: Event {
    is_last_renewal(renewal, history)
      and is_valid(history + [renewal])
      and reaches(history + [renewal], day)
  }
}

// That's all that "Set by" shows of an event.
pub spec fn is_same_row(a: Event, b: Event) -> Bool {
  a.date == b.date and a.kind == b.kind and a.line == b.line
}

spec fn is_in_order(events: [Event]) -> Bool {
  every j in 0..events.size {
    every i in 0..j { not comes_before(events[j], events[i]) }
  }
}

proof fn promises_ignore_order(a: [Event], b: [Event]) {
  require is_permutation(a, b)
  claim every day: Date { years_renewed_since(a, day) == years_renewed_since(b, day) }
}

// One more event adds its years to every earlier promise if it's a renewal, and else changes none.
proof fn next_event(events: [Event], at: Int) {
  require is_in_order(events), 0 <= at < events.size
  claim if events[at].kind is :renewal {
    every event in events[..at] {
      promise(events[..at + 1], event)
        == promise(events[..at], event) + years_counted(events[at]) * 10_000
    }
  } else {
    years_renewed_since(events[..at + 1], events[at].date) == 0 and every event in events[..at] {
      promise(events[..at + 1], event) == promise(events[..at], event)
    }
  }

  claim every event in events { promise(events[..at + 1], event) <= promise(events, event) }
}

proof fn next_step(events: [Event], at: Int, before: Expiry) {
  require is_in_order(events), 0 < at < events.size, is_expiry_after(events, at - 1, before)
  claim if before.after(events[at]) returns next {
    is_expiry_after(events, at, next)
  } else {
    not fits_calendar(events)
  }

  prove keeps_every_promise(events[..at], before.end) and is_promised(events[..at], before.end)

  next_event(events, at)
}

proof fn same_events_same_expiry(a: [Event], b: [Event], found: Expiry) {
  require is_permutation(a, b), is_expiry_of(a, found)
  claim is_expiry_of(b, found)

  promises_ignore_order(a, b)
}
