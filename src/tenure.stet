// When one plot's lease expires, given its history.
part tenure/expiry_rules, tenure/statement_rules, tenure/guarantees, tenure/lemmas

import time { Date }
import ./anniversary { Anniversary, Years }

// Events on the same day are applied in this order, so that a rest period can't swallow a renewal
// that was bought on the day of the funeral.
pub type Kind = lease | burial | renewal

// Where an event comes from: a line of the clerk's file, or a place in the list of plans.
pub type Source = line(Int) | plan(Size)

// A burial's `years` is its rest period.
pub data Event { date: Date, kind: Kind, years: Years, is_paid: Bool = true, source: Source }

// `set_by` is the last event that moved the expiry date.
pub data Expiry { end: Anniversary, set_by: Event }

// An event, and the expiry once it has taken effect.
pub data Step { event: Event, expiry: Expiry }

pub table Flaw      | message: Str {
  no_lease          | "it has no lease, so check how its name is spelled"
  renewal_too_early | "this renewal is dated before its first lease"
  past_calendar     | "this event would run past the year 9999"
}

pub data InvalidHistory { event: Event, flaw: Flaw }

pub type History = List<Event> where not it.is_empty()

pub fn Source.text(self) -> Text {
  match self {
    :line(number) => "line {number}"
    :plan(_) => "planned"
  }
}

// How "Set by" and a message name the event.
pub fn Event.describe(self) -> Text { "{@kind.name} on {@date} ({@source.text()})" }

// The last day on which the plot is held.
pub fn Expiry.date(self) -> Date {
  claim every day: Date {
    (day <= result)
      == (stamp(day.year, day.month, day.day) <= stamp(@end.year, @end.month, @end.day))
  }

  @end.date()
}

pub fn Expiry.has_lapsed_by(self, day: Date) -> Bool {
  claim result == (stamp(day.year, day.month, day.day) > stamp(@end.year, @end.month, @end.day))

  day > @date()
}

// The events may be in any order.
pub fn expiry(history: History) -> Expiry {
  claim succeeds == is_valid(history)
  claim if succeeds { is_expiry_of(history, result) and is_set_by(history, result) }

  // Nobody's rest is cut short.
  claim if succeeds {
    every event in history {
      every day: Date {
        if is_resting(event, day) { not result.has_lapsed_by(day) }
      }
    }
  }

  check_lease(history)

  events = in_order(history)
  prove events[0].kind is not :renewal  // No renewal comes before the first lease.
  proof promises_ignore_order(events, history)
  found = replay(events)
  proof set_by_ignores_order(events, history, found)
  found
}

// Every event, in the order that they take effect, with the expiry so far.
pub fn timeline(history: History) -> List<Step> {
  claim succeeds == is_valid(history)
  claim if succeeds { is_timeline_of(history, result) and never_goes_back(result) }
  claim if succeeds {
    result.last() is some(last) and is_expiry_of(history, last.expiry)
  }

  check_lease(history)

  events = in_order(history)
  prove events[0].kind is not :renewal  // No renewal comes before the first lease.
  proof promises_ignore_order(events, history)
  steps = replay_steps(events)
  proof expiry_ignores_order(events, history, steps[events.size - 1].expiry)
  steps
}

// The last day of the rest period that ends latest, or none if there are no burials.
pub fn rest_ends(history: [Event]) -> Date? {
  claim if is_valid(history) { succeeds }
  claim if succeeds {
    (result is none) == every event in history { event.kind is not :burial }
  }

  claim if succeeds { is_end_of_rest(history, result) }

  burials = history.filter(event => event.kind is :burial)
  burials.map(burial => burial.counted_from(Anniversary.of(burial.date)).date()).max()
}

// The date of the latest lease or burial after `day`, if there is one. It may cover the years that
// are renewed before it, so that they add nothing.
pub fn last_to_come(history: [Event], day: Date) -> Date? {
  claim is_last_to_come(history, day, result)

  to_come = history.filter(event => event.kind is not :renewal and event.date > day)
  to_come.map(event => event.date).max()
}

fn in_order(history: History) -> History {
  claim is_permutation(result, history) and is_in_order(result)

  var events = copy history[..]
  events.sort_with((a, b) => a.takes_effect_before(b))
  events
}

// This is quicker to sort by than a key, since it looks at the sources only on a tie.
fn Event.takes_effect_before(self, other: Event) -> Bool {
  if @date != other.date { return @date < other.date }
  if @kind != other.kind { return Int(@kind) < Int(other.kind) }

  match (@source, other.source) {
    (:line(a), :line(b)) => a < b
    (:plan(a), :plan(b)) => a < b
    (:line(_), :plan(_)) => true
    (:plan(_), :line(_)) => false
  }
}

fn replay(events: History) -> Expiry {
  proved require is_in_order(events) and events[0].kind is not :renewal
  claim succeeds == fits_calendar(events)
  claim if succeeds {
    keeps_every_promise(events, result.end) and is_promised(events, result.end)
  }

  claim if succeeds { is_set_by(events, result) }

  var current = Expiry.starting_with(events[0])
  spec var moved_at = 0
  for at in 1..events.size {
    // The date is first reached with the event at `moved_at`.
    invariant 0 <= moved_at < at and events[moved_at] == current.set_by
    invariant reaches(events[..moved_at + 1], current.date())  // It's enough.
    invariant not reaches(events[..moved_at], current.date())  // Those before it aren't.

    invariant keeps_every_promise(events[..at], current.end)
    invariant is_promised(events[..at], current.end)

    proof promises_after_one_more_event(events, at)
    spec before = current
    current = current.after(events[at])
    spec moved_at = if current.date() == before.date() { moved_at } else { at }
  }

  proof first_to_reach(events, moved_at, current)

  current
}

// As `replay`, but keeps every step, which a report on a whole cemetery has no use for.
fn replay_steps(events: History) -> List<Step> {
  proved require is_in_order(events) and events[0].kind is not :renewal
  claim succeeds == fits_calendar(events)
  claim if succeeds {
    result.map(step => step.event) == events and never_goes_back(result)
  }

  claim if succeeds {
    every i, step in result { is_expiry_after(events, i, step.expiry) }
  }

  var current = Expiry.starting_with(events[0])
  var steps: List<Step> = [Step { event: events[0], expiry: current }]
  for at in 1..events.size {
    invariant steps.size == at and steps[at - 1].expiry == current
    invariant every i, step in steps {
      step.event == events[i] and is_expiry_after(events, i, step.expiry)
    }

    proof expiry_stays_exact(events, at, current)
    current = current.after(events[at])
    steps.push(Step { event: events[at], expiry: current })
  }

  steps
}

// A burial may come before the first lease, since leases are often signed after the funeral.
fn check_lease(history: History) {
  claim succeeds == is_leased(history)

  first_lease = history.filter(event => event.kind is :lease).min_by(lease => lease.date)
    else fail InvalidHistory { event: history[0], flaw: :no_lease }

  for event in history {
    if event.kind is :renewal and event.date < first_lease.date {
      fail InvalidHistory { event, flaw: :renewal_too_early }
    }
  }
}

fn Expiry.starting_with(first: Event) -> Expiry {
  Expiry { end: first.counted_from(Anniversary.of(first.date)), set_by: first }
}

fn Expiry.after(self, event: Event) -> Expiry {
  claim if succeeds {
    result.set_by == if result.date() == @date() { @set_by } else { event }
  }

  start = match event.kind {
    :lease | :burial => Anniversary.of(event.date)
    :renewal => @end  // Even if it's late.
  }

  end = event.counted_from(start)
  if not end.is_after(@end) { return self }

  // February 29 takes over from its stand-in without moving the date.
  Expiry { end, set_by: if end.date() > @date() { event } else { @set_by } }
}

fn Event.counted_from(self, start: Anniversary) -> Anniversary {
  // An unpaid fee buys no time, but a rest period isn't bought: the grave can't be disturbed.
  years: Years = if @is_paid or @kind is :burial { @years } else { 0 }
  start.plus(years) else fail InvalidHistory { event: self, flaw: :past_calendar }
}
