// When one plot's lease expires, given its history.
import time { Date }
import ./anniversary { Anniversary, Years }

// Events on the same day are applied in this order, so that a rest period can't swallow a renewal
// that was bought on the day of the funeral.
pub type Kind = lease | burial | renewal

// A burial's `years` is its rest period. `line` is where the event is in the clerk's file.
pub data Event { date: Date, kind: Kind, years: Years, line: Int }

// `set_by` is the last event that moved the expiry date.
pub data Expiry { end: Anniversary, set_by: Event }

pub table Flaw      | message: Str {
  no_lease          | "it has no lease, so check how its name is spelled"
  renewal_too_early | "this renewal is dated before its first lease"
  past_calendar     | "this event would run past the year 9999"
}

pub data InvalidHistory { line: Int, flaw: Flaw }

pub type History = List<Event> where not it.is_empty()

// The last day on which the plot is held.
pub fn Expiry.date(self) -> Date { @end.date() }

pub fn Expiry.has_lapsed_by(self, day: Date) -> Bool { day > @date() }

// The events may be in any order.
pub fn expiry(history: History) -> Expiry {
  check_lease(history)

  events = history.sorted_by(event => (event.date, Int(event.kind)))
  var current = Expiry {
    end: events[0].counted_from(Anniversary.of(events[0].date)),
    set_by: events[0],
  }

  for event in events[1..] { current = current.after(event) }

  current
}

// A burial may come before the first lease, since leases are often signed after the funeral.
fn check_lease(history: History) {
  first_lease = history.filter(event => event.kind is :lease).min_by(lease => lease.date)
    else fail InvalidHistory { line: history[0].line, flaw: :no_lease }

  for event in history {
    if event.kind is :renewal and event.date < first_lease.date {
      fail InvalidHistory { line: event.line, flaw: :renewal_too_early }
    }
  }
}

fn Expiry.after(self, event: Event) -> Expiry {
  start = match event.kind {
    :lease | :burial => Anniversary.of(event.date)
    :renewal => @end  // Even if it's late.
  }

  end = event.counted_from(start)
  if not end.is_after(@end) { return self }

  // February 29 takes over from its stand-in without moving the date.
  Expiry { end, set_by: if end.date() > @date() { event } else { @set_by } }
}

fn Event.counted_from(self, start: Anniversary) -> Anniversary {
  start.plus(@years) else fail InvalidHistory { line: @line, flaw: :past_calendar }
}
