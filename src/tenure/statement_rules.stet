// The rules that only a statement needs: its rows, the end of the rest, and the quote for --until.
part of tenure

// Each event is listed once, in order, with the expiry that it and those above it give.
pub spec fn is_timeline_of(history: [Event], steps: [Step]) -> Bool {
  opaque
  events = steps.map(step => step.event)
  is_permutation(events, history)
    and is_in_order(events)
    and every i, step in steps { is_expiry_after(events, i, step.expiry) }
}

spec fn is_expiry_after(events: [Event], at: Int, expiry: Expiry) -> Bool {
  opaque
  0 <= at < events.size and is_expiry_of(events[..at + 1], expiry)
}

pub spec fn never_goes_back(steps: [Step]) -> Bool {
  every i in 1..steps.size { steps[i - 1].expiry.date() <= steps[i].expiry.date() }
}

// Someone is resting on each day up to `end`, and nobody is after it.
pub spec fn is_end_of_rest(history: [Event], end: Date?) -> Bool {
  every day: Date {
    (end is some(last) and day <= last) == any event in history { is_resting(event, day) }
  }
}

// A lease or a burial is still to come on each day from `day` that's before `last`, and on no
// other.
pub spec fn is_last_to_come(history: [Event], day: Date, last: Date?) -> Bool {
  opaque
  every now: Date {
    if now >= day {
      (last is some(date) and now < date)
        == any event in history { event.kind is :lease | :burial and event.date > now }
    }
  } and (last is not some(date) or date > day)
}

// A renewal is sure to add all its years if it's paid for, and no lease or burial is dated after
// it. Other renewals may be.
spec fn counts_in_full(renewal: Event, history: [Event]) -> Bool {
  renewal.kind is :renewal
    and renewal.is_paid
    and every event in history { event.kind is :renewal or event.date <= renewal.date }
}

// One more renewal for `years` is accepted and holds the plot on `day`, and no shorter one does.
pub spec fn is_fewest_to_hold(history: [Event], day: Date, years: Years) -> Bool {
  opaque
  every renewal: Event {
    if counts_in_full(renewal, history) and renewal.years <= years {
      is_valid(history + [renewal])
        and reaches(history + [renewal], day) == (renewal.years == years)
    }
  }
}

// A paid renewal for `years` that's dated `bought` is accepted, and holds the plot on `day`.
pub spec fn is_held_if_renewed(history: [Event], bought: Date, years: Years, day: Date) -> Bool {
  opaque
  every source: Source {
    renewed = history + [Event { date: bought, kind: :renewal, years, source }]
    is_valid(renewed) and reaches(renewed, day)
  }
}

pub spec fn can_be_renewed_to(history: [Event], day: Date) -> Bool {
  opaque
  any renewal: Event {
    counts_in_full(renewal, history)
      and is_valid(history + [renewal])
      and reaches(history + [renewal], day)
  }
}

// The event as it would be if the plans were written into the file, below `last_line`.
pub spec fn as_written(event: Event, last_line: Size) -> Event {
  if event.source is :plan(at) {
    Event { ..event, source: :line(last_line + at + 1) }
  } else {
    event
  }
}

pub spec fn is_within(event: Event, last_line: Size) -> Bool {
  event.source is not :line(number) or number <= last_line
}
