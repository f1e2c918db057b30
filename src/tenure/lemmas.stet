// Steps that the proofs need on the way. What they add up to is in guarantees.stet.
part of tenure

// Replaying the events one at a time.

// One more event adds its years to every earlier promise if it's a renewal, and else changes none.
proof fn promises_after_one_more_event(events: [Event], at: Int) {
  require is_in_order(events), 0 <= at < events.size
  claim if events[at].kind is :renewal {
    every event in events[..at] {
      promise(events[..at + 1], event)
        == promise(events[..at], event) + years_counted(events[at]) * 10_000
    }
  } else {
    years_renewed_since(events[..at + 1], events[at].date) == 0 and every event in events[..at] {
      promise(events[..at + 1], event) == promise(events[..at], event)
    }
  }

  claim every event in events { promise(events[..at + 1], event) <= promise(events, event) }
}

// `Expiry.after` gives the right expiry for one more event, or fails because the calendar runs out.
proof fn expiry_stays_exact(events: [Event], at: Int, before: Expiry) {
  require is_in_order(events), 0 < at < events.size, is_expiry_after(events, at - 1, before)
  claim if before.after(events[at]) returns next {
    is_expiry_after(events, at, next)
  } else {
    not fits_calendar(events)
  }

  prove keeps_every_promise(events[..at], before.end) and is_promised(events[..at], before.end)

  promises_after_one_more_event(events, at)
}

// This takes "Set by" from a position in the sorted events to the rule, which has no positions.
proof fn first_to_reach(events: [Event], at: Int, found: Expiry) {
  require is_in_order(events), 0 <= at < events.size, events[at] == found.set_by
  require reaches(events[..at + 1], found.date()), not reaches(events[..at], found.date())

  claim is_set_by(events, found)

  spec earlier = events.filter(event => comes_before(event, found.set_by))
  prove events == events[..at] + events[at..]
  prove earlier == events[..at].filter(event => comes_before(event, found.set_by))

  // Leaving out the events that tie with it can only lose renewals.
  prove every day: Date {
    years_renewed_since(earlier, day) <= years_renewed_since(events[..at], day)
  }

  more_reaches_as_far(earlier, events[..at], found.date())

  spec so_far = events.filter(event => not comes_before(found.set_by, event))
  spec ties = events[at + 1..].filter(event => not comes_before(found.set_by, event))
  prove events == events[..at + 1] + events[at + 1..]
  prove every event in events[..at + 1] { not comes_before(found.set_by, event) }
  prove so_far == events[..at + 1] + ties
  more_reaches_as_far(events[..at + 1], so_far, found.date())
}

proof fn more_reaches_as_far(fewer: [Event], more: [Event], day: Date) {
  require every event in fewer { more.has(event) }
  require every since: Date {
    years_renewed_since(fewer, since) <= years_renewed_since(more, since)
  }

  claim if reaches(fewer, day) { reaches(more, day) }
}

// The rules ignore the order of the events.

proof fn promises_ignore_order(a: [Event], b: [Event]) {
  require is_permutation(a, b)
  claim every day: Date { years_renewed_since(a, day) == years_renewed_since(b, day) }
}

pub proof fn expiry_ignores_order(a: [Event], b: [Event], found: Expiry) {
  require is_permutation(a, b)

  claim is_valid(a) == is_valid(b)
  claim if is_expiry_of(a, found) { is_expiry_of(b, found) }

  promises_ignore_order(a, b)
}

proof fn set_by_ignores_order(a: [Event], b: [Event], found: Expiry) {
  require is_permutation(a, b), is_set_by(a, found)

  claim is_set_by(b, found)

  prove a.has(found.set_by)

  permutation_has_same_items(a, b)
  reaching_ignores_order(
    a.filter(event => comes_before(event, found.set_by)),
    b.filter(event => comes_before(event, found.set_by)),
    found.date(),
  )
  reaching_ignores_order(
    a.filter(event => not comes_before(found.set_by, event)),
    b.filter(event => not comes_before(found.set_by, event)),
    found.date(),
  )
}

proof fn reaching_ignores_order(a: [Event], b: [Event], day: Date) {
  require is_permutation(a, b)

  claim reaches(a, day) == reaches(b, day)
}

// The rules allow only one answer.

pub proof fn only_one_expiry(history: [Event], a: Expiry, b: Expiry) {
  require is_expiry_of(history, a), is_expiry_of(history, b)

  claim a.end == b.end
}

pub proof fn only_one_set_by(history: [Event], a: Expiry, b: Expiry) {
  require is_set_by(history, a), is_set_by(history, b), a.date() == b.date()

  claim is_same_row(a.set_by, b.set_by)

  set_by_is_first(history, a, b)
  set_by_is_first(history, b, a)  // So neither comes before the other.
}

proof fn set_by_is_first(history: [Event], a: Expiry, b: Expiry) {
  require is_set_by(history, a), is_set_by(history, b), a.date() == b.date()

  claim not comes_before(a.set_by, b.set_by)

  if comes_before(a.set_by, b.set_by) {
    more_reaches_as_far(
      history.filter(event => not comes_before(a.set_by, event)),
      history.filter(event => comes_before(event, b.set_by)),
      a.date(),
    )
  }
}

// Quoting a renewal.

proof fn full_renewal_adds_its_years(history: [Event], found: Expiry, renewal: Event, day: Date) {
  require is_valid(history), is_expiry_of(history, found), counts_in_full(renewal, history)

  claim is_valid(history + [renewal]) == (found.end.plus(renewal.years) is not none)
  claim if found.end.plus(renewal.years) is some(end) {
    reaches(history + [renewal], day) == (end.date() >= day)
  }

  spec renewed = history + [renewal]
  prove every event in history {
    event.kind is :renewal
      or promise(renewed, event) == promise(history, event) + renewal.years * 10_000
  }
}

// Writing the plans into the file.

pub proof fn plans_count_as_rows(history: [Event], last_line: Size, found: Expiry) {
  require every event in history { is_within(event, last_line) }
  require is_expiry_of(history, found), is_set_by(history, found)

  spec written = history.map(event => as_written(event, last_line))
  spec same = Expiry { ..found, set_by: as_written(found.set_by, last_line) }
  claim is_expiry_of(written, same) and is_set_by(written, same)

  promises_ignore_source(history, last_line)

  // The plans keep their place in the order. This step saves the next ones a long search.
  prove every event in history {
    comes_before(as_written(event, last_line), same.set_by) == comes_before(event, found.set_by)
      and comes_before(same.set_by, as_written(event, last_line))
        == comes_before(found.set_by, event)
  }

  spec earlier = history.filter(event => comes_before(event, found.set_by))
  prove written.filter(event => comes_before(event, same.set_by))
    == earlier.map(event => as_written(event, last_line))
  promises_ignore_source(earlier, last_line)

  spec so_far = history.filter(event => not comes_before(found.set_by, event))
  prove written.filter(event => not comes_before(same.set_by, event))
    == so_far.map(event => as_written(event, last_line))
  promises_ignore_source(so_far, last_line)
}

proof fn promises_ignore_source(history: [Event], last_line: Size) {
  spec written = history.map(event => as_written(event, last_line))
  claim every day: Date {
    years_renewed_since(written, day) == years_renewed_since(history, day)
  }

  claim every day: Date { reaches(written, day) == reaches(history, day) }
}
