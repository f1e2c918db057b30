// Lemmas that take `is_set_by` from a position in the sorted events to a history in any order.
part of tenure

proof fn first_to_reach(events: [Event], at: Int, found: Expiry) {
  require is_in_order(events), 0 <= at < events.size, events[at] == found.set_by
  require reaches(events[..at + 1], found.date()), not reaches(events[..at], found.date())

  claim is_set_by(events, found)

  spec earlier = events.filter(event => comes_before(event, found.set_by))
  prove events == events[..at] + events[at..]
  prove earlier == events[..at].filter(event => comes_before(event, found.set_by))

  // Leaving out the events that tie with it can only lose renewals.
  prove every day: Date {
    years_renewed_since(earlier, day) <= years_renewed_since(events[..at], day)
  }

  more_reaches_as_far(earlier, events[..at], found.date())

  spec so_far = events.filter(event => not comes_before(found.set_by, event))
  spec ties = events[at + 1..].filter(event => not comes_before(found.set_by, event))
  prove events == events[..at + 1] + events[at + 1..]
  prove every event in events[..at + 1] { not comes_before(found.set_by, event) }
  prove so_far == events[..at + 1] + ties
  more_reaches_as_far(events[..at + 1], so_far, found.date())
}

proof fn set_by_ignores_order(a: [Event], b: [Event], found: Expiry) {
  require is_permutation(a, b), is_set_by(a, found)

  claim is_set_by(b, found)

  prove a.has(found.set_by)

  permutation_has_same_items(a, b)
  reaching_ignores_order(
    a.filter(event => comes_before(event, found.set_by)),
    b.filter(event => comes_before(event, found.set_by)),
    found.date(),
  )
  reaching_ignores_order(
    a.filter(event => not comes_before(found.set_by, event)),
    b.filter(event => not comes_before(found.set_by, event)),
    found.date(),
  )
}

proof fn reaching_ignores_order(a: [Event], b: [Event], day: Date) {
  require is_permutation(a, b)

  claim reaches(a, day) == reaches(b, day)
}

proof fn more_reaches_as_far(fewer: [Event], more: [Event], day: Date) {
  require every event in fewer { more.has(event) }
  require every since: Date {
    years_renewed_since(fewer, since) <= years_renewed_since(more, since)
  }

  claim if reaches(fewer, day) { reaches(more, day) }
}

pub proof fn only_one_set_by(history: [Event], a: Expiry, b: Expiry) {
  require is_set_by(history, a), is_set_by(history, b), a.date() == b.date()

  claim is_same_row(a.set_by, b.set_by)

  set_by_is_first(history, a, b)
  set_by_is_first(history, b, a)  // So neither comes before the other.
}

proof fn set_by_is_first(history: [Event], a: Expiry, b: Expiry) {
  require is_set_by(history, a), is_set_by(history, b), a.date() == b.date()

  claim not comes_before(a.set_by, b.set_by)

  if comes_before(a.set_by, b.set_by) {
    more_reaches_as_far(
      history.filter(event => not comes_before(a.set_by, event)),
      history.filter(event => comes_before(event, b.set_by)),
      a.date(),
    )
  }
}
