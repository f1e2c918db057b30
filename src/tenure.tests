import ./helpers { date, history }

fn outcome(lines: [Str]) -> Text {
  found = expiry(history(lines))
  "{found.date()} by {found.set_by.source.text()}"
}

test "a lease is held through its last anniversary" {
  found = expiry(history(["lease 2000-06-01 25"]))
  expect found.date() == date("2025-06-01")
  expect not found.has_lapsed_by(date("2025-06-01"))
  expect found.has_lapsed_by(date("2025-06-02"))
}

test "a renewal runs from the old expiry, whether it's early or late" {
  day = each("2000-06-01", "2025-06-01", "2025-06-02", "2050-01-01")
  expect outcome(["lease 2000-06-01 25", "renewal {day} 10"]) == "2035-06-01 by line 2"
}

test "a burial extends the lease only if its rest period outlasts it" {
  expect outcome(["lease 2000-06-01 25", "burial 2005-05-31 20"]) == "2025-06-01 by line 1"
  expect outcome(["lease 2000-06-01 25", "burial 2005-06-01 20"]) == "2025-06-01 by line 1"
  expect outcome(["lease 2000-06-01 25", "burial 2005-06-02 20"]) == "2025-06-02 by line 2"
}

test "a later, shorter rest period leaves an earlier one in force" {
  expect outcome(["lease 2000-06-01 10", "burial 2001-01-01 30", "burial 2010-01-01 10"])
    == "2031-01-01 by line 2"
}

test "a burial before the lease or after its lapse still holds the plot" {
  expect outcome(["burial 2000-05-28 30", "lease 2000-06-01 25"]) == "2030-05-28 by line 1"
  expect outcome(["lease 1950-06-01 25", "burial 2010-03-04 20"]) == "2030-03-04 by line 2"
}

test "a renewal adds to a lease that a burial extended" {
  expect outcome(["renewal 2029-01-01 5", "lease 2000-06-01 25", "burial 2010-03-04 20"])
    == "2035-03-04 by line 1"
}

test "a renewal on the day of a burial is added after the rest period" {
  expect outcome(["lease 2000-06-01 25", "renewal 2010-03-04 5", "burial 2010-03-04 20"])
    == "2035-03-04 by line 2"
}

test "a new lease counts from its own date, and cuts nothing short" {
  expect outcome(["lease 1950-06-01 25", "lease 1990-02-03 25"]) == "2015-02-03 by line 2"
  expect outcome(["lease 1950-06-01 25", "burial 1970-01-01 40", "lease 1990-02-03 5"])
    == "2010-01-01 by line 2"
}

test "renewals bring a lease or a rest period back to February 29" {
  expect outcome(["lease 2000-02-29 25"]) == "2025-02-28 by line 1"
  expect outcome(["lease 2000-02-29 25", "renewal 2025-02-28 1", "renewal 2026-02-28 2"])
    == "2028-02-29 by line 3"
  expect outcome(["lease 2000-06-01 5", "burial 2004-02-29 21", "renewal 2020-01-01 3"])
    == "2028-02-29 by line 3"
}

test "short renewals equal a long one, unless a burial between them moves the date" {
  lease = "lease 2000-02-29 25"
  (first, second) = ("renewal 2005-01-01 3", "renewal 2015-01-01 4")
  expect outcome([lease, first, second]) == "2032-02-29 by line 3"
  expect outcome([lease, "renewal {each("2005", "2015")}-01-01 7"]) == "2032-02-29 by line 2"
  expect outcome([lease, first, second, "burial 2010-06-01 10"]) == "2032-02-29 by line 3"

  // No one date could equal the long renewal's on both days.
  burial = "burial 2010-06-01 30"
  expect outcome([lease, burial, "renewal 2005-01-01 7"]) == "2040-06-01 by line 2"
  expect outcome([lease, burial, first, second]) == "2044-06-01 by line 4"
  expect outcome([lease, burial, "renewal 2015-01-01 7"]) == "2047-06-01 by line 3"
}

test "the date of a renewal doesn't become the anniversary" {
  expect outcome(["lease 2000-02-28 25", "renewal 2024-02-29 3"]) == "2028-02-28 by line 2"
}

test "when February 28 and 29 tie, renewals count from February 29" {
  expect outcome(["lease 2000-02-28 25", "burial 2004-02-29 21"]) == "2025-02-28 by line 1"
  expect outcome(["lease 2000-02-28 25", "burial 2004-02-29 21", "renewal 2020-01-01 3"])
    == "2028-02-29 by line 3"
  expect outcome(["lease 2000-02-29 25", "burial 2004-02-28 21", "renewal 2020-01-01 3"])
    == "2028-02-29 by line 3"
}

test "of events on one day, the last that moved the date is named" {
  lease = "lease 2000-06-01 25"
  expect outcome([lease, "renewal 2010-03-04 5", "renewal 2010-03-04 5"]) == "2035-06-01 by line 3"
  expect outcome([lease, "renewal 2010-03-04 5", "renewal 2010-03-04 0"]) == "2030-06-01 by line 2"
  expect outcome([lease, "burial 2010-03-04 20", "burial 2010-03-04 20"]) == "2030-03-04 by line 2"
  expect outcome(["burial 2000-06-01 25", lease]) == "2025-06-01 by line 2"
}

test "a history that makes no sense is refused" {
  expect outcome(["burial 2000-06-01 25"]) fails InvalidHistory {
    event: Event { source: :line(1), .. },
    flaw: :no_lease,
  }

  expect outcome(["lease 2000-06-01 25", "renewal 2000-05-31 5"]) fails InvalidHistory {
    event: Event { source: :line(2), .. },
    flaw: :renewal_too_early,
  }

  expect outcome(["lease 2000-06-01 8000"]) fails InvalidHistory {
    event: Event { source: :line(1), .. },
    flaw: :past_calendar,
  }

  expect outcome(["lease 2000-06-01 7999", "renewal 2001-01-01 1"]) fails InvalidHistory {
    event: Event { source: :line(2), .. },
    flaw: :past_calendar,
  }
}

test "a timeline has every event in the order that it takes effect, with the expiry so far" {
  steps = timeline(history([
    "renewal 2010-03-04 5",
    "burial 2010-03-04 20",
    "lease 2000-06-01 25",
    "burial 2000-05-28 10",
    "burial 2010-03-04 1",
  ]))
  expect steps.map(step => "{step.event.source.text()}: {step.expiry.date()}") == [
    "line 4: 2010-05-28", "line 3: 2025-06-01", "line 2: 2030-03-04", "line 5: 2030-03-04",
    "line 1: 2035-03-04",
  ]
}

test "a history that's refused has no timeline" {
  expect timeline(history(["lease 2000-06-01 25", "renewal 2000-05-31 5"])) fails InvalidHistory {
    event: Event { source: :line(2), .. },
    flaw: :renewal_too_early,
  }
}

test "the rest ends with the period that ends latest, which needn't be the last burial's" {
  lease = "lease 2000-06-01 50"
  expect rest_ends(history([lease])) is none
  expect rest_ends(history([lease, "burial 2004-02-29 21", "burial 2010-01-01 10"]))
    == date("2025-02-28")
}

test "an unpaid renewal leaves the date where it was, however long it is" {
  (lease, unpaid) = ("lease 2000-02-29 25", "unpaid renewal 2025-01-10 {each(1, 9999)}")
  expect outcome([lease, unpaid]) == "2025-02-28 by line 1"
  expect outcome([lease, unpaid, "renewal 2026-04-02 3"]) == "2028-02-29 by line 3"
}

test "an unpaid lease runs out on the day that it starts, and is still a lease" {
  unpaid = "unpaid lease 2020-05-01 {each(25, 9999)}"
  expect outcome([unpaid]) == "2020-05-01 by line 1"
  expect outcome([unpaid, "renewal 2021-05-01 5"]) == "2025-05-01 by line 2"
  expect outcome(["lease 2000-06-01 25", unpaid]) == "2025-06-01 by line 1"
  expect outcome(["lease 1950-06-01 25", unpaid]) == "2020-05-01 by line 2"
}

test "an unpaid burial still holds the plot for its rest period, and renewals add to that" {
  (lease, burial) = ("lease 2000-06-01 25", "unpaid burial 2010-03-04 20")
  expect outcome([lease, burial]) == "2030-03-04 by line 2"
  expect outcome(["unpaid {lease}", burial]) == "2030-03-04 by line 2"
  expect outcome([lease, burial, "renewal 2020-01-01 10"]) == "2040-03-04 by line 3"
  expect outcome([lease, "unpaid burial 2001-03-04 20"]) == "2025-06-01 by line 1"
  expect rest_ends(history([lease, burial])) == date("2030-03-04")
}

test "an unpaid event can still get a history refused" {
  lease = "lease 2000-06-01 25"
  expect outcome([lease, "unpaid renewal 2000-05-31 5"]) fails InvalidHistory {
    event: Event { source: :line(2), .. },
    flaw: :renewal_too_early,
  }

  expect outcome([lease, "unpaid burial 2010-03-04 8000"]) fails InvalidHistory {
    event: Event { source: :line(2), .. },
    flaw: :past_calendar,
  }
}
