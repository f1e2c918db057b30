import ./helpers { history }

fn notes(lines: [Str]) -> List<Text> {
  steps = tenure.timeline(history(lines))
  List.filled_by(steps.size, at => of(steps[at], steps.get(at - 1)?.expiry).text())
}

test "a first row that's paid has no note, whatever it is" {
  expect notes(["lease 2000-06-01 0"]) == ["-"]
  expect notes(["burial 2000-05-28 20", "lease 2000-06-01 25"]) == ["-", "-"]
}

test "an event that doesn't move the date is no change, even a late renewal" {
  event = each("lease 2001-06-01 24", "burial 2005-06-01 20", "renewal 2030-01-01 0")
  expect notes(["lease 2000-06-01 25", event]) == ["-", "no change"]
}

test "a burial shows both its years and its days" {
  (burial, added) = each(("2005-06-02", "0y 1d"), ("2008-06-01", "3y 0d"))
  expect notes(["lease 2000-06-01 25", "burial {burial} 20"]) == ["-", "adds {added}"]
}

test "February 29 can take over with no change, and a burial then counts from it" {
  expect notes(["lease 2000-02-28 25", "burial 2004-02-29 21", "burial 2008-02-28 20"])
    == ["-", "no change", "adds 2y 365d"]
}

test "a renewal is late from the day after an expiry" {
  (day, expected) = each(
    ("2025-06-01", "-"),
    ("2025-06-02", "late"),
    ("2035-06-01", "late"),
    ("2035-06-02", "late, still lapsed"),
  )
  expect notes(["lease 2000-06-01 25", "renewal {day} 10"]) == ["-", expected]
}

test "a new lease is never late" {
  expect notes(["lease 1950-06-01 25", "lease 1990-02-03 25"]) == ["-", "-"]
}

test "unpaid takes the place of any other note, even on the first row" {
  event = each(
    "lease 2030-01-01 25",
    "burial 2005-06-01 20",
    "burial 2010-06-01 20",
    "renewal 2030-01-01 1",
  )
  expect notes(["unpaid lease 2000-06-01 25"]) == ["unpaid"]
  expect notes(["lease 2000-06-01 25", "unpaid {event}"]) == ["-", "unpaid"]
}
