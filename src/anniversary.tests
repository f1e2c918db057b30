import ./helpers { date }

// The date that's reached by adding each of the terms in turn.
fn after(start: Str, terms: [Years]) -> Date? {
  var end = Anniversary.of(date(start))
  for years in terms { end = try end.plus(years) }
  end.date()
}

test "an ordinary date keeps its month and day" {
  expect after("1990-06-15", [25]) == date("2015-06-15")
  expect after("1999-12-31", [0]) == date("1999-12-31")
  expect after("2023-02-28", [1]) == date("2024-02-28")
}

test "February 28 stands in for February 29, but only outside leap years" {
  expect after("2000-02-29", [1]) == date("2001-02-28")
  expect after("2000-02-29", [4]) == date("2004-02-29")
  expect after("2000-02-29", [100]) == date("2100-02-28")
  expect after("2000-02-29", [400]) == date("2400-02-29")
}

test "short terms come back to February 29" {
  expect after("2000-02-29", [1, 1, 1, 1]) == date("2004-02-29")
  expect after("2096-02-29", [4, 4]) == date("2104-02-29")
}

test "the calendar ends with the year 9999" {
  expect after("2000-12-31", [7999]) == date("9999-12-31")
  expect after("2000-01-01", [7999, 1]) is none
}

test "February 29 is after its stand-in" {
  leap_day = Anniversary { year: 2001, month: 2, day: 29 }
  stand_in = Anniversary.of(date("2001-02-28"))
  expect leap_day.is_after(stand_in)
  expect not stand_in.is_after(leap_day)
  expect not leap_day.is_after(leap_day)
}

test "a span is whole years, counted as a renewal counts them, and then days" {
  (month_day, last, years, days) = each(
    ((3, 15), "2025-03-15", 0, 0),
    ((3, 15), "2026-03-14", 0, 364),
    ((3, 15), "2040-11-20", 15, 250),
    ((2, 28), "2028-02-28", 3, 0),
    ((2, 28), "2028-02-29", 3, 1),
    ((2, 29), "2027-02-28", 2, 0),
    ((2, 29), "2028-02-28", 2, 365),
    ((2, 29), "2028-02-29", 3, 0),
    ((12, 31), "9999-12-31", 7974, 0),
  )
  start = Anniversary { year: 2025, month: month_day.0, day: month_day.1 }
  expect start.span_to(date(last)) == Span { years, days }
}

test "the years to reach a day are the fewest that do, if the calendar has room" {
  (month_day, day, years) = each(
    ((3, 15), "0000-01-01", some(0)),
    ((3, 15), "2025-03-15", some(0)),
    ((3, 15), "2025-03-16", some(1)),
    ((3, 15), "2050-03-15", some(25)),
    ((2, 28), "2028-02-29", some(4)),
    ((2, 29), "2028-02-29", some(3)),
    ((2, 29), "2027-03-01", some(3)),
    ((3, 15), "9999-03-15", some(7974)),
    ((3, 15), "9999-03-16", none),
  )
  start = Anniversary { year: 2025, month: month_day.0, day: month_day.1 }
  expect start.years_to_reach(date(day)) == years
}
