// Counting whole years from a date, without losing February 29 on the way.
import time { Date }

// No longer term fits in the calendar, which runs to the year 9999.
pub type Years = Int where 0 <= it <= 9999

const a_leap_year = 2000

// A month and day as it comes round in some year. Unlike a Date, it can be February 29 in any year,
// so adding more years can bring it back to that day.
pub data Anniversary { year: time.Year, month: time.Month, day: time.Day }
  where day <= time.days_in_month(a_leap_year, month)

pub data Span { years: Years, days: Int }

pub fn Anniversary.of(start: Date) -> Anniversary {
  Anniversary { year: start.year, month: start.month, day: start.day }
}

// Returns none past the year 9999.
pub fn Anniversary.plus(self, years: Years) -> Anniversary? {
  Anniversary { ..self, year: try time.Year.of(@year + years) }
}

// The day on which it falls.
pub fn Anniversary.date(self) -> Date {
  claim result.year == @year and result.month == @month
  claim if @month == 2 and @day == 29 {
    result.day == if is_leap_year(@year) { 29 } else { 28 }
  } else {
    result.day == @day
  }

  Date { year: @year, month: @month, day: min(@day, time.days_in_month(@year, @month)) }
}

// The most whole years that can be added without passing `last`, and the days left over.
pub fn Anniversary.span_to(self, last: Date) -> Span {
  require @date() <= last
  claim @plus(result.years) is some(end)
    and end.date().day_number() + result.days == last.day_number()
  claim every years: Years {
    if @plus(years) is some(end) { (end.date() <= last) == (years <= result.years) }
  }

  year = if @date_in(last.year) <= last { last.year } else { last.year - 1 }
  Span { years: year - @year, days: last.day_number() - @date_in(year).day_number() }
}

// The fewest whole years that take it to `day` or later, or none if that's past the year 9999.
pub fn Anniversary.years_to_reach(self, day: Date) -> Years? {
  claim if result is some(fewest) { @plus(fewest) is not none }
  claim every years: Years {
    if @plus(years) is some(end) {
      (end.date() >= day) == (result is some(fewest) and years >= fewest)
    }
  }

  if @date() >= day { return 0 }

  year = try time.Year.of(if @date_in(day.year) >= day { day.year } else { day.year + 1 })
  year - @year
}

fn Anniversary.date_in(self, year: time.Year) -> Date { Anniversary { ..self, year }.date() }

// February 29 is after February 28 even in a year when both fall on the same date.
pub fn Anniversary.is_after(self, other: Anniversary) -> Bool {
  (@year, @month, @day) > (other.year, other.month, other.day)
}

spec fn is_leap_year(year: Int) -> Bool { year % 4 == 0 and (year % 100 != 0 or year % 400 == 0) }
