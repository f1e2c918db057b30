// The rows that the report and statements are tried on, against the models.
import ./tenure

// Few plots, years and days, so that ties are common. The years span 2100, which isn't a leap year.
pub table Plot | spelling: Str | identity: Str {
  first        | "A1"          | "A1"
  first_again  | "a1"          | "A1"
  second       | "B2"          | "B2"
  third        | "A 1"         | "A 1"
  third_again  | "A\u{a0}1"    | "A 1"
}

pub table MonthDay | text: Str {
  new_year         | "01-01"
  february_28      | "02-28"
  february_29      | "02-29"
  march_1          | "03-01"
  year_end         | "12-31"
}

pub table Fee | cell: Str {
  blank       | ""
  paid        | "yes"
  unpaid      | "no"
}

pub type Year = Int where 2092 <= it <= 2108
pub type Length = Int where 0 <= it <= 12

pub data Row {
  plot: Plot,
  year: Year,
  day: MonthDay,
  kind: tenure.Kind,
  years: Length,
  fee: Fee = :blank,
}

pub fn real_day(year: Int, month_day: Str) -> Text {
  is_leap = if year % 100 == 0 { year % 400 == 0 } else { year % 4 == 0 }
  if month_day == "02-29" and not is_leap { "{year}-02-28" } else { "{year}-{month_day}" }
}

pub fn Row.date(self) -> Text { real_day(@year, @day.text) }

fn Row.cells(self) -> Text { "{@plot.spelling},{@date()},{@kind.name},{@years}" }

// The paid column is left out if there's nothing to put in it.
pub fn as_file(rows: [Row]) -> Text {
  if rows.all(row => row.fee is :blank) {
    return "plot,date,event,years\n" + rows.map(row => "{row.cells()}\n").join("")
  }

  "plot,date,event,years,paid\n" + rows.map(row => "{row.cells()},{row.fee.cell}\n").join("")
}

// Adds a lease for each plot, dated no later than any row, so that the file is accepted.
pub fn with_leases(rows: [Row]) -> List<Row> {
  rows + [Plot.first, Plot.second, Plot.third].map(plot => {
    Row { plot, year: 2092, day: :new_year, kind: :lease, years: 1 }
  })
}

// The paid column is left with only yes and blanks.
pub fn all_paid(rows: [Row]) -> List<Row> {
  rows.map(row => Row { ..row, fee: if row.fee is :unpaid { :paid } else { row.fee } })
}

pub fn without_paid_column(rows: [Row]) -> List<Row> { rows.map(row => Row { ..row, fee: :blank }) }

// Each kind of event on February 28 and 29, with lengths that make ties, and one of each unpaid.
pub fn around_february_29() -> List<Row> {
  var events = List<Row>()
  for kind in tenure.Kind.all {
    for day in [MonthDay.february_28, :february_29] {
      for years in [0, 1, 4] {
        events.push(Row { plot: :first, year: 2092, day, kind, years })
      }

      events.push(Row { plot: :first, year: 2092, day, kind, years: 1, fee: :unpaid })
    }
  }

  events
}
