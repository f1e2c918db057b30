// A slow model of the report, which works on dates as text and shares no code with it.
import ./tenure

// Few plots, years and days, so that ties are common. The years span 2100, which isn't a leap year.
pub table Plot | spelling: Str | identity: Str {
  first        | "A1"          | "A1"
  first_again  | "a1"          | "A1"
  second       | "B2"          | "B2"
  third        | "A 1"         | "A 1"
  third_again  | "A\u{a0}1"    | "A 1"
}

pub table MonthDay | text: Str {
  new_year         | "01-01"
  february_28      | "02-28"
  february_29      | "02-29"
  march_1          | "03-01"
  year_end         | "12-31"
}

pub table Fee | cell: Str {
  blank       | ""
  paid        | "yes"
  unpaid      | "no"
}

pub type Year = Int where 2092 <= it <= 2108
pub type Length = Int where 0 <= it <= 12

pub data Row {
  plot: Plot,
  year: Year,
  day: MonthDay,
  kind: tenure.Kind,
  years: Length,
  fee: Fee = :blank,
}

pub fn real_day(year: Int, month_day: Str) -> Text {
  is_leap = if year % 100 == 0 { year % 400 == 0 } else { year % 4 == 0 }
  if month_day == "02-29" and not is_leap { "{year}-02-28" } else { "{year}-{month_day}" }
}

pub fn Row.date(self) -> Text { real_day(@year, @day.text) }

fn Row.cells(self) -> Text { "{@plot.spelling},{@date()},{@kind.name},{@years}" }

// An unpaid lease or renewal is as if its years were 0. A rest period doesn't depend on its fee.
fn Row.counted(self) -> Int {
  if @fee is :unpaid and @kind is :lease | :renewal { 0 } else { @years }
}

// Each lease and burial makes a promise: its own years, plus those of every renewal from its day
// on. The plot expires when the last promise runs out. This needs no sorting and no running state.
pub fn model_expiry(rows: [Row]) -> Text {
  var latest = ""
  for row in rows {
    if row.kind is :renewal { continue }
    renewed = rows.filter(other => other.kind is :renewal and other.date() >= row.date())
    years = row.counted() + renewed.sum(other => other.counted())
    promise = real_day(row.year + years, row.date()[5..])
    if promise > latest { latest = promise }
  }

  latest
}

// The positions of one plot's rows, in the order that they take effect.
pub fn model_order(rows: [Row], identity: Str) -> List<Int> {
  var turns = List<(Text, Int, Int)>()
  for index, row in rows {
    rank = match row.kind {
      :lease => 1
      :burial => 2
      :renewal => 3
    }

    if row.plot.identity == identity { turns.push((row.date(), rank, index)) }
  }

  turns.sorted().map(turn => turn.2)
}

// "Set by" is the last event that moved the date, so this works the date out again after each one.
fn model_set_by(rows: [Row], identity: Str) -> Text {
  var so_far = List<Row>(), set_by = ""
  for index in model_order(rows, identity) {
    before = model_expiry(so_far)
    so_far.push(rows[index])
    if model_expiry(so_far) != before {
      set_by = "{rows[index].kind.name} on {rows[index].date()} (line {index + 2})"
    }
  }

  set_by
}

// Returns the report's lines, or none if a plot has no lease, or has a renewal before every lease.
pub fn model_report(rows: [Row], day: Str) -> List<Text>? {
  var lines: List<Text> = ["Plot|Expires|Set by|Lapsed by {day}"]
  for index, first in rows {
    identity = first.plot.identity
    if rows[..index].any(row => row.plot.identity == identity) { continue }

    own = rows.filter(row => row.plot.identity == identity)
    leased = try own.filter(row => row.kind is :lease).map(row => row.date()).min()
    if own.any(row => row.kind is :renewal and row.date() < leased) { return none }

    expires = model_expiry(own)
    lapsed = if day > expires { "yes" } else { "no" }
    lines.push("{first.plot.spelling}|{expires}|{model_set_by(rows, identity)}|{lapsed}")
  }

  lines
}

// The paid column is left out if there's nothing to put in it.
pub fn as_file(rows: [Row]) -> Text {
  if rows.all(row => row.fee is :blank) {
    return "plot,date,event,years\n" + rows.map(row => "{row.cells()}\n").join("")
  }

  "plot,date,event,years,paid\n" + rows.map(row => "{row.cells()},{row.fee.cell}\n").join("")
}

// Returns the lines with a bar between the columns.
pub fn with_bars(printed: Str) -> List<Text> {
  printed.lines().map(line => {
    line.split_text("  ").map(cell => cell.trim()).filter(cell => cell != "").join("|")
  })
}
