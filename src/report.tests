// Compares whole reports with a model that works on dates as text, and shares no code with them.
import ./helpers { date }

// Few plots, years and days, so that ties are common. The years span 2100, which isn't a leap year.
table Plot    | spelling: Str | identity: Str {
  first       | "A1"          | "A1"
  first_again | "a1"          | "A1"
  second      | "B2"          | "B2"
  third       | "A 1"         | "A 1"
  third_again | "A\u{a0}1"    | "A 1"
}

table MonthDay | text: Str {
  new_year     | "01-01"
  february_28  | "02-28"
  february_29  | "02-29"
  march_1      | "03-01"
  year_end     | "12-31"
}

type Year = Int where 2092 <= it <= 2108
type Length = Int where 0 <= it <= 12
data Row { plot: Plot, year: Year, day: MonthDay, kind: tenure.Kind, years: Length }

fn real_day(year: Int, month_day: Str) -> Text {
  is_leap = if year % 100 == 0 { year % 400 == 0 } else { year % 4 == 0 }
  if month_day == "02-29" and not is_leap { "{year}-02-28" } else { "{year}-{month_day}" }
}

fn Row.date(self) -> Text { real_day(@year, @day.text) }

fn Row.line(self) -> Text { "{@plot.spelling},{@date()},{@kind.name},{@years}\n" }

// Each lease and burial makes a promise: its own years, plus those of every renewal from its day
// on. The plot expires when the last promise runs out. This needs no sorting and no running state.
fn model_expiry(rows: [Row]) -> Text {
  var latest = ""
  for row in rows {
    if row.kind is :renewal { continue }
    renewed = rows.filter(other => other.kind is :renewal and other.date() >= row.date())
    promise = real_day(row.year + row.years + renewed.sum(other => other.years), row.date()[5..])
    if promise > latest { latest = promise }
  }

  latest
}

// "Set by" is the last event that moved the date, so this works the date out again after each one.
fn model_set_by(rows: [Row], identity: Str) -> Text {
  var turns = List<(Text, Int, Int)>()
  for index, row in rows {
    rank = match row.kind {
      :lease => 1
      :burial => 2
      :renewal => 3
    }

    if row.plot.identity == identity { turns.push((row.date(), rank, index)) }
  }

  var so_far = List<Row>(), set_by = ""
  for (day, _, index) in turns.sorted() {
    before = model_expiry(so_far)
    so_far.push(rows[index])
    if model_expiry(so_far) != before {
      set_by = "{rows[index].kind.name} on {day} (line {index + 2})"
    }
  }

  set_by
}

// Returns the report's lines, or none if a plot has no lease, or has a renewal before every lease.
fn model_report(rows: [Row], day: Str) -> List<Text>? {
  var lines: List<Text> = ["Plot|Expires|Set by|Lapsed by {day}"]
  for index, first in rows {
    identity = first.plot.identity
    if rows[..index].any(row => row.plot.identity == identity) { continue }

    own = rows.filter(row => row.plot.identity == identity)
    leased = try own.filter(row => row.kind is :lease).map(row => row.date()).min()
    if own.any(row => row.kind is :renewal and row.date() < leased) { return none }

    expires = model_expiry(own)
    lapsed = if day > expires { "yes" } else { "no" }
    lines.push("{first.plot.spelling}|{expires}|{model_set_by(rows, identity)}|{lapsed}")
  }

  lines
}

// Returns the report's lines with a bar between the columns, or none if the file is refused.
fn reported(rows: [Row], day: Str) -> List<Text>? {
  text = "plot,date,event,years\n" + rows.map(row => row.line()).join("")
  plots = standings(register.read(text), date(day)) catch _ { return none }
  format(plots, date(day)).lines().map(line => {
    line.split_text("  ").map(cell => cell.trim()).filter(cell => cell != "").join("|")
  })
}

test "reports match the model, in any order" (history: List<Row>, year: Year, on: MonthDay) {
  var rows = copy history
  for plot in [Plot.first, Plot.second, Plot.third] {
    rows.push(Row { plot, year: 2092, day: :new_year, kind: :lease, years: 1 })
  }

  day = real_day(year, on.text)
  expect reported(rows, day) is not none
  expect reported(rows, day) == model_report(rows, day)
  expect reported(rows.reversed(), day) == model_report(rows.reversed(), day)
}

test "a file is refused just when the model refuses it" (rows: List<Row>) {
  expect reported(rows, "2100-02-28") == model_report(rows, "2100-02-28")
}

// Generated histories seldom have a tie that decides "Set by", so this tries all the small ones.
test "ties around February 29 match the model" {
  var events = List<Row>()
  for kind in tenure.Kind.all {
    for day in [MonthDay.february_28, :february_29] {
      for years in [0, 1, 4] {
        events.push(Row { plot: :first, year: 2092, day, kind, years })
      }
    }
  }

  for a in events {
    for b in events {
      for c in events {
        expect reported([a, b, c], "2096-02-29") == model_report([a, b, c], "2096-02-29")
      }
    }
  }
}

test "a damaged file is reported on or refused, and never crashes" (position: u16, byte: u8?) {
  var input =
    copy "plot,date,event,years\n\"A\",2000-02-29,lease,25\nA,2020-01-01,renewal,5\n".bytes
  index = Int(position) % input.size
  if byte is some(new_byte) { input[index] = new_byte } else { input.truncate(index) }

  _ = standings(register.read(input.utf8_lossy()), date("2027-01-06")) catch e {
    expect not e.mistakes.is_empty()
  }
}
