// Compares whole reports with a model that works on dates as text, and shares no code with them.
import ./helpers { date }

// Few plots, years and days, so that ties are common. The years span 2100, which isn't a leap year.
table Plot    | spelling: Str | identity: Str {
  first       | "A1"          | "A1"
  first_again | "a1"          | "A1"
  second      | "B2"          | "B2"
}

table MonthDay | text: Str {
  new_year     | "01-01"
  february_28  | "02-28"
  february_29  | "02-29"
  march_1      | "03-01"
  year_end     | "12-31"
}

type Year = Int where 2092 <= it <= 2108
type Length = Int where 0 <= it <= 12
data Row { plot: Plot, year: Year, day: MonthDay, kind: tenure.Kind, years: Length }

fn real_day(year: Int, month_day: Str) -> Text {
  is_leap = if year % 100 == 0 { year % 400 == 0 } else { year % 4 == 0 }
  if month_day == "02-29" and not is_leap { "{year}-02-28" } else { "{year}-{month_day}" }
}

fn Row.date(self) -> Text { real_day(@year, @day.text) }

fn Row.line(self) -> Text { "{@plot.spelling},{@date()},{@kind.name},{@years}\n" }

// Each lease and burial makes a promise: its own years, plus those of every renewal from its day
// on. The plot expires when the last promise runs out. This needs no sorting and no running state.
fn model_expiry(rows: [Row]) -> Text {
  var latest = ""
  for row in rows {
    if row.kind is :renewal { continue }
    renewed = rows.filter(other => other.kind is :renewal and other.date() >= row.date())
    promise = real_day(row.year + row.years + renewed.sum(other => other.years), row.date()[5..])
    if promise > latest { latest = promise }
  }

  latest
}

// Returns each plot's name in capitals, with its expiry date and whether it has lapsed.
fn reported(rows: [Row], day: Str) -> List<Text> {
  text = "plot,date,event,years\n" + rows.map(row => row.line()).join("")
  lines = format(standings(register.read(text), date(day)), date(day)).lines().map(line => {
    words = line.words().list()
    "{words[0].upper_ascii()} {words[1]} {words[words.size - 1]}"
  })

  lines[1..].sorted()
}

test "reports match the model, in any order" (history: List<Row>, year: Year, on: MonthDay) {
  var rows = copy history
  for plot in [Plot.first, Plot.second] {
    rows.push(Row { plot, year: 2092, day: :new_year, kind: :lease, years: 1 })
  }

  day = real_day(year, on.text)
  var expected = List<Text>()
  for identity in ["A1", "B2"] {
    expires = model_expiry(rows.filter(row => row.plot.identity == identity))
    expected.push("{identity} {expires} {if day > expires { "yes" } else { "no" }}")
  }

  expect reported(rows, day) == expected
  expect reported(rows.reversed(), day) == expected
}

test "a damaged file is reported on or refused, and never crashes" (position: u16, byte: u8?) {
  var input =
    copy "plot,date,event,years\n\"A\",2000-02-29,lease,25\nA,2020-01-01,renewal,5\n".bytes
  index = Int(position) % input.size
  if byte is some(new_byte) { input[index] = new_byte } else { input.truncate(index) }

  _ = standings(register.read(input.utf8_lossy()), date("2027-01-06")) catch e {
    expect not e.mistakes.is_empty()
  }
}
