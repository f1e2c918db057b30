// Slow models of the report and of a statement, which work on dates as text and share no code with
// the program.
import ./helpers { date }
import ./samples { Row, real_day }

// An unpaid lease or renewal is as if its years were 0. A rest period doesn't depend on its fee.
fn Row.counted(self) -> Int {
  if @fee is :unpaid and @kind is :lease | :renewal { 0 } else { @years }
}

// Each lease and burial makes a promise: its own years, plus those of every renewal from its day
// on. The plot expires when the last promise runs out. This needs no sorting and no running state.
fn model_expiry(rows: [Row]) -> Text {
  var latest = ""
  for row in rows {
    if row.kind is :renewal { continue }
    renewed = rows.filter(other => other.kind is :renewal and other.date() >= row.date())
    years = row.counted() + renewed.sum(other => other.counted())
    promise = real_day(row.year + years, row.date()[5..])
    if promise > latest { latest = promise }
  }

  latest
}

// The positions of one plot's rows, in the order that they take effect.
fn model_order(rows: [Row], identity: Str) -> List<Int> {
  var turns = List<(Text, Int, Int)>()
  for index, row in rows {
    rank = match row.kind {
      :lease => 1
      :burial => 2
      :renewal => 3
    }

    if row.plot.identity == identity { turns.push((row.date(), rank, index)) }
  }

  turns.sorted().map(turn => turn.2)
}

// "Set by" is the last event that moved the date, so this works the date out again after each one.
fn model_set_by(rows: [Row], identity: Str) -> Text {
  var so_far = List<Row>(), set_by = ""
  for index in model_order(rows, identity) {
    before = model_expiry(so_far)
    so_far.push(rows[index])
    if model_expiry(so_far) != before {
      set_by = "{rows[index].kind.name} on {rows[index].date()} (line {index + 2})"
    }
  }

  set_by
}

// Returns the report's lines, or none if a plot has no lease, or has a renewal before every lease.
pub fn model_report(rows: [Row], day: Str) -> List<Text>? {
  var lines: List<Text> = ["Plot|Expires|Set by|Lapsed by {day}"]
  for index, first in rows {
    identity = first.plot.identity
    if rows[..index].any(row => row.plot.identity == identity) { continue }

    own = rows.filter(row => row.plot.identity == identity)
    leased = try own.filter(row => row.kind is :lease).map(row => row.date()).min()
    if own.any(row => row.kind is :renewal and row.date() < leased) { return none }

    expires = model_expiry(own)
    lapsed = if day > expires { "yes" } else { "no" }
    lines.push("{first.plot.spelling}|{expires}|{model_set_by(rows, identity)}|{lapsed}")
  }

  lines
}

// The expiry date after that many more years, bought one at a time on the last day of any row. A
// statement's model finds each number of years by trying these.
fn renewed(rows: [Row], years: Int) -> Text {
  one_year = Row { plot: :first, year: 2108, day: :year_end, kind: :renewal, years: 1 }
  model_expiry(rows + List.filled(years, one_year))
}

fn model_note(above: [Row], row: Row) -> Text {
  if row.fee is :unpaid { return "unpaid" }
  if above.is_empty() { return "-" }
  (before, after) = (model_expiry(above), model_expiry(above + [row]))
  if after == before { return "no change" }
  if row.kind is :burial {
    var years = 0
    while renewed(above, years + 1) <= after { years += 1 }
    days = date(renewed(above, years)).through(date(after)).size - 1
    return "adds {years}y {days}d"
  }

  if row.kind is :renewal and row.date() > after { return "late, still lapsed" }
  if row.kind is :renewal and row.date() > before { "late" } else { "-" }
}

// The file has the plot `first`, and the plans are for it. Returns none if they're refused.
pub fn model_statement(file: [Row], plans: [Row], until: Str, day: Str) -> List<Text>? {
  rows = file + plans
  report_lines = try model_report(rows, day)
  plot_line = report_lines.first_where(line => line.lower_ascii().starts_with("a1|"))
    else panic("the file has this plot")
  [plot, expires, reported_set_by, lapsed] =
    plot_line.split('|').list() else panic("a report has four columns")

  var lines: List<Text> = ["Plot {plot}", "Date|Event|Years|From|Expires|Note"]
  var above = List<Row>(), set_by: Text = reported_set_by
  for index in model_order(rows, "A1") {
    row = rows[index]
    origin = if index < file.size { "line {index + 2}" } else { "planned" }
    set_by = set_by.replace("(line {index + 2})", "({origin})")
    so_far = model_expiry(above + [row])
    lines.push(
      "{row.date()}|{row.kind.name}|{row.years}|{origin}|{so_far}|{model_note(above, row)}"
    )
    above.push(row)
  }

  rests = above.filter(row => row.kind is :burial).map(burial => model_expiry([burial]))
  var years = 0
  while renewed(above, years) < until { years += 1 }

  lines += [
    "Expires: {expires}",
    "Set by: {set_by}",
    "Rest ends: {rests.max() else "none"}",
    "Lapsed by {day}: {lapsed}",
    "Years to renew to reach {until}: {years}",
  ]

  still_to_come = above.filter(row => row.kind is :lease | :burial and row.date() > day)
  if years > 0 and still_to_come.map(row => row.date()).max() is some(latest) {
    lines.push("Renew on or after: {latest}")
  }

  lines
}
