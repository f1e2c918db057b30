// Compares whole statements with a model, which finds each number of years by trying renewals.
import ./helpers { date }
import ./model { MonthDay, Plot, Row, Year, model_expiry, model_order, model_report, real_day }

// The expiry date after that many more years, bought one at a time on the last day of any row.
fn renewed(rows: [Row], years: Int) -> Text {
  one_year = Row { plot: :first, year: 2108, day: :year_end, kind: :renewal, years: 1 }
  model_expiry(rows + List.filled(years, one_year))
}

fn model_note(above: [Row], row: Row) -> Text {
  if row.fee is :unpaid { return "unpaid" }
  if above.is_empty() { return "-" }
  (before, after) = (model_expiry(above), model_expiry(above + [row]))
  if after == before { return "no change" }
  if row.kind is :burial {
    var years = 0
    while renewed(above, years + 1) <= after { years += 1 }
    days = date(renewed(above, years)).through(date(after)).size - 1
    return "adds {years}y {days}d"
  }

  if row.kind is :renewal and row.date() > after { return "late, still lapsed" }
  if row.kind is :renewal and row.date() > before { "late" } else { "-" }
}

// The file has the plot `first`, and the plans are for it. Returns none if they're refused.
fn model_statement(file: [Row], plans: [Row], until: Str, day: Str) -> List<Text>? {
  rows = file + plans
  report_lines = try model_report(rows, day)
  plot_line = report_lines.first_where(line => line.lower_ascii().starts_with("a1|"))
    else panic("the file has this plot")
  [plot, expires, reported_set_by, lapsed] =
    plot_line.split('|').list() else panic("a report has four columns")

  var lines: List<Text> = ["Plot {plot}", "Date|Event|Years|From|Expires|Note"]
  var above = List<Row>(), set_by: Text = reported_set_by
  for index in model_order(rows, "A1") {
    row = rows[index]
    origin = if index < file.size { "line {index + 2}" } else { "planned" }
    set_by = set_by.replace("(line {index + 2})", "({origin})")
    so_far = model_expiry(above + [row])
    lines.push(
      "{row.date()}|{row.kind.name}|{row.years}|{origin}|{so_far}|{model_note(above, row)}"
    )
    above.push(row)
  }

  rests = above.filter(row => row.kind is :burial).map(burial => model_expiry([burial]))
  var years = 0
  while renewed(above, years) < until { years += 1 }

  lines += [
    "Expires: {expires}",
    "Set by: {set_by}",
    "Rest ends: {rests.max() else "none"}",
    "Lapsed by {day}: {lapsed}",
    "Years to renew to reach {until}: {years}",
  ]

  still_to_come = above.filter(row => row.kind is :lease | :burial and row.date() > day)
  if years > 0 and still_to_come.map(row => row.date()).max() is some(latest) {
    lines.push("Renew on or after: {latest}")
  }

  lines
}

fn as_plan(row: Row) -> Text { "{row.date()},{row.kind.name},{row.years}" }

fn stated(file: [Row], plans: [Row], until: Str, day: Str) -> List<Text>? {
  printed(file, plans.map(as_plan), until, day)
}

fn printed(file: [Row], plans: [Text], until: Str, day: Str) -> List<Text>? {
  entries = register.read(model.as_file(file))
  read_plans = plans.map(plan => register.read_plan(plan))
  statement = of(entries, "a1", read_plans, date(until), date(day)) catch _ { return none }
  model.with_bars(format(statement, date(day)))
}

test "statements match the model" (
  history: List<Row>,
  tried: List<Row>,
  until: (Year, MonthDay),
  on: (Year, MonthDay),
) {
  var file = copy history
  for plot in [Plot.first, Plot.second, Plot.third] {
    file.push(Row { plot, year: 2092, day: :new_year, kind: :lease, years: 1 })
  }

  plans = tried.map(row => Row { ..row, plot: :first, fee: :paid })
  (last_day, day) = (real_day(until.0 + 16, until.1.text), real_day(on.0, on.1.text))
  expect stated(file, plans, last_day, day) is not none
  expect stated(file, plans, last_day, day) == model_statement(file, plans, last_day, day)

  // With only yes and blanks, it's the statement from a file that has no paid column.
  all_paid = file.map(row => Row { ..row, fee: if row.fee is :unpaid { :paid } else { row.fee } })
  no_column = file.map(row => Row { ..row, fee: :blank })
  expect stated(no_column, plans, last_day, day) == model_statement(no_column, plans, last_day, day)
  expect stated(all_paid, plans, last_day, day) == stated(no_column, plans, last_day, day)
}

// What follows the colon, in the line that starts with `label`.
fn answer(lines: [Text], label: Str) -> Text? {
  line = try lines.first_where(line => line.starts_with(label))
  "{line.split_text(": ").last() else ""}"
}

// The family knows only what's printed. The lease may be booked too, and not have begun.
test "the quoted years hold the plot when they're bought as the statement says" (
  lease: Row,
  others: List<Row>,
  in_file: Bool,
  until: (Year, MonthDay),
  on: (Year, MonthDay),
) {
  events = others
    .filter(row => row.kind is not :renewal or row.date() >= lease.date())
    .map(row => Row { ..row, plot: :first })
  file = [Row { ..lease, plot: :first, kind: :lease }] + if in_file { events } else { [] }
  plans: List<Text> = if in_file { [] } else { events.map(as_plan) }
  (last_day, day) = (real_day(until.0 + 16, until.1.text), real_day(on.0, on.1.text))

  quoted = printed(file, plans, last_day, day) else panic("no renewal is before the lease")
  years = answer(quoted, "Years to renew") else panic("that was asked for")
  if years == "0" { return }

  bought = "{answer(quoted, "Renew on or after") else day},renewal,{years}"
  after = printed(file, plans + [bought], last_day, day) else []
  expect answer(after, "Expires") is some(expires) and expires >= last_day
}

// This also has the plans that are refused, since a renewal may come before the file's lease.
test "plans around February 29 match the model" {
  var events = List<Row>()
  for kind in tenure.Kind.all {
    for day in [MonthDay.february_28, :february_29] {
      for years in [0, 1, 4] {
        events.push(Row { plot: :first, year: 2092, day, kind, years })
      }
    }
  }

  for lease in events.filter(row => row.kind is :lease) {
    for a in events {
      for b in events {
        expect stated([lease], [a, b], "2104-02-29", "2096-02-29")
          == model_statement([lease], [a, b], "2104-02-29", "2096-02-29")
      }
    }
  }
}
