// Compares whole statements with the model's.
import ./helpers { date, with_bars }
import ./model { model_statement }
import ./samples { MonthDay, Row, Year, real_day }

fn as_plan(row: Row) -> Text { "{row.date()},{row.kind.name},{row.years}" }

fn stated(file: [Row], plans: [Row], until: Str, day: Str) -> List<Text>? {
  printed(file, plans.map(as_plan), until, day)
}

fn printed(file: [Row], plans: [Text], until: Str, day: Str) -> List<Text>? {
  entries = register.read(samples.as_file(file))
  read_plans = plans.map(plan => register.read_plan(plan))
  statement = of(entries, "a1", read_plans, date(until), date(day)) catch _ { return none }
  with_bars(format(statement, date(day)))
}

test "statements match the model" (
  history: List<Row>,
  tried: List<Row>,
  until: (Year, MonthDay),
  on: (Year, MonthDay),
) {
  file = samples.with_leases(history)
  plans = tried.map(row => Row { ..row, plot: :first, fee: :paid })
  (last_day, day) = (real_day(until.0 + 16, until.1.text), real_day(on.0, on.1.text))
  expect stated(file, plans, last_day, day) is not none
  expect stated(file, plans, last_day, day) == model_statement(file, plans, last_day, day)

  // With only yes and blanks, it's the statement from a file that has no paid column.
  no_column = samples.without_paid_column(file)
  expect stated(no_column, plans, last_day, day) == model_statement(no_column, plans, last_day, day)
  expect stated(samples.all_paid(file), plans, last_day, day)
    == stated(no_column, plans, last_day, day)
}

// What follows the colon, in the line that starts with `label`.
fn answer(lines: [Text], label: Str) -> Text? {
  line = try lines.first_where(line => line.starts_with(label))
  "{line.split_text(": ").last() else ""}"
}

// The family knows only what's printed. The lease may be booked too, and not have begun.
test "the quoted years hold the plot when they're bought as the statement says" (
  lease: Row,
  others: List<Row>,
  in_file: Bool,
  until: (Year, MonthDay),
  on: (Year, MonthDay),
) {
  events = others
    .filter(row => row.kind is not :renewal or row.date() >= lease.date())
    .map(row => Row { ..row, plot: :first })
  file = [Row { ..lease, plot: :first, kind: :lease }] + if in_file { events } else { [] }
  plans: List<Text> = if in_file { [] } else { events.map(as_plan) }
  (last_day, day) = (real_day(until.0 + 16, until.1.text), real_day(on.0, on.1.text))

  quoted = printed(file, plans, last_day, day) else panic("no renewal is before the lease")
  years = answer(quoted, "Years to renew") else panic("that was asked for")
  if years == "0" { return }

  bought = "{answer(quoted, "Renew on or after") else day},renewal,{years}"
  after = printed(file, plans + [bought], last_day, day) else []
  expect answer(after, "Expires") is some(expires) and expires >= last_day
}

// This also has the plans that are refused, since a renewal may come before the file's lease.
test "plans around February 29 match the model" {
  events = samples.around_february_29().filter(row => row.fee is not :unpaid)  // Plans are paid.
  for lease in events.filter(row => row.kind is :lease) {
    for a in events {
      for b in events {
        expect stated([lease], [a, b], "2104-02-29", "2096-02-29")
          == model_statement([lease], [a, b], "2104-02-29", "2096-02-29")
      }
    }
  }
}
