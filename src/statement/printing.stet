// Writes a statement out.
part of statement

pub fn format(statement: Statement, day: Date) -> Text {
  Statement { standing, steps, rest_ends, quote } = statement

  var rows: List<List<Text>> = [["Date", "Event", "Years", "From", "Expires", "Note"]]
  for at, step in steps {
    event = step.event
    rows.push([
      "{event.date}",
      event.kind.name,
      "{event.years}",
      event.source.text(),
      "{step.expiry.date()}",
      note.of(step, steps.get(at - 1)?.expiry).text(),
    ])
  }

  // The name goes through a table, as in the report, to replace what isn't safe to print.
  var text = unicode.format_table([["Plot {standing.plot}"]], [])
  text.add(unicode.format_table(rows, []))
  text.add("Expires: {standing.expiry.date()}\n")
  text.add("Set by: {standing.expiry.set_by.describe()}\n")
  text.add(if rest_ends is some(end) { "Rest ends: {end}\n" } else { "Rest ends: none\n" })
  text.add("Lapsed by {day}: {if standing.has_lapsed { "yes" } else { "no" }}\n")
  if quote is some(Quote { until, years, not_before }) {
    text.add("Years to renew to reach {until}: {years}\n")
    if not_before is some(date) { text.add("Renew on or after: {date}\n") }
  }

  text
}
