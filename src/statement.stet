// One plot's statement, which shows a family how each event has moved its expiry date.
import time { Date }
import unicode
import ./names
import ./note
import ./register { Entry }
import ./report { Standing }
import ./tenure { Step }

// `rest_ends` is none if nobody is buried in the plot.
pub data Statement { standing: Standing, steps: List<Step>, rest_ends: Date? }

// Why a statement can't be made from a file that has no mistakes.
pub data Refusal { message: Text }

// The file's own mistakes are for the caller to find first, with `report.standings`.
pub fn of(entries: [Entry], name: Str, day: Date) -> Statement {
  key = names.key(name)
  rows = entries.filter(entry => names.key(entry.plot) == key)
  if rows.is_empty() { fail Refusal { message: "no plot is named \"{name}\"" } }

  history = rows.map(row => row.event)
  Statement {
    standing: report.standing_of(rows, day),
    steps: tenure.timeline(history),
    rest_ends: tenure.rest_ends(history),
  } catch e {
    fail Refusal { message: "line {e.line}: {e.flaw.message}" }
  }
}

pub fn format(statement: Statement, day: Date) -> Text {
  Statement { standing, steps, rest_ends } = statement

  var rows: List<List<Text>> = [["Date", "Event", "Years", "From", "Expires", "Note"]]
  for at, step in steps {
    event = step.event
    rows.push([
      "{event.date}",
      event.kind.name,
      "{event.years}",
      "line {event.line}",
      "{step.expiry.date()}",
      note.of(step, steps.get(at - 1)?.expiry).text(),
    ])
  }

  // The name goes through a table, as in the report, to replace what isn't safe to print.
  var text = unicode.format_table([["Plot {standing.plot}"]], [])
  text.add(unicode.format_table(rows, []))

  set_by = standing.expiry.set_by
  text.add("Expires: {standing.expiry.date()}\n")
  text.add("Set by: {set_by.kind.name} on {set_by.date} (line {set_by.line})\n")
  text.add(if rest_ends is some(end) { "Rest ends: {end}\n" } else { "Rest ends: none\n" })
  text.add("Lapsed by {day}: {if standing.has_lapsed { "yes" } else { "no" }}\n")
  text
}
