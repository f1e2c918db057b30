// Gathers each plot's events, and reports where it stands on a given day.
import time { Date }
import unicode
import ./register { Entry, InvalidFile, Mistake }
import ./tenure { Expiry }

pub data Standing { plot: Text, expiry: Expiry, has_lapsed: Bool }

// Plots keep the order, and the spelling, of their first rows. "a1" and "A1" are one plot, or a
// burial under one spelling wouldn't protect the other.
pub fn standings(entries: [Entry], day: Date) -> List<Standing> {
  var found = List<Standing>(), mistakes = List<Mistake>()
  for _, rows in entries.group_by(entry => unicode.name_key(entry.plot)) {
    plot = rows[0].plot
    expiry = tenure.expiry(rows.map(row => row.event)) catch e {
      mistakes.push(Mistake { line: e.line, message: "plot {plot}: {e.flaw.message}" })
      continue
    }

    found.push(Standing { plot, expiry, has_lapsed: expiry.has_lapsed_by(day) })
  }

  if not mistakes.is_empty() { fail InvalidFile { mistakes } }

  found
}

pub fn format(plots: [Standing], day: Date) -> Text {
  var rows: List<List<Text>> = [["Plot", "Expires", "Set by", "Lapsed by {day}"]]
  for standing in plots {
    event = standing.expiry.set_by
    rows.push([
      standing.plot,
      "{standing.expiry.date()}",
      "{event.kind.name} on {event.date} (line {event.line})",
      if standing.has_lapsed { "yes" } else { "no" },
    ])
  }

  unicode.format_table(rows, [])
}
