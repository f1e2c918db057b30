// Gathers each plot's events, and reports where it stands on a given day.
import time { Date }
import unicode
import ./names
import ./register { Entry, InvalidFile, Mistake }
import ./tenure { Expiry }

pub data Standing { plot: Text, expiry: Expiry, has_lapsed: Bool }

// Plots keep the order, and the spelling, of their first rows. "a1" and "A1" are one plot, or a
// burial under one spelling wouldn't protect the other.
pub fn standings(entries: [Entry], day: Date) -> List<Standing> {
  // No plot is shown as lapsed while anyone who's buried under its name is resting.
  claim if succeeds {
    every standing in result { respects_rest(standing, entries, day) }
  }

  var found = List<Standing>(), mistakes = List<Mistake>()
  for _, rows in entries.group_by(entry => names.key(entry.plot)) {
    invariant every earlier in found { respects_rest(earlier, entries, day) }

    plot = rows[0].plot
    expiry = tenure.expiry(rows.map(row => row.event)) catch e {
      mistakes.push(Mistake { line: e.line, message: "plot {plot}: {e.flaw.message}" })
      continue
    }

    standing = Standing { plot, expiry, has_lapsed: expiry.has_lapsed_by(day) }
    prove every entry in entries {
      if names.key(entry.plot) == names.key(plot) { rows.has(entry) }
    }

    found.push(standing)
  }

  if not mistakes.is_empty() { fail InvalidFile { mistakes } }

  found
}

spec fn respects_rest(standing: Standing, entries: [Entry], day: Date) -> Bool {
  every entry in entries {
    if names.key(entry.plot) == names.key(standing.plot) {
      not (standing.has_lapsed and tenure.is_resting(entry.event, day))
    }
  }
}

pub fn format(plots: [Standing], day: Date) -> Text {
  var rows: List<List<Text>> = [["Plot", "Expires", "Set by", "Lapsed by {day}"]]
  for standing in plots {
    event = standing.expiry.set_by
    rows.push([
      standing.plot,
      "{standing.expiry.date()}",
      "{event.kind.name} on {event.date} (line {event.line})",
      if standing.has_lapsed { "yes" } else { "no" },
    ])
  }

  unicode.format_table(rows, [])
}
