// Gathers each plot's events, and reports where it stands on a given day.
import time { Date }
import unicode
import ./look_alikes
import ./names { is_same_plot }
import ./register { Entry, InvalidFile, Mistake }
import ./tenure { Event, Expiry }

pub data Standing { plot: Text, expiry: Expiry, has_lapsed: Bool }

// Plots keep the order, and the spelling, of their first rows. "a1" and "A1" are one plot, or a
// burial under one spelling wouldn't protect the other.
pub fn standings(entries: [Entry], day: Date) -> List<Standing> {
  claim succeeds
    == (look_alikes.can_tell_apart(entries)
      and every entry in entries { tenure.is_valid(history_of(entry.plot, entries)) })

  // Every plot is listed, and only once.
  claim if succeeds {
    every entry in entries {
      any standing in result { is_same_plot(standing.plot, entry.plot) }
    }
  }

  claim if succeeds { has_no_repeats(result) }

  // Each has its own answers, and so none is made up.
  claim if succeeds {
    every standing in result { is_right(standing, entries, day) }
  }

  // No plot is shown as lapsed while anyone who's buried under its name, or under one that looks
  // like it, is resting.
  claim if succeeds {
    every standing in result { respects_rest(standing, entries, day) }
  }

  look_alikes.check(entries)

  var found = List<Standing>(), mistakes = List<Mistake>()
  groups = entries.group_by(entry => names.key(entry.plot))
  for key, rows in groups {
    invariant every earlier in found { is_right(earlier, entries, day) }
    invariant every earlier in found { not _rest.has(names.key(earlier.plot)) }

    // Each plot is still to come or is listed, until one is refused.
    invariant if mistakes.is_empty() {
      every entry in entries {
        _rest.has(names.key(entry.plot))
          or (tenure.is_valid(history_of(entry.plot, entries))
            and any earlier in found { is_same_plot(earlier.plot, entry.plot) })
      }
    } else {
      any entry in entries { not tenure.is_valid(history_of(entry.plot, entries)) }
    }

    plot = rows[0].plot

    // The group is all of this plot's rows, under any of its spellings.
    prove rows == entries.filter(entry => names.key(entry.plot) == key)
    prove names.key(plot) == key
    prove entries.has(rows[0])
    prove rows == rows_of(plot, entries)
    prove every entry in entries {
      if names.key(entry.plot) == key {
        history_of(entry.plot, entries) == history_of(plot, entries)
      }
    }

    standing = standing_of(rows, day) catch e {
      mistakes.push(Mistake { source: e.event.source, message: "plot {plot}: {e.flaw.message}" })
      continue
    }

    found.push(standing)
  }

  if not mistakes.is_empty() { fail InvalidFile { mistakes } }

  found
}

// `rows` are all of one plot's, and no others.
pub fn standing_of(rows: [Entry], day: Date) -> Standing {
  require not rows.is_empty()
  claim succeeds == tenure.is_valid(rows.map(row => row.event))
  claim if succeeds {
    result.plot == rows[0].plot
      and tenure.is_expiry_of(rows.map(row => row.event), result.expiry)
      and tenure.is_set_by(rows.map(row => row.event), result.expiry)
      and result.has_lapsed == (day > result.expiry.date())
      and every row in rows {
        not (result.has_lapsed and tenure.is_resting(row.event, day))
      }
  }

  expiry = tenure.expiry(rows.map(row => row.event))
  Standing { plot: rows[0].plot, expiry, has_lapsed: expiry.has_lapsed_by(day) }
}

// Shuffling the rows of the whole file changes no plot's date or lapse.
pub proof fn order_is_ignored(a: [Entry], b: [Entry], day: Date, of_a: Standing, of_b: Standing) {
  require is_permutation(a, b), is_same_plot(of_a.plot, of_b.plot)
  require standings(a, day) returns from_a and from_a.has(of_a)
  require standings(b, day) returns from_b and from_b.has(of_b)

  claim of_a.expiry.date() == of_b.expiry.date() and of_a.has_lapsed == of_b.has_lapsed

  prove is_right(of_a, a, day) and is_right(of_b, b, day)
  prove is_permutation(rows_of(of_a.plot, a), rows_of(of_b.plot, b))

  tenure.expiry_ignores_order(history_of(of_a.plot, a), history_of(of_b.plot, b), of_a.expiry)
  tenure.only_one_expiry(history_of(of_b.plot, b), of_a.expiry, of_b.expiry)
}

// The rule for a standing leaves no choice in anything that's printed.
pub proof fn only_one_is_right(a: Standing, b: Standing, entries: [Entry], day: Date) {
  require is_same_plot(a.plot, b.plot), is_right(a, entries, day), is_right(b, entries, day)

  claim says_the_same(a, b)

  same_plot_same_rows(a.plot, b.plot, entries)
  spec history = history_of(a.plot, entries)
  tenure.only_one_expiry(history, a.expiry, b.expiry)
  tenure.only_one_set_by(history, a.expiry, b.expiry)
}

pub proof fn same_plot_same_rows(a: Str, b: Str, entries: [Entry]) {
  require is_same_plot(a, b)

  claim rows_of(a, entries) == rows_of(b, entries)
  claim history_of(a, entries) == history_of(b, entries)
}

pub spec fn says_the_same(a: Standing, b: Standing) -> Bool {
  a.plot == b.plot
    and a.expiry.date() == b.expiry.date()
    and tenure.is_same_row(a.expiry.set_by, b.expiry.set_by)
    and a.has_lapsed == b.has_lapsed
}

pub spec fn rows_of(plot: Str, entries: [Entry]) -> List<Entry> {
  entries.filter(entry => names.key(entry.plot) == names.key(plot))
}

pub spec fn history_of(plot: Str, entries: [Entry]) -> List<Event> {
  rows_of(plot, entries).map(entry => entry.event)
}

spec fn has_no_repeats(plots: [Standing]) -> Bool {
  every j in 0..plots.size {
    every i in 0..j { not is_same_plot(plots[i].plot, plots[j].plot) }
  }
}

// It's spelled as in the plot's first row, has its expiry and "Set by" from that plot's own events,
// and has lapsed on just the days after that.
pub spec fn is_right(standing: Standing, entries: [Entry], day: Date) -> Bool {
  opaque
  rows_of(standing.plot, entries).first() is some(first)
    and first.plot == standing.plot
    and tenure.is_expiry_of(history_of(standing.plot, entries), standing.expiry)
    and tenure.is_set_by(history_of(standing.plot, entries), standing.expiry)
    and standing.has_lapsed == (day > standing.expiry.date())
}

spec fn respects_rest(standing: Standing, entries: [Entry], day: Date) -> Bool {
  opaque
  every entry in entries {
    if is_same_plot(entry.plot, standing.plot) or look_alikes.is_alike(entry.plot, standing.plot) {
      not (standing.has_lapsed and tenure.is_resting(entry.event, day))
    }
  }
}

pub fn format(plots: [Standing], day: Date) -> Text {
  var rows: List<List<Text>> = [["Plot", "Expires", "Set by", "Lapsed by {day}"]]
  for standing in plots {
    rows.push([
      standing.plot,
      "{standing.expiry.date()}",
      standing.expiry.set_by.describe(),
      if standing.has_lapsed { "yes" } else { "no" },
    ])
  }

  unicode.format_table(rows, [])
}
