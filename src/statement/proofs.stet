// That a statement agrees with the report, and the lemmas for that and for `of`.
part of statement

// If the plans were written into the file as its last rows, the report would say the same of this
// plot. Where "Set by" is a plan, it would name that plan's line.
pub proof fn agrees_with_report(
  entries: [Entry],
  name: Str,
  plans: [Plan],
  until: Date?,
  day: Date,
  last_line: Size,
  written: [Entry],
  stated: Standing,
  listed: Standing,
) {
  spec with_plans = entries + as_rows(plans, name)

  require every entry in entries { tenure.is_within(entry.event, last_line) }
  require written == with_plans.map(row => row_as_written(row, last_line))
  require of(entries, name, plans, until, day) returns statement and statement.standing == stated
  require report.standings(written, day) returns plots and plots.has(listed)
  require names.is_same_plot(listed.plot, name)

  claim report.says_the_same(standing_as_written(stated, last_line), listed)

  right_when_written(stated, with_plans, day, last_line)
  report.only_one_is_right(standing_as_written(stated, last_line), listed, written, day)
}

spec fn row_as_written(row: Entry, last_line: Size) -> Entry {
  Entry { ..row, event: tenure.as_written(row.event, last_line) }
}

spec fn standing_as_written(standing: Standing, last_line: Size) -> Standing {
  set_by = tenure.as_written(standing.expiry.set_by, last_line)
  Standing { ..standing, expiry: Expiry { ..standing.expiry, set_by } }
}

proof fn right_when_written(standing: Standing, entries: [Entry], day: Date, last_line: Size) {
  require report.is_right(standing, entries, day)
  require every entry in entries { tenure.is_within(entry.event, last_line) }

  spec written = entries.map(row => row_as_written(row, last_line))
  claim report.is_right(standing_as_written(standing, last_line), written, day)

  spec history = report.history_of(standing.plot, entries)
  prove report.rows_of(standing.plot, written)
    == report.rows_of(standing.plot, entries).map(row => row_as_written(row, last_line))
  prove report.history_of(standing.plot, written)
    == history.map(event => tenure.as_written(event, last_line))
  tenure.plans_count_as_rows(history, last_line, standing.expiry)
}

// No rest period outlasts the plot's expiry date.
proof fn rest_ends_by_expiry(history: [Event], expiry: Expiry, rest_ends: Date?) {
  require tenure.is_expiry_of(history, expiry), tenure.is_end_of_rest(history, rest_ends)

  claim if rest_ends is some(end) { end <= expiry.date() }

  prove if rest_ends is some(end) {
    any event in history { tenure.is_resting(event, end) }
  }
}
