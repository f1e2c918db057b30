// Reads the clerk's file, which is CSV with a row for each event.
part layout

import csv
import time { Date }
import unicode
import ./anniversary { Years }
import ./names
import ./tenure { Event, Kind, Source }

pub data Entry { plot: Text, event: Event }

// An event that the clerk is trying out, which isn't in the file.
pub data Plan { date: Date, kind: Kind, years: Years }

pub data InvalidPlan { text: Text, message: Text }

pub data Mistake { source: Source, message: Text }

// Holds every mistake that was found, so that the clerk can mend them in one go.
pub data InvalidFile { mistakes: List<Mistake> }

// Where the header puts each column, and how many cells it has.
data Columns { plot: Size, date: Size, event: Size, years: Size, paid: Size?, count: Size }
  where plot < count and date < count and event < count and years < count,
    paid is not some(at) or at < count

pub fn read(text: Str) -> List<Entry> {
  // Each row after the header that isn't blank becomes one entry, which says what the row does.
  claim if succeeds {
    is_reading_of(result, filled_rows(csv.without_bom(text, true)))
  }

  spec all = filled_rows(csv.without_bom(text, true))
  var entries = List<Entry>(), mistakes = List<Mistake>()

  // A named reader would refuse a line of spaces for having too few cells.
  var rows = csv.reader(text, ',')
  {
    if not next_filled(edit rows) { fail missing_column("plot", 1) }
    columns = read_header(rows.row, rows.line)
    prove is_header(all[0], columns)
    while next_filled(edit rows) {
      invariant is_plain_csv(rows)
      invariant if mistakes.is_empty() {
        entries.size < all.size and filled_rows(rows.remaining()) == all[entries.size + 1..]
      }

      invariant if mistakes.is_empty() {
        every i, entry in entries { is_row_of(entry, all[i + 1], all[0]) }
      }

      if rows.row.size != columns.count {
        check_one_line(rows.row, rows.line)  // An open quote would be the cause.
        fail csv_mistake(:wrong_cell_count, rows.line)
      }

      entries.push(read_entry(rows.row, columns, rows.line)) catch mistake {
        mistakes.push(mistake)
      }
    }
  } catch e {
    mistakes.push(match e {
      Mistake(mistake) => mistake
      csv.ParseError(error) => invalid_row(error, rows.line)
    })
  }

  if not mistakes.is_empty() { fail InvalidFile { mistakes } }

  entries
}

// Reads DATE,EVENT,YEARS as the rest of a row that begins with a plot's name.
pub fn read_plan(text: Str) -> Plan {
  malformed = InvalidPlan {
    text,
    message: "it must be DATE,EVENT,YEARS, such as 2027-01-12,burial,20",
  }

  if has_line_break(text) { fail malformed }

  row = "plot,{text}"
  var rows = csv.reader(row, ',')
  is_row = rows.next() catch _ { false }
  columns = Columns { plot: 0, date: 1, event: 2, years: 3, paid: none, count: 4 }
  if not is_row or rows.row.size != columns.count { fail malformed }

  entry = read_entry(rows.row, columns, rows.line) catch mistake {
    fail InvalidPlan { text, message: mistake.message }
  }

  Plan { date: entry.event.date, kind: entry.event.kind, years: entry.event.years }
}

// Moves to the next row that isn't blank, or returns false if there's none.
fn next_filled(edit rows: csv.Reader) -> Bool {
  proved require is_plain_csv(rows)
  claim if succeeds { is_plain_csv(rows) }
  claim if succeeds {
    filled_rows((old rows).remaining())
      == if result { [as_bytes(rows.row)] + filled_rows(rows.remaining()) } else { [] }
  }

  while rows.next() {
    invariant is_plain_csv(rows)
    invariant filled_rows(rows.remaining()) == filled_rows((old rows).remaining())

    if not is_blank(rows.row) { return true }
  }

  false
}

fn is_blank(cells: [Text]) -> Bool {
  claim result == is_blank_row(as_bytes(cells))

  cells.all(cell => unicode.trim(cell).is_empty() and not has_line_break(cell))
}

fn read_header(cells: [Text], line: Size) -> Columns {
  claim if succeeds { is_header(as_bytes(cells), result) }

  // No other column can get the headings refused.
  claim succeeds
    == (is_one_line(as_bytes(cells))
      and has_one_column(cells, "plot")
      and has_one_column(cells, "date")
      and has_one_column(cells, "event")
      and has_one_column(cells, "years")
      and count_columns(cells, "paid") <= 1)

  check_one_line(cells, line)

  headings = cells.map(cell => names.key(cell))
  Columns {
    plot: find_column(headings, "plot", line),
    date: find_column(headings, "date", line),
    event: find_column(headings, "event", line),
    years: find_column(headings, "years", line),
    paid: find_optional_column(headings, "paid", line),
    count: cells.size,
  }
}

fn find_column(headings: [Text], name: Str, line: Size) -> Size {
  find_optional_column(headings, name, line) else fail missing_column(name, line)
}

fn find_optional_column(headings: [Text], name: Str, line: Size) -> Size? {
  claim succeeds == (headings.count(heading => heading == name) <= 1)
  claim if succeeds { result is not some(at) or at < headings.size }
  claim if succeeds {
    every at, heading in headings { (heading == name) == (result == at) }
  }

  if headings.count(heading => heading == name) > 1 { fail csv_mistake(:duplicate_column, line) }
  headings.find(name)
}

fn read_entry(cells: [Text], columns: Columns, line: Size) -> Entry {
  require cells.size == columns.count
  claim if succeeds { says(as_bytes(cells), columns, result) }

  check_one_line(cells, line)

  plot = unicode.trim(cells[columns.plot])
  if names.is_missing(plot) {
    fail Mistake { source: :line(line), message: "the plot has no name" }
  }

  date_cell = unicode.trim(cells[columns.date])
  date = Date.parse(date_cell)
    else fail wrong_cell(line, "date", "a real day, written as YYYY-MM-DD", date_cell)

  event_cell = unicode.trim(cells[columns.event])
  kind = Kind.from_name(event_cell.lower_ascii())
    else fail wrong_cell(line, "event", "lease, renewal or burial", event_cell)

  years_cell = unicode.trim(cells[columns.years])
  years = parse_years(years_cell)
    else fail wrong_cell(line, "years", "a whole number from 0 to 9999", years_cell)

  paid_cell = if columns.paid is some(at) { unicode.trim(cells[at]) } else { "" }
  is_paid = parse_paid(paid_cell) else fail wrong_cell(line, "paid", "yes, no or blank", paid_cell)

  Entry { plot, event: Event { date, kind, years, is_paid, source: :line(line) } }
}

// CSV would read two stray quotes, such as ditto marks, as one cell that holds the rows between
// them. One of those could be a burial.
fn check_one_line(cells: [Text], line: Int) {
  claim succeeds == is_one_line(as_bytes(cells))

  if cells.any(cell => has_line_break(cell)) { fail open_quote(line) }
}

fn has_line_break(text: Str) -> Bool { text.has('\n') or text.has('\r') }

fn parse_years(text: Str) -> Years? { Years.of(try text.parse_digits(10)) }

fn parse_paid(text: Str) -> Bool? {
  if text.is_empty() or text.equals_no_case_ascii("yes") { return true }
  if text.equals_no_case_ascii("no") { false } else { none }
}

// Only an open quote carries a row past its first line, so the lines below aren't to blame.
fn invalid_row(error: csv.ParseError, first_line: Int) -> Mistake {
  if error.kind is :unclosed_quote or error.line > first_line { return open_quote(first_line) }
  csv_mistake(error.kind, error.line)
}

fn open_quote(line: Int) -> Mistake {
  Mistake { source: :line(line), message: "a quote isn't closed on this line" }
}

fn csv_mistake(kind: csv.ErrorKind, line: Int) -> Mistake {
  Mistake { source: :line(line), message: "{kind.message()}" }
}

fn missing_column(column: Str, line: Int) -> Mistake {
  Mistake {
    source: :line(line),
    message: "there's no \"{column}\" column: begin with the headings plot,date,event,years",
  }
}

fn wrong_cell(line: Int, column: Str, expected: Str, found: Str) -> Mistake {
  Mistake { source: :line(line), message: "{column} must be {expected}, not \"{found}\"" }
}
