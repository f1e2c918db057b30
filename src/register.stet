// Reads the clerk's file, which is CSV with a row for each event.
part register/reading_rules

import csv
import time { Date }
import unicode
import ./anniversary { Years }
import ./names
import ./tenure { Event, Kind, Source }

pub data Entry { plot: Text, event: Event }

// An event that the clerk is trying out, which isn't in the file.
pub data Plan { date: Date, kind: Kind, years: Years }

pub data InvalidPlan { text: Text, message: Text }

pub data Mistake { source: Source, message: Text }

// Holds every mistake that was found, so that the clerk can mend them in one go.
pub data InvalidFile { mistakes: List<Mistake> }

// What's wrong with a row. `is_csv` is false if it couldn't even be split into cells.
data BadRow { message: Text, is_csv: Bool = true }

// Where the header puts each column, and how many cells it has.
data Columns { plot: Size, date: Size, event: Size, years: Size, paid: Size?, count: Size }
  where plot < count and date < count and event < count and years < count,
    paid is not some(at) or at < count

pub fn read(text: Str) -> List<Entry> {
  // Each row after the header that isn't blank becomes one entry, which says what the row does.
  claim if succeeds {
    is_reading_of(result, filled_rows(csv.without_bom(text, true)))
  }

  spec all = filled_rows(csv.without_bom(text, true))

  // A named reader would refuse a line of spaces for having too few cells.
  var rows = csv.reader(text, ',')
  header = (if next_filled(edit rows) { some(read_header(rows.row)) } else { none }) catch bad {
    fail InvalidFile { mistakes: [bad.on_line(rows.line)] }
  }

  columns = header else fail InvalidFile { mistakes: [missing_column("plot").on_line(1)] }
  prove is_header(all[0], columns)

  var entries = List<Entry>(), mistakes = List<Mistake>()
  loop {
    invariant is_plain_csv(rows)
    invariant if mistakes.is_empty() {
      entries.size < all.size and filled_rows(rows.remaining()) == all[entries.size + 1..]
    }

    invariant if mistakes.is_empty() {
      every i, entry in entries { is_row_of(entry, all[i + 1], all[0]) }
    }

    {
      if not next_filled(edit rows) { break }
      entries.push(read_entry(rows.row, columns, rows.line))
    } catch bad {
      mistakes.push(bad.on_line(rows.line))

      // Nothing is checked below a row that doesn't split into the header's columns.
      if not bad.is_csv or rows.row.size != columns.count { break }
    }
  }

  if not mistakes.is_empty() { fail InvalidFile { mistakes } }

  entries
}

// Reads DATE,EVENT,YEARS, whose cells are written as a row's are.
pub fn read_plan(text: Str) -> Plan {
  // The reader drops a byte-order mark from the start of a file. A plan isn't a file, so this gives
  // it one to drop, and any in the plan stays in its cell.
  row = "\u{feff}{text}"
  var rows = csv.reader(row, ',')
  is_row = rows.next() catch _ { false }
  if not is_row or rows.row.size != 3 or has_line_break(text) {
    fail InvalidPlan { text, message: "it must be DATE,EVENT,YEARS, such as 2027-01-12,burial,20" }
  }

  cells = rows.row
  (Plan {
    date: read_date(cells[0]),
    kind: read_kind(cells[1]),
    years: read_years(cells[2]),
  }) catch bad {
    fail InvalidPlan { text, message: bad.message }
  }
}

// Moves to the next row that isn't blank, or returns false if there's none.
fn next_filled(edit rows: csv.Reader) -> Bool {
  proved require is_plain_csv(rows)
  claim is_plain_csv(rows)
  claim if succeeds and result { is_one_line(as_bytes(rows.row)) }
  claim if succeeds {
    filled_rows((old rows).remaining())
      == if result { [as_bytes(rows.row)] + filled_rows(rows.remaining()) } else { [] }
  }

  while next_row(edit rows) {
    invariant filled_rows(rows.remaining()) == filled_rows((old rows).remaining())

    if not is_blank(rows.row) { return true }
  }

  false
}

// Moves to the next row, which has to end on the line where it starts, or returns false if there's
// none. Only an open quote carries a row further, and the lines that it swallows could hold a
// burial. So that quote is the mistake, whether CSV then finds an error below or, as with two
// ditto marks, takes those lines for one cell. It's inline for speed.
inline fn next_row(edit rows: csv.Reader) -> Bool {
  proved require is_plain_csv(rows)
  claim if succeeds {
    csv.table_of((old rows).remaining(), ',')
      == if result { [as_bytes(rows.row)] + csv.table_of(rows.remaining(), ',') } else { [] }
  }

  claim if succeeds and result { is_one_line(as_bytes(rows.row)) }
  claim if fails { rows.has_failed() or not is_one_line(as_bytes(rows.row)) }

  open_quote = "a quote isn't closed on this line"
  is_row = rows.next() catch error {
    is_open = error.kind is :unclosed_quote or error.line > rows.line
    fail BadRow {
      message: if is_open { open_quote } else { "{error.kind.message()}" },
      is_csv: false,
    }
  }

  if is_row and rows.row.any(cell => has_line_break(cell)) { fail BadRow { message: open_quote } }

  is_row
}

const line_breaks = ascii_set("\r\n")

fn has_line_break(text: Str) -> Bool { text.find_in(line_breaks) is not none }

fn is_blank(cells: [Text]) -> Bool {
  proved require is_one_line(as_bytes(cells))
  claim result == is_blank_row(as_bytes(cells))

  cells.all(cell => unicode.trim(cell).is_empty())
}

fn read_header(cells: [Text]) -> Columns {
  proved require is_one_line(as_bytes(cells))
  claim if succeeds { is_header(as_bytes(cells), result) }

  // No other column can get the headings refused.
  claim succeeds
    == (has_one_column(cells, "plot")
      and has_one_column(cells, "date")
      and has_one_column(cells, "event")
      and has_one_column(cells, "years")
      and count_columns(cells, "paid") <= 1)

  headings = cells.map(cell => names.key(cell))
  Columns {
    plot: find_column(headings, "plot"),
    date: find_column(headings, "date"),
    event: find_column(headings, "event"),
    years: find_column(headings, "years"),
    paid: find_optional_column(headings, "paid"),
    count: cells.size,
  }
}

fn find_column(headings: [Text], name: Str) -> Size {
  find_optional_column(headings, name) else fail missing_column(name)
}

fn find_optional_column(headings: [Text], name: Str) -> Size? {
  claim succeeds == (headings.count(heading => heading == name) <= 1)
  claim if succeeds { result is not some(at) or at < headings.size }
  claim if succeeds {
    every at, heading in headings { (heading == name) == (result == at) }
  }

  if headings.count(heading => heading == name) > 1 { fail bad_layout(:duplicate_column) }
  headings.find(name)
}

fn read_entry(cells: [Text], columns: Columns, line: Size) -> Entry {
  proved require is_one_line(as_bytes(cells))
  claim if succeeds { says(as_bytes(cells), columns, result) }

  if cells.size != columns.count { fail bad_layout(:wrong_cell_count) }

  plot = unicode.trim(cells[columns.plot])
  if names.is_missing(plot) { fail BadRow { message: "the plot has no name" } }

  event = Event {
    date: read_date(cells[columns.date]),
    kind: read_kind(cells[columns.event]),
    years: read_years(cells[columns.years]),
    is_paid: if columns.paid is some(at) { read_paid(cells[at]) } else { true },
    source: :line(line),
  }

  Entry { plot, event }
}

fn read_date(cell: Str) -> Date {
  text = unicode.trim(cell)
  Date.parse(text) else fail wrong_cell("date", "a real day, written as YYYY-MM-DD", text)
}

fn read_kind(cell: Str) -> Kind {
  text = unicode.trim(cell)
  Kind.from_name(text.lower_ascii()) else fail wrong_cell("event", "lease, renewal or burial", text)
}

fn read_years(cell: Str) -> Years {
  text = unicode.trim(cell)
  parse_years(text) else fail wrong_cell("years", "a whole number from 0 to 9999", text)
}

fn parse_years(text: Str) -> Years? { Years.of(try text.parse_digits(10)) }

fn read_paid(cell: Str) -> Bool {
  text = unicode.trim(cell)
  if text.is_empty() or text.equals_no_case_ascii("yes") { return true }
  if text.equals_no_case_ascii("no") { return false }
  fail wrong_cell("paid", "yes, no or blank", text)
}

fn BadRow.on_line(self, line: Size) -> Mistake {
  Mistake { source: :line(line), message: @message }
}

fn bad_layout(kind: csv.ErrorKind) -> BadRow { BadRow { message: "{kind.message()}" } }

fn missing_column(column: Str) -> BadRow {
  BadRow {
    message: "there's no \"{column}\" column: begin with the headings plot,date,event,years",
  }
}

fn wrong_cell(column: Str, expected: Str, found: Str) -> BadRow {
  BadRow { message: "{column} must be {expected}, not \"{found}\"" }
}
