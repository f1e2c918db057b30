// Reads the clerk's file, which is CSV with a row for each event.
import csv
import time { Date }
import unicode
import ./anniversary { Years }
import ./tenure { Event, Kind }

pub data Entry { plot: Text, event: Event }

pub data Mistake { line: Int, message: Text }

// Holds every mistake that was found, so that the clerk can mend them in one go.
pub data InvalidFile { mistakes: List<Mistake> }

const columns: [Str; 4] = ["plot", "date", "event", "years"]

pub fn read(text: Str) -> List<Entry> {
  var entries = List<Entry>(), mistakes = List<Mistake>()
  {
    var rows = read_header(text)
    while rows.next() {
      if rows.row.all(cell => unicode.trim(cell).is_empty()) { continue }
      entries.push(read_entry(rows)) catch mistake { mistakes.push(mistake) }
    }
  } catch e {
    mistakes.push(match e {
      Mistake(mistake) => mistake
      csv.ParseError(error) => Mistake { line: error.line, message: "{error.kind.message()}" }
    })
  }

  if not mistakes.is_empty() { fail InvalidFile { mistakes } }

  entries
}

fn read_header(text: Str) -> csv.Reader {
  var rows = csv.named_reader(text, ',')
  check_one_line(rows.names, rows.line)
  rows.rename_columns(name => unicode.name_key(name))
  if columns.first_where(column => not rows.names.any(name => name == column)) is some(missing) {
    fail Mistake {
      line: rows.line,
      message: "there's no \"{missing}\" column: begin with the headings plot,date,event,years",
    }
  }

  rows
}

fn read_entry(rows: csv.Reader) -> Entry {
  line = rows.line
  check_one_line(rows.row, line)

  plot = cell(rows, "plot")
  if plot.is_empty() { fail Mistake { line, message: "the plot has no name" } }

  date = Date.parse(cell(rows, "date"))
    else fail wrong_cell(rows, "date", "a real day, written as YYYY-MM-DD")
  kind = Kind.from_name(cell(rows, "event").lower_ascii())
    else fail wrong_cell(rows, "event", "lease, renewal or burial")
  years = parse_years(cell(rows, "years"))
    else fail wrong_cell(rows, "years", "a whole number from 0 to 9999")

  Entry { plot, event: Event { date, kind, years, line } }
}

// CSV would read two stray quotes, such as ditto marks, as one cell that holds the rows between
// them. One of those could be a burial.
fn check_one_line(cells: [Text], line: Int) {
  if cells.any(text => text.has('\n') or text.has('\r')) {
    fail Mistake { line, message: "a quote isn't closed on this line" }
  }
}

fn parse_years(text: Str) -> Years? { Years.of(try text.parse_digits(10)) }

fn cell(rows: csv.Reader, column: Str) -> Str {
  unicode.trim(rows.get(column) else panic("the header has every column"))
}

fn wrong_cell(rows: csv.Reader, column: Str, expected: Str) -> Mistake {
  Mistake { line: rows.line, message: "{column} must be {expected}, not \"{cell(rows, column)}\"" }
}
