// The rules for reading a file, which the claims hold the code to. The csv package proves that
// `table_of` splits a file as RFC 4180 does.
part of register

spec fn is_reading_of(entries: [Entry], rows: [List<List<u8>>]) -> Bool {
  rows.size == entries.size + 1
    and is_one_line(rows[0])
    and every i, entry in entries { is_row_of(entry, rows[i + 1], rows[0]) }
}

spec fn filled_rows(text: [u8]) -> List<List<List<u8>>> {
  csv.table_of(text, ',').filter(row => not is_blank_row(row))
}

spec fn is_blank_row(row: [List<u8>]) -> Bool {
  opaque
  is_one_line(row) and every cell in row { trimmed(cell).size == 0 }
}

spec fn is_row_of(entry: Entry, row: [List<u8>], header: [List<u8>]) -> Bool {
  opaque
  any columns: Columns { is_header(header, columns) and says(row, columns, entry) }
}

spec fn is_header(row: [List<u8>], columns: Columns) -> Bool {
  opaque
  row.size == columns.count
    and is_one_line(row)
    and heading(row[columns.plot]) == "plot"
    and heading(row[columns.date]) == "date"
    and heading(row[columns.event]) == "event"
    and heading(row[columns.years]) == "years"
    and every at, cell in row { (heading(cell) == "paid") == (columns.paid == at) }
}

spec fn has_one_column(cells: [Text], name: Str) -> Bool { count_columns(cells, name) == 1 }

spec fn count_columns(cells: [Text], name: Str) -> Int {
  cells.count(cell => names.key(cell) == name)
}

spec fn says(row: [List<u8>], columns: Columns, entry: Entry) -> Bool {
  opaque
  row.size == columns.count
    and is_one_line(row)
    and trimmed(row[columns.plot]) == entry.plot
    and trimmed(row[columns.date]) == "{entry.event.date}"
    and trimmed(row[columns.event]).lower_ascii() == entry.event.kind.name
    and is_number(trimmed(row[columns.years]), entry.event.years)
    and if columns.paid is some(at) {
      is_answer(trimmed(row[at]), entry.event.is_paid)
    } else {
      entry.event.is_paid
    }
}

spec fn is_answer(text: [u8], is_paid: Bool) -> Bool {
  if is_paid { text.size == 0 or text.lower_ascii() == "yes" } else { text.lower_ascii() == "no" }
}

spec fn is_number(text: [u8], number: Int) -> Bool {
  text.size > 0 and text.all(c => '0' <= c <= '9') and value_of_digits(text, 10) == number
}

// No other line of the file is hidden inside the row's quotes.
spec fn is_one_line(row: [List<u8>]) -> Bool {
  every cell in row { not cell.has('\n') and not cell.has('\r') }
}

// A list in a proof can be any size, but code such as `utf8` only takes one of up to 2^48 items. No
// real cell is larger, or isn't UTF-8, so this is never none for a file that was read.
spec fn as_text(cell: [u8]) -> Str? {
  if cell.size <= 1 << 48 { cell.utf8() } else { none }
}

spec fn trimmed(cell: [u8]) -> [u8] {
  if as_text(cell) is some(text) { unicode.trim(text) } else { cell }
}

// Headings match as plot names do.
spec fn heading(cell: [u8]) -> [u8] {
  if as_text(cell) is some(text) { names.key(text) } else { cell }
}

spec fn as_bytes(cells: [Text]) -> List<List<u8>> { cells.map(cell => cell.bytes) }

spec fn is_plain_csv(rows: csv.Reader) -> Bool {
  rows.separator_byte() == ',' and not rows.is_exact()
}
