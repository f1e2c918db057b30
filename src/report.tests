// Compares whole reports with the model's.
import ./helpers { date }
import ./model { MonthDay, Plot, Row, Year, as_file, model_report, real_day, with_bars }

// Returns the report's lines with a bar between the columns, or none if the file is refused.
fn reported(rows: [Row], day: Str) -> List<Text>? {
  plots = standings(register.read(as_file(rows)), date(day)) catch _ { return none }
  with_bars(format(plots, date(day)))
}

test "reports match the model, in any order" (history: List<Row>, year: Year, on: MonthDay) {
  var rows = copy history
  for plot in [Plot.first, Plot.second, Plot.third] {
    rows.push(Row { plot, year: 2092, day: :new_year, kind: :lease, years: 1 })
  }

  day = real_day(year, on.text)
  expect reported(rows, day) is not none
  expect reported(rows, day) == model_report(rows, day)
  expect reported(rows.reversed(), day) == model_report(rows.reversed(), day)

  // With only yes and blanks, it's the report on a file that has no paid column.
  all_paid = rows.map(row => Row { ..row, fee: if row.fee is :unpaid { :paid } else { row.fee } })
  no_column = rows.map(row => Row { ..row, fee: :blank })
  expect reported(no_column, day) == model_report(no_column, day)
  expect reported(all_paid, day) == reported(no_column, day)
}

test "a file is refused just when the model refuses it" (rows: List<Row>) {
  expect reported(rows, "2100-02-28") == model_report(rows, "2100-02-28")
}

// Generated histories seldom have a tie that decides "Set by", so this tries all the small ones.
test "ties around February 29 match the model" {
  var events = List<Row>()
  for kind in tenure.Kind.all {
    for day in [MonthDay.february_28, :february_29] {
      for years in [0, 1, 4] {
        events.push(Row { plot: :first, year: 2092, day, kind, years })
      }

      events.push(Row { plot: :first, year: 2092, day, kind, years: 1, fee: :unpaid })
    }
  }

  for a in events {
    for b in events {
      for c in events {
        expect reported([a, b, c], "2096-02-29") == model_report([a, b, c], "2096-02-29")
      }
    }
  }
}

test "a damaged file is reported on or refused, and never crashes" (position: u16, byte: u8?) {
  var input =
    copy "plot,date,event,years\n\"A\",2000-02-29,lease,25\nA,2020-01-01,renewal,5\n".bytes
  index = Int(position) % input.size
  if byte is some(new_byte) { input[index] = new_byte } else { input.truncate(index) }

  _ = standings(register.read(input.utf8_lossy()), date("2027-01-06")) catch e {
    expect not e.mistakes.is_empty()
  }
}
