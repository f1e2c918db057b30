// Compares whole reports with the model's.
import ./helpers { date, with_bars }
import ./model { model_report }
import ./samples { MonthDay, Row, Year, real_day }

// Returns the report's lines with a bar between the columns, or none if the file is refused.
fn reported(rows: [Row], day: Str) -> List<Text>? {
  plots = standings(register.read(samples.as_file(rows)), date(day)) catch _ { return none }
  with_bars(format(plots, date(day)))
}

test "reports match the model, in any order" (history: List<Row>, year: Year, on: MonthDay) {
  rows = samples.with_leases(history)
  day = real_day(year, on.text)
  expect reported(rows, day) is not none
  expect reported(rows, day) == model_report(rows, day)
  expect reported(rows.reversed(), day) == model_report(rows.reversed(), day)

  // With only yes and blanks, it's the report on a file that has no paid column.
  no_column = samples.without_paid_column(rows)
  expect reported(no_column, day) == model_report(no_column, day)
  expect reported(samples.all_paid(rows), day) == reported(no_column, day)
}

test "a file is refused just when the model refuses it" (rows: List<Row>) {
  expect reported(rows, "2100-02-28") == model_report(rows, "2100-02-28")
}

// Generated histories seldom have a tie that decides "Set by", so this tries all the small ones.
test "ties around February 29 match the model" {
  events = samples.around_february_29()
  for a in events {
    for b in events {
      for c in events {
        expect reported([a, b, c], "2096-02-29") == model_report([a, b, c], "2096-02-29")
      }
    }
  }
}

test "a damaged file is reported on or refused, and never crashes" (position: u16, byte: u8?) {
  var input =
    copy "plot,date,event,years\n\"A\",2000-02-29,lease,25\nA,2020-01-01,renewal,5\n".bytes
  index = Int(position) % input.size
  if byte is some(new_byte) { input[index] = new_byte } else { input.truncate(index) }

  _ = standings(register.read(input.utf8_lossy()), date("2027-01-06")) catch e {
    expect not e.mistakes.is_empty()
  }
}
