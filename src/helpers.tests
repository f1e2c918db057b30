import time { Date }
import unicode
import ./tenure { Event, History, Kind }

pub fn date(text: Str) -> Date { Date.parse(text) else panic("a test's date is valid") }

// Reads events such as "lease 2000-06-01 25" or "unpaid burial 2010-03-04 20", and numbers their
// lines from 1.
pub fn history(lines: [Str]) -> History {
  var events = List<Event>()
  for index, line in lines {
    [kind, day, years] =
      line.trim_prefix("unpaid ").words().list() else panic("an event has three words")
    events.push(Event {
      date: date(day),
      kind: Kind.from_name(kind) else panic("that's a kind of event"),
      years: years.to_int() else panic("that's a number"),
      is_paid: not line.starts_with("unpaid "),
      source: :line(index + 1),
    })
  }

  events
}

// These are Unicode's own lists, so that a character can't be forgotten in the code and the test.
pub fn chars_with(property: Str) -> List<Char> {
  ranges = unicode.property_ranges(property) else panic("Unicode has that property")
  var found = List<Char>()
  for range in ranges.chunks(2) {
    for code in range[0]..=range[1] {
      found.push(Char.of(u32(code)) else panic("that's a character"))
    }
  }

  found
}

// Returns the lines with a bar between the columns.
pub fn with_bars(printed: Str) -> List<Text> {
  printed.lines().map(line => {
    line.split_text("  ").map(cell => cell.trim()).filter(cell => cell != "").join("|")
  })
}
