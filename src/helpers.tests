import time { Date }
import ./tenure { Event, History, Kind }

pub fn date(text: Str) -> Date { Date.parse(text) else panic("a test's date is valid") }

// Reads events such as "lease 2000-06-01 25" or "unpaid burial 2010-03-04 20", and numbers their
// lines from 1.
pub fn history(lines: [Str]) -> History {
  var events = List<Event>()
  for index, line in lines {
    [kind, day, years] =
      line.trim_prefix("unpaid ").words().list() else panic("an event has three words")
    events.push(Event {
      date: date(day),
      kind: Kind.from_name(kind) else panic("that's a kind of event"),
      years: years.to_int() else panic("that's a number"),
      is_paid: not line.starts_with("unpaid "),
      line: index + 1,
    })
  }

  events
}
