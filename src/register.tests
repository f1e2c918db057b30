import ./helpers { date }

const header = "plot,date,event,years\n"

fn mistakes(text: Str) -> List<Text> {
  _ = read(text) catch e {
    return e.mistakes.map(mistake => "{mistake.line}: {mistake.message}")
  }

  []
}

test "a row becomes an event" {
  event = Event { date: date("2000-02-29"), kind: :lease, years: 25, line: 2 }
  expect read(header + "A1,2000-02-29,lease,25") == [Entry { plot: "A1", event }]
  expect read(header).is_empty()
}

test "a spreadsheet's export is read as it is" {
  text = "\u{feff}Years,Name, Plot ,EVENT,Date,,\r\n\r\n,,,,,,\r\n"
    + " 20 ,\"Ng, Ann\",\"Row 3, no. 4\u{a0}\",Burial,2010-03-04,,\r\n"
  event = Event { date: date("2010-03-04"), kind: :burial, years: 20, line: 4 }
  expect read(text) == [Entry { plot: "Row 3, no. 4", event }]
}

test "a blank row is skipped wherever it is, however many cells it has" {
  blank = each("", "   ", "\t", "\u{a0}", ",", " , , , ", ",,,,,,,", "\" \"")
  event = Event { date: date("2000-02-29"), kind: :lease, years: 25, line: 4 }
  expect read("{blank}\n{header}{blank}\r\nA1,2000-02-29,lease,25\n{blank}")
    == [Entry { plot: "A1", event }]
}

test "a row with too few or too many cells is refused, unless they're all blank" {
  row = each(
    "A",
    " ,x",
    "A,2000-01-01,burial",
    "A,2000-01-01,burial,2,5",
    "A,2000-01-01,burial,5,",
    ",,,,x",
  )
  expect mistakes(header + row) == ["2: a row has a different number of cells than the header"]
}

test "every bad row is reported" {
  expect mistakes(header + " ,2000-01-01,lease,5\nA,2000-01-01,lease,5\nA,2000-01-01,buried,5\nA")
    == [
      "2: the plot has no name",
      "4: event must be lease, renewal or burial, not \"buried\"",
      "5: a row has a different number of cells than the header",
    ]
}

test "an invisible name is no name" {
  expect mistakes(header + "\u{200b} \u{feff},2000-01-01,lease,5") == ["2: the plot has no name"]
}

test "a date has to exist, and be written one way" {
  day = each("", "2001-02-29", "1900-02-29", "2000-13-01", "01/02/2000", "2000-1-2", "99-01-02")
  expect mistakes(header + "A,{day},lease,5")
    == ["2: date must be a real day, written as YYYY-MM-DD, not \"{day}\""]
}

test "a length is never guessed" {
  years = each("", "-1", "2.5", "ten", "10000", "99999999999999999999999")
  expect mistakes(header + "A,2000-01-01,burial,{years}")
    == ["2: years must be a whole number from 0 to 9999, not \"{years}\""]
}

test "the headings are required" {
  advice = "column: begin with the headings plot,date,event,years"
  expect mistakes("") == ["1: there's no \"plot\" {advice}"]
  expect mistakes(" \n,,\n") == ["1: there's no \"plot\" {advice}"]
  expect mistakes(" \nplot,event,years\n") == ["2: there's no \"date\" {advice}"]
  expect mistakes("plot,date,years\n") == ["1: there's no \"event\" {advice}"]
  expect mistakes("A,2000-01-01,lease,5\n") == ["1: there's no \"plot\" {advice}"]
  expect mistakes("plot,date,event\n") == ["1: there's no \"years\" {advice}"]
  expect mistakes("plot,date,event,years,Years\n") == ["1: two columns have the same name"]
}

test "stray quotes can't hide a burial" {
  expect mistakes("plot,date,event,years,name\nA,2000-01-01,lease,5,\"\nA,2001-01-01,burial,30,\"")
    == ["2: a quote isn't closed on this line"]
  expect mistakes("plot,date,event,years,\"\nA,2001-01-01,burial,30,\"\nA,2000-01-01,lease,5,")
    == ["1: a quote isn't closed on this line"]
}
