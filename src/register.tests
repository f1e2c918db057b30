import ./helpers { chars_with, date }

// The columns that are read. All but the last are required.
const headings: List<Text> = ["plot", "date", "event", "years", "paid"]

const left_open = "a quote isn't closed on this line"

// A line with the required headings, and then `more`.
fn header(more: [Text] = []) -> Text { (headings[..4] + more).join(",") + "\n" }

// What the row `A,2000-01-01,lease,5` becomes, just below the header.
fn short_lease(is_paid: Bool) -> Entry {
  event = Event { date: date("2000-01-01"), kind: :lease, years: 5, is_paid, source: :line(2) }
  Entry { plot: "A", event }
}

fn mistakes(text: Str) -> List<Text> {
  _ = read(text) catch e {
    return e.mistakes.map(mistake => "{mistake.source.text()}: {mistake.message}")
  }

  []
}

test "a row becomes an event" {
  event = Event { date: date("2000-02-29"), kind: :lease, years: 25, source: :line(2) }
  expect read(header() + "A1,2000-02-29,lease,25") == [Entry { plot: "A1", event }]
  expect read(header()).is_empty()
}

test "a spreadsheet's export is read as it is" {
  text = "\u{feff}Years,Name, Plot ,EVENT,Date,,\r\n\r\n,,,,,,\r\n"
    + " 20 ,\"Ng, Ann\",\"Row 3, no. 4\u{a0}\",Burial,2010-03-04,,\r\n"
  event = Event { date: date("2010-03-04"), kind: :burial, years: 20, source: :line(4) }
  expect read(text) == [Entry { plot: "Row 3, no. 4", event }]
}

test "a blank row is skipped wherever it is, however many cells it has" {
  blank = each("", "   ", "\t", "\u{a0}", ",", " , , , ", ",,,,,,,", "\" \"")
  event = Event { date: date("2000-02-29"), kind: :lease, years: 25, source: :line(4) }
  expect read("{blank}\n{header()}{blank}\r\nA1,2000-02-29,lease,25\n{blank}")
    == [Entry { plot: "A1", event }]
}

test "a row with too few or too many cells is refused, unless they're all blank" {
  row = each(
    "A",
    " ,x",
    "A,2000-01-01,burial",
    "A,2000-01-01,burial,2,5",
    "A,2000-01-01,burial,5,",
    ",,,,x",
  )
  expect mistakes(header() + row)
    == ["line 2: a row has a different number of cells than the header"]
}

test "every bad row is reported" {
  expect mistakes(header() + " ,2000-01-01,lease,5\nA,2000-01-01,lease,5\nA,2000-01-01,buried,5\nA")
    == [
      "line 2: the plot has no name",
      "line 4: event must be lease, renewal or burial, not \"buried\"",
      "line 5: a row has a different number of cells than the header",
    ]
}

test "an invisible name is no name" {
  expect mistakes(header() + "\u{200b} \u{feff},2000-01-01,lease,5")
    == ["line 2: the plot has no name"]
}

test "a date has to exist, and be written one way" {
  day = each("", "2001-02-29", "1900-02-29", "2000-13-01", "01/02/2000", "2000-1-2", "99-01-02")
  expect mistakes(header() + "A,{day},lease,5")
    == ["line 2: date must be a real day, written as YYYY-MM-DD, not \"{day}\""]
}

test "a length is never guessed" {
  years = each("", "-1", "2.5", "ten", "10000", "99999999999999999999999")
  expect mistakes(header() + "A,2000-01-01,burial,{years}")
    == ["line 2: years must be a whole number from 0 to 9999, not \"{years}\""]
}

test "the headings are required" {
  advice = "column: begin with the headings plot,date,event,years"
  expect mistakes("") == ["line 1: there's no \"plot\" {advice}"]
  expect mistakes(" \n,,\n") == ["line 1: there's no \"plot\" {advice}"]
  expect mistakes(" \nplot,event,years\n") == ["line 2: there's no \"date\" {advice}"]
  expect mistakes("plot,date,years\n") == ["line 1: there's no \"event\" {advice}"]
  expect mistakes("A,2000-01-01,lease,5\n") == ["line 1: there's no \"plot\" {advice}"]
  expect mistakes("plot,date,event\n") == ["line 1: there's no \"years\" {advice}"]
  expect mistakes(header(["Years"])) == ["line 1: two columns have the same name"]
}

test "a paid cell is yes, no or blank, whatever its capitals and spaces" {
  (cell, is_paid) = each(
    ("yes", true),
    (" YES\u{a0}", true),
    ("", true),
    (" \t", true),
    ("no", false),
    (`" No "`, false),
  )
  expect read("plot,date, {each("paid", "PAID")} ,event,years\nA,2000-01-01,{cell},lease,5")
    == [short_lease(is_paid)]
}

test "whether a fee was paid is never guessed" {
  cell = each("y", "n", "true", "0", "120.00", "not yet", "yes no", "-", "n\u{43e}")
  expect mistakes(header(["paid"]) + "A,2000-01-01,lease,5,{cell}")
    == ["line 2: paid must be yes, no or blank, not \"{cell}\""]
}

test "columns that aren't read may share a heading" {
  expect read(header(["Name", "name"]) + "A,2000-01-01,lease,5,Ann Ng,Maria Rossi")
    == [short_lease(is_paid: true)]
}

// The column is read under that spelling of its heading, and can't be repeated under it.
fn expect_heading(column: Int, spelling: Str) {
  var cells = copy headings
  cells[column] = "{spelling}"
  expect read("{cells.join(",")}\nA,2000-01-01,lease,5,no") == [short_lease(is_paid: false)]
  expect mistakes(header(["paid", spelling])) == ["line 1: two columns have the same name"]
}

test "no invisible character hides a heading" {
  invisible = chars_with("Default_Ignorable_Code_Point")
    + chars_with("Format")
    + chars_with("Control").filter(c => not c.is_space())
  for c in invisible {
    for column, heading in headings {
      expect_heading(column, "{c}" + heading.char_list().map(letter => "{letter}{c}").join(""))
    }
  }
}

table Hidden      | text: Str {
  byte_order_mark | "\u{feff}"
  zero_width      | "\u{200b}"
  soft_hyphen     | "\u{ad}"
  direction_mark  | "\u{200e}"
  selector        | "\u{fe0f}"
  control         | "\u{1}"
}

test "a heading matches under any spelling that a plot's name would" (
  which: u8,
  hidden: List<(u8, Hidden)>,
  is_capital: Bool,
  is_wide: Bool,
) {
  column = Int(which) % headings.size
  heading = if is_capital { headings[column].upper_ascii() } else { headings[column] }
  var pieces: List<Text> = [" "]
  for c in heading.chars {
    shown = Char.of(u32(Int(c) + if is_wide { 0xfee0 } else { 0 })) else panic("it's a letter")
    pieces.push("{shown}")
  }

  pieces.push("\u{a0}")
  for (at, what) in hidden { pieces.insert(Int(at) % (pieces.size + 1), "{what.text}") }
  expect_heading(column, pieces.join(""))
}

test "a heading that visibly differs is another column's" {
  heading = each("Paid?", "Fee paid", "unpaid", "pa id")
  expect read(header([heading]) + "A,2000-01-01,lease,5,no") == [short_lease(is_paid: true)]
}

test "stray quotes can't hide a burial" {
  expect mistakes(header(["name"]) + "A,2000-01-01,lease,5,\"\nA,2001-01-01,burial,30,\"")
    == ["line 2: {left_open}"]
  expect mistakes(header(["\""]) + "A,2001-01-01,burial,30,\"\nA,2000-01-01,lease,5,")
    == ["line 1: {left_open}"]
}

// The proof says what an accepted file means. This also checks which files are accepted, and lines.
table Name       | cell: Str          | plot: Str {
  plain          | "A1"               | "A1"
  padded         | " A1\u{a0}"        | "A1"
  quoted         | `"Row 3, ""Oak"""` | `Row 3, "Oak"`
  like_a_comment | "#4"               | "#4"
  like_a_heading | "plot"             | "plot"
}

table Blank  | text: Str {
  empty      | ""
  spaces     | " \t"
  commas     | ",,,,"
  few_commas | " ,"
}

table Fee | cell: Str | is_paid: Bool {
  paid    | "Yes"     | true
  blank   | ""        | true
  unpaid  | " no"     | false
}

type Column = plot | date | event | years | paid
data Row { name: Name, day: Date, kind: Kind, years: Years, fee: Fee }
type Line = good(Row) | repeated(Row) | spoiled(Row, Column) | blank(Blank)

fn Row.cells(self) -> List<Text> {
  [@name.cell, "{@day}", @kind.name, "{@years}", @fee.cell, "a note"]
}

// Moves the first few cells to the end, so that each column is tried in each place.
fn rotated(cells: [Text], shift: u8) -> Text {
  at = Int(shift) % cells.size
  (cells[at..] + cells[..at]).join(",")
}

test "each line is a blank, one event or one mistake" (
  lines: List<Line>,
  shift: u8,
  is_crlf: Bool,
  is_ended: Bool,
  has_paid: Bool,
) {
  fee_heading = if has_paid { "paid" } else { "fee" }  // Under any other heading, it isn't read.
  var file: List<Text> = [rotated(headings[..4] + [fee_heading, "note"], shift)]
  var entries = List<Entry>(), bad_lines = List<Source>()
  for line in lines {
    match line {
      :good(row) | :repeated(row) => for _ in 0..if line is :repeated(_) { 2 } else { 1 } {
        file.push(rotated(row.cells(), shift))
        is_paid = row.fee.is_paid or not has_paid
        event = Event {
          date: row.day,
          kind: row.kind,
          years: row.years,
          is_paid,
          source: :line(file.size),
        }

        entries.push(Entry { plot: row.name.plot, event })
      }
      :spoiled(_, :paid) if not has_paid => {}
      :spoiled(row, column) => {
        var cells = row.cells()
        cells[Int(column)] = if column is :paid { "maybe" } else { "" }
        file.push(rotated(cells, shift))
        bad_lines.push(:line(file.size))
      }
      :blank(blank) => file.push(blank.text)
    }
  }

  if is_ended { file.push("") }
  text = file.join(if is_crlf { "\r\n" } else { "\n" })
  found = read(text) catch e {
    expect not bad_lines.is_empty() and e.mistakes.map(mistake => mistake.source) == bad_lines
    return
  }

  expect bad_lines.is_empty() and found == entries
}

// A quote opens in one of a row's cells, and its line ends there.
data OpenQuote { row: Row, column: u8, inside: Inside }

table Inside | text: Str {
  nothing    | ""
  name       | "Rossi, Maria"
  nickname   | `Maria ""Mia""`
}

fn OpenQuote.line(self) -> Text {
  cells = @row.cells()
  (cells[..Int(@column) % cells.size] + ["\"{@inside.text}"]).join(",")
}

test "an open quote among good rows is the only mistake" (
  above: List<(Row, Blank?)>,
  open: OpenQuote,
  below: List<Row>,
  is_crlf: Bool,
) {
  var file: List<Text> = [header(["paid", "note"]).trim_end()]
  for (row, gap) in above {
    file.push(row.cells().join(","))
    if gap is some(blank) { file.push(blank.text) }
  }

  file.push(open.line())
  line = file.size
  file += below.map(row => row.cells().join(","))
  expect mistakes(file.join(if is_crlf { "\r\n" } else { "\n" })) == ["line {line}: {left_open}"]
}

// Everything that CSV gives a meaning to, and something that it doesn't.
table Scrap | text: Str {
  quote     | "\""
  comma     | ","
  lf        | "\n"
  cr        | "\r"
  space     | " "
  letter    | "x"
}

test "an open quote is reported on its line, whatever comes below" (
  open: OpenQuote,
  below: List<Scrap>,
) {
  rest = "{open.line()}\n{below.map(scrap => scrap.text).join("")}"
  expect mistakes("\n{rest}") == ["line 2: {left_open}"]  // It's in place of the headings.
  expect mistakes(header(["paid", "note"]) + ",,,,,no name\n{rest}")
    .starts_with(["line 2: the plot has no name", "line 3: {left_open}"])
}

test "an open quote is reported even if another closes it in a short row, or a blank one" {
  rows = each("A,\"\nB,\"", "\"\n\"", ",,,\" \n\"")
  expect mistakes(header() + rows) == ["line 2: {left_open}"]
}

test "the reading goes on below an open quote only if its row has all its cells" {
  below = "\n,2000-01-01,lease,5"
  expect mistakes(header() + "A,2000-01-01,lease,\"\n\"" + below)
    == ["line 2: {left_open}", "line 4: the plot has no name"]

  row = each("A,\"\n\"", "A,2000-01-01,lease,\"\n\"x", "A,2000-01-01,lease,5,\"\n\"")
  expect mistakes(header() + row + below) == ["line 2: {left_open}"]
}

test "a row with only one cell filled isn't blank" {
  row = each("A,,,,", ",2000-01-01,,,", ",,burial,,", ",,,20,", ",,,,Maria Rossi")
  expect mistakes(header(["note"]) + row).size == 1
}

test "a row that isn't valid CSV stops the reading" {
  row = each(
    `A,2001-01-01,burial,"30`,
    `A"1,2001-01-01,burial,30`,
    `"A"1,2001-01-01,burial,30`,
    "A\rB",
  )
  expect read(header() + "A,2000-01-01,lease,5\n{row}\nB,2000-01-01,lease,5") fails InvalidFile {
    mistakes: [Mistake { source: :line(3), .. }],
  }
}

test "a plan is read as a row is" {
  text = each("2027-01-12,burial,20", " 2027-01-12 ,\u{a0}BURIAL, 020", `"2027-01-12",Burial,"20"`)
  expect read_plan(text) == Plan { date: date("2027-01-12"), kind: :burial, years: 20 }
}

test "a plan is exactly three cells, on one line" {
  text = each(
    "",
    ",",
    "2027-01-12,burial",
    "2027-01-12,burial,20,",
    "A-1,2027-01-12,burial,20",
    `2027-01-12,burial,"20`,
    "2027-01-12,burial,20\r",
    "2027-01-12,burial,20\nA-1,2027-01-12,burial,30",
  )
  expect read_plan(text) fails InvalidPlan {
    message: "it must be DATE,EVENT,YEARS, such as 2027-01-12,burial,20",
    ..,
  }
}

test "a byte-order mark isn't dropped from a plan, as it is from a file" {
  expect read_plan("\u{feff}2027-01-12,burial,20") fails InvalidPlan {
    message: "date must be a real day, written as YYYY-MM-DD, not \"\u{feff}2027-01-12\"",
    ..,
  }
}

test "a damaged plan is refused just when such a row would be" (position: u8, byte: u8?) {
  var input = copy `2000-02-29, renewal,"25"`.bytes
  index = Int(position) % input.size
  if byte is some(new_byte) { input[index] = new_byte } else { input.truncate(index) }

  text = input.utf8_lossy()
  as_row = read(header() + "A,{text}") catch _ { [] }
  as_plan = { List.filled(1, read_plan(text)) } catch _ { List<Plan>() }
  expect as_plan.map(plan => (plan.date, plan.kind, plan.years))
    == as_row.map(row => (row.event.date, row.event.kind, row.event.years))
}
