// These tests run the real main on a simulated machine.
import server/scenarios { CommandResult, run_command }

const header = "plot,date,event,years\n"

const example = """
  plot,date,event,years,note
  A-1,1995-06-01,lease,30,Okafor family
  A-2,1990-03-15,lease,25,
  A-2,2010-11-20,burial,20,Maria Rossi
  B-7,2000-02-29,lease,25,
  B-7,2025-01-10,renewal,1,
  B-7,2026-04-02,renewal,2,paid late
  """

const two_plots = """
  plot,date,event,years
  A-1,1995-06-01,lease,30
  A-2,1990-03-15,lease,25
  A-2,2010-11-20,burial,20

  """

// Runs the command on a new machine, whose plots.csv holds `file`. No run may change that file.
fn run(arguments: Str, file: Str = example, input: [u8] = []) -> CommandResult {
  var ended = CommandResult {}
  scenarios.run(main, autostart: false, files: [("plots.csv", file)], () => {
    ended = run_command(arguments, input: input)
    expect scenarios.read_file("plots.csv") == file
  })

  ended
}

test "the README's example" with scenarios {
  expected = """
    Plot  Expires     Set by                          Lapsed by 2027-01-06
    A-1   2025-06-01  lease on 1995-06-01 (line 2)    yes
    A-2   2030-11-20  burial on 2010-11-20 (line 4)   no
    B-7   2028-02-29  renewal on 2026-04-02 (line 7)  no

    """
  expect run("plots.csv --on 2027-01-06") == CommandResult { stdout: expected }
  expect run("- --on 2027-01-06", input: example) == CommandResult { stdout: expected }
}

test "a burial counts under another spelling, and before it takes place" with scenarios {
  input = header + "É1,1990-01-01,lease,5\nB,1990-01-01,lease,5\ne\u{301}1 ,2030-01-01,burial,20"
  expected = """
    Plot  Expires     Set by                         Lapsed by 2027-01-06
    É1    2050-01-01  burial on 2030-01-01 (line 4)  no
    B     1995-01-01  lease on 1990-01-01 (line 3)   yes

    """
  expect run("- --on 2027-01-06", input: input) == CommandResult { stdout: expected }
}

test "a burial holds a plot whose names only print alike" with scenarios {
  alike = each("Row\u{a0}1", "Row 1\u{200b}")
  input =
    header + "Row 1,1990-01-01,lease,5\n{alike},1990-01-01,lease,5\n{alike},2020-01-01,burial,20"
  expected = """
    Plot   Expires     Set by                         Lapsed by 2027-01-06
    Row 1  2040-01-01  burial on 2020-01-01 (line 4)  no

    """
  expect run("- --on 2027-01-06", input: input) == CommandResult { stdout: expected }
}

test "a burial holds a plot that was typed with another dash, or at full width" with scenarios {
  alike = each("A\u{fe63}1", "A\u{5be}1", "A\u{ff0d}1", "Ａ-１")
  input =
    header + "A-1,1990-01-01,lease,5\n{alike},2020-01-01,lease,5\n{alike},2020-01-01,burial,20"
  expected = """
    Plot  Expires     Set by                         Lapsed by 2027-01-06
    A-1   2040-01-01  burial on 2020-01-01 (line 4)  no

    """
  expect run("- --on 2027-01-06", input: input) == CommandResult { stdout: expected }
}

// The grave has a lease under each name, and a burial under the second.
fn expect_refused_as_alike(name: Str, alike: Str) {
  file = header
    + "{name},1990-01-01,lease,20\n{alike},2020-01-01,lease,20\n{alike},2020-01-01,burial,20\n"
  stderr = "tenure: line 3: plot {alike}: it could be {name} on line 2, typed with other letters: "
    + "copy one name over the other, or make them plainly different\n"
  expect run("- --on 2027-01-06", input: file) == CommandResult { exit_code: 1, stderr }
}

test "plots that differ only in look-alike letters are refused" with scenarios {
  alike = each("\u{410}-1", "\u{391}-1")  // A Cyrillic A, and a Greek one.
  expect_refused_as_alike("A-1", alike)
}

test "plots that differ only in Turkish or Greek capitals are refused" with scenarios {
  (name, capitals) =
    each(("Işık 1", "IŞIK 1"), ("Şehitlik 1", "ŞEHİTLİK 1"), ("Τομέας 1", "ΤΟΜΕΑΣ 1"))
  expect_refused_as_alike(name, capitals)
}

test "plots that differ only in a Vietnamese, Turkic or Kurdish twin are refused" with scenarios {
  (name, alike) = each(
    ("\u{110}ông 1", "\u{d0}ông 1"),
    ("Y1", "\u{4ae}1"),
    ("\u{18f}1", "\u{4d8}1"),
    ("Q1", "\u{51a}1"),
    ("I-1", "ı-1"),
  )
  expect_refused_as_alike(name, alike)
}

test "plots that differ only in an accented look-alike inside a word are refused" with scenarios {
  (name, alike) = each(("ΜΑ\u{3aa}ΟΥ 1", "ΜΑ\u{cf}ΟΥ 1"), ("Ν\u{3cc}τος 1", "Ν\u{f3}τος 1"))
  expect_refused_as_alike(name, alike)
}

test "plots that differ visibly in an accent, a dot or a stroke are listed apart" with scenarios {
  file = """
    plot,date,event,years
    Allée 1,1990-01-01,lease,20
    ALLEE 1,2020-01-01,lease,20
    I-1,1991-01-01,lease,20
    İ-1,2021-01-01,lease,20
    D1,1992-01-01,lease,20
    Đ1,2022-01-01,lease,20

    """
  expected = """
    Plot     Expires     Set by                        Lapsed by 2027-01-06
    Allée 1  2010-01-01  lease on 1990-01-01 (line 2)  yes
    ALLEE 1  2040-01-01  lease on 2020-01-01 (line 3)  no
    I-1      2011-01-01  lease on 1991-01-01 (line 4)  yes
    İ-1      2041-01-01  lease on 2021-01-01 (line 5)  no
    D1       2012-01-01  lease on 1992-01-01 (line 6)  yes
    Đ1       2042-01-01  lease on 2022-01-01 (line 7)  no

    """
  expect run("plots.csv --on 2027-01-06", file) == CommandResult { stdout: expected }
}

test "the day defaults to today, in the clerk's time zone" with scenarios {
  (zone_rule, offset) = each(("EAST-14", 14h), ("WEST12", -12h))
  result = run("TZ={zone_rule} -", input: header)
  expect result.stdout == "Plot  Expires  Set by  Lapsed by {time.date(Clock.now() + offset)}\n"
}

test "a mistake in the file stops the whole report" with scenarios {
  lease = header + "A-1,1990-01-01,lease,5\n"
  (rows, stderr) = each(
    (
      "A-1,2020-01-01,burial,",
      "tenure: line 3: years must be a whole number from 0 to 9999, not \"\"\n",
    ),
    (
      "A1,2020-01-01,burial,20\nA-1,1989-01-01,renewal,5",
      "tenure: line 4: plot A-1: this renewal is dated before its first lease\n"
        + "tenure: line 3: plot A1: it has no lease, so check how its name is spelled\n",
    ),
    (
      "A-1,2020-01-01,burial,9999",
      "tenure: line 3: plot A-1: this event would run past the year 9999\n",
    ),
  )
  expect run("-", input: lease + rows) == CommandResult { exit_code: 1, stderr }
}

test "an open quote is blamed on its own line, and not on a good row below" with scenarios {
  file = """
    plot,date,event,years,note
    A-1,1990-01-01,lease,20,"Rossi, Maria
    A-2,1990-01-01,lease,20,
    A-3,1990-01-01,lease,20,"Okafor, Ada"
    A-4,1990-01-01,lease,20,"Li, Wei"

    """
  expect run("plots.csv --on 2027-01-06", file)
    == CommandResult { exit_code: 1, stderr: "tenure: line 2: a quote isn't closed on this line\n" }
}

test "a file that can't be read, or a wrong option, is explained" with scenarios {
  expect run("x")
    == CommandResult { exit_code: 2, stderr: "tenure: \"x\": no such file or folder\n" }
  expect run("-", input: [0xff]) == CommandResult {
    exit_code: 1,
    stderr: "tenure: the file isn't UTF-8 text: save it as CSV UTF-8\n",
  }

  expect run("plots.csv --on 2027-02-29").exit_code == 2
  expect run("TZ=Nowhere/Land plots.csv").exit_code == 2
  expect run("TZ=Nowhere/Land plots.csv --on 2027-01-06").exit_code == 0
}

test "--plot prints one plot's statement in place of the report" with scenarios {
  expected = """
    Plot A-2
    Date        Event   Years  From    Expires     Note
    1990-03-15  lease   25     line 3  2015-03-15  -
    2010-11-20  burial  20     line 4  2030-11-20  adds 15y 250d
    Expires: 2030-11-20
    Set by: burial on 2010-11-20 (line 4)
    Rest ends: 2030-11-20
    Lapsed by 2027-01-06: no

    """
  name = each("A-2", "a-2", " a\u{2013}2\u{a0}", "\tA-2 ", "Ａ-２")
  expect run("plots.csv --on 2027-01-06 --plot '{name}'") == CommandResult { stdout: expected }
}

test "a statement spells the plot as the report does" with scenarios {
  (name, spelled) = each(("-north", "-north"), ("A\u{1b}1", "A\u{fffd}1"), ("A\u{200f}1", "A1"))
  input = header + "{name},1990-01-01,lease,5"
  expect run("-", input: input).stdout.contains("\n{spelled}  ")
  expect run("- --plot '{name}'", input: input).stdout.starts_with("Plot {spelled}\n")
}

test "a name that matches no plot is quoted" with scenarios {
  name = each("A2", "", "\u{410}-2")  // The last has a Cyrillic A.
  expect run("plots.csv --on 2027-01-06 --plot '{name}'")
    == CommandResult { exit_code: 2, stderr: "tenure: no plot is named \"{name}\"\n" }
}

test "a mistake in any plot stops a statement, just as it does the report" with scenarios {
  row = each("A-9,2020-04-04,burial,20", "A-9,2020-04-04,lease,", "\u{410}-1,2020-04-04,lease,5")
  input = header + "A-1,1995-06-01,lease,30\n{row}"
  stderr = run("-", input: input).stderr
  expect run("- --plot {each("A-1", "A-9", "Z")}", input: input)
    == CommandResult { exit_code: 1, stderr }
}

test "a plan is counted and marked, and --until adds the years to renew" with scenarios {
  statement = """
    Plot A-2
    Date        Event   Years  From     Expires     Note
    1990-03-15  lease   25     line 3   2015-03-15  -
    2010-11-20  burial  20     line 4   2030-11-20  adds 15y 250d
    2027-01-12  burial  20     planned  2047-01-12  adds 16y 53d
    Expires: 2047-01-12
    Set by: burial on 2027-01-12 (planned)
    Rest ends: 2047-01-12
    Lapsed by 2027-01-06: no

    """
  quote = "Years to renew to reach 2050-01-01: 3\nRenew on or after: 2027-01-12\n"
  file = each(example, two_plots)
  arguments = "plots.csv --on 2027-01-06 --plot a-2 --plan 2027-01-12,burial,20"
  expect run(arguments, file) == CommandResult { stdout: statement }
  expect run("{arguments} --until 2050-01-01", file) == CommandResult { stdout: statement + quote }
}

test "plans follow the file's rows on the same day, and are judged together" with scenarios {
  input = header + "\n\nA,2000-01-01,lease,5\n\nA,2004-01-01,renewal,3\n\n"
  plans = [
    "2004-01-01,renewal,2", "2004-01-01,renewal,1", "1995-01-01,renewal,4", "1990-01-01,lease,7",
  ]
  expected = """
    Plot A
    Date        Event    Years  From     Expires     Note
    1990-01-01  lease    7      planned  1997-01-01  -
    1995-01-01  renewal  4      planned  2001-01-01  -
    2000-01-01  lease    5      line 4   2005-01-01  -
    2004-01-01  renewal  3      line 6   2008-01-01  -
    2004-01-01  renewal  2      planned  2010-01-01  -
    2004-01-01  renewal  1      planned  2011-01-01  -
    Expires: 2011-01-01
    Set by: renewal on 2004-01-01 (planned)
    Rest ends: none
    Lapsed by 2027-01-06: yes

    """
  expect run("- --on 2027-01-06 --plot A --plan {plans.join(" --plan ")}", input: input)
    == CommandResult { stdout: expected }
}

test "a plan that's malformed, or would get the file refused, is explained" with scenarios {
  refused = "--plan would get the file refused"
  (plan, message) = each(
    (
      "2027-01-12,funeral,20",
      `--plan "2027-01-12,funeral,20": event must be lease, renewal or burial, not "funeral"`,
    ),
    (
      "2000-02-28,renewal,5",
      "{refused}: renewal on 2000-02-28 (planned): this renewal is dated before its first lease",
    ),
    (
      "2027-01-12,burial,9999",
      "{refused}: burial on 2027-01-12 (planned): this event would run past the year 9999",
    ),
    (
      "2001-01-01,burial,7998",
      "{refused}: renewal on 2025-01-10 (line 6): this event would run past the year 9999",
    ),
  )
  expect run("plots.csv --on 2027-01-06 --plot B-7 --plan {plan}")
    == CommandResult { exit_code: 2, stderr: "tenure: {message}\n" }
}

test "a plan can't mend the file, or create a plot" with scenarios {
  plan = "--plot A-9 --plan 2000-01-01,lease,5"
  expect run("- {plan}", input: header + "A-9,2020-04-04,burial,20") == CommandResult {
    exit_code: 1,
    stderr: "tenure: line 2: plot A-9: it has no lease, so check how its name is spelled\n",
  }

  expect run("plots.csv {plan}")
    == CommandResult { exit_code: 2, stderr: "tenure: no plot is named \"A-9\"\n" }
}

test "an option is refused without --plot, or if it's repeated" with scenarios {
  (options, message) = each(
    ("--plan 2027-01-12,burial,20", "--plan needs --plot"),
    ("--until 2050-01-01", "--until needs --plot"),
    ("--plot A-1 --until 2050-01-01 --until 2050-01-01", "--until was given twice"),
    ("--plot A-1 --plot A-1", "--plot was given twice"),
    ("--plot A-1 --on 2027-01-06 --on 2027-01-06", "--on was given twice"),
  )
  result = run("plots.csv {options}")
  expect result.exit_code == 2 and result.stdout == "" and result.stderr.contains(message)
}

test "an --until that's malformed, or out of reach, is explained" with scenarios {
  reached = run("plots.csv --plot A-1 --until 9999-06-01")
  expect reached.stdout.ends_with("\nYears to renew to reach 9999-06-01: 7974\n")
  expect run("plots.csv --plot A-1 --until 9999-06-02") == CommandResult {
    exit_code: 2,
    stderr: "tenure: --until 9999-06-02: a renewal would have to run past the year 9999\n",
  }

  result = run("plots.csv --plot A-1 --until {each("2050", "2050-02-29", "10000-01-01")}")
  expect result.exit_code == 2 and result.stdout == "" and result.stderr.contains("--until")
}

test "the help explains a statement's options" with scenarios {
  option = each("--plot NAME", "--plan DATE,EVENT,YEARS", "--until DATE")
  expect run("--help").stdout.contains(option)
}

test "a renewal waits for the latest burial, even an unpaid one that adds nothing" with scenarios {
  file = """
    plot,date,event,years,paid
    C-5,2005-09-01,lease,25,
    C-5,2027-01-09,burial,25,yes
    C-5,2027-02-01,burial,10,no

    """
  expected = """
    Plot C-5
    Date        Event    Years  From     Expires     Note
    2005-09-01  lease    25     line 2   2030-09-01  -
    2027-01-09  burial   25     line 3   2052-01-09  adds 21y 130d
    2027-02-01  burial   10     line 4   2052-01-09  unpaid
    2027-03-01  renewal  2      planned  2054-01-09  -
    Expires: 2054-01-09
    Set by: renewal on 2027-03-01 (planned)
    Rest ends: 2052-01-09
    Lapsed by 2027-01-06: no
    Years to renew to reach 2060-01-01: 6
    Renew on or after: 2027-02-01

    """
  options = "--plot C-5 --plan 2027-03-01,renewal,2 --until 2060-01-01"
  expect run("plots.csv --on 2027-01-06 {options}", file) == CommandResult { stdout: expected }
}

test "a renewal needn't wait for a burial on the given day, or a later renewal" with scenarios {
  file = """
    plot,date,event,years
    C-6,2005-09-01,lease,25
    C-6,2027-01-06,burial,20
    C-6,2027-03-01,renewal,1

    """
  expected = """
    Plot C-6
    Date        Event    Years  From    Expires     Note
    2005-09-01  lease    25     line 2  2030-09-01  -
    2027-01-06  burial   20     line 3  2047-01-06  adds 16y 127d
    2027-03-01  renewal  1      line 4  2048-01-06  -
    Expires: 2048-01-06
    Set by: renewal on 2027-03-01 (line 4)
    Rest ends: 2047-01-06
    Lapsed by 2027-01-06: no
    Years to renew to reach 2050-01-01: 2

    """
  expect run("plots.csv --on 2027-01-06 --plot C-6 --until 2050-01-01", file)
    == CommandResult { stdout: expected }
}

test "there's no day to wait for when no years are needed" with scenarios {
  file = """
    plot,date,event,years
    A-2,1990-03-15,lease,25
    A-2,2010-11-20,burial,20

    """
  expected = """
    Plot A-2
    Date        Event    Years  From     Expires     Note
    1990-03-15  lease    25     line 2   2015-03-15  -
    2010-11-20  burial   20     line 3   2030-11-20  adds 15y 250d
    2027-01-12  burial   20     planned  2047-01-12  adds 16y 53d
    2027-01-12  renewal  3      planned  2050-01-12  -
    Expires: 2050-01-12
    Set by: renewal on 2027-01-12 (planned)
    Rest ends: 2047-01-12
    Lapsed by 2027-01-06: no
    Years to renew to reach 2050-01-01: 0

    """
  plans = "--plan 2027-01-12,burial,20 --plan 2027-01-12,renewal,3"
  expect run("plots.csv --on 2027-01-06 --plot A-2 {plans} --until 2050-01-01", file)
    == CommandResult { stdout: expected }
}

test "a statement lists events in the order that they take effect" with scenarios {
  file = """
    plot,date,event,years
    Row 4,2012-05-05,renewal,10
    A-1,1995-06-01,lease,30
    row 4,1988-09-12,lease,25
    ROW 4,1988-09-02,burial,20
    Row 4,2001-04-30,burial,15
    Row 4,2015-07-07,burial,5

    """
  expected = """
    Plot Row 4
    Date        Event    Years  From    Expires     Note
    1988-09-02  burial   20     line 5  2008-09-02  -
    1988-09-12  lease    25     line 4  2013-09-12  -
    2001-04-30  burial   15     line 6  2016-04-30  adds 2y 231d
    2012-05-05  renewal  10     line 2  2026-04-30  -
    2015-07-07  burial   5      line 7  2026-04-30  no change
    Expires: 2026-04-30
    Set by: renewal on 2012-05-05 (line 2)
    Rest ends: 2020-07-07
    Lapsed by 2027-01-06: yes
    Years to renew to reach 2026-04-30: 0

    """
  expect run("plots.csv --on 2027-01-06 --plot 'row  4' --until 2026-04-30", file)
    == CommandResult { stdout: expected }
}

test "a statement marks late renewals" with scenarios {
  file = """
    plot,date,event,years
    C-3,1950-01-01,lease,25
    C-3,1975-01-01,renewal,10
    C-3,1985-01-02,renewal,10
    C-3,2026-01-01,renewal,25

    """
  expected = """
    Plot C-3
    Date        Event    Years  From    Expires     Note
    1950-01-01  lease    25     line 2  1975-01-01  -
    1975-01-01  renewal  10     line 3  1985-01-01  -
    1985-01-02  renewal  10     line 4  1995-01-01  late
    2026-01-01  renewal  25     line 5  2020-01-01  late, still lapsed
    Expires: 2020-01-01
    Set by: renewal on 2026-01-01 (line 5)
    Rest ends: none
    Lapsed by 2027-01-06: yes
    Years to renew to reach 2027-01-06: 8

    """
  expect run("plots.csv --on 2027-01-06 --plot C-3 --until 2027-01-06", file)
    == CommandResult { stdout: expected }
}

test "a statement counts February 29 as a renewal does" with scenarios {
  file = """
    plot,date,event,years
    B-7,2000-02-29,lease,25

    """
  expected = """
    Plot B-7
    Date        Event   Years  From     Expires     Note
    2000-02-29  lease   25     line 2   2025-02-28  -
    2008-02-28  burial  20     planned  2028-02-28  adds 2y 365d
    Expires: 2028-02-28
    Set by: burial on 2008-02-28 (planned)
    Rest ends: 2028-02-28
    Lapsed by 2027-01-06: no
    Years to renew to reach 2032-02-29: 5

    """
  options = "--plot B-7 --plan 2008-02-28,burial,20 --until 2032-02-29"
  expect run("plots.csv --on 2027-01-06 {options}", file) == CommandResult { stdout: expected }
}

test "a planned burial comes before a planned renewal on its day" with scenarios {
  file = """
    plot,date,event,years
    B-7,2000-02-29,lease,25
    B-7,2025-01-10,renewal,1
    A-1,1995-06-01,lease,30

    """
  expected = """
    Plot B-7
    Date        Event    Years  From     Expires     Note
    2000-02-29  lease    25     line 2   2025-02-28  -
    2025-01-10  renewal  1      line 3   2026-02-28  -
    2026-02-28  burial   0      planned  2026-02-28  no change
    2026-02-28  renewal  1      planned  2027-02-28  -
    Expires: 2027-02-28
    Set by: renewal on 2026-02-28 (planned)
    Rest ends: 2026-02-28
    Lapsed by 2027-01-06: no
    Years to renew to reach 2028-02-29: 1

    """
  plans = "--plan 2026-02-28,renewal,1 --plan 2026-02-28,burial,0"
  expect run("plots.csv --on 2027-01-06 --plot B-7 {plans} --until 2028-02-29", file)
    == CommandResult { stdout: expected }
}

test "no statement follows another plot's mistake, a wrong name or a refused plan" with scenarios {
  (more, options, exit_code, named) = each(
    ("A-9,2020-04-04,burial,20\n", "--plot A-1 --plan 2027-01-12,renewal,5", 1, "line 5"),
    ("", "--plot A2", 2, "A2"),
    ("", "--plot A-1 --plan 1995-05-31,renewal,5", 2, "--plan"),
  )
  result = run("- --on 2027-01-06 {options}", input: two_plots + more)
  expect result.exit_code == exit_code and result.stdout == "" and result.stderr.contains(named)
}

test "an unpaid renewal buys no time in the report" with scenarios {
  file = """
    plot,date,event,years,paid
    A-1,1995-06-01,lease,30,yes
    A-1,2025-05-20,renewal,10,no
    A-2,1995-06-01,lease,30,
    A-2,2025-05-20,renewal,10, YES\u{20}
    B-7,2000-02-29,lease,25,
    B-7,2025-01-10,renewal,1, No\u{20}
    B-7,2026-04-02,renewal,3,yes

    """
  expected = """
    Plot  Expires     Set by                          Lapsed by 2027-01-06
    A-1   2025-06-01  lease on 1995-06-01 (line 2)    yes
    A-2   2035-06-01  renewal on 2025-05-20 (line 5)  no
    B-7   2028-02-29  renewal on 2026-04-02 (line 8)  no

    """
  expect run("plots.csv --on 2027-01-06", file) == CommandResult { stdout: expected }
}

test "an unpaid renewal buys no time under a heading with something invisible" with scenarios {
  headings = each("ye\u{200b}ars,\u{feff}paid", "years,paid\u{200b}", "years,pa\u{ad}id")
  file = """
    plot,date,event,{headings}
    A-1,1995-06-01,lease,30,yes
    A-1,2025-05-20,renewal,10,no

    """
  expected = """
    Plot  Expires     Set by                        Lapsed by 2027-01-06
    A-1   2025-06-01  lease on 1995-06-01 (line 2)  yes

    """
  expect run("plots.csv --on 2027-01-06", file) == CommandResult { stdout: expected }
}

test "a plot whose lease is unpaid is listed, and expires as the lease starts" with scenarios {
  file = """
    Paid,plot,date,event,years
    no,C-1,2027-01-06,lease,25
    no,C-2,2027-01-05,lease,25
    no,C-3,2020-05-01,lease,25
    yes,C-3,2021-05-01,renewal,5

    """
  expected = """
    Plot  Expires     Set by                          Lapsed by 2027-01-06
    C-1   2027-01-06  lease on 2027-01-06 (line 2)    no
    C-2   2027-01-05  lease on 2027-01-05 (line 3)    yes
    C-3   2025-05-01  renewal on 2021-05-01 (line 5)  yes

    """
  expect run("plots.csv --on 2027-01-06", file) == CommandResult { stdout: expected }
}

test "a plot isn't lapsed while someone whose burial is unpaid is resting in it" with scenarios {
  file = "plot,date,event,years,paid\nA-2,1990-03-15,lease,25,yes\nA-2,2010-11-20,burial,20,no\n"
  expected = """
    Plot  Expires     Set by                         Lapsed by 2027-01-06
    A-2   2030-11-20  burial on 2010-11-20 (line 3)  no

    """
  expect run("plots.csv --on 2027-01-06", file) == CommandResult { stdout: expected }
}

test "a wrong paid cell, a wrong unpaid row or a second paid column is a mistake" with scenarios {
  start = "plot,date,event,years,paid\nA-1,1995-06-01,lease,30,yes\n"
  (input, message) = each(
    (
      start + "A-1,2025-05-20,renewal,10,120.00\n",
      `line 3: paid must be yes, no or blank, not "120.00"`,
    ),
    (
      start + "A-1,2025-05-20,renewal,,no\n",
      `line 3: years must be a whole number from 0 to 9999, not ""`,
    ),
    (
      "plot,date,event,years,paid,PAID\nA-1,1995-06-01,lease,30,yes,no\n",
      "line 1: two columns have the same name",
    ),
  )
  expect run("- --on 2027-01-06", input: input)
    == CommandResult { exit_code: 1, stderr: "tenure: {message}\n" }
}

test "the help explains the paid column" with scenarios {
  expect run("--help").stdout.contains("a paid column")
}

test "a statement lists an unpaid renewal, and counts plans and --until without it" with scenarios {
  file = """
    plot,date,event,years,paid
    A-1,1995-06-01,lease,30,yes
    A-1,2025-05-20,renewal,10,no

    """
  expected = """
    Plot A-1
    Date        Event    Years  From     Expires     Note
    1995-06-01  lease    30     line 2   2025-06-01  -
    2025-05-20  renewal  10     line 3   2025-06-01  unpaid
    2027-01-06  renewal  5      planned  2030-06-01  late
    Expires: 2030-06-01
    Set by: renewal on 2027-01-06 (planned)
    Rest ends: none
    Lapsed by 2027-01-06: no
    Years to renew to reach 2040-01-01: 10

    """
  options = "--plot A-1 --plan 2027-01-06,renewal,5 --until 2040-01-01"
  expect run("plots.csv --on 2027-01-06 {options}", file) == CommandResult { stdout: expected }
}

test "a statement shows what a burial adds to an unpaid lease" with scenarios {
  file = """
    plot,date,event,years,paid
    D-4,2010-03-01,lease,25,no
    D-4,2010-03-11,burial,20,yes
    D-4,2026-12-01,renewal,5,no

    """
  expected = """
    Plot D-4
    Date        Event    Years  From    Expires     Note
    2010-03-01  lease    25     line 2  2010-03-01  unpaid
    2010-03-11  burial   20     line 3  2030-03-11  adds 20y 10d
    2026-12-01  renewal  5      line 4  2030-03-11  unpaid
    Expires: 2030-03-11
    Set by: burial on 2010-03-11 (line 3)
    Rest ends: 2030-03-11
    Lapsed by 2027-01-06: no

    """
  expect run("plots.csv --on 2027-01-06 --plot D-4", file) == CommandResult { stdout: expected }
}

test "a statement marks an unpaid burial, and keeps its rest period" with scenarios {
  file = "plot,date,event,years,paid\nA-2,1990-03-15,lease,25,yes\nA-2,2010-11-20,burial,20,no\n"
  expected = """
    Plot A-2
    Date        Event   Years  From    Expires     Note
    1990-03-15  lease   25     line 2  2015-03-15  -
    2010-11-20  burial  20     line 3  2030-11-20  unpaid
    Expires: 2030-11-20
    Set by: burial on 2010-11-20 (line 3)
    Rest ends: 2030-11-20
    Lapsed by 2027-01-06: no
    Years to renew to reach 2040-01-01: 10

    """
  expect run("plots.csv --on 2027-01-06 --plot A-2 --until 2040-01-01", file)
    == CommandResult { stdout: expected }
}
