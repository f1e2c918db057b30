// These tests run the real main on a simulated machine. Here are the report, the options and the
// help. Each other subject has a file in command/.
import server/scenarios { CommandResult, run_command }

pub const header = "plot,date,event,years\n"

pub const example = """
  plot,date,event,years,note
  A-1,1995-06-01,lease,30,Okafor family
  A-2,1990-03-15,lease,25,
  A-2,2010-11-20,burial,20,Maria Rossi
  B-7,2000-02-29,lease,25,
  B-7,2025-01-10,renewal,1,
  B-7,2026-04-02,renewal,2,paid late
  """

pub const two_plots = """
  plot,date,event,years
  A-1,1995-06-01,lease,30
  A-2,1990-03-15,lease,25
  A-2,2010-11-20,burial,20

  """

// Runs the command on a new machine, whose plots.csv holds `file`. No run may change that file.
pub fn run(arguments: Str, file: Str = example, input: [u8] = []) -> CommandResult {
  var ended = CommandResult {}
  scenarios.run(main, autostart: false, files: [("plots.csv", file)], () => {
    ended = run_command(arguments, input: input)
    expect scenarios.read_file("plots.csv") == file
  })

  ended
}

test "the README's example" with scenarios {
  expected = """
    Plot  Expires     Set by                          Lapsed by 2027-01-06
    A-1   2025-06-01  lease on 1995-06-01 (line 2)    yes
    A-2   2030-11-20  burial on 2010-11-20 (line 4)   no
    B-7   2028-02-29  renewal on 2026-04-02 (line 7)  no

    """
  expect run("plots.csv --on 2027-01-06") == CommandResult { stdout: expected }
  expect run("- --on 2027-01-06", input: example) == CommandResult { stdout: expected }
}

test "a spreadsheet's export is reported on, and a plot is held on its last day" with scenarios {
  input = "\u{feff}Years,Name, Plot ,EVENT,Date\r\n\r\n"
    + " 20 ,\"Ng, Ann\",\"Row 3, no. 4\",Burial,2010-03-04\r\n,,,,\r\n"
    + "25,,B-2,lease,2002-01-06\r\n"
    + "25,,\"Row 3, no. 4\",LEASE,1999-08-01\r\n"
    + "25,,B-3,lease,2002-01-05"
  expected = """
    Plot          Expires     Set by                         Lapsed by 2027-01-06
    Row 3, no. 4  2030-03-04  burial on 2010-03-04 (line 3)  no
    B-2           2027-01-06  lease on 2002-01-06 (line 5)   no
    B-3           2027-01-05  lease on 2002-01-05 (line 7)   yes

    """
  expect run("- --on 2027-01-06", input: input) == CommandResult { stdout: expected }
}

test "a term from February 29 returns to that day in leap years" with scenarios {
  file = """
    plot,date,event,years
    L-1,2000-02-29,lease,25
    L-1,2024-05-01,renewal,1
    L-1,2025-05-01,renewal,2
    L-1,2026-05-01,renewal,4
    L-2,2000-02-29,lease,25
    L-2,2024-05-01,renewal,7
    L-3,2000-02-29,lease,100
    L-4,2000-02-28,lease,25
    L-4,2004-02-29,burial,21
    L-4,2020-01-01,renewal,3

    """
  expected = """
    Plot  Expires     Set by                           Lapsed by 2027-01-06
    L-1   2032-02-29  renewal on 2026-05-01 (line 5)   no
    L-2   2032-02-29  renewal on 2024-05-01 (line 7)   no
    L-3   2100-02-28  lease on 2000-02-29 (line 8)     no
    L-4   2028-02-29  renewal on 2020-01-01 (line 11)  no

    """
  expect run("plots.csv --on 2027-01-06", file) == CommandResult { stdout: expected }
}

test "the day defaults to today, in the clerk's time zone" with scenarios {
  (zone_rule, offset) = each(("EAST-14", 14h), ("WEST12", -12h))
  result = run("TZ={zone_rule} -", input: header)
  expect result.stdout == "Plot  Expires  Set by  Lapsed by {time.date(Clock.now() + offset)}\n"
}

test "a file that can't be read, or a wrong option, is explained" with scenarios {
  expect run("x")
    == CommandResult { exit_code: 2, stderr: "tenure: \"x\": no such file or folder\n" }
  expect run("-", input: [0xff]) == CommandResult {
    exit_code: 1,
    stderr: "tenure: the file isn't UTF-8 text: save it as CSV UTF-8\n",
  }

  expect run("plots.csv --on 2027-02-29").exit_code == 2
  expect run("TZ=Nowhere/Land plots.csv").exit_code == 2
  expect run("TZ=Nowhere/Land plots.csv --on 2027-01-06").exit_code == 0
}

test "an option is refused without --plot, or if it's repeated" with scenarios {
  (options, message) = each(
    ("--plan 2027-01-12,burial,20", "--plan needs --plot"),
    ("--until 2050-01-01", "--until needs --plot"),
    ("--plot A-1 --until 2050-01-01 --until 2050-01-01", "--until was given twice"),
    ("--plot A-1 --plot A-1", "--plot was given twice"),
    ("--plot A-1 --on 2027-01-06 --on 2027-01-06", "--on was given twice"),
  )
  result = run("plots.csv {options}")
  expect result.exit_code == 2 and result.stdout == "" and result.stderr.contains(message)
}

test "the help explains a statement's options" with scenarios {
  option = each("--plot NAME", "--plan DATE,EVENT,YEARS", "--until DATE")
  expect run("--help").stdout.contains(option)
}

test "the help explains the paid column" with scenarios {
  expect run("--help").stdout.contains("a paid column")
}
