// The years that --until quotes, and the day on which to buy them.
import server/scenarios { CommandResult }
import ../main { example, header, run }

test "a renewal waits for the latest burial, even an unpaid one that adds nothing" with scenarios {
  file = """
    plot,date,event,years,paid
    C-5,2005-09-01,lease,25,
    C-5,2027-01-09,burial,25,yes
    C-5,2027-02-01,burial,10,no

    """
  expected = """
    Plot C-5
    Date        Event    Years  From     Expires     Note
    2005-09-01  lease    25     line 2   2030-09-01  -
    2027-01-09  burial   25     line 3   2052-01-09  adds 21y 130d
    2027-02-01  burial   10     line 4   2052-01-09  unpaid
    2027-03-01  renewal  2      planned  2054-01-09  -
    Expires: 2054-01-09
    Set by: renewal on 2027-03-01 (planned)
    Rest ends: 2052-01-09
    Lapsed by 2027-01-06: no
    Years to renew to reach 2060-01-01: 6
    Renew on or after: 2027-02-01

    """
  options = "--plot C-5 --plan 2027-03-01,renewal,2 --until 2060-01-01"
  expect run("plots.csv --on 2027-01-06 {options}", file) == CommandResult { stdout: expected }
}

test "a renewal waits for a planned lease" with scenarios {
  file = header + "E-1,1950-01-01,lease,25\n"
  expected = """
    Plot E-1
    Date        Event  Years  From     Expires     Note
    1950-01-01  lease  25     line 2   1975-01-01  -
    2027-03-01  lease  10     planned  2037-03-01  -
    Expires: 2037-03-01
    Set by: lease on 2027-03-01 (planned)
    Rest ends: none
    Lapsed by 2027-01-06: no
    Years to renew to reach 2040-01-01: 3
    Renew on or after: 2027-03-01

    """
  options = "--plot E-1 --plan 2027-03-01,lease,10 --until 2040-01-01"
  expect run("plots.csv --on 2027-01-06 {options}", file) == CommandResult { stdout: expected }
}

test "a renewal needn't wait for a burial on the given day, or a later renewal" with scenarios {
  file = """
    plot,date,event,years
    C-6,2005-09-01,lease,25
    C-6,2027-01-06,burial,20
    C-6,2027-03-01,renewal,1

    """
  expected = """
    Plot C-6
    Date        Event    Years  From    Expires     Note
    2005-09-01  lease    25     line 2  2030-09-01  -
    2027-01-06  burial   20     line 3  2047-01-06  adds 16y 127d
    2027-03-01  renewal  1      line 4  2048-01-06  -
    Expires: 2048-01-06
    Set by: renewal on 2027-03-01 (line 4)
    Rest ends: 2047-01-06
    Lapsed by 2027-01-06: no
    Years to renew to reach 2050-01-01: 2

    """
  expect run("plots.csv --on 2027-01-06 --plot C-6 --until 2050-01-01", file)
    == CommandResult { stdout: expected }
}

test "there's no day to wait for when no years are needed" with scenarios {
  file = """
    plot,date,event,years
    A-2,1990-03-15,lease,25
    A-2,2010-11-20,burial,20

    """
  expected = """
    Plot A-2
    Date        Event    Years  From     Expires     Note
    1990-03-15  lease    25     line 2   2015-03-15  -
    2010-11-20  burial   20     line 3   2030-11-20  adds 15y 250d
    2027-01-12  burial   20     planned  2047-01-12  adds 16y 53d
    2027-01-12  renewal  3      planned  2050-01-12  -
    Expires: 2050-01-12
    Set by: renewal on 2027-01-12 (planned)
    Rest ends: 2047-01-12
    Lapsed by 2027-01-06: no
    Years to renew to reach 2050-01-01: 0

    """
  plans = "--plan 2027-01-12,burial,20 --plan 2027-01-12,renewal,3"
  expect run("plots.csv --on 2027-01-06 --plot A-2 {plans} --until 2050-01-01", file)
    == CommandResult { stdout: expected }
}

test "an --until that's malformed, or out of reach, is explained" with scenarios {
  file = each(example, header + "A-1,1995-06-01,lease,30\n")
  until = "plots.csv {each("", "--on 2027-01-06")} --plot A-1 --until"
  reached = run("{until} 9999-06-01", file)
  expect reached.stdout.ends_with("\nYears to renew to reach 9999-06-01: 7974\n")
  expect run("{until} 9999-06-02", file) == CommandResult {
    exit_code: 2,
    stderr: "tenure: --until 9999-06-02: a renewal would have to run past the year 9999\n",
  }

  result = run("{until} {each("2050", "2050-02-29", "10000-01-01")}", file)
  expect result.exit_code == 2 and result.stdout == "" and result.stderr.contains("--until")
}
