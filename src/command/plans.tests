// Trying out events with --plan.
import server/scenarios { CommandResult }
import ../main { example, header, run, two_plots }

test "a plan is counted and marked, and --until adds the years to renew" with scenarios {
  statement = """
    Plot A-2
    Date        Event   Years  From     Expires     Note
    1990-03-15  lease   25     line 3   2015-03-15  -
    2010-11-20  burial  20     line 4   2030-11-20  adds 15y 250d
    2027-01-12  burial  20     planned  2047-01-12  adds 16y 53d
    Expires: 2047-01-12
    Set by: burial on 2027-01-12 (planned)
    Rest ends: 2047-01-12
    Lapsed by 2027-01-06: no

    """
  quote = "Years to renew to reach 2050-01-01: 3\nRenew on or after: 2027-01-12\n"
  file = each(example, two_plots)
  arguments = "plots.csv --on 2027-01-06 --plot a-2 --plan 2027-01-12,burial,20"
  expect run(arguments, file) == CommandResult { stdout: statement }
  expect run("{arguments} --until 2050-01-01", file) == CommandResult { stdout: statement + quote }
}

test "plans follow the file's rows on the same day, and are judged together" with scenarios {
  input = header + "\n\nA,2000-01-01,lease,5\n\nA,2004-01-01,renewal,3\n\n"
  plans = [
    "2004-01-01,renewal,2", "2004-01-01,renewal,1", "1995-01-01,renewal,4", "1990-01-01,lease,7",
  ]
  expected = """
    Plot A
    Date        Event    Years  From     Expires     Note
    1990-01-01  lease    7      planned  1997-01-01  -
    1995-01-01  renewal  4      planned  2001-01-01  -
    2000-01-01  lease    5      line 4   2005-01-01  -
    2004-01-01  renewal  3      line 6   2008-01-01  -
    2004-01-01  renewal  2      planned  2010-01-01  -
    2004-01-01  renewal  1      planned  2011-01-01  -
    Expires: 2011-01-01
    Set by: renewal on 2004-01-01 (planned)
    Rest ends: none
    Lapsed by 2027-01-06: yes

    """
  expect run("- --on 2027-01-06 --plot A --plan {plans.join(" --plan ")}", input: input)
    == CommandResult { stdout: expected }
}

test "a planned burial comes before a planned renewal on its day" with scenarios {
  file = """
    plot,date,event,years
    B-7,2000-02-29,lease,25
    B-7,2025-01-10,renewal,1
    A-1,1995-06-01,lease,30

    """
  expected = """
    Plot B-7
    Date        Event    Years  From     Expires     Note
    2000-02-29  lease    25     line 2   2025-02-28  -
    2025-01-10  renewal  1      line 3   2026-02-28  -
    2026-02-28  burial   0      planned  2026-02-28  no change
    2026-02-28  renewal  1      planned  2027-02-28  -
    Expires: 2027-02-28
    Set by: renewal on 2026-02-28 (planned)
    Rest ends: 2026-02-28
    Lapsed by 2027-01-06: no
    Years to renew to reach 2028-02-29: 1

    """
  plans = "--plan 2026-02-28,renewal,1 --plan 2026-02-28,burial,0"
  expect run("plots.csv --on 2027-01-06 --plot B-7 {plans} --until 2028-02-29", file)
    == CommandResult { stdout: expected }
}

test "a plan that's malformed, or would get the file refused, is explained" with scenarios {
  refused = "--plan would get the file refused"
  (plan, message) = each(
    (
      "2027-01-12,funeral,20",
      `--plan "2027-01-12,funeral,20": event must be lease, renewal or burial, not "funeral"`,
    ),
    (
      "2000-02-28,renewal,5",
      "{refused}: renewal on 2000-02-28 (planned): this renewal is dated before its first lease",
    ),
    (
      "2027-01-12,burial,9999",
      "{refused}: burial on 2027-01-12 (planned): this event would run past the year 9999",
    ),
    (
      "2001-01-01,burial,7998",
      "{refused}: renewal on 2025-01-10 (line 6): this event would run past the year 9999",
    ),
  )
  expect run("plots.csv --on 2027-01-06 --plot B-7 --plan {plan}")
    == CommandResult { exit_code: 2, stderr: "tenure: {message}\n" }
}

test "a malformed plan is reported before a mistake in the file" with scenarios {
  file = header + "A-1,1995-06-01,lease,30\nA-1,2020-02-30,burial,20\n"
  result = run("plots.csv --on 2027-01-06 --plot A-1 --plan 2027-01-12,funeral,20", file)
  expect result.exit_code == 2 and result.stdout == "" and result.stderr.contains("funeral")
}

test "a plan can't mend the file, or create a plot" with scenarios {
  plan = "--plot A-9 --plan 2000-01-01,lease,5"
  expect run("- {plan}", input: header + "A-9,2020-04-04,burial,20") == CommandResult {
    exit_code: 1,
    stderr: "tenure: line 2: plot A-9: it has no lease, so check how its name is spelled\n",
  }

  expect run("plots.csv {plan}")
    == CommandResult { exit_code: 2, stderr: "tenure: no plot is named \"A-9\"\n" }
}
