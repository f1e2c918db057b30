// A file that has a mistake gets no report and no statement.
import server/scenarios { CommandResult }
import ../main { header, run, two_plots }

test "a mistake in the file stops the whole report" with scenarios {
  lease = header + "A-1,1990-01-01,lease,5\n"
  (rows, stderr) = each(
    (
      "A-1,2020-01-01,burial,",
      "tenure: line 3: years must be a whole number from 0 to 9999, not \"\"\n",
    ),
    (
      "A1,2020-01-01,burial,20\nA-1,1989-01-01,renewal,5",
      "tenure: line 4: plot A-1: this renewal is dated before its first lease\n"
        + "tenure: line 3: plot A1: it has no lease, so check how its name is spelled\n",
    ),
    (
      "A-1,2020-01-01,burial,9999",
      "tenure: line 3: plot A-1: this event would run past the year 9999\n",
    ),
  )
  expect run("-", input: lease + rows) == CommandResult { exit_code: 1, stderr }
}

test "an open quote is blamed on its own line, and not on a good row below" with scenarios {
  file = """
    plot,date,event,years,note
    A-1,1990-01-01,lease,20,"Rossi, Maria
    A-2,1990-01-01,lease,20,
    A-3,1990-01-01,lease,20,"Okafor, Ada"
    A-4,1990-01-01,lease,20,"Li, Wei"

    """
  expect run("plots.csv --on 2027-01-06", file)
    == CommandResult { exit_code: 1, stderr: "tenure: line 2: a quote isn't closed on this line\n" }
}

test "two stray quotes don't pass for a blank row" with scenarios {
  file = header + "A-1,1995-06-01,lease,30\n\"\n\"\nA-2,1995-06-01,lease,30\n"
  expect run("plots.csv --on 2027-01-06", file)
    == CommandResult { exit_code: 1, stderr: "tenure: line 3: a quote isn't closed on this line\n" }
}

test "a mistake in any plot stops a statement, just as it does the report" with scenarios {
  row = each("A-9,2020-04-04,burial,20", "A-9,2020-04-04,lease,", "\u{410}-1,2020-04-04,lease,5")
  input = header + "A-1,1995-06-01,lease,30\n{row}"
  stderr = run("-", input: input).stderr
  expect run("- --plot {each("A-1", "A-9", "Z")}", input: input)
    == CommandResult { exit_code: 1, stderr }
}

test "no statement follows another plot's mistake, a wrong name or a refused plan" with scenarios {
  (more, options, exit_code, named) = each(
    ("A-9,2020-04-04,burial,20\n", "--plot A-1 --plan 2027-01-12,renewal,5", 1, "line 5"),
    ("", "--plot A2", 2, "A2"),
    ("", "--plot A-1 --plan 1995-05-31,renewal,5", 2, "--plan"),
  )
  result = run("- --on 2027-01-06 {options}", input: two_plots + more)
  expect result.exit_code == exit_code and result.stdout == "" and result.stderr.contains(named)
}
