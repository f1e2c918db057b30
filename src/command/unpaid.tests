// The paid column, in the report and then in statements.
import server/scenarios { CommandResult }
import ../main { run }

test "an unpaid renewal buys no time in the report" with scenarios {
  file = """
    plot,date,event,years,paid
    A-1,1995-06-01,lease,30,yes
    A-1,2025-05-20,renewal,10,no
    A-2,1995-06-01,lease,30,
    A-2,2025-05-20,renewal,10, YES\u{20}
    B-7,2000-02-29,lease,25,
    B-7,2025-01-10,renewal,1, No\u{20}
    B-7,2026-04-02,renewal,3,yes

    """
  expected = """
    Plot  Expires     Set by                          Lapsed by 2027-01-06
    A-1   2025-06-01  lease on 1995-06-01 (line 2)    yes
    A-2   2035-06-01  renewal on 2025-05-20 (line 5)  no
    B-7   2028-02-29  renewal on 2026-04-02 (line 8)  no

    """
  expect run("plots.csv --on 2027-01-06", file) == CommandResult { stdout: expected }
}

test "an unpaid renewal buys no time under a heading with something invisible" with scenarios {
  headings = each("ye\u{200b}ars,\u{feff}paid", "years,paid\u{200b}", "years,pa\u{ad}id")
  file = """
    plot,date,event,{headings}
    A-1,1995-06-01,lease,30,yes
    A-1,2025-05-20,renewal,10,no

    """
  expected = """
    Plot  Expires     Set by                        Lapsed by 2027-01-06
    A-1   2025-06-01  lease on 1995-06-01 (line 2)  yes

    """
  expect run("plots.csv --on 2027-01-06", file) == CommandResult { stdout: expected }
}

test "a plot whose lease is unpaid is listed, and expires as the lease starts" with scenarios {
  file = """
    Paid,plot,date,event,years
    no,C-1,2027-01-06,lease,25
    no,C-2,2027-01-05,lease,25
    no,C-3,2020-05-01,lease,25
    yes,C-3,2021-05-01,renewal,5

    """
  expected = """
    Plot  Expires     Set by                          Lapsed by 2027-01-06
    C-1   2027-01-06  lease on 2027-01-06 (line 2)    no
    C-2   2027-01-05  lease on 2027-01-05 (line 3)    yes
    C-3   2025-05-01  renewal on 2021-05-01 (line 5)  yes

    """
  expect run("plots.csv --on 2027-01-06", file) == CommandResult { stdout: expected }
}

test "a plot isn't lapsed while someone whose burial is unpaid is resting in it" with scenarios {
  file = "plot,date,event,years,paid\nA-2,1990-03-15,lease,25,yes\nA-2,2010-11-20,burial,20,no\n"
  expected = """
    Plot  Expires     Set by                         Lapsed by 2027-01-06
    A-2   2030-11-20  burial on 2010-11-20 (line 3)  no

    """
  expect run("plots.csv --on 2027-01-06", file) == CommandResult { stdout: expected }
}

test "a paid renewal adds to the end of an unpaid burial's rest period" with scenarios {
  file = """
    plot,date,event,years,paid
    U-1,2000-06-01,lease,25,yes
    U-1,2010-03-04,burial,20,no
    U-2,2000-06-01,lease,25,yes
    U-2,2010-03-04,burial,20,no
    U-2,2020-01-01,renewal,10,yes

    """
  expected = """
    Plot  Expires     Set by                          Lapsed by 2027-01-06
    U-1   2030-03-04  burial on 2010-03-04 (line 3)   no
    U-2   2040-03-04  renewal on 2020-01-01 (line 6)  no

    """
  expect run("plots.csv --on 2027-01-06", file) == CommandResult { stdout: expected }
}

test "a wrong paid cell, a wrong unpaid row or a second paid column is a mistake" with scenarios {
  start = "plot,date,event,years,paid\nA-1,1995-06-01,lease,30,yes\n"
  (input, message) = each(
    (
      start + "A-1,2025-05-20,renewal,10,120.00\n",
      `line 3: paid must be yes, no or blank, not "120.00"`,
    ),
    (
      start + "A-1,2025-05-20,renewal,,no\n",
      `line 3: years must be a whole number from 0 to 9999, not ""`,
    ),
    (
      "plot,date,event,years,paid,PAID\nA-1,1995-06-01,lease,30,yes,no\n",
      "line 1: two columns have the same name",
    ),
  )
  expect run("- --on 2027-01-06", input: input)
    == CommandResult { exit_code: 1, stderr: "tenure: {message}\n" }
}

test "a statement lists an unpaid renewal, and counts plans and --until without it" with scenarios {
  file = """
    plot,date,event,years,paid
    A-1,1995-06-01,lease,30,yes
    A-1,2025-05-20,renewal,10,no

    """
  expected = """
    Plot A-1
    Date        Event    Years  From     Expires     Note
    1995-06-01  lease    30     line 2   2025-06-01  -
    2025-05-20  renewal  10     line 3   2025-06-01  unpaid
    2027-01-06  renewal  5      planned  2030-06-01  late
    Expires: 2030-06-01
    Set by: renewal on 2027-01-06 (planned)
    Rest ends: none
    Lapsed by 2027-01-06: no
    Years to renew to reach 2040-01-01: 10

    """
  options = "--plot A-1 --plan 2027-01-06,renewal,5 --until 2040-01-01"
  expect run("plots.csv --on 2027-01-06 {options}", file) == CommandResult { stdout: expected }
}

test "a statement shows what a burial adds to an unpaid lease" with scenarios {
  file = """
    plot,date,event,years,paid
    D-4,2010-03-01,lease,25,no
    D-4,2010-03-11,burial,20,yes
    D-4,2026-12-01,renewal,5,no

    """
  expected = """
    Plot D-4
    Date        Event    Years  From    Expires     Note
    2010-03-01  lease    25     line 2  2010-03-01  unpaid
    2010-03-11  burial   20     line 3  2030-03-11  adds 20y 10d
    2026-12-01  renewal  5      line 4  2030-03-11  unpaid
    Expires: 2030-03-11
    Set by: burial on 2010-03-11 (line 3)
    Rest ends: 2030-03-11
    Lapsed by 2027-01-06: no

    """
  expect run("plots.csv --on 2027-01-06 --plot D-4", file) == CommandResult { stdout: expected }
}

test "a statement marks an unpaid burial, and keeps its rest period" with scenarios {
  file = "plot,date,event,years,paid\nA-2,1990-03-15,lease,25,yes\nA-2,2010-11-20,burial,20,no\n"
  expected = """
    Plot A-2
    Date        Event   Years  From    Expires     Note
    1990-03-15  lease   25     line 2  2015-03-15  -
    2010-11-20  burial  20     line 3  2030-11-20  unpaid
    Expires: 2030-11-20
    Set by: burial on 2010-11-20 (line 3)
    Rest ends: 2030-11-20
    Lapsed by 2027-01-06: no
    Years to renew to reach 2040-01-01: 10

    """
  expect run("plots.csv --on 2027-01-06 --plot A-2 --until 2040-01-01", file)
    == CommandResult { stdout: expected }
}
