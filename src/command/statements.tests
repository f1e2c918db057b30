// What --plot prints.
import server/scenarios { CommandResult }
import ../main { run }

test "--plot prints one plot's statement in place of the report" with scenarios {
  expected = """
    Plot A-2
    Date        Event   Years  From    Expires     Note
    1990-03-15  lease   25     line 3  2015-03-15  -
    2010-11-20  burial  20     line 4  2030-11-20  adds 15y 250d
    Expires: 2030-11-20
    Set by: burial on 2010-11-20 (line 4)
    Rest ends: 2030-11-20
    Lapsed by 2027-01-06: no

    """
  name = each("A-2", "a-2", " a\u{2013}2\u{a0}", "\tA-2 ", "Ａ-２")
  expect run("plots.csv --on 2027-01-06 --plot '{name}'") == CommandResult { stdout: expected }
}

test "a statement lists events in the order that they take effect" with scenarios {
  file = """
    plot,date,event,years
    Row 4,2012-05-05,renewal,10
    A-1,1995-06-01,lease,30
    row 4,1988-09-12,lease,25
    ROW 4,1988-09-02,burial,20
    Row 4,2001-04-30,burial,15
    Row 4,2015-07-07,burial,5

    """
  expected = """
    Plot Row 4
    Date        Event    Years  From    Expires     Note
    1988-09-02  burial   20     line 5  2008-09-02  -
    1988-09-12  lease    25     line 4  2013-09-12  -
    2001-04-30  burial   15     line 6  2016-04-30  adds 2y 231d
    2012-05-05  renewal  10     line 2  2026-04-30  -
    2015-07-07  burial   5      line 7  2026-04-30  no change
    Expires: 2026-04-30
    Set by: renewal on 2012-05-05 (line 2)
    Rest ends: 2020-07-07
    Lapsed by 2027-01-06: yes
    Years to renew to reach 2026-04-30: 0

    """
  expect run("plots.csv --on 2027-01-06 --plot 'row  4' --until 2026-04-30", file)
    == CommandResult { stdout: expected }
}

test "a statement marks late renewals" with scenarios {
  file = """
    plot,date,event,years
    C-3,1950-01-01,lease,25
    C-3,1975-01-01,renewal,10
    C-3,1985-01-02,renewal,10
    C-3,2026-01-01,renewal,25

    """
  expected = """
    Plot C-3
    Date        Event    Years  From    Expires     Note
    1950-01-01  lease    25     line 2  1975-01-01  -
    1975-01-01  renewal  10     line 3  1985-01-01  -
    1985-01-02  renewal  10     line 4  1995-01-01  late
    2026-01-01  renewal  25     line 5  2020-01-01  late, still lapsed
    Expires: 2020-01-01
    Set by: renewal on 2026-01-01 (line 5)
    Rest ends: none
    Lapsed by 2027-01-06: yes
    Years to renew to reach 2027-01-06: 8

    """
  expect run("plots.csv --on 2027-01-06 --plot C-3 --until 2027-01-06", file)
    == CommandResult { stdout: expected }
}

test "a statement counts February 29 as a renewal does" with scenarios {
  file = """
    plot,date,event,years
    B-7,2000-02-29,lease,25

    """
  expected = """
    Plot B-7
    Date        Event   Years  From     Expires     Note
    2000-02-29  lease   25     line 2   2025-02-28  -
    2008-02-28  burial  20     planned  2028-02-28  adds 2y 365d
    Expires: 2028-02-28
    Set by: burial on 2008-02-28 (planned)
    Rest ends: 2028-02-28
    Lapsed by 2027-01-06: no
    Years to renew to reach 2032-02-29: 5

    """
  options = "--plot B-7 --plan 2008-02-28,burial,20 --until 2032-02-29"
  expect run("plots.csv --on 2027-01-06 {options}", file) == CommandResult { stdout: expected }
}
