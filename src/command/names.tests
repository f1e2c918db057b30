// Which names the command takes for one plot, which it refuses, and which it lists apart.
import server/scenarios { CommandResult }
import ../main { header, run }

test "a burial counts under another spelling, and before it takes place" with scenarios {
  input = header + "É1,1990-01-01,lease,5\nB,1990-01-01,lease,5\ne\u{301}1 ,2030-01-01,burial,20"
  expected = """
    Plot  Expires     Set by                         Lapsed by 2027-01-06
    É1    2050-01-01  burial on 2030-01-01 (line 4)  no
    B     1995-01-01  lease on 1990-01-01 (line 3)   yes

    """
  expect run("- --on 2027-01-06", input: input) == CommandResult { stdout: expected }
}

test "a burial holds a plot whose names only print alike" with scenarios {
  alike = each("Row\u{a0}1", "Row 1\u{200b}")
  input =
    header + "Row 1,1990-01-01,lease,5\n{alike},1990-01-01,lease,5\n{alike},2020-01-01,burial,20"
  expected = """
    Plot   Expires     Set by                         Lapsed by 2027-01-06
    Row 1  2040-01-01  burial on 2020-01-01 (line 4)  no

    """
  expect run("- --on 2027-01-06", input: input) == CommandResult { stdout: expected }
}

test "a burial holds a plot that was typed with another dash, or at full width" with scenarios {
  alike = each("A\u{fe63}1", "A\u{5be}1", "A\u{ff0d}1", "Ａ-１")
  input =
    header + "A-1,1990-01-01,lease,5\n{alike},2020-01-01,lease,5\n{alike},2020-01-01,burial,20"
  expected = """
    Plot  Expires     Set by                         Lapsed by 2027-01-06
    A-1   2040-01-01  burial on 2020-01-01 (line 4)  no

    """
  expect run("- --on 2027-01-06", input: input) == CommandResult { stdout: expected }
}

// The grave has a lease under each name, and a burial under the second.
fn expect_refused_as_alike(name: Str, alike: Str) {
  file = header
    + "{name},1990-01-01,lease,20\n{alike},2020-01-01,lease,20\n{alike},2020-01-01,burial,20\n"
  stderr = "tenure: line 3: plot {alike}: it could be {name} on line 2, typed with other letters: "
    + "copy one name over the other, or make them plainly different\n"
  expect run("- --on 2027-01-06", input: file) == CommandResult { exit_code: 1, stderr }
}

test "plots that differ only in look-alike letters are refused" with scenarios {
  alike = each("\u{410}-1", "\u{391}-1")  // A Cyrillic A, and a Greek one.
  expect_refused_as_alike("A-1", alike)
}

test "plots that differ only in Turkish or Greek capitals are refused" with scenarios {
  (name, capitals) =
    each(("Işık 1", "IŞIK 1"), ("Şehitlik 1", "ŞEHİTLİK 1"), ("Τομέας 1", "ΤΟΜΕΑΣ 1"))
  expect_refused_as_alike(name, capitals)
}

test "plots that differ only in a Vietnamese, Turkic or Kurdish twin are refused" with scenarios {
  (name, alike) = each(
    ("\u{110}ông 1", "\u{d0}ông 1"),
    ("Y1", "\u{4ae}1"),
    ("\u{18f}1", "\u{4d8}1"),
    ("Q1", "\u{51a}1"),
    ("I-1", "ı-1"),
  )
  expect_refused_as_alike(name, alike)
}

test "plots that differ only in an accented look-alike inside a word are refused" with scenarios {
  (name, alike) = each(("ΜΑ\u{3aa}ΟΥ 1", "ΜΑ\u{cf}ΟΥ 1"), ("Ν\u{3cc}τος 1", "Ν\u{f3}τος 1"))
  expect_refused_as_alike(name, alike)
}

test "plots that differ visibly in an accent, a dot or a stroke are listed apart" with scenarios {
  file = """
    plot,date,event,years
    Allée 1,1990-01-01,lease,20
    ALLEE 1,2020-01-01,lease,20
    I-1,1991-01-01,lease,20
    İ-1,2021-01-01,lease,20
    D1,1992-01-01,lease,20
    Đ1,2022-01-01,lease,20

    """
  expected = """
    Plot     Expires     Set by                        Lapsed by 2027-01-06
    Allée 1  2010-01-01  lease on 1990-01-01 (line 2)  yes
    ALLEE 1  2040-01-01  lease on 2020-01-01 (line 3)  no
    I-1      2011-01-01  lease on 1991-01-01 (line 4)  yes
    İ-1      2041-01-01  lease on 2021-01-01 (line 5)  no
    D1       2012-01-01  lease on 1992-01-01 (line 6)  yes
    Đ1       2042-01-01  lease on 2022-01-01 (line 7)  no

    """
  expect run("plots.csv --on 2027-01-06", file) == CommandResult { stdout: expected }
}

test "one plot's spellings are joined, while the two Cyrillic Ys are listed apart" with scenarios {
  file = """
    plot,date,event,years
    Row A-1,1990-01-01,lease,5
    \u{423}1,1991-01-01,lease,5
    \u{4ae}1,2021-01-01,lease,25
    row\u{a0}Ａ\u{2013}１\u{200b},2020-01-01,burial,20

    """
  expected = """
    Plot     Expires     Set by                         Lapsed by 2027-01-06
    Row A-1  2040-01-01  burial on 2020-01-01 (line 5)  no
    У1       1996-01-01  lease on 1991-01-01 (line 3)   yes
    Ү1       2046-01-01  lease on 2021-01-01 (line 4)   no

    """
  expect run("plots.csv --on 2027-01-06", file) == CommandResult { stdout: expected }
}

test "a statement spells the plot as the report does" with scenarios {
  (name, spelled) = each(("-north", "-north"), ("A\u{1b}1", "A\u{fffd}1"), ("A\u{200f}1", "A1"))
  input = header + "{name},1990-01-01,lease,5"
  expect run("-", input: input).stdout.contains("\n{spelled}  ")
  expect run("- --plot '{name}'", input: input).stdout.starts_with("Plot {spelled}\n")
}

test "a name that matches no plot is quoted" with scenarios {
  name = each("A2", "", "\u{410}-2")  // The last has a Cyrillic A.
  expect run("plots.csv --on 2027-01-06 --plot '{name}'")
    == CommandResult { exit_code: 2, stderr: "tenure: no plot is named \"{name}\"\n" }
}
