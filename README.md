# Grave tenure expiry calculator

This command helps a cemetery clerk tell families when their right to a grave runs out. It reads a file of leases, renewals and burials, and lists when each plot expires, which event set that date, and whether the plot has lapsed. It can also print a statement that explains one plot's date.

## Running it
Build it with `stet release -o out/tenure`. Save this as plots.csv, by hand or from a spreadsheet:

    plot,date,event,years,note
    A-1,1995-06-01,lease,30,Okafor family
    A-2,1990-03-15,lease,25,
    A-2,2010-11-20,burial,20,Maria Rossi
    B-7,2000-02-29,lease,25,
    B-7,2025-01-10,renewal,1,
    B-7,2026-04-02,renewal,2,paid late

Then `out/tenure plots.csv --on 2027-01-06` prints this report:

    Plot  Expires     Set by                          Lapsed by 2027-01-06
    A-1   2025-06-01  lease on 1995-06-01 (line 2)    yes
    A-2   2030-11-20  burial on 2010-11-20 (line 4)   no
    B-7   2028-02-29  renewal on 2026-04-02 (line 7)  no

Without `--on`, the day is today. A file named `-` is standard input. If the file has mistakes, they're listed by line, and no plot is reported. The exit code is 0 for a report or a statement, 1 for mistakes in the file, 2 for a wrong option or a file that can't be read, and 3 if the output couldn't be written.

## The file
The file is UTF-8 text with commas between the cells, and has one line for each event. Its rows and columns may be in any order.

| Column | What it holds |
|-|-|
| `plot` | The plot's name. Capitals and the spaces around it don't matter. |
| `date` | The day of the event, as YYYY-MM-DD. |
| `event` | `lease`, `renewal` or `burial`. Every plot needs a lease. |
| `years` | A whole number. |
| `paid` | `yes`, `no` or a blank, which means `yes`. This column may be left out. |

Any other column is ignored.

| Event | What its years do | If it's unpaid |
|-|-|-|
| `lease` | They grant the plot from the event's date. | They count as 0, so it runs out on the day that it starts. It's still the plot's lease. |
| `renewal` | They're added to the expiry date, **even if the renewal is late,** so a very late one can leave the plot lapsed. To start afresh, enter a new lease. | They count as 0. |
| `burial` | They're the rest period, when the grave can't be disturbed. If it outlasts the lease, the lease runs to its end, and later renewals add to that. | **They still count in full.** |

A lease or a rest period includes its last anniversary, so a plot lapses on the day after its expiry date. February 28 stands in for February 29 outside leap years. Every event counts, even one that's dated after `--on`. NOTES.md has the finer rules.

## Slips that the program can't catch
Check the records before a grave is disturbed, because none of these gets a warning.

- **A mistyped year, or a file that's cut short, is accepted.** A burial that's dated `1020` for `2020`, a last `20` that's cut to `2`, or a lost row can show a plot as lapsed while someone in it is still within a rest period.
- **A renewal that's entered twice counts twice,** and so holds the plot for years that nobody bought.
- **Under a heading such as `Paid?` or `Fee paid`, every row counts as paid,** since that isn't the `paid` column.
- **A ditto mark is read as a name,** and not as the plot above. A burial under `〃` or `"` is refused for having no lease, but if a lease has the same mark, they're listed as one more plot, and the burial doesn't hold the real one. Write the name out in every row.
- **Look-alikes outside the list below are separate plots,** such as `Ş1` and `Ș1`, or `O1` and `01`. If each spelling has a lease, a burial under one doesn't hold the other.

## Names that look alike
A file is refused if two plots have names that look alike, such as a Latin and a Cyrillic `A-1`. Copy one name over the other, or make them plainly different. The program knows just these look-alikes, as capitals or small letters, with or without accents, and alone or inside a word:

| Between | Letters |
|-|-|
| Latin, Greek and Cyrillic | `A B E H I K M O P T X Y` |
| Latin and Greek | `N Z` |
| Latin and Cyrillic | `C J Q S Ə` |
| Greek and Cyrillic | `Γ Π Φ` |
| Latin and Latin | `Đ` (U+0110) and `Ð` (U+00D0), and `I` and the dotless `ı` |

The Cyrillic `У` and `Ү` are each like `Y`, but not like each other. The Japanese `ー` is like a hyphen. Inside a word, the dot of a Turkish `İ` and the accents of a Greek letter don't tell names apart either.

## A statement for one plot
`--plot NAME` prints one plot's statement in place of the report. With the same file, `out/tenure plots.csv --on 2027-01-06 --plot a-2 --plan 2027-01-12,burial,20 --until 2050-01-01` prints:

    Plot A-2
    Date        Event   Years  From     Expires     Note
    1990-03-15  lease   25     line 3   2015-03-15  -
    2010-11-20  burial  20     line 4   2030-11-20  adds 15y 250d
    2027-01-12  burial  20     planned  2047-01-12  adds 16y 53d
    Expires: 2047-01-12
    Set by: burial on 2027-01-12 (planned)
    Rest ends: 2047-01-12
    Lapsed by 2027-01-06: no
    Years to renew to reach 2050-01-01: 3
    Renew on or after: 2027-01-12

The events are listed in the order that they take effect, each with the expiry date so far. A note says how many years and days a burial adds, or that an event is unpaid, is late or changes nothing. "Rest ends" is the last day of the rest period that ends latest, or `none` with no burials.

- `--plan DATE,EVENT,YEARS` tries out an event without changing the file, and may be repeated. Plans count like paid rows at the end of the file, in the order given.
- `--until DATE` adds the fewest years that one more paid renewal needs for the plot to be held on that date. **Years that are bought before a lease or a burial may add nothing,** since it can cover them anyway. So if years are needed and one of those is still to come, "Renew on or after" gives the date of the latest.

## What's proved
These hold for every input, and none depends on a check of the answer at run time.

**Reading.** If a file is accepted, each row below the headings that isn't blank has become exactly one event, with the plot, date, kind, years and payment that its cells give. No line is hidden inside another row's quotes.

**The report.** For the events that were read:
- Every plot is listed exactly once, spelled as in its first row. It's marked as lapsed on just the days after its expiry date, and never while anyone who's buried under its name is within a rest period, paid or not.
- Each expiry date is exact. A lease or a burial holds its plot for its own years, plus those of every renewal from its day on, and the latest of those ends is the date. An unpaid lease or renewal counts as 0 years. "Set by" is the last event that moved the date.
- Adding a burial never makes the date earlier, marking an event as unpaid never makes it later or gets the plot refused, and the order of the rows doesn't change it.
- A term that began on February 29 ends on that day in leap years, and on February 28 in others.
- Several short paid renewals end on the same date as one long one, if no lease or burial comes between the days on which any of them is bought. If one does, they end no earlier than a long one bought on the first of their days, and no later than one bought on the last.
- The report is refused if, and only if, two plots have names that the program knows to look alike, or a plot has no lease, has a renewal before its first lease, or runs past the year 9999.

**A statement.** For the events and plans that were read:
- Its spelling of the plot, expiry date, "Set by" and lapse are those that the report would give if the plans were rows at the end of the file.
- It lists each event and plan once, in order, with the exact expiry date so far. That date never goes back, and ends as the plot's expiry date. "Rest ends" is exact, and is no later.
- The quoted years are the fewest that hold the plot on the `--until` date, for a renewal dated on or after every lease and burial. "Renew on or after" is given just when it's described above. Years above 0 hold the plot if they're bought on that date, or on the given day if there's none.
- It's refused if, and only if, no plot has the name, the plot would be refused with its plans, or no renewal could reach `--until`.

**The command.** If it exits with 0, other than for `--help`, it has printed that report or statement for the day that was asked for, and nothing else. It prints neither, and exits with 1, if a row or a plot is refused, or with 2 if a plan or a statement is.

The proofs rely on Stet's libraries for CSV, dates and Unicode.

## What's only tested
- Which names are the same plot, and which look alike, is only tested. Headings are proved to match as names do, so it's also only tested that an invisible character can't hide one.
- It's only tested that a well-formed file is accepted, and that line numbers are right, including that of an open quote.
- Writing the answers out is only tested, including the order of the plots, which rows say `planned`, and the wording of mistakes.
- Which note a row gets, and from which dates, is only tested. The arithmetic of a burial's years and days is proved.
- Reading the options, the plans, the file's bytes and today's date is only tested, and so are exit code 3 and the other causes of exit code 2.

The tests compare whole reports and statements with separate slow models, on generated files, and run the built program on 200,000 plots. To check it all, run `stet prove --thorough` and then `stet test --thorough --scripts`.
