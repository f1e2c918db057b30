# Grave tenure expiry calculator

Reads a file of plot histories, and lists when each plot's lease expires, the event that set that date, and whether it has lapsed by a given day. For one plot, it can also print a statement that explains its date.

## Running it
Build it with `stet release -o out/tenure`. Save this as plots.csv, by hand or from a spreadsheet:

    plot,date,event,years,note
    A-1,1995-06-01,lease,30,Okafor family
    A-2,1990-03-15,lease,25,
    A-2,2010-11-20,burial,20,Maria Rossi
    B-7,2000-02-29,lease,25,
    B-7,2025-01-10,renewal,1,
    B-7,2026-04-02,renewal,2,paid late

Then `out/tenure plots.csv --on 2027-01-06` prints:

    Plot  Expires     Set by                          Lapsed by 2027-01-06
    A-1   2025-06-01  lease on 1995-06-01 (line 2)    yes
    A-2   2030-11-20  burial on 2010-11-20 (line 4)   no
    B-7   2028-02-29  renewal on 2026-04-02 (line 7)  no

Without `--on`, the day is today. A file named `-` is standard input. The exit code is 0 for a report or a statement, 1 for mistakes in the file, 2 for a wrong option or a file that can't be read, and 3 if the output couldn't be written.

## A statement for one plot
`--plot NAME` prints one plot's statement in place of the report. With the same file, `out/tenure plots.csv --on 2027-01-06 --plot a-2 --plan 2027-01-12,burial,20 --until 2050-01-01` prints:

    Plot A-2
    Date        Event   Years  From     Expires     Note
    1990-03-15  lease   25     line 3   2015-03-15  -
    2010-11-20  burial  20     line 4   2030-11-20  adds 15y 250d
    2027-01-12  burial  20     planned  2047-01-12  adds 16y 53d
    Expires: 2047-01-12
    Set by: burial on 2027-01-12 (planned)
    Rest ends: 2047-01-12
    Lapsed by 2027-01-06: no
    Years to renew to reach 2050-01-01: 3
    Renew on or after: 2027-01-12

NAME matches as names in the file do. The plot's events are listed in the order that they take effect, each with the expiry date so far. "Rest ends" is the last day of the rest period that ends latest, or `none` with no burials. A row's note is the first of these that fits:

| Note | When |
|-|-|
| `unpaid` | Its `paid` cell is `no`. It's still listed with the years that its row gives. |
| `-` | It's the first row. |
| `no change` | The date didn't move. |
| `adds 15y 250d` | It's a burial. Those are the most whole years by which the expiry above could be renewed without passing the new one, and the days left over. |
| `late, still lapsed` | It's a renewal that's dated after its own row's expiry. |
| `late` | It's a renewal that's dated after the expiry above. |
| `-` | Otherwise. |

- `--plan DATE,EVENT,YEARS` tries out an event, and is the only option that may be repeated. Plans count like paid rows for this plot at the end of the file, in the order given, whatever their dates. The file is never changed.
- `--until DATE` adds the fewest whole years that one more paid renewal needs for the plot to be held on that date. It's 0 if the plot is already held then. **Years that are bought before a lease or a burial may add nothing,** since it can cover them anyway. So if any years are needed, and a listed lease or burial is dated after the given day, the statement ends with "Renew on or after" and the date of the latest one, whether or not it's planned, is paid or moved the expiry date.

Both need `--plot`. The whole file is still checked, without the plans, so a mistake in any plot gives exit code 1 and no statement. The code is 2 if NAME matches no plot, if a plan is malformed or would get the file refused, or if `--until` is malformed or would take a renewal past the year 9999.

## The file
It's UTF-8 text with commas between the cells, and one line for each event. Rows and columns may be in any order, and columns other than `plot`, `date`, `event`, `years` and `paid` are ignored. Those headings match as plot names do, whatever their capitals, the spaces around them or any invisible characters. Dates are YYYY-MM-DD, and years are whole numbers.

| Event | What its years do |
|-|-|
| `lease` | They grant the plot from the event's date. Every plot needs a lease. |
| `renewal` | They're added to the expiry date. **A late renewal also counts from the old expiry,** so a very late one can leave the plot lapsed. To start afresh, enter a new `lease`. |
| `burial` | They're the rest period. If it outlasts the lease, the lease runs to its end, and later renewals add to that. |

A plot is still held on its expiry date, and has lapsed from the next day. **February 28 stands in for February 29** outside leap years. Every event counts, even one that's dated after `--on`.

The `paid` column may be left out. Each of its cells is `yes`, `no` or blank, whatever its capitals or the spaces around it, and a blank means `yes`. Anything else is a mistake. A row that's marked `no` is checked like any other.

| Event | If it's marked `no` |
|-|-|
| `lease` | Its years count as 0, so it runs out on the day that it starts. It's still the plot's lease. |
| `renewal` | Its years count as 0, so the date stays where it was. |
| `burial` | **Its rest period still counts in full,** since the grave can't be disturbed whoever has paid. Every date is the same as if it were paid. |

If the file has mistakes, they're listed by line and no plot is reported. NOTES.md has the finer rules.

One such mistake is two plots whose names look alike, such as a Latin and a Cyrillic `A-1`. The program knows just these look-alikes, as capitals or small letters, with or without accents, and alone or inside a word:

| Between | Letters |
|-|-|
| Latin, Greek and Cyrillic | `A B E H I K M O P T X Y` |
| Latin and Greek | `N Z` |
| Latin and Cyrillic | `C J Q S Ə` |
| Greek and Cyrillic | `Γ Π Φ` |
| Latin and Latin | `Đ` (U+0110) and `Ð` (U+00D0), and `I` and the dotless `ı` |

The Cyrillic `У` and `Ү` are each like `Y`, but not like each other. The Japanese `ー` is like a hyphen. Inside a word, the dot of a Turkish `İ` and the accents of a Greek letter don't tell names apart either.

**Look-alikes outside this list are separate plots,** such as `Ş1` and `Ș1`, or `O1` and `01`. If each spelling has a lease, a burial under one doesn't hold the other.

**A mistyped year, or a file that's cut short, can go unnoticed.** A burial that's dated `1020` for `2020` is accepted, and so is a file that has lost its last rows, or whose last `20` was cut to `2`. Either can show a plot as lapsed while someone in it is still within a rest period, so check the records before a grave is disturbed.

**A renewal that's entered twice counts twice,** with no warning, and so holds the plot for years that nobody bought.

**A ditto mark is read as a name,** and not as the plot above. A burial under `〃`, or under a `"` from a spreadsheet, is refused because that plot has no lease, but if a lease has the same mark, they're listed as one more plot, and the burial doesn't hold the real one. Write the name out in every row.

## What's proved
**Reading the file.** If a file is accepted, each row below the headings that isn't blank has become exactly one event, with the plot, date, kind and years that its cells give. It's unpaid if, and only if, the file has a `paid` column and its cell there says `no`. No line is hidden inside another row's quotes.

**The report.** For the events that were read:
- Every plot is listed exactly once, spelled as in its first row, and no other plot is.
- A plot isn't marked as lapsed while anyone who's buried under its name is within a rest period, even if the burial is unpaid.
- Each plot's expiry date is exact, and comes from its own events. Each lease or burial holds the plot for its own years, plus those of every renewal that's dated on or after it, and the latest of those ends is the expiry date. An unpaid lease or renewal counts as 0 years, and every other row counts in full.
- A plot is marked as lapsed on every day after its expiry date, and on no other.
- "Set by" is the last of the plot's events that moved its expiry date.
- The order of the rows changes no expiry date and no lapse.
- The report is refused if, and only if, two plots have names that the program knows to look alike, or some plot has no lease, has a renewal before its first lease, or runs past the year 9999.

**One plot's date.** For any plot whose events are accepted:
- Adding a burial, paid or not, never makes the expiry date earlier.
- Marking an event as unpaid never makes the expiry date later, or gets the plot refused.
- A term that began on February 29 ends on that day in leap years, and on February 28 in others.
- Several short paid renewals end on the same date as one long one for the same total, if no lease or burial comes between the days on which any of them is bought. If one does, they end no earlier than a long one bought on the first of their days, and no later than one bought on the last.

**A statement.** For the events and plans that were read:
- Its spelling of the plot, expiry date, "Set by" and lapse are those that the report would give if the plans were rows at the end of the file. It doesn't show the plot as lapsed while anyone in it is within a rest period.
- It lists each of the plot's events and plans once, in the order that they take effect, with the exact expiry date so far. That date never goes back, and the last row's is the plot's expiry date, which is no earlier than "Rest ends".
- "Rest ends" is the last day on which anyone in the plot is within a rest period.
- The years that are quoted for `--until` are the fewest that hold the plot on that date, and a paid renewal for them would be accepted. That's for a renewal dated on or after every listed lease and burial.
- Quoted years above 0 hold the plot on the `--until` date if they're bought on the "Renew on or after" date, or on the given day if there's none. There's such a date if, and only if, years are needed and a listed lease or burial is dated after the given day, and it's that of the latest one.
- It's refused if, and only if, no plot has the name, the plot's events with the plans would be refused, or no renewal could reach `--until`.

**The command.** If it exits with 0, other than for `--help`, it has printed the table for that report, or with `--plot` that statement, and nothing else, for the day that `--on` gives, or else today. If a row or a plot in the file is refused, it prints nothing to standard output, and exits with 1. If a plan or a statement is refused, it prints nothing there, and exits with 2.

## Where the proofs stop
- Which names are the same plot, and which look alike, is only tested. No list of look-alikes can be complete, and the proofs say nothing of those outside the one above.
- Headings are proved to match as plot names do. That this ignores invisible characters is only tested, with every one that Unicode lists. A heading that visibly differs is another column's, so under `Paid?` or `Fee paid`, **every row counts as paid,** with no warning.
- The proofs say what an accepted file means. That a well-formed file is accepted is only tested, and so are line numbers, both in "Set by" and in messages.
- They end at each plot's answers. Writing those into the table's columns, and the order of its plots, are only tested. So is writing out a statement, including which rows say `planned`.
- The arithmetic that splits what a burial adds into years and days is proved. Which note a row gets, and from which dates, is only tested.
- They rely on Stet's libraries for CSV, dates and Unicode, which also decide what counts as a space or a capital.

## What's only tested
Besides those: reading the options, the plans and the file's bytes, finding today's date, the wording of mistakes, exit code 3, and the other causes of exit code 2.

The tests compare whole reports, with every column and every refusal for a missing or late lease, against a separate model. They do the same for whole statements, with plans, notes and `--until`. Both are tried with unpaid rows, and check that a `paid` column with only `yes` and blanks prints the same as none. They check on generated files that each line is a blank, one event or one mistake, and that an open quote is reported on its own line whatever comes below. They also run the built program on 200,000 plots. None of the rules above depends on a check of the answer at run time.
