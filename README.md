# Grave tenure expiry calculator

Reads a file of plot histories, and lists when each plot's lease expires, the event that set that date, and whether it has lapsed by a given day.

## Running it
Build it with `stet release -o out/tenure`. Save this as plots.csv, by hand or from a spreadsheet:

    plot,date,event,years,note
    A-1,1995-06-01,lease,30,Okafor family
    A-2,1990-03-15,lease,25,
    A-2,2010-11-20,burial,20,Maria Rossi
    B-7,2000-02-29,lease,25,
    B-7,2025-01-10,renewal,1,
    B-7,2026-04-02,renewal,2,paid late

Then `out/tenure plots.csv --on 2027-01-06` prints:

    Plot  Expires     Set by                          Lapsed by 2027-01-06
    A-1   2025-06-01  lease on 1995-06-01 (line 2)    yes
    A-2   2030-11-20  burial on 2010-11-20 (line 4)   no
    B-7   2028-02-29  renewal on 2026-04-02 (line 7)  no

Without `--on`, the day is today. A file named `-` is standard input. The exit code is 0 for a report, 1 for mistakes in the file, 2 for a wrong option or a file that can't be read, and 3 if the report couldn't be written.

## The file
It's UTF-8 text with commas between the cells, and one line for each event. Rows and columns may be in any order, and columns other than `plot`, `date`, `event` and `years` are ignored. Dates are YYYY-MM-DD, and years are whole numbers.

| Event | What its years do |
|-|-|
| `lease` | They grant the plot from the event's date. Every plot needs a lease. |
| `renewal` | They're added to the expiry date. **A late renewal also counts from the old expiry,** so a very late one can leave the plot lapsed. To start afresh, enter a new `lease`. |
| `burial` | They're the rest period. If it outlasts the lease, the lease runs to its end, and later renewals add to that. |

A plot is still held on its expiry date, and has lapsed from the next day. **February 28 stands in for February 29** outside leap years. Every event counts, even one that's dated after `--on`.

If the file has mistakes, they're listed by line and no plot is reported. NOTES.md has the finer rules.

## What's proved
For every history that's accepted:
- A plot isn't marked as lapsed while anyone who's buried in it is within a rest period.
- The expiry date is exact. Each lease and burial promises its own years, plus those of every renewal from its day on, and the plot expires when the last promise runs out. It has lapsed on just the days after that.
- Adding a burial never makes the expiry date earlier.
- A term that began on February 29 ends on that day in leap years, and on February 28 in others.
- Several short renewals end on the same date as one long one, if no lease or burial comes between them.
- The order of a plot's events in the file doesn't change its expiry date.

A plot's history is refused only if it has no lease, has a renewal before its first lease, or runs past the year 9999.

## What's only tested
Reading the file and the options, finding today's date, which spellings count as the same plot, that each plot is listed once with its own dates, which event is named under "Set by", and printing the table. The tests compare dates and lapses in whole reports with a separate model, and run the built program on 200,000 plots.
