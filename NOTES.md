# Notes

## Rules that must always hold
1. A plot is never reported as lapsed while anyone in it is within a rest period, whether or not the burial was paid for.
2. A burial never shortens a lease, and extends it if the rest period would outlast it.
3. A term that began on February 29 ends on February 29 whenever it ends in a leap year.
4. Several short paid renewals end on the same date as one long one, if no lease or burial comes between any of them, the long one included. Whatever comes between, they end no earlier than the long one would if it were bought with the first of them, and no later than if it were bought with the last.
5. A lease or a renewal that's marked `no` counts as 0 years, and every other row counts in full. Marking a row as unpaid never makes a plot expire later.
6. The order of the file's rows doesn't change any expiry date.
7. Each row below the headings that isn't blank is exactly one event. If any row can't be understood, no plot is reported, since that row might be a burial.
8. An invisible character in a heading never gets its column ignored.
9. A quote that's left open is reported on the line where it opens.
10. Each plot is listed once, with the date and the "Set by" of its own events, and is marked as lapsed on just the days after that date.
11. A statement's expiry date, "Set by" and lapse are those that the report would give if the plans were in the file. Down its rows the date never goes back, and it ends no earlier than "Rest ends".
12. The years quoted for `--until` are enough, and one fewer would not be. If they're above 0, they hold the plot on that date when they're bought on the "Renew on or after" date, or on the given day when there's no such line.

## Other rules
### Reading the file
- A row is blank if its cells, however many, hold only spaces. Blank rows are skipped, even above the headings.
- A line break in any cell is refused, even in quotes, since two stray quotes could otherwise hide the rows between them.
- Headings match as plot names do, so a space or a tab inside one, or a look-alike letter, makes it another column's. Only the five that are read may not be repeated, under any spelling.
- Spaces around a cell's text don't matter, and `event` and `paid` may have capitals. `years` may be 0, but not blank. A name with nothing visible in it is refused.
- Nothing is checked below a row that isn't valid CSV, or has too few or too many cells. Nor are the lines that an open quote swallows. Mistakes in a plot's history are listed once every row can be read and no names look alike.

### Names
- Names match however an accent was typed. Invisible characters are ignored (even a soft hyphen, which some terminals show), any run of spaces of any kind is one space, any dash is a hyphen, and a curly apostrophe or quote is a straight one. Full-width `Ａ１` is `A1`, and the numeral `Ⅳ` is `IV`.
- Names that differ visibly, however little, are different plots, as `07` and `7`, `A-1`, `A 1` and `A1`, and `Allée` and `ALLEE` are.
- Look-alikes are refused however many a name has. So `α1` is refused beside `A1`, `Işık` beside `IŞIK`, `Τομέας` beside `ΤΟΜΕΑΣ`, and `Νóτος`, with a Latin `ó`, beside `Νότος` or `ΝΟΤΟΣ`. A lone `I` and `İ` are different plots, a lone `i` goes with `I`, and a lone `ı` is refused beside either `i` or `I`.
- Plots are listed in the order of their first rows.

### Dates
- Events on one day take effect as leases, burials and then renewals, so that a rest period doesn't swallow years that the family has just bought. Those of one kind go in the order of their rows, and then of the plans.
- A rest period that ends on the same day as the lease doesn't move the date, so it isn't "Set by".
- If terms from February 28 and February 29 end on the same day, later renewals count from February 29. Otherwise one more burial could cost the family a day.
- A later lease on the same plot never cuts short an earlier lease or a rest period.
- A burial holds the plot even if it's dated before the first lease, or after a lapse.
- An unpaid row is checked like any other, and an unpaid lease or renewal is then judged like one for 0 years. So such a renewal is refused before the first lease, but neither can run past the year 9999, as an unpaid burial can. An unpaid lease that's dated after a lapse moves the expiry to its own date, and later renewals count from there.

### Statements
- `--plot` matches as names in the file do, so a name that only looks like a plot's matches nothing.
- `--plan` and `--until` need `--plot`, and only `--plan` may be repeated.
- A plan's three cells are read as a row's are, but are always in the order DATE,EVENT,YEARS, whatever the file's columns are.
- Plans are judged together, so a planned lease can make way for a planned renewal that's given before it. They can't create a plot or mend the file, and a mistake in any plot stops the statement.
- Every row shows the years that it gives, even if they're unpaid. Its note is the first of these that fits:
  - `unpaid`, if it's marked `no`.
  - `-`, on the first row.
  - `no change`, if the date didn't move.
  - `adds 15y 250d`, for a burial. Those are the most whole years by which the expiry above could be renewed without passing the new one, and the days left over.
  - `late, still lapsed`, for a renewal that's dated after its own row's expiry.
  - `late`, for a renewal that's dated after the expiry above.
  - `-`, otherwise.
- A burial's note and `--until` count years as a renewal would. So a burial that ends on February 28, 2028 adds `2y 365d` to a term from February 29 that ends in 2025.
- `--until` quotes 0 years if the plot is already held then. For "Renew on or after", a lease or a burial is still to come if it's dated after the given day, whether or not it's planned, is paid or moved the expiry date.
- If several things are wrong, a malformed option or plan is reported first, then mistakes in the file, an unknown name, a refused plan and an `--until` that would take a renewal past the year 9999.
