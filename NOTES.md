# Notes

## Open questions
None.

## Rules that must always hold
1. A plot is never reported as lapsed while anyone in it is within a rest period, whether or not the burial was paid for.
2. A burial, paid or not, never shortens a lease, and extends it if the rest period would outlast it.
3. A term that began on February 29 ends on February 29 whenever it ends in a leap year.
4. Several short paid renewals end on the same date as one long one, if no lease or burial comes between any of them, the long one included. Whatever comes between, they end no earlier than the long one would if it were bought with the first of them, and no later than if it were bought with the last.
5. The order of the file's rows doesn't change any expiry date.
6. No row is passed over unread: each one below the headings that isn't blank is exactly one event. If any row can't be understood, no plot is reported, since that row might be a burial.
7. Each plot is listed once, with the date and the "Set by" of its own events, and is marked as lapsed on just the days after that date.
8. A statement's expiry date, "Set by" and lapse are those that the report would give if the plans were in the file.
9. The years quoted for `--until` are enough, and one fewer would not be. If they're above 0, they hold the plot on that date when they're bought on the "Renew on or after" date, or on the given day when there's no such line.
10. Down a statement the expiry date never goes back, and it ends no earlier than "Rest ends".
11. An unpaid lease or renewal buys no time: the expiry date is worked out as if its years were 0.
12. Marking a row as unpaid never makes a plot expire later.
13. A file with no `paid` column, or with only `yes` and blanks in it, has every row's years counted in full.
14. An invisible character in a heading never gets its column ignored.
15. A quote that's left open is reported on the line where it opens.

## Other rules
### Settled by the owner
- Short renewals needn't equal one long one if a burial or a new lease comes between them, since a rest period that outlasts the lease also covers the years that were bought before it. With a 25-year lease from 2000 and a 30-year rest from 2010, 7 years bought in 2005 end in 2040, and in 2015 they end in 2047. Buying 3 in 2005 and 4 in 2015 ends in 2044.
- An unpaid burial holds the plot for its whole rest period, and later renewals add to the end of that. With a 25-year lease from 2000 and an unpaid 20-year rest from 2010, the plot expires in 2030, and a paid 10-year renewal in 2020 takes it to 2040.
- A lease is still held on its expiry date, and has lapsed from the next day. A rest period includes its last anniversary in the same way.
- Events after the given day count, so a plot with a burial booked for next week isn't shown as lapsed. The answer for a past day is what's known now, and not what was known then.
- A burial comes before a renewal on the same day, so that the rest period doesn't swallow years that the family has just bought.
- A file is refused if a plot has burials but no lease. The likeliest cause is a mistyped name, which would leave the real plot looking free.
- A file is refused if it has both a Latin `A1` and a Greek or Cyrillic one. A cemetery that really has both must rename one.
- The look-alikes are a fixed list, and those outside it are separate plots.
- Names that differ visibly, however little, are different plots, as `O1` and `01`, `07` and `7`, `A-1` and `A1`, and `Allée` and `ALLEE` are. If one grave has a lease under each, a burial under one doesn't hold the other.
- A file needn't end with a line break, so one that's cut short is read as far as it goes.
- There's no earliest believable date. A burial that's mistyped as `1020` for `2020` is accepted, and holds nothing.
- A line break in any cell is refused, even in quotes, since two stray quotes could otherwise hide the rows between them.

### The file and the report
- Plot names match whatever their capitals (apart from the Turkish and Greek ones below), the spaces around them, or the way an accent was typed. Invisible characters are ignored (even a soft hyphen, which some terminals show), any run of spaces of any kind is one space, any dash is a hyphen, and a curly apostrophe or quote is a straight one. Full-width `Ａ１` is `A1`, and the numeral `Ⅳ` is `IV`. `A-1`, `A 1` and `A1` are different plots.
- Two plots are refused if their names differ only in the look-alikes that README.md lists. That includes `α1` beside `A1`. So are words that differ only in the dot of an i or in Greek accents, as `Işık` and `IŞIK` or `Τομέας` and `ΤΟΜΕΑΣ` do. A lone `I` and `İ` are different plots, a lone `i` goes with `I`, and a lone `ı` is refused beside either `i` or `I`.
- Letters that look alike alone do so inside a word too, with their accents, and one name may have several such slips. So `Νóτος`, with a Latin `ó`, is refused beside either `Νότος` or `ΝΟΤΟΣ`.
- A name with nothing visible in it is refused.
- Plots are listed in the order, and with the spelling, of their first rows.
- "Set by" names the last event that moved the expiry date. A rest period that ends on the same day as the lease doesn't move it. Events on one day take effect as leases, burials and then renewals, each in the order of their rows.
- If terms from February 28 and February 29 end on the same day, later renewals count from February 29. Otherwise one more burial could cost the family a day.
- A later lease on the same plot counts from its own date, and never cuts short an earlier lease or a rest period.
- A burial holds the plot even if it's dated before the first lease, or after a lapse.
- A renewal that's dated before the plot's first lease is refused, and so is an expiry past the year 9999.
- A length may be 0, but not blank.
- An unpaid lease or renewal is judged like one for 0 years. So an unpaid renewal before the first lease is refused, but neither can run past the year 9999, as an unpaid burial can. An unpaid lease that's dated after a lapse moves the expiry to its own date, and later renewals count from there.
- Two identical renewal rows are two renewals.
- Blank rows are skipped, even above the headings. A row is blank if its cells, however many, hold only spaces, and no line break.
- Headings match as plot names do, so a space or a tab inside one, or a look-alike letter, makes it another column's. Only the five that are read may not be repeated, under any spelling. Events may have capitals.
- Mistakes in a plot's history are listed once every row can be read and no names look alike. A row that isn't valid CSV, or has too few or too many cells, is the last one that's checked. The lines that an open quote swallows aren't checked either, so a second open quote there is reported once the first is mended.

### Statements
- `--plot` matches a name by the rules above, so one that only looks like a plot's, such as a Cyrillic `A-1` for a Latin one, matches nothing. A plan can't create a plot.
- Events of one kind on one day are listed in the order of their rows, and then of the plans. That order can change the dates and notes beside them, but not the date that they end on.
- A burial's note and `--until` count years as a renewal would, so a term from February 29 returns to that day. A burial that ends on February 28, 2028 adds `2y 365d` to such a term that ends in 2025.
- A plan's three cells are read as a row's are, so they may have spaces, quotes and capitals, but no line break. They're always in the order DATE,EVENT,YEARS, whatever the file's columns are.
- Plans are judged together, so a planned lease can make way for a planned renewal that's given before it. They can't mend a mistake in the file.
- If several things are wrong, a malformed option is reported first, then mistakes in the file, an unknown name, a refused plan and an `--until` that's out of reach.
