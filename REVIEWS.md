# Reviews

## 2027-01-06, at 97d30c3
Two bugs, both in reading unusual text. None was found in the dates, notes or quotes. Every run below has `--on 2027-01-06`.

### What was tried
- 8,000 random files against a separately written model, as a report and, if accepted, as a statement with plans and `--until`. They had unpaid rows, ties, February 28 and 29, years near 1, 1900, 2100 and 9999, shuffled columns, blank rows, CR LF and a byte-order mark. All agreed, and so did the 15 given cases. The model counts an unpaid burial in full, as NOTES.md does.
- Odd headings, cells, names, plans and options; ditto marks; UTF-16; a file that's empty, doubled, cut short or behind a link; a report piped back in; a full disk; and today's date in several time zones.
- A million plots, 300,000 mistakes, 300,000 Greek names, and a statement of 500,000 tied events with 5,000 plans. Each took under 3 seconds.

### Bug 1: some names whose capitals print alike aren't refused, so a grave that's in use is shown as lapsed
    printf 'plot,date,event,years\nĐông 1,1990-01-01,lease,20\nÐông 1,2020-01-01,lease,20\nÐông 1,2020-01-01,burial,20\n'

The first name begins with U+0110, and the others with U+00D0, which prints the same.

**Right answer:** exit 1 and no report, as for a Latin and a Cyrillic `A1`. NOTES.md says that two plots are refused "if their names differ only in Latin, Greek or Cyrillic letters whose capitals print alike".

**What it did:** exit 0, with no warning, though someone rests there until 2040:

    Đông 1  2010-01-01  lease on 1990-01-01 (line 2)  yes
    Ðông 1  2040-01-01  lease on 2020-01-01 (line 3)  no

The same happens with these pairs. It takes a lease under each spelling.
- Latin `Y1` and Cyrillic `Ү1` (U+04AE, in Kazakh and Mongolian).
- Latin `Ə1` (U+018F) and Cyrillic `Ә1` (U+04D8).
- Latin `Q1` and Cyrillic `Ԛ1` (U+051A).
- `I-1` and `ı-1`, its Turkish small letter. NOTES.md keeps a lone `I` apart from `İ`, but not from `ı`.

### Bug 2: an invisible character in the `paid` heading makes every row count as paid
    printf 'plot,date,event,years,\357\273\277paid\nA-1,1995-06-01,lease,30,yes\nA-1,2025-05-20,renewal,10,no\n'

The heading shows as `paid`, but has a byte-order mark before it. `paste -d, plots.csv paid.csv` makes such a file, if paid.csv was saved with that mark, as Excel's "CSV UTF-8" is.

**Right answer:** `A-1  2025-06-01  lease on 1995-06-01 (line 2)  yes`, since an unpaid renewal buys no time (the ticket, and rule 11), or else a mistake on line 1. The clerk can't see anything wrong with her file. An invisible character is ignored in a plot's name, and gets the file refused in a `paid` cell or in the `years` heading.

**What it did:** exit 0, with no warning, and `A-1  2035-06-01  renewal on 2025-05-20 (line 3)  no`. That's ten years that the family hasn't paid for.

The same happens with a zero-width space, a soft hyphen or a left-to-right mark in the heading, and with `paid` as the first column after two byte-order marks.

### For the owner to decide
These follow README.md or NOTES.md, but could hurt someone.
1. **An unpaid burial counts in full, though the ticket says 0 years.** This is NOTES.md's open question. Keeping the rest period follows SPEC.md, but it also moves the start of later renewals. A 25-year lease from 2000, an unpaid 20-year rest from 2010 and a paid 10-year renewal in 2020 end in 2040. The ticket gives 2035, which is after the rest ends too.
2. **An unpaid lease can buy time after a lapse.** A 25-year lease from 1950 and a paid 10-year renewal in 2026 end in 1985. Add an unpaid lease on 2026-01-01, and they end in 2036. An unpaid lease that's booked for 2030 shows the same plot as not lapsed today.
3. **The years quoted for `--until` may buy nothing if they're bought before a booked or planned burial.** README.md's example quotes 3 years on 2027-01-06, with a burial planned for the 12th. Add `--plan 2027-01-06,renewal,3`, and the plot still expires on 2047-01-12, and still needs 3 more. The statement doesn't say to wait.
4. **A heading such as `Paid?` or `Fee paid` is ignored,** like any other extra column, so rows that are marked `no` under it count in full, with no warning.
5. **A renewal that's entered twice counts twice,** with no warning.

NOTES.md has these as settled, and they still hold: a burial dated `1020`, a last `20` cut to `2`, or `01` for `O1` with a lease under each, shows a plot as lapsed during a rest period. Since that was settled, a file that's cut just before its last `no` also makes that row paid.
