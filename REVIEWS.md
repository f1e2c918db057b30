# Reviews

## 2027-01-06, at 97d30c3
Two bugs, both in reading unusual text. None was found in the dates, notes or quotes. Every run below has `--on 2027-01-06`.

### What was tried
- 8,000 random files against a separately written model, as a report and, if accepted, as a statement with plans and `--until`. They had unpaid rows, ties, February 28 and 29, years near 1, 1900, 2100 and 9999, shuffled columns, blank rows, CR LF and a byte-order mark. All agreed, and so did the 15 given cases. The model counts an unpaid burial in full, as NOTES.md does.
- Odd headings, cells, names, plans and options; ditto marks; UTF-16; a file that's empty, doubled, cut short or behind a link; a report piped back in; a full disk; and today's date in several time zones.
- A million plots, 300,000 mistakes, 300,000 Greek names, and a statement of 500,000 tied events with 5,000 plans. Each took under 3 seconds.

### Bug 1: some names whose capitals print alike aren't refused, so a grave that's in use is shown as lapsed
    printf 'plot,date,event,years\nĐông 1,1990-01-01,lease,20\nÐông 1,2020-01-01,lease,20\nÐông 1,2020-01-01,burial,20\n'

The first name begins with U+0110, and the others with U+00D0, which prints the same.

**Right answer:** exit 1 and no report, as for a Latin and a Cyrillic `A1`. NOTES.md says that two plots are refused "if their names differ only in Latin, Greek or Cyrillic letters whose capitals print alike".

**What it did:** exit 0, with no warning, though someone rests there until 2040:

    Đông 1  2010-01-01  lease on 1990-01-01 (line 2)  yes
    Ðông 1  2040-01-01  lease on 2020-01-01 (line 3)  no

The same happens with these pairs. It takes a lease under each spelling.
- Latin `Y1` and Cyrillic `Ү1` (U+04AE, in Kazakh and Mongolian).
- Latin `Ə1` (U+018F) and Cyrillic `Ә1` (U+04D8).
- Latin `Q1` and Cyrillic `Ԛ1` (U+051A).
- `I-1` and `ı-1`, its Turkish small letter. NOTES.md keeps a lone `I` apart from `İ`, but not from `ı`.

### Bug 2: an invisible character in the `paid` heading makes every row count as paid
    printf 'plot,date,event,years,\357\273\277paid\nA-1,1995-06-01,lease,30,yes\nA-1,2025-05-20,renewal,10,no\n'

The heading shows as `paid`, but has a byte-order mark before it. `paste -d, plots.csv paid.csv` makes such a file, if paid.csv was saved with that mark, as Excel's "CSV UTF-8" is.

**Right answer:** `A-1  2025-06-01  lease on 1995-06-01 (line 2)  yes`, since an unpaid renewal buys no time (the ticket, and rule 11), or else a mistake on line 1. The clerk can't see anything wrong with her file. An invisible character is ignored in a plot's name, and gets the file refused in a `paid` cell or in the `years` heading.

**What it did:** exit 0, with no warning, and `A-1  2035-06-01  renewal on 2025-05-20 (line 3)  no`. That's ten years that the family hasn't paid for.

The same happens with a zero-width space, a soft hyphen or a left-to-right mark in the heading, and with `paid` as the first column after two byte-order marks.

### For the owner to decide
These follow README.md or NOTES.md, but could hurt someone.
1. **An unpaid burial counts in full, though the ticket says 0 years.** This is NOTES.md's open question. Keeping the rest period follows SPEC.md, but it also moves the start of later renewals. A 25-year lease from 2000, an unpaid 20-year rest from 2010 and a paid 10-year renewal in 2020 end in 2040. The ticket gives 2035, which is after the rest ends too.
2. **An unpaid lease can buy time after a lapse.** A 25-year lease from 1950 and a paid 10-year renewal in 2026 end in 1985. Add an unpaid lease on 2026-01-01, and they end in 2036. An unpaid lease that's booked for 2030 shows the same plot as not lapsed today.
3. **The years quoted for `--until` may buy nothing if they're bought before a booked or planned burial.** README.md's example quotes 3 years on 2027-01-06, with a burial planned for the 12th. Add `--plan 2027-01-06,renewal,3`, and the plot still expires on 2047-01-12, and still needs 3 more. The statement doesn't say to wait.
4. **A heading such as `Paid?` or `Fee paid` is ignored,** like any other extra column, so rows that are marked `no` under it count in full, with no warning.
5. **A renewal that's entered twice counts twice,** with no warning.

NOTES.md has these as settled, and they still hold: a burial dated `1020`, a last `20` cut to `2`, or `01` for `O1` with a lease under each, shows a plot as lapsed during a rest period. Since that was settled, a file that's cut just before its last `no` also makes that row paid.

## 2027-01-06, at 590b613
A second look at the same code, where the review above didn't go. Two more bugs: one in look-alike names, and a small one in a mistake's line number. None was found in the dates or quotes. Every run below has `--on 2027-01-06`.

### What was tried
- The released program, as README.md builds it, against tmp/main on 2,000 random statements. Each was also compared with the same file with its plans as rows, and the quoted years, and one fewer, were bought. All agreed.
- 20,000 files with one character added, changed or lost, to see which line is blamed. None panicked, or printed a report beside a mistake.
- Every character of Unicode 14 against its own capital, small, decomposed and ordinary-width forms, alone and inside a word. Only `ı` (above) and the obsolete `ŉ` split a plot. Then some 50 chosen pairs of names, in several scripts.
- Plots named `-1`, `--` and `--help`; empty and non-UTF-8 arguments; named pipes, slow input and closed streams; lone CRs and other line endings; and 17 ways of setting TZ.
- Files of odd shapes: 16,384 columns, a million blank rows, names of 400,000 accents, flags or joined emoji, 200,000 look-alike pairs, and a million events in one plot. Each took under 2 seconds.

### Bug 3: an accented look-alike letter isn't refused inside a word, so a grave that's in use is shown as lapsed
    printf 'plot,date,event,years\nΜΑΪΟΥ 1,1990-01-01,lease,20\nΜΑÏΟΥ 1,2020-01-01,lease,20\nΜΑÏΟΥ 1,2020-01-01,burial,20\n'

The first name is all Greek, and its third letter is U+03AA. The others have the Latin U+00CF there, which prints the same.

**Right answer:** exit 1 and no report. NOTES.md says that two plots are refused "if their names differ only in Latin, Greek or Cyrillic letters whose capitals print alike". Unlike those in bug 1, these are letters that the program knows: it refuses `Ϊ1` beside `Ï1`.

**What it did:** exit 0, with no warning, though someone rests there until 2040:

    ΜΑΪΟΥ 1  2010-01-01  lease on 1990-01-01 (line 2)  yes
    ΜΑÏΟΥ 1  2040-01-01  lease on 2020-01-01 (line 3)  no

The same happens with `Νότος 1` and `Νóτος 1` (Greek U+03CC and Latin U+00F3), though `ό1` beside `ó1` is refused, and so are the two words without their accents. It also happens inside a word with `Ά`/`Á`, `Έ`/`É`, `Ί`/`Í`, `Ύ`/`Ý`, `Ϋ`/`Ÿ`, and Greek `Ϊ` for Cyrillic `Ї`. It takes a lease under each spelling.

### Bug 4: a quote that isn't closed is blamed on a later line that has nothing wrong with it
    plot,date,event,years,note
    A-1,1990-01-01,lease,20,"Rossi, Maria
    A-2,1990-01-01,lease,20,
    A-3,1990-01-01,lease,20,"Okafor, Ada"
    A-4,1990-01-01,lease,20,"Li, Wei"

**Right answer:** exit 1 and a mistake on line 2, the only line that's wrong. README.md says that mistakes are "listed by line", and NOTES.md that a row that isn't valid CSV "is the last one that's checked". With no quotes further down, the program does say `line 2: a quote isn't closed`.

**What it did:** exit 1, with only `line 4: there's text after a cell's closing quote`. If the clerk takes the quotes and the comma out of line 4, it blames line 5. No wrong date is given, but in a file with many quoted notes she's sent from one good row to the next, and isn't told of line 2 until none is left.

### For the owner to decide
These are numbered on from the five above, which still stand.

6. **Some names that print the same come from ordinary keyboards, and NOTES.md has no rule for them.** With a lease under each, they're two plots, and one is shown as lapsed while someone rests under the other. README.md warns of this in general. These look likelier than the pairs in bugs 1 and 3:
   - A Greek section number, `Α΄ 1`, with its mark typed as U+0384, U+00B4 or U+0374.
   - Arabic and Persian keyboards' digits, as in `ب-١٢` and `ب-۱۲`, and their letters `ي`/`ی` and `ك`/`ک`.
   - Japanese `1〜3` and `1～3` (U+301C and U+FF5E), and nearly alike, Romanian `Ş`/`Ș` and `Nº 1`/`N° 1`.
7. **A ditto mark is accepted as a plot's name.** Under `A,1990-01-01,lease,20`, put a lease and a 20-year burial in 2020 whose plot cell is `"`, which CSV writes as `""""`. A is shown as lapsed, and the burial holds a plot named `"`. A burial alone under the mark is refused.
8. **A file that's all on one line can give an empty report, and exit 0.** If there's a `note` column last, and the rows are parted by U+2028, U+0085 or a literal `\n`, they're all taken as more headings. Nothing says that no plots were found.
9. **A tab or a text-direction mark in a name can print as `�`,** as in `Row�2`, though it counts as a space or as nothing when names are matched. That spelling goes on the family's statement, and `--plot` doesn't find it if it's copied from the report.
