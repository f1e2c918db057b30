#!/bin/sh
# Runs the built program on a very large cemetery, and on a very long history.
set -eu

awk 'BEGIN {
  print "plot,date,event,years"
  for (i = 1; i <= 200000; i++) print "P" i ",1992-02-29,lease,25"
  for (i = 1; i <= 200000; i += 2) print "P" i ",2010-11-20,burial,20"
  for (i = 1; i <= 200000; i++) print "P" i ",2016-01-01,renewal,3"
}' > cemetery.csv
"$PROGRAM" cemetery.csv --on 2027-01-06 > report
test "$(grep -c ' 2020-02-29  renewal .* yes$' report)" = 100000
test "$(grep -c ' 2033-11-20  renewal .* no$' report)" = 100000

"$PROGRAM" cemetery.csv --on 2027-01-06 --plot p200000 --plan 2027-01-12,burial,20 > statement
grep -q '^2016-01-01  renewal  3  *line 500001  2020-02-29  -$' statement
grep -q '^2027-01-12  burial  *20  *planned  *2047-01-12  adds 26y 318d$' statement

# With nothing paid, only the rest periods hold any plot.
sed -e '1s/$/,paid/' -e '2,$s/$/,no/' cemetery.csv > unpaid.csv
"$PROGRAM" unpaid.csv --on 2027-01-06 > report
test "$(grep -c ' 1992-02-29  lease .* yes$' report)" = 100000
test "$(grep -c ' 2030-11-20  burial .* no$' report)" = 100000

"$PROGRAM" unpaid.csv --on 2027-01-06 --plot p199999 > statement
test "$(grep -c '  unpaid$' statement)" = 3
grep -q '^Expires: 2030-11-20$' statement

# Every yearly renewal that the calendar has room for, newest first.
awk 'BEGIN {
  print "plot,date,event,years"
  for (year = 9995; year > 2000; year--) print "A," year "-02-01,renewal,1"
  print "A,2000-02-29,lease,1"
}' > history.csv
"$PROGRAM" - < history.csv > report
grep -q '^A  *9996-02-29  renewal on 9995-02-01 (line 2)  no$' report

"$PROGRAM" history.csv --plot A --until 9999-02-28 > statement
test "$(grep -c '  renewal  1  .*  -$' statement)" = 7995
grep -q '^Years to renew to reach 9999-02-28: 3$' statement

"$PROGRAM" history.csv --on 2027-01-06 --plot A --plan 2030-05-01,burial,1 --until 9999-02-28 > statement
test "$(tail -n 1 statement)" = 'Renew on or after: 2030-05-01'

# One bad row at the very end leaves no report at all.
echo 'P2,2020-02-30,burial,20' >> cemetery.csv
code=0
"$PROGRAM" cemetery.csv > report 2> errors || code=$?
test "$code" = 1
test ! -s report
grep -q 'line 500002: date must be a real day' errors

# An open quote at the top is found, though the next quote is half a million lines below.
sed -e '2s/^/"/' -e '$s/^P2/"P2"/' cemetery.csv > quoted.csv
code=0
"$PROGRAM" quoted.csv > report 2> errors || code=$?
test "$code" = 1
test "$(cat errors)" = "tenure: line 2: a quote isn't closed on this line"

# A report that can't be written isn't passed off as complete.
if [ -w /dev/full ]; then
  code=0
  printf 'plot,date,event,years\nA,2000-01-01,lease,5\n' | "$PROGRAM" - > /dev/full 2> errors || code=$?
  test "$code" = 3
  grep -q 'the report is incomplete' errors
fi
