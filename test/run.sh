#!/bin/sh
# Tests the output and exit codes of the built program, $PROGRAM. It runs in an empty folder.
set -eu

"$PROGRAM" --quota 4 2=2 3=1 > out
grep -q '^Party of 2 (2 applied) *2/3 *1/2 *2/3$' out
grep -q '^Recommended: overrun 2\.' out

code=0
"$PROGRAM" --quota 0 2=2 > out 2> err || code=$?
test "$code" = 2
test ! -s out
grep -q 'must be at least 1' err

# The first argument is a bad entry.
code=0
"$PROGRAM" x=4 2=2 4-3 --quota 4 > out 2> err || code=$?
test "$code" = 2
test ! -s out
grep -q 'but got "x=4"' err

# Standard output is closed.
code=0
"$PROGRAM" --quota 4 2=2 >&- 2> err || code=$?
test "$code" = 1
grep -q '^permit-odds: the output is incomplete' err

# A season's file may be in another folder.
mkdir exports work
printf 'date,size,count\n2027-07-04,2,2\n2027-07-04,3,1\n' > exports/season.csv
(cd work && "$PROGRAM" --season ../exports/season.csv --quota 4) > out
grep -q '^Party of 2 (2 applied) *2/3 *1/2 *2/3$' out

for unreadable in lost.csv lost/season.csv exports; do
  code=0
  "$PROGRAM" --season "$unreadable" > out 2> err || code=$?
  test "$code" = 1
  test ! -s out
  grep -q "$unreadable" err
done

"$PROGRAM" --help > out
grep -q 'SIZE=COUNT' out
