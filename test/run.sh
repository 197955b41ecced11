#!/bin/sh
# Tries the built program, $PROGRAM, in an empty folder.
set -eu

"$PROGRAM" --seed 7 > first
"$PROGRAM" --seed 7 > second
cmp first second
test "$(grep -c '^row [#.+PC]\{48\}$' first)" = 32

# Without rows, these floors and pictures are byte for byte what they were before rows were added.
"$PROGRAM" --density 70 --count 5 --out plain > report
test "$(cat plain/floor-[1-5].* | cksum)" = '3519077244 181116'

# A picture that's replaced keeps its permissions.
"$PROGRAM" --out floors > report
chmod 600 floors/floor-1.svg
"$PROGRAM" --density 50 --out floors > report
grep -q '50% racks' floors/floor-1.svg
ls -l floors/floor-1.svg | grep -q '^-rw-------'

# A picture that's over the limit on a file's size leaves the old floor, though the text fits.
cp -R floors before
status=0
(ulimit -f 40; "$PROGRAM" --density 30 --out floors) > report 2> errors || status=$?
test "$status" = 1
grep -q 'floor-1.svg' errors
diff -r before floors

# Lost output is never taken for success.
status=0
"$PROGRAM" > /dev/full 2> errors || status=$?
test "$status" = 1
"$PROGRAM" --count 2 --out unreported > /dev/full 2> errors || status=$?
test "$status" = 101
test -s unreported/floor-2.svg

# A warning follows its floor's line, and the exit code is the same if it's lost.
sealed='--seed 247 --picking 1 --charging 1'
"$PROGRAM" $sealed --count 2 --out floors > report 2>&1
test "$(echo $(cut -d : -f 1 report))" = 'floor-247 depot floor-248'
"$PROGRAM" $sealed --count 2 --out floors > report 2> /dev/full

# A floor that couldn't be printed has no warning, but one that was saved does.
"$PROGRAM" $sealed > /dev/full 2> errors || :
test "$(grep -c warning errors)" = 0
"$PROGRAM" $sealed --out floors > /dev/full 2> errors || :
test "$(grep -c warning errors)" = 1
