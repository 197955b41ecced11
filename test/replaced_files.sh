#!/bin/sh
# Saves over an earlier floor with the built program, $PROGRAM.
set -eu

# A picture that's replaced keeps its permissions.
"$PROGRAM" --out private > /dev/null
chmod 600 private/floor-1.svg
"$PROGRAM" --density 50 --out private > /dev/null
grep -q '50% racks' private/floor-1.svg
ls -l private/floor-1.svg | grep -q '^-rw-------'

# A picture that's over the limit on a file's size leaves the old floor, though the text fits.
"$PROGRAM" --density 50 --out limited > /dev/null
cp -R limited before
test "$(ulimit -f 40; "$PROGRAM" --density 30 --out limited > /dev/null 2> errors || echo $?)" = 1
grep -q 'floor-1.svg' errors
diff -r before limited
