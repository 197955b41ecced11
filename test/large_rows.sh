#!/bin/sh
# Saves a floor of a million cells with rows, using the built program, $PROGRAM, and checks its
# lanes and zones. The density is the highest that fits.
set -eu

"$PROGRAM" --width 1000 --height 1000 --row-length 8 --density 58 --picking 2000 --charging 200 \
  --out floors > report
grep -q '^floor-1: [0-9,]* zones, 2,200 stations, 0 racks cleared$' report
test "$(tail -n 1 floors/floor-1.svg)" = '</svg>'

# Each aisle cell has to be listed once, in a zone that's marked narrow just if the cell is narrow.
awk '
  function blocked(x, y) { return x < 0 || substr(rows[y], x + 1, 1) !~ /[.PC]/ }
  $1 == "row" {
    is_lane = height % 3 == 1 || height == 999
    if (is_lane && $2 ~ /[^.]/) wrong++
    for (x = 0; x < 1000; x += 9) if (substr($2, x + 1, 1) != ".") wrong++
    rows[height++] = $2
  }
  $1 == "zone" {
    for (i = 6; i <= NF && split($i, at, ",") == 2; i++) {
      x = at[1]; y = at[2]
      narrow = blocked(x - 1, y) && blocked(x + 1, y) || blocked(x, y - 1) && blocked(x, y + 1)
      if (seen[$i]++ || blocked(x, y) || narrow != ($NF == "narrow")) wrong++
      listed++
    }
  }
  END { exit wrong > 0 || height != 1000 || listed != 420000 }
' floors/floor-1.txt
