#!/bin/sh
# Saves a dense floor of a million cells with the built program, $PROGRAM, and checks its zones.
# The density is high by default, because a development build's time grows with the square of the
# number of aisle cells. slow/roomy.sh tries a lower one.
set -eu
density=${DENSITY:-95}

"$PROGRAM" --width 1000 --height 1000 --density "$density" --picking 2000 --charging 200 \
  --out floors > report
grep -q '^floor-1: [0-9]* zones, 2200 stations, [0-9]* racks cleared at ' report
test "$(tail -n 1 floors/floor-1.svg)" = '</svg>'

# Each aisle cell has to be listed once, in a zone of at most 12 cells.
awk -v least=$(((100 - density) * 10000)) '
  $1 == "row" { rows[height++] = $2; aisles += gsub(/[^#]/, "", $2) }
  $1 == "zone" {
    size = 0
    for (i = 6; i <= NF && split($i, at, ",") == 2; i++) {
      if (seen[$i]++ || substr(rows[at[2]], at[1] + 1, 1) == "#") wrong++
      size++
    }
    if (size < 1 || size > 12) wrong++
    listed += size
  }
  END { exit wrong > 0 || height != 1000 || listed != aisles || aisles < least }
' floors/floor-1.txt
