#!/bin/sh
# Saves a long floor with rows, using the built program, $PROGRAM, and checks its lanes and zones.
# The density is the highest that fits. It's only 100 wide by default, for the reason that large.sh
# gives, and slow/wide_rows.sh tries a million cells.
set -eu
width=${WIDTH:-100}

"$PROGRAM" --width "$width" --height 1000 --row-length 8 --density 58 --picking 400 --charging 40 \
  --out floors > report
grep -q '^floor-1: [0-9]* zones, 440 stations, 0 racks cleared$' report
test "$(tail -n 1 floors/floor-1.svg)" = '</svg>'

# Each aisle cell has to be listed once, in a zone that's marked narrow just if the cell is narrow.
awk -v width="$width" '
  function blocked(x, y) { return x < 0 || substr(rows[y], x + 1, 1) !~ /[.PC]/ }
  $1 == "row" {
    is_lane = height % 3 == 1 || height == 999
    if (is_lane && $2 ~ /[^.]/) wrong++
    for (x = 0; x < width; x += 9) if (substr($2, x + 1, 1) != ".") wrong++
    rows[height++] = $2
  }
  $1 == "zone" {
    for (i = 6; i <= NF && split($i, at, ",") == 2; i++) {
      x = at[1]; y = at[2]
      narrow = blocked(x - 1, y) && blocked(x + 1, y) || blocked(x, y - 1) && blocked(x, y + 1)
      if (seen[$i]++ || blocked(x, y) || narrow != ($NF == "narrow")) wrong++
      listed++
    }
  }
  END { exit wrong > 0 || height != 1000 || listed != 420 * width }
' floors/floor-1.txt
