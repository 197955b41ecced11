#!/bin/sh
# Saves a floor of a million cells with and without station zones, using the built program, $PROGRAM,
# and compares the two. The density is high by default, for the reason that large.sh gives.
# slow/roomy_stations.sh tries a lower one.
set -eu
options="--width 1000 --height 1000 --picking 2000 --charging 200"
options="$options --density ${DENSITY:-95} --capacity ${CAPACITY:-12}"

"$PROGRAM" $options > plain
"$PROGRAM" $options --station-zones --out floors > report
zones=$(grep -c '^zone ' floors/floor-1.txt)
grep -q "^floor-1: $zones zones, 2200 stations, " report
test "$(tail -n 1 floors/floor-1.svg)" = '</svg>'

# The racks, the stations and the cleared racks are the same.
grep -v '^zone ' plain | sed '1s/$/ station-zones yes/' > expected
grep -v '^zone ' floors/floor-1.txt | cmp - expected

# So is each zone that had no station, apart from its number.
grep '^zone ' plain | grep -v ' stations ' | cut -d ' ' -f 3- | sort > untouched
grep '^zone ' floors/floor-1.txt | cut -d ' ' -f 3- | sort > listed
test -z "$(comm -23 untouched listed)"

# Each station is alone on one cell, and no cell is lost or listed twice.
test "$(grep -c ' cells [0-9,]* stations [PC][0-9]*$' listed)" = 2200
cells_in() { grep '^zone ' "$1" | tr ' ' '\n' | grep , | sort; }
cells_in plain > cells
cells_in floors/floor-1.txt | cmp - cells
