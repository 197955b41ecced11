#!/bin/sh
# Checks that the built program, $PROGRAM, always gives the same bytes for the same options.
set -eu

"$PROGRAM" --seed 7 > first
"$PROGRAM" --seed 7 > second
cmp first second
test "$(grep -c '^row [#.+PC]\{48\}$' first)" = 32

# Saves five floors in a new folder, and prints the checksum of their texts and pictures.
checksum_of() {
  folder=$1
  shift
  "$PROGRAM" "$@" --count 5 --out "$folder" > "$folder.report"
  cat "$folder"/floor-[1-5].* | cksum
}

test "$(checksum_of blobs --density 70)" = '3519077244 181116'
test "$(checksum_of rows --row-length 8)" = '1919322823 449452'
test "$(checksum_of station_zones --station-zones)" = '1252232514 303456'
