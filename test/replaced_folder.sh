#!/bin/sh
# Replaces the folder that the built program, $PROGRAM, is saving a floor in. The floor has many
# zones, so that its picture takes a while to write.
set -eu

# Saves over a small floor in `floors`, and runs the given command once that save has begun.
save_during() {
  "$PROGRAM" --density 30 --out floors > report
  (
    set +e
    "$PROGRAM" --width 1000 --height 1000 --density 95 --capacity 1 --out floors > report
    echo $? > status
  ) &
  until test -e floors/.*svg*saving* || test -e status; do :; done
  eval "$1"
  wait

  test "$(cat status)" = 0
  test "$(echo $(ls -A kept))" = 'floor-1.svg floor-1.txt'
  grep -q '^floor seed 1 width 1000 ' kept/floor-1.txt
  grep -q '95% racks' kept/floor-1.svg
  test -z "$(ls -A floors/)"
}

mkdir moved linked
cd moved
save_during 'mv floors kept; mkdir floors'

cd ../linked
mkdir kept other
ln -s kept floors
save_during 'ln -sfn other floors'
