#!/bin/sh
# Checks that the built program, $PROGRAM, never takes lost output for success.
set -eu

exit_code_of() { "$PROGRAM" "$@" > /dev/full 2> /dev/null && echo 0 || echo $?; }

test "$(exit_code_of)" = 1

# A batch that can't print its lines is still saved.
test "$(exit_code_of --count 2 --out floors)" = 101
test -s floors/floor-2.svg
