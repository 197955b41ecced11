#!/bin/sh
# Checks when the built program, $PROGRAM, warns of a floor that's mostly sealed.
set -eu
sealed='--seed 247 --picking 1 --charging 1'

# A warning follows its floor's line.
"$PROGRAM" $sealed --count 2 --out ordered > both_streams 2>&1
test "$(echo $(cut -d : -f 1 both_streams))" = 'floor-247 depot floor-248'

# The run still succeeds if the warning is lost.
"$PROGRAM" $sealed --count 2 --out unwarned > /dev/null 2> /dev/full

# When standard output is lost, a floor that wasn't printed has no warning, but a saved one does.
warnings_from() { "$PROGRAM" "$@" 2>&1 > /dev/full | grep -c warning; }
test "$(warnings_from $sealed)" = 0
test "$(warnings_from $sealed --out unreported)" = 1
