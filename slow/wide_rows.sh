#!/bin/sh
# Runs test/large_rows.sh on a floor of 1,000 by 1,000. Set PROGRAM, and run it in an empty folder.
set -eu

WIDTH=1000 sh "$(dirname "$0")/../test/large_rows.sh"
