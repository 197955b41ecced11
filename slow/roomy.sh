#!/bin/sh
# Runs test/large.sh on a floor with 400,000 aisle cells. Set PROGRAM, and run it in an empty folder.
set -eu

DENSITY=60 sh "$(dirname "$0")/../test/large.sh"
