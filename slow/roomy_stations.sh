#!/bin/sh
# Runs test/large_stations.sh on a floor with 600,000 aisle cells, where one zone has nearly all the
# stations. Set PROGRAM, and run it in an empty folder.
set -eu

DENSITY=40 CAPACITY=1000000 sh "$(dirname "$0")/../test/large_stations.sh"
