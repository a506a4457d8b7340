#!/bin/sh
# Makes two large plans with the built program, $PROGRAM. The expected reports come from the first
# version, which tried every gap for every space in 16-bit lanes.
set -eu

here=$(dirname "$0")
. "$here/helpers.sh"

"$PROGRAM" "$examples/machining.csv" --add 20 | diff "$here/machining.txt" -
"$PROGRAM" "$examples/bottling.csv" --add 200 | diff "$here/bottling.txt" -
