#!/bin/sh
# Makes two large plans with the built program, $PROGRAM. The expected reports come from the first
# version, which tried every gap for every space in 16-bit lanes.
set -eu

here=$(dirname "$0")

"$PROGRAM" "$here/../examples/machining.csv" --add 20 | diff "$here/machining.txt" -
"$PROGRAM" "$here/../examples/bottling.csv" --add 200 | diff "$here/bottling.txt" -
