#!/bin/sh
# Tests the output and exit codes of the built program, $PROGRAM. It runs in an empty folder.
set -eu

. "$(dirname "$0")/helpers.sh"

example=$examples/brackets.csv

expect_exit 0 "$PROGRAM" "$example"
expect_text out 'Simulated 1,000 shifts of 28,800s'

# Only an optimized build uses real vector instructions, so compare them with plain runs here.
expect_same_as_plain "$example" --shifts 70 --seed -5

# These have the longest beats and the shortest, and a second batch of lanes.
expect_same_as_plain "$examples/machining.csv" --shifts 5 --shift-length 2h --add 3
expect_same_as_plain "$examples/bottling.csv" --shifts 515 --shift-length 1001s --add 3
expect_same_as_plain "$examples/machining.csv" --shifts 6 --shift-length 1h --add 3 \
  --in-a-row 3 --warm-up 1

cat > extreme.csv <<END
$header
fills storage,1,0,,59999,60000,
always breaks,2,3600,0.017,0,2,10
long repairs,3,0.1,2000,40000,60000,50
longest cycle,60000,0.05,1,,,50
END
expect_same_as_plain extreme.csv --shifts 33 --shift-length 100h
expect_same_as_plain extreme.csv --shifts 36 --shift-length 10h --in-a-row 9 --warm-up 1

# One core gives the same report as all of them.
if command -v taskset > /dev/null; then
  "$PROGRAM" "$example" --shifts 200 > all_cores
  first_core=$(taskset -cp $$ | sed 's/.*: *//; s/[-,].*//')
  expect_exit 0 taskset -c "$first_core" "$PROGRAM" "$example" --shifts 200
  diff all_cores out
fi

# A warning comes after the report.
expect_exit 0 "$PROGRAM" "$example" --shift-length 10m
expect_text err 'warning: each run starts with Paint repaired'
"$PROGRAM" "$example" --shift-length 10m > both 2>&1
cat out err | diff - both

expect_exit 2 "$PROGRAM" missing
expect_text err 'no such file or folder'

expect_exit 0 "$PROGRAM" --help
expect_text out usage
