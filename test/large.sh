#!/bin/sh
# Runs the built program, $PROGRAM, at each of its limits. The program checks each reported shift's
# parts and seconds as it goes, so finishing at all shows that they add up.
set -eu

. "$(dirname "$0")/helpers.sh"

long_line() {
  echo "$header"
  for n in $(seq 2 "$1"); do echo "m$n,$((25 + n % 6)),1,3,1,4,"; done
  echo "last,30,1,3,,,"
}

# The longest shift. The slower machine makes a part every 2 seconds, after waiting 1 for its first.
printf '%s\nfast,1,0,,60000,60000,\nslow,2,0,,,,\n' "$header" > steady.csv
"$PROGRAM" steady.csv --shift-length 8760h --shifts 1 > out
expect_text out '15,828,001 started = 15,767,999 finished + 0 scrapped + 60,002 on the line'

# The most shifts.
printf '%s\nsaw,2,200,0.1,0,1,\npack,2,200,0.1,,,\n' "$header" > jamming.csv
"$PROGRAM" jamming.csv --shift-length 1m --shifts 1000000 > out
expect_text out 'With 1 more space:'

# The longest run, of 1,095 shifts. Storage is full by the end of its warm-up.
"$PROGRAM" steady.csv --warm-up 95 --in-a-row 1000 --shifts 1000 > out
expect_text out \
  '60,002 carried in + 14,400,000 started = 14,400,000 finished + 0 scrapped + 60,002 on'

# The most shifts in a run, and in all.
"$PROGRAM" jamming.csv --shift-length 1m --warm-up 1000 --in-a-row 1000 > out
expect_text out 'Simulated 1,000,000 shifts'
expect_text out 'With 1 more space:'

# A long line, planned in full, and a very long one.
long_line 30 | "$PROGRAM" - --shifts 64 --shift-length 1h > out
expect_text out 'With 5 more spaces:'
long_line 5000 | "$PROGRAM" - --shifts 32 --shift-length 1h --add 0 > out
expect_text out m5000

# An order for thousands of spaces, in the smallest racks and the largest. With the second, the last
# rack would overrun the floor.
printf '%s\nsaw,1,0.5,60,0,2050,\npack,1,0.5,60,,,\n' "$header" > long_repairs.csv
"$PROGRAM" long_repairs.csv --add 2001 --shifts 8 --rack 2 > out
expect_text out 'saw and pack    2,001  1,001       0        2,002'
"$PROGRAM" long_repairs.csv --add 60000 --shifts 8 --rack 100 > out
expect_text out 'saw and pack    2,050     20      50        2,050'
