#!/bin/sh
# Compares the lanes of the built program, $PROGRAM, with plain runs, on made-up lines. The tests in
# src/ do so too, but with short shifts, few lanes and no real vector instructions.
set -eu

. "$(dirname "$0")/helpers.sh"

# Sets $picked to one of its arguments. The numbers are the same on every machine.
state=1
pick() {
  state=$(((state * 75 + 74) % 65537))
  shift $((state % $#))
  picked=$1
}

# Writes line.csv, with $1 machines whose cycles are at least $2 seconds.
make_line() {
  echo "$header"
  for n in $(seq "$1"); do
    pick 0 0 0 1 2 5 13 33;      cycle=$(($2 + picked))
    pick 0 3 20 20 90 400;       failures=$picked
    pick 0.017 0.05 0.3 1 9 100; repair=$picked
    pick 0 0 1 2 7 15 16;        storage="$picked,$((picked + 2))"
    pick 0 10 50 100;            scrap=$picked
    if [ "$n" = "$1" ]; then storage=,; fi
    echo "m$n,$cycle,$failures,$repair,$storage,$scrap"
  done
} > line.csv

for shortest in 1 2 7 8 31 32 240; do
  for size in 2 3 5 9; do
    make_line "$size" "$shortest"
    seconds=$((1500 + state % 999))
    expect_same_as_plain line.csv --shifts $((1100 / size / size)) --shift-length "${seconds}s" \
      --add 3
  done
done

# Runs of several shifts. Some shifts are whole beats of each length, and some aren't.
for shortest in 1 2 8 32 240; do
  for seconds in 320 328 330 331; do
    pick 2 3 5;   make_line "$picked" "$shortest"
    pick 0 1 1 3; warm_up=$picked
    pick 1 2 5;   in_a_row=$picked
    expect_same_as_plain line.csv --shifts $((520 * in_a_row)) --shift-length "${seconds}s" \
      --add 3 --in-a-row "$in_a_row" --warm-up "$warm_up"
  done
done

# Long cycles, by themselves and beside short ones, in runs that outlast the alarms' dials.
for cycles in '257 1025 300' '1 4097 288' '511 2 2049' '319 8 319' '32 60000 33000'; do
  for failures in 0.05 6; do
    echo "$header" > line.csv
    for cycle in $cycles; do
      pick 0.017 0.017 30; repair=$picked
      pick 0 50 100
      echo "m$state,$cycle,$failures,$repair,0,2,$picked" >> line.csv
    done
    echo "last,260,$failures,0.017,,,50" >> line.csv
    expect_same_as_plain line.csv --shifts 140 --shift-length 16h --add 1 --in-a-row 2 --warm-up 1
  done
done

# The first 512 runs' stops are kept, and the rest don't fit, so they're drawn for each layout.
printf '%s\nsaw,40,3600,0.017,0,1,1\npack,40,3600,0.017,,,1\n' "$header" > line.csv
expect_same_as_plain line.csv --shifts 600 --shift-length 4h --add 1
