#!/bin/sh
# Checks that long cycles don't slow down the built program, $PROGRAM. It compares processor time,
# which depends little on what else the machine is doing.
set -eu

. "$(dirname "$0")/helpers.sh"

# Prints the milliseconds that it takes to plan for 30 machines, with cycles of $1 and $2 in turn,
# and $3 shifts in a row.
time_plan() (
  {
    echo "$header"
    for n in $(seq 29); do echo "M$n,$((n % 2 ? $1 : $2)),0.5,10,1,10,10"; done
    echo "M30,$2,0.5,10,,,10"
  } | "$PROGRAM" - --in-a-row "$3" --add 1 > out || exit 1
  times > used
  awk -F '[ms ]' 'NR == 2 { print int(1000 * (60 * ($1 + $4) + $2 + $5)) }' used
)

# Expects a plan to take at most twice as long as it does with its long cycles cut to 256 s. Other
# work can slow down either of the two, so they're timed again before that counts as a failure.
expect_no_jump() {
  for _ in 1 2 3 4; do
    usual=$(time_plan 256 $(($2 < 256 ? $2 : 256)) "$3")
    taken=$(time_plan "$@")
    if [ "$taken" -le $((2 * usual)) ]; then return; fi
    echo "cycles of $1 s and $2 s took $taken ms, against $usual ms with at most 256 s"
  done

  exit 1
}

expect_no_jump 257 257 15

# Long cycles across their range, and then beside short ones, in beats of each length.
for long in 300 513 1025 2049 4097 16385 60000; do expect_no_jump "$long" "$long" 4; done
for short in 1 2 8 40; do expect_no_jump 300 "$short" 2; done
