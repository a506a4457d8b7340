#!/bin/sh
# Checks that long cycles don't slow down the built program, $PROGRAM. It compares processor time,
# which depends little on what else the machine is doing.
set -eu

header=machine,cycle_seconds,failures_per_hour,repair_minutes,spaces,floor_space,scrap_percent

# Prints the milliseconds that it takes to plan for 30 machines, with cycles of $1 and $2 in turn.
time_plan() (
  {
    echo "$header"
    for n in $(seq 29); do echo "M$n,$((n % 2 ? $1 : $2)),0.5,10,1,10,10"; done
    echo "M30,$2,0.5,10,,,10"
  } | "$PROGRAM" - --in-a-row 15 --add 1 > out
  times > used
  awk -F '[ms ]' 'NR == 2 { print int(1000 * (60 * ($1 + $4) + $2 + $5)) }' used
)

usual=$(time_plan 256 256)
taken=$(time_plan 257 257)
if [ "$taken" -gt $((2 * usual)) ]; then
  echo "cycles of 257 s took $taken ms, against $usual ms with 256 s"
  exit 1
fi
