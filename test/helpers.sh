# What the other scripts here share. They each run in an empty folder, with the built program in
# $PROGRAM.

examples=$(dirname "$0")/../examples
header=machine,cycle_seconds,failures_per_hour,repair_minutes,spaces,floor_space,scrap_percent

# Runs a command, saves what it prints in the files out and err, and checks its exit code.
expect_exit() {
  expected_code=$1
  shift
  code=0
  "$@" > out 2> err || code=$?
  if [ "$code" != "$expected_code" ]; then
    echo "$*: expected exit code $expected_code, but got $code: $(cat err)"
    exit 1
  fi
}

# Expects the file $1 to contain the text $2.
expect_text() {
  grep -qF -- "$2" "$1" || { echo "expected '$2' in $1, but got: $(cat "$1")"; exit 1; }
}

# Expects the same report from the lanes as from plain runs, given a file and any options.
expect_same_as_plain() {
  expect_exit 0 "$PROGRAM" "$@" --plain
  mv out plain
  expect_exit 0 "$PROGRAM" "$@"
  diff plain out || { echo "with $*, for:"; cat "$1"; exit 1; }
}
