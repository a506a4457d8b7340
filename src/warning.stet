// Warns of a report that's right about the simulated shifts, but may mislead about the real ones.
import ./line { Line, Machine }
import ./trial { Trial }

const fewest_counted_cycles = 50

// Each has the position of the machine to name.
pub type Warning =
  | few_cycles(Size)    // Runs start in step, so most can gain or miss the same part in a shift.
  | long_repairs(Size)  // Runs start with no machine broken, which cuts these short.

fn ever_fails(machine: Machine) -> Bool { machine.reliability.failures_per_hour > 0.0 }
fn repair_seconds(machine: Machine) -> F64 { machine.reliability.mean_repair_seconds }

// It's worked out in minutes first, as a repair time is, so that equal times round the same way.
fn tenth_of_run(trial: Trial) -> F64 { F64(trial.run_seconds()) / 600.0 * 60.0 }

spec fn is_slowest(line: Line, at: Size) -> Bool {
  at < line.size and every other, machine in line {
    machine.cycle_seconds < line[at].cycle_seconds
      or (machine.cycle_seconds == line[at].cycle_seconds and other >= at)
  }
}

spec fn has_longest_repairs(line: Line, at: Size) -> Bool {
  at < line.size and ever_fails(line[at]) and every other, machine in line {
    not ever_fails(machine)
      or repair_seconds(machine) < repair_seconds(line[at])
      or (repair_seconds(machine) <= repair_seconds(line[at]) and other >= at)
  }
}

pub fn find(line: Line, trial: Trial) -> Warning? {
  claim (result is some(:few_cycles(_)))
    == (trial.warm_up > 0
      and line.any(machine => trial.in_a_row * trial.shift_seconds < 50 * machine.cycle_seconds))
  claim if result is some(:few_cycles(at)) { is_slowest(line, at) }
  claim (result is some(:long_repairs(_)))
    == (trial.warm_up == 0
      and line.any(
        machine => ever_fails(machine) and repair_seconds(machine) > tenth_of_run(trial)
      ))
  claim if result is some(:long_repairs(at)) { has_longest_repairs(line, at) }

  if trial.warm_up > 0 { few_cycles(line, trial) } else { long_repairs(line, trial) }
}

fn few_cycles(line: Line, trial: Trial) -> Warning? {
  slowest = try line.find_max_by(machine => machine.cycle_seconds)
  counted_seconds = trial.run_seconds() - trial.warm_up_seconds()
  if counted_seconds >= fewest_counted_cycles * line[slowest].cycle_seconds { return none }
  :few_cycles(slowest)
}

fn long_repairs(line: Line, trial: Trial) -> Warning? {
  longest =
    try line.find_max_by(machine => if ever_fails(machine) { repair_seconds(machine) } else { 0.0 })
  is_long = ever_fails(line[longest]) and repair_seconds(line[longest]) > tenth_of_run(trial)
  if is_long { :long_repairs(longest) } else { none }
}

pub fn Warning.message(self, line: Line) -> Text {
  match self {
    :few_cycles(at) => "a run counts fewer than {fewest_counted_cycles} cycles of {line[at].name}, "
      + "so other shifts may differ. Raise --in-a-row."
    :long_repairs(at) => "each run starts with {line[at].name} repaired. "
      + "If its long repairs carry over, use --warm-up."
  }
}
