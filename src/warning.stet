// Warns of a report that's right about the simulated shifts, but may mislead about the real ones.
import ./line { Line }
import ./trial { Trial }

const fewest_counted_cycles = 50

// Each has the position of the machine to name.
pub type Warning =
  | few_cycles(Size)  // Runs start in step, so most can gain or miss the same part in a shift.

spec fn is_slowest(line: Line, at: Size) -> Bool {
  at < line.size and every other, machine in line {
    machine.cycle_seconds < line[at].cycle_seconds
      or (machine.cycle_seconds == line[at].cycle_seconds and other >= at)
  }
}

pub fn find(line: Line, trial: Trial) -> Warning? {
  claim (result is some(:few_cycles(_)))
    == (trial.warm_up > 0
      and line.any(machine => trial.in_a_row * trial.shift_seconds < 50 * machine.cycle_seconds))
  claim if result is some(:few_cycles(at)) { is_slowest(line, at) }

  if trial.warm_up > 0 { few_cycles(line, trial) } else { none }
}

fn few_cycles(line: Line, trial: Trial) -> Warning? {
  slowest = try line.find_max_by(machine => machine.cycle_seconds)
  counted_seconds = trial.run_seconds() - trial.warm_up_seconds()
  if counted_seconds >= fewest_counted_cycles * line[slowest].cycle_seconds { return none }
  :few_cycles(slowest)
}

pub fn Warning.message(self, line: Line) -> Text {
  match self {
    :few_cycles(at) => "a run counts fewer than {fewest_counted_cycles} cycles of {line[at].name}, "
      + "so other shifts may differ. Raise --in-a-row."
  }
}
