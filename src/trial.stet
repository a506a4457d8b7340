// The runs of shifts that a line is taken through.
import ./line { Machine }
import ./model
import ./results { Outputs, Stretch }
import ./run { Elapsed, Run, RunNumber, RunSeconds, longest_run, most_runs }

part proofs/trial

const most_shifts = most_runs  // A run may count just one.

pub type RunCount = Int where 1 <= it <= most_runs
pub type ShiftSeconds = Int where 1 <= it <= longest_run
pub type ShiftCount = Int where 1 <= it <= most_shifts
pub type ShiftsInARow = Int where 1 <= it <= 1000
pub type WarmUpShifts = Int where 0 <= it <= 1000

// Both give the same results.
pub type Engine = simd_lanes | plain_runs

// Each run starts with an empty line, works its warm-up shifts, and then the `in_a_row` that are
// counted.
pub data Trial {
  shift_seconds: ShiftSeconds,
  runs: RunCount,
  seed: Int,
  engine: Engine = :simd_lanes,
  in_a_row: ShiftsInARow = 1,
  warm_up: WarmUpShifts = 0,
} where runs * in_a_row <= most_shifts and (warm_up + in_a_row) * shift_seconds <= longest_run

pub fn Trial.shifts(self) -> ShiftCount { @runs * @in_a_row }
pub fn Trial.warm_up_seconds(self) -> Elapsed { @warm_up * @shift_seconds }
pub fn Trial.run_seconds(self) -> RunSeconds { (@warm_up + @in_a_row) * @shift_seconds }
pub fn Trial.keeps_parts(self) -> Bool { @run_seconds() > @shift_seconds }

pub fn Trial.run(self, number: RunNumber) -> Run {
  Run { seconds: @run_seconds(), seed: @seed, number }
}
