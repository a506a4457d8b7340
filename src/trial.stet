// The runs of shifts that a line is taken through.
import ./line { Machine }
import ./model
import ./results { Outputs, Stretch }
import ./run { Elapsed, Run, RunNumber, RunSeconds, longest_run, most_runs }

const most_shifts = most_runs  // A run may count just one.

pub type RunCount = Int where 1 <= it <= most_runs
pub type ShiftSeconds = Int where 1 <= it <= longest_run
pub type ShiftCount = Int where 1 <= it <= most_shifts
pub type ShiftsInARow = Int where 1 <= it <= 1000
pub type WarmUpShifts = Int where 0 <= it <= 1000

// Both give the same results.
pub type Engine = simd_lanes | plain_runs

// Each run starts with an empty line, works its warm-up shifts, and then the `in_a_row` that are
// counted.
pub data Trial {
  shift_seconds: ShiftSeconds,
  runs: RunCount,
  seed: Int,
  engine: Engine = :simd_lanes,
  in_a_row: ShiftsInARow = 1,
  warm_up: WarmUpShifts = 0,
} where runs * in_a_row <= most_shifts and (warm_up + in_a_row) * shift_seconds <= longest_run

pub fn Trial.shifts(self) -> ShiftCount { @runs * @in_a_row }
pub fn Trial.warm_up_seconds(self) -> Elapsed { @warm_up * @shift_seconds }
pub fn Trial.run_seconds(self) -> RunSeconds { (@warm_up + @in_a_row) * @shift_seconds }
pub fn Trial.keeps_parts(self) -> Bool { @run_seconds() > @shift_seconds }

pub fn Trial.run(self, number: RunNumber) -> Run {
  Run { seconds: @run_seconds(), seed: @seed, number }
}

// How many parts each run finishes in its first `seconds`, by the model that plain runs are proved
// to follow.
pub spec fn Trial.finished_by(self, line: [Machine], seconds: Int) -> [Int] {
  claim result.size == @runs

  range_list(0, @runs).map(number => model.output(line, @run(number), seconds))
}

// How many it finishes in its counted shifts.
pub spec fn Trial.outputs(self, line: [Machine]) -> [Int] {
  claim result.size == @runs

  range_list(0, @runs).map(number => {
    @finished_by(line, (@warm_up + @in_a_row) * @shift_seconds)[number]
      - @finished_by(line, @warm_up * @shift_seconds)[number]
  })
}

// Each counted shift has the parts that each run finishes in that shift's own seconds.
pub spec fn Trial.has_shifts(self, line: [Machine], shifts: [Stretch]) -> Bool {
  every at, shift in shifts {
    before = @finished_by(line, (@warm_up + at) * @shift_seconds)
    after = @finished_by(line, (@warm_up + at + 1) * @shift_seconds)
    shift.finished_by_run.size == @runs
      and every number, parts in shift.finished_by_run { parts == after[number] - before[number] }
  }
}

pub spec fn Trial.gives(self, line: [Machine], outputs: Outputs) -> Bool {
  outputs.counted == @outputs(line)
    and outputs.warm_up == @finished_by(line, @warm_up_seconds()).sum()
}

pub proof fn counted_total(trial: Trial, line: [Machine]) {
  claim trial.outputs(line).sum()
    == trial.finished_by(line, trial.run_seconds()).sum()
      - trial.finished_by(line, trial.warm_up_seconds()).sum()
}

pub proof fn room_never_lowers_total(
  trial: Trial,
  tight: [Machine],
  roomy: [Machine],
  seconds: Int,
) {
  require model.is_as_roomy(roomy, tight)
  claim trial.finished_by(tight, seconds).sum() <= trial.finished_by(roomy, seconds).sum()

  prove every number in 0..trial.runs {
    trial.finished_by(tight, seconds)[number] <= trial.finished_by(roomy, seconds)[number]
  } by {
    model.room_never_lowers_output(tight, roomy, trial.run(number), seconds)
  }
}
