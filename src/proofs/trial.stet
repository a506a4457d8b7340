// What a trial should give on a line, by the model.
part of trial

// How many parts each run finishes in its first `seconds`, by the model that plain runs are proved
// to follow.
pub spec fn Trial.finished_by(self, line: [Machine], seconds: Int) -> [Int] {
  claim result.size == @runs

  range_list(0, @runs).map(number => model.output(line, @run(number), seconds))
}

// How many it finishes in its counted shifts.
pub spec fn Trial.outputs(self, line: [Machine]) -> [Int] {
  claim result.size == @runs

  range_list(0, @runs).map(number => {
    @finished_by(line, (@warm_up + @in_a_row) * @shift_seconds)[number]
      - @finished_by(line, @warm_up * @shift_seconds)[number]
  })
}

// Each counted shift has the parts that each run finishes in that shift's own seconds.
pub spec fn Trial.gives_shifts(self, line: [Machine], shifts: [Stretch]) -> Bool {
  every at, shift in shifts {
    before = @finished_by(line, (@warm_up + at) * @shift_seconds)
    after = @finished_by(line, (@warm_up + at + 1) * @shift_seconds)
    shift.finished_by_run.size == @runs
      and every number, parts in shift.finished_by_run { parts == after[number] - before[number] }
  }
}

// These are each run's counted parts, and those of all the warm-ups.
pub spec fn Trial.gives_outputs(self, line: [Machine], outputs: Outputs) -> Bool {
  outputs.counted == @outputs(line)
    and outputs.warm_up == @finished_by(line, @warm_up_seconds()).sum()
}

pub proof fn counted_total(trial: Trial, line: [Machine]) {
  claim trial.outputs(line).sum()
    == trial.finished_by(line, trial.run_seconds()).sum()
      - trial.finished_by(line, trial.warm_up_seconds()).sum()
}

pub proof fn room_never_lowers_total(
  trial: Trial,
  tight: [Machine],
  roomy: [Machine],
  seconds: Int,
) {
  require model.is_as_roomy(roomy, tight)
  claim trial.finished_by(tight, seconds).sum() <= trial.finished_by(roomy, seconds).sum()

  prove every number in 0..trial.runs {
    trial.finished_by(tight, seconds)[number] <= trial.finished_by(roomy, seconds)[number]
  } by {
    model.room_never_lowers_output(tight, roomy, trial.run(number), seconds)
  }
}
