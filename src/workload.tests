import sim
import ./panics { panic_in }
import ./run { Outcome, Tally, most_runs }
import ./samples { any_line, breaking, fragile, run_of, steady }
import ./trial { Engine }

fn Trial.counted(self, line: Line) -> Stretch { Workload.new(self, line).results(line).counted }

test "the results are those of each run, in order" (seed: Int, count: u8, engine: Engine) {
  line = any_line()
  trial = Trial { shift_seconds: 20, runs: 1 + Int(count) % 70, seed, engine }
  outcomes =
    List.filled_by(trial.runs, number => plain.outcome_of(line, Run { seconds: 20, seed, number }))

  tallies = List.filled_by(line.size, at => Tally {
    working: outcomes.sum(o => o.tallies[at].working),
    starved: outcomes.sum(o => o.tallies[at].starved),
    blocked: outcomes.sum(o => o.tallies[at].blocked),
    broken: outcomes.sum(o => o.tallies[at].broken),
    scrapped: outcomes.sum(o => o.tallies[at].scrapped),
  })

  found = trial.counted(line)
  expect found.seconds == 20 and found.finished_by_run == outcomes.map(o => o.finished)
  expect found.total == Outcome {
    started: outcomes.sum(o => o.started),
    finished: outcomes.sum(o => o.finished),
    on_line: outcomes.sum(o => o.on_line),
    tallies,
  }
}

// Each shift is checked against runs of one shift that last until its start and until its end.
test "a change of shift changes nothing" (seed: Int, engine: Engine) {
  line = any_line()
  shift_seconds = 1 + Sim.below(20)
  trial = Trial {
    shift_seconds,
    runs: 3,
    seed,
    engine,
    in_a_row: 1 + Sim.below(4),
    warm_up: Sim.below(3),
  }

  found = Workload.new(trial, line).results(line)
  expect found.shifts.size == trial.in_a_row

  var before = if trial.warm_up == 0 {
    Stretch.at_start(line, 3)
  } else {
    Trial { shift_seconds: trial.warm_up * shift_seconds, runs: 3, seed }.counted(line)
  }

  expect found.warm_up == before
  for at, shift in found.shifts {
    after =
      Trial { shift_seconds: (trial.warm_up + at + 1) * shift_seconds, runs: 3, seed }.counted(line)
    expect shift.seconds == shift_seconds and shift.carried_in == before.total.on_line
    expect shift.total.on_line == after.total.on_line
    expect shift.finished_by_run
      == List.filled_by(3, run => after.finished_by_run[run] - before.finished_by_run[run])

    var sum = copy before.total
    sum.add(shift.total)
    expect sum.started == after.total.started and sum.tallies == after.total.tallies
    before = after
  }

  expect Workload.new(trial, line).outputs_with_spaces(line, [[]]) == [found.outputs()]
}

// It works for 30 seconds between repairs of 10, so it's broken a quarter of the time.
test "a lone machine's downtime is what theory says" {
  saw = breaking(steady(5), per_hour: 120.0, repair: 10.0, scrap: 100.0)
  trial = Trial { shift_seconds: 4000, runs: 32, seed: 1 }
  results = trial.counted([saw])
  expect (results.total.tallies[0].broken - 32_000).abs() < 2300  // Four standard errors.
}

test "the most runs that are allowed" {
  set_time_limit(120s)
  trial = Trial { shift_seconds: 3, runs: most_runs, seed: 1 }
  line: Line = [steady(1)]
  batches = Workload.new(trial, line).batches
  expect batches.sum(batch => Int(batch.count)) == most_runs
  expect simd_lanes.outputs(line, batches[batches.size - 1], 0).whole
    == List.filled(most_runs % rows.lanes, 3)
}

test "runs in several batches" {
  line: Line = [fragile(2, scrap_percent: 30.0), steady(3)]
  (in_a_row, warm_up) = each((1, 0), (2, 1))
  trial = Trial { shift_seconds: 20, runs: 1030, seed: 1, in_a_row, warm_up }
  found = Workload.new(trial, line).results(line)
  expect found == Workload.new(Trial { ..trial, engine: :plain_runs }, line).results(line)
  expect Workload.new(trial, line).outputs_with_spaces(line, [[]]) == [found.outputs()]
}

// The lanes get the stops of a machine that's repaired in a second, so they lose no part, but their
// times are wrong.
test "lanes that run to the wrong times stop the program" {
  var line: Line = [fragile(each(2, 8), scrap_percent: 0.0)]
  workload = Workload.new(Trial { shift_seconds: 96, runs: 3, seed: 1 }, line)
  line[0].reliability.mean_repair_seconds = 9.0
  expect panic_in(() => _ = workload.outputs_with_spaces(line, [[]])).contains("output is wrong")
  expect panic_in(() => _ = workload.results(line)).contains("don't match its parts")
}
