import sim
import ./line { Machine }
import ./plain
import ./rows
import ./script { Script }
import ./run { Run, most_runs }
import ./samples { any_line, any_line_from, breaking, fragile, run_of, steady }

// `first` lasts as long as all of `shifts`, and the lanes are read at the end of each.
fn expect_same_as_plain(
  line: Line,
  first: Run,
  count: rows.LaneCount,
  is_scripted: Bool = true,
  shifts: Int = 1,
) {
  scripts = if is_scripted {
    List.filled_by(line.size, at => Script.new(line[at], at, first, count))
  } else {
    List<Script>()
  }

  batch = Batch { first, count, scripts }
  times: List<Elapsed> = List.filled_by(shifts, at => (at + 1) * first.seconds / shifts)
  by_lane = List.filled_by(count, lane => plain.readings(line, batch.run(lane), times))
  expected = List.filled_by(shifts, at => by_lane.map(readings => readings[at]))
  var outcomes = List.filled(shifts, List<Outcome>())
  each_reading(line, batch, times, (at, outcome) => outcomes[at].push(outcome))
  expect outcomes == expected

  // The last shift is counted, and any others are the warm-up.
  finished = [List.filled(count, 0)] + expected.map(readings => readings.map(one => one.finished))
  expect outputs(line, batch, (shifts - 1) * first.seconds / shifts)
    == Counts { warm_up: finished[shifts - 1], whole: finished[shifts] }
}

test "each lane comes out exactly as a plain run does" (seed: Int, seconds: u8, is_scripted: Bool) {
  first = Run {
    seconds: 1 + Int(seconds),
    seed,
    number: sim.one_of([0, 512, most_runs - rows.lanes]),
  }

  expect_same_as_plain(any_line(), first, sim.one_of([9, 1, 70]), is_scripted)
}

test "in beats of each length" (seed: Int, cycles: u8, is_scripted: Bool) {
  shortest = sim.one_of([32, 8, 2, 1])
  seconds = 1 + Sim.below(shortest * (1 + Int(cycles) / 4))
  line = any_line_from(shortest)
  expect_same_as_plain(line, Run { seconds, seed, number: 0 }, 5, is_scripted)
}

// Some shifts are whole beats, some aren't, and some are shorter than a cycle.
test "at each change of shift" (seed: Int, is_scripted: Bool) {
  shortest = sim.one_of([32, 8, 2, 1])
  shift_seconds = sim.one_of([shortest, 1, 2]) * (1 + Sim.below(12))
  shifts = 2 + Sim.below(5)
  first = Run { seconds: shifts * shift_seconds, seed, number: 0 }
  expect_same_as_plain(any_line_from(shortest), first, 5, is_scripted, shifts)
}

test "a warm-up can end in any second of a beat" {
  machine = breaking(steady(each(1, 2, 3, 8, 32)), per_hour: 300.0, repair: 3.0, scrap: 30.0)
  line: Line = [steady(each(2, 8, 32)), machine]
  batch = Batch { first: run_of(each(160, 171)), count: 9, scripts: [] }
  times: List<Elapsed> = List.filled_by(33, at => 100 + at)
  by_lane = List.filled_by(batch.count, lane => plain.readings(line, batch.run(lane), times))
  whole = outputs(line, batch, 0).whole
  for at, time in times {
    warm_up = by_lane.map(readings => readings[at].finished)
    expect outputs(line, batch, time) == Counts { warm_up, whole }
  }
}

test "a machine that ruins many parts in one beat" {
  cycle_seconds = each(8, 32)
  per_hour = 3600.0 / F64(cycle_seconds) * 2.0
  ruining = breaking(steady(cycle_seconds, spaces: 2), per_hour, repair: 1.0, scrap: 100.0)
  line: Line = [ruining, steady(cycle_seconds, spaces: 3), ruining, ruining, steady(cycle_seconds)]
  expect_same_as_plain(line, run_of(40 * cycle_seconds + 3), 20)
  expect_same_as_plain(line, run_of(40 * cycle_seconds), 20, shifts: 20)
}

// The scalar code takes the machines of a quick line eight at a time, and a longer line isn't
// quick.
test "long lines with short cycles" {
  size = each(8, 9, 17, 32, 33)
  shortest = each(1, 2)
  line: Line = List.filled_by(size, at => {
    breaking(steady(shortest + at % 3, spaces: at % 2), per_hour: 200.0, repair: 3.0, scrap: 20.0)
  })

  expect_same_as_plain(line, run_of(201), 4)
}

test "a line of two-second cycles, with repairs that pass the horizon" {
  machine = breaking(steady(2), per_hour: 20.0, repair: 400.0, scrap: 50.0)
  line: Line = [Machine { ..machine, spaces: 40, floor_space: 40 }, machine]
  expect_same_as_plain(line, run_of(each(3000, 3001)), 30, shifts: each(1, 4))
}

test "machines that break every second" {
  scrap_percent = each(0.0, 50.0, 100.0)
  line: Line = [steady(1, spaces: 2), fragile(each(1, 2), scrap_percent), fragile(1, scrap_percent)]
  expect_same_as_plain(line, run_of(40), rows.lanes, shifts: each(1, 4))
}

// The first machine fills the largest storage. The second has the longest cycle, and in many lanes
// a repair that outlasts the run.
test "counts that pass 16 bits" {
  set_time_limit(120s)
  kiln = breaking(steady(60_000), per_hour: 2.0, repair: 100_000.0, scrap: 50.0)
  expect_same_as_plain([steady(1, spaces: 60_000), kiln], run_of(70_000), 32)
}

test "a cycle that's longer than the ring of pulses" {
  slow = breaking(steady(each(257, 263)), per_hour: 30.0, repair: 2.0, scrap: 50.0)
  expect_same_as_plain([steady(each(2, 8, 32)), slow], run_of(1500), 8, shifts: each(1, 15))
}

// Most of their jobs are routine, and a part that's ruined at once is replaced in the same beat.
test "slow machines side by side" {
  slow = breaking(steady(each(257, 288, 319), spaces: 1), per_hour: 8.0, repair: 1.0, scrap: 80.0)
  line: Line = [slow, steady(each(1, 8, 32), spaces: 2), slow, steady(300)]
  expect_same_as_plain(line, run_of(1920), 12, shifts: each(1, 6))
}
