import sim
import ./line { Machine }
import ./plain
import ./samples { any_line, any_line_from, jamming, steady }
import ./run { Run }

// A run's counted parts are those of its whole length, less those of its warm-up.
fn plain_output(line: Line, trial: Trial) -> List<Int> {
  List.filled_by(trial.runs, number => {
    finished = [trial.warm_up, trial.warm_up + trial.in_a_row].map(shifts => {
      if shifts == 0 { return 0 }
      plain.outcome_of(line, Run {
        seconds: shifts * trial.shift_seconds,
        seed: trial.seed,
        number,
      }).finished
    })

    finished[1] - finished[0]
  })
}

// Splits about `seconds` into the shifts of a run.
fn any_trial(seconds: Int, runs: Int, seed: Int) -> Trial {
  (warm_up, in_a_row) = sim.one_of([(0, 1), (1, 1), (0, 3), (2, 2), (4, 1)])
  Trial { shift_seconds: seconds / (warm_up + in_a_row), runs, seed, in_a_row, warm_up }
}

// Replays the plan, and tries every other place for each space with plain runs.
test "each space goes where it helps most, until none helps" (seed: Int, count: u8) {
  line = any_line()
  trial = any_trial(80, sim.one_of([3, 3, 30]), seed)
  found = plan(line, Int(count) % 5, trial)
  expect found.today.counted.finished_by_run == plain_output(line, trial)

  var layout = copy line
  for step_number in 0..=found.steps.size {
    before = plain_output(layout, trial)
    var gains = List<Int>()
    for at, machine in layout {
      var other = copy layout
      if machine.spaces < machine.floor_space { other[at].spaces += 1 }
      gains.push(plain_output(other, trial).sum() - before.sum())
    }

    step = found.steps.get(step_number) else {
      expect found.ending is :all_added or gains.max() == 0
      break
    }

    expect gains[step.after] > 0 and gains.max() == gains[step.after]
    expect gains.find(gains[step.after]) == step.after
    layout[step.after].spaces += 1
    after = plain_output(layout, trial)
    expect step.gain == Estimate.of_counts(
      List.filled_by(trial.runs, at => after[at] - before[at]),
      trial.in_a_row,
    )
  }

  expect found.new_line == layout
  expect found.new_results.counted.finished_by_run == plain_output(layout, trial)
  if found.ending is not :all_added {
    expect (found.ending is :floor_is_full)
      == layout.all(machine => machine.spaces == machine.floor_space)
  }
}

const ten_minutes = Trial { shift_seconds: 600, runs: 32, seed: 1 }

fn roomy(cycle_seconds: Int) -> Machine { Machine { ..steady(cycle_seconds), floor_space: 9 } }

test "spaces go between the two machines that hold each other up" {
  found = plan([roomy(1), jamming(floor_space: 9), jamming(floor_space: 0)], 3, ten_minutes)
  expect found.steps.map(step => step.after) == [1, 1, 1]
  expect found.ending == :all_added
}

test "it stops when the floor is full" {
  found = plan([jamming(floor_space: 2), jamming(floor_space: 0)], Size.largest(), ten_minutes)
  expect found.steps.size == 2 and found.ending == :floor_is_full
  expect plan([jamming(floor_space: 0)], 1, ten_minutes).ending == :floor_is_full
}

test "storage is no help to a line that never breaks down" {
  found = plan([roomy(3), roomy(7), steady(5)], 3, ten_minutes)
  expect found.steps.is_empty() and found.ending == :no_space_helps
}

// With this seed, the counted shift finishes 6 parts. A space in the first gap leaves it at 6, and
// one in the second lowers it to 4.
test "a space that adds nothing to the counted shifts, or loses, isn't advised" {
  line: Line = [jamming(each(0, 1)), jamming(1), jamming(0), jamming(0)]
  found = plan(line, 1, Trial { shift_seconds: 60, runs: 1, seed: 477, warm_up: 1 })
  expect found.steps.is_empty() and found.ending == :no_space_helps
}

// This line has enough gaps for weak ones to be ruled out together, which plain runs never do.
test "ruling gaps out doesn't change the plan" (seed: Int) {
  var line = any_line_from(sim.one_of([2, 1, 8]))
  for edit machine in line { machine.floor_space += Sim.below(4) }
  trial = any_trial(120, 4, seed)
  expect plan(line, 4, trial) == plan(line, 4, Trial { ..trial, engine: :plain_runs })
}
