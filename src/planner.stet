// Adds storage spaces one at a time, each where it adds the most output to the counted shifts.
import ./estimate { Estimate }
import ./layout { with_more_spaces }
import ./line { Line, Machine }
import ./model
import ./search { Search, total_with_space }
import ./results { Results }
import ./trial { Trial }
import ./workload { Workload }

// One more space.
pub data Step {
  after: Size,     // The position of the machine that it follows.
  gain: Estimate,  // The extra parts that it finishes in a shift.
}

pub type Ending = all_added | floor_is_full | no_space_helps

pub data Plan {
  today: Results,
  steps: List<Step>,
  ending: Ending,
  new_line: Line,
  new_results: Results,
}

// Lists the machines that have room for another space before the next one.
fn gaps_with_room(line: Line) -> List<Size> {
  claim every at in result {
    at < line.size - 1 and line[at].spaces < line[at].floor_space
  }

  claim every at in 0..line.size - 1 {
    if line[at].spaces < line[at].floor_space { result.has(at) }
  }

  claim every j in 0..result.size {
    every i in 0..j { result[i] < result[j] }
  }

  var gaps = List<Size>()
  for at in 0..line.size - 1 {
    if line[at].spaces < line[at].floor_space { gaps.push(at) }
  }

  gaps
}

// Returns the position of the highest output, if that beats `current`. The first wins a tie.
fn best_improvement(outputs: [Int], current: Int) -> Size? {
  claim (result is none) == every output in outputs { output <= current }
  claim if result is some(best) {
    best < outputs.size
      and outputs[best] > current
      and (every output in outputs { output <= outputs[best] })
      and every at in 0..best { outputs[at] < outputs[best] }
  }

  best = try outputs.find_max_by(output => output)
  if outputs[best] > current { best } else { none }
}

// The line once the steps have been taken.
spec fn after_steps(line: [Machine], steps: [Step]) -> [Machine] {
  claim model.is_as_roomy(result, line)

  last = steps.last() else return line
  model.with_space(after_steps(line, steps[..steps.size - 1]), last.after)
}

spec fn has_room(line: [Machine], gap: Int) -> Bool {
  0 <= gap < line.size - 1 and line[gap].spaces < line[gap].floor_space
}

// A space there adds output, no other would add more, and none that's nearer the start would tie.
spec fn is_best_gap(trial: Trial, line: [Machine], best: Int) -> Bool {
  total = total_with_space(trial, line, best)
  has_room(line, best) and total > trial.outputs(line).sum() and every gap in 0..line.size {
    if has_room(line, gap) {
      total_with_space(trial, line, gap) <= if gap < best { total - 1 } else { total }
    }
  }
}

spec fn no_gap_helps(trial: Trial, line: [Machine]) -> Bool {
  every gap in 0..line.size {
    if has_room(line, gap) {
      total_with_space(trial, line, gap) <= trial.outputs(line).sum()
    }
  }
}

// Returns the best of `gaps`, after adding a space there to the search.
fn choose_gap(edit search: Search, line: Line, gaps: [Size]) -> Size? {
  proved require every gap in gaps { has_room(line, gap) }
  proved require every gap in 0..line.size {
    if has_room(line, gap) { gaps.has(gap) }
  }

  proved require every j in 0..gaps.size {
    every i in 0..j { gaps[i] < gaps[j] }
  }

  spec trial = (old search).workload.trial
  claim identical(search.workload, old search.workload)
  claim if result is some(gap) { has_room(line, gap) } else { search.outputs == old search.outputs }
  claim if search.workload.engine_is_exact(line) and trial.gives_outputs(line, old search.outputs) {
    if result is some(gap) {
      is_best_gap(trial, line, gap)
        and trial.gives_outputs(model.with_space(line, gap), search.outputs)
    } else {
      no_gap_helps(trial, line)
    }
  }

  totals = search.try_gaps(line, gaps)
  best = try best_improvement(totals, search.outputs.counted.sum())
  search.add_space(gaps[best])
  gaps[best]
}

// Adds up to `wanted` spaces. Every layout is tried on the same runs, with the same breakdowns.
pub fn plan(line: Line, wanted: Size, trial: Trial) -> Plan {
  // It suggests no more spaces than were asked for, and only between two machines.
  claim result.steps.size <= wanted
  claim (result.ending is :all_added) == (result.steps.size == wanted)
  claim every step in result.steps { step.after < line.size - 1 }

  // The suggestions fit on the floor, and the new line has exactly those spaces.
  claim result.new_line.size == line.size
  claim every at, machine in line {
    machine.spaces + result.steps.count(step => step.after == at) <= machine.floor_space
  }

  claim every at, machine in line {
    result.new_line[at].spaces == machine.spaces + result.steps.count(step => step.after == at)
  }

  // It only says that the floor is full if it is.
  claim if result.ending is :floor_is_full {
    every at in 0..line.size - 1 { result.new_line[at].spaces == line[at].floor_space }
  }

  // If it stops early for a lack of room, it says so, and not that more storage would be no use.
  claim if result.ending is :no_space_helps {
    any at in 0..line.size - 1 { result.new_line[at].spaces < result.new_line[at].floor_space }
  }

  // This is always true of plain runs. That it's true of the lanes isn't proved.
  spec engine_is_exact = Workload.new(trial, line).engine_is_exact(line)

  // Each space goes where it adds the most output, and it only says that none helps if that's so.
  claim if engine_is_exact {
    every at, step in result.steps {
      is_best_gap(trial, after_steps(line, result.steps[..at]), step.after)
    }
  }

  claim if engine_is_exact and result.ending is :no_space_helps {
    no_gap_helps(trial, result.new_line)
  }

  // The outputs that it reports are those of the line today, and of the new one.
  claim identical(result.new_line[..], after_steps(line, result.steps))
  claim if engine_is_exact {
    result.today.counted.finished_by_run == trial.outputs(line)
      and result.new_results.counted.finished_by_run == trial.outputs(result.new_line)
  }

  // Each has every counted shift, at its full length.
  claim result.today.shifts.size == result.new_results.shifts.size == trial.in_a_row
  claim every shift in result.today.shifts { shift.seconds == trial.shift_seconds }
  claim every shift in result.new_results.shifts { shift.seconds == trial.shift_seconds }

  claim if engine_is_exact {
    trial.gives_shifts(line, result.today.shifts)
      and trial.gives_shifts(result.new_line, result.new_results.shifts)
  }

  // Taking the advice never does harm: each space that I pay for gains at least a part.
  claim if engine_is_exact {
    result.new_results.counted.total.finished
      >= result.today.counted.total.finished + result.steps.size
  }

  workload = Workload.new(trial, line)
  today = workload.results(line)
  var new_line: Line = line
  var search = Search.new(workload, line, today.outputs())
  var steps = List<Step>(), ending = Ending.all_added
  while steps.size < wanted {
    // Each step so far has gained at least a part.
    invariant if engine_is_exact {
      search.outputs.counted.sum() >= today.counted.total.finished + steps.size
    }

    // The line and the search have both taken those steps.
    invariant identical(new_line[..], after_steps(line, steps))
    invariant if engine_is_exact { trial.gives_outputs(new_line, search.outputs) }
    invariant every at, machine in line {
      new_line[at].spaces == machine.spaces + steps.count(step => step.after == at)
        and new_line[at].floor_space == machine.floor_space
    }

    // Each was the best one at the time.
    invariant if engine_is_exact {
      every at, step in steps {
        is_best_gap(trial, after_steps(line, steps[..at]), step.after)
      }
    }

    prove if engine_is_exact { workload.engine_is_exact(new_line) }
    gaps = gaps_with_room(new_line)
    before = copy search.outputs.counted
    best = choose_gap(edit search, new_line, gaps) else {
      ending = if gaps.is_empty() { :floor_is_full } else { :no_space_helps }
      prove gaps.is_empty() or has_room(new_line, gaps[0])
      break
    }

    steps.push(Step {
      after: best,
      gain: Estimate.of_gain(before, search.outputs.counted, trial.in_a_row),
    })

    new_line = with_more_spaces(new_line, [best])
  }

  new_results = if steps.is_empty() { copy today } else { workload.results(new_line) }
  if new_results.outputs() != search.outputs {
    panic("two simulations of the same layout disagree")
  }

  Plan { today, steps, ending, new_line, new_results }
}
