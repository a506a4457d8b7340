// Adds storage spaces one at a time, each where it adds the most output.
import ./estimate { Estimate }
import ./line { Line }
import ./search { Search }
import ./trial { Results, Trial }

// One more space.
pub data Step {
  after: Size,     // The position of the machine that it follows.
  gain: Estimate,  // The extra parts that it finishes in a shift.
}

pub type Ending = all_added | floor_is_full | no_space_helps

pub data Plan {
  today: Results,
  steps: List<Step>,
  ending: Ending,
  new_line: Line,
  new_results: Results,
}

// Lists the machines that have room for another space before the next one.
fn gaps_with_room(line: Line) -> List<Size> {
  claim every at in result {
    at < line.size - 1 and line[at].spaces < line[at].floor_space
  }

  claim every at in 0..line.size - 1 {
    if line[at].spaces < line[at].floor_space { result.has(at) }
  }

  var gaps = List<Size>()
  for at in 0..line.size - 1 {
    if line[at].spaces < line[at].floor_space { gaps.push(at) }
  }

  gaps
}

fn with_another_space(take line: Line, after: Size) -> Line {
  require after < line.size, line[after].spaces < line[after].floor_space

  line[after].spaces += 1
  line
}

// Returns the position of the highest output, if that beats `current`. The first wins a tie.
fn best_improvement(outputs: [Int], current: Int) -> Size? {
  claim (result is none) == every output in outputs { output <= current }
  claim if result is some(best) {
    best < outputs.size
      and outputs[best] > current
      and (every output in outputs { output <= outputs[best] })
      and every at in 0..best { outputs[at] < outputs[best] }
  }

  best = try outputs.find_max_by(output => output)
  if outputs[best] > current { best } else { none }
}

// Adds up to `wanted` spaces. Every layout is tried on the same shifts, with the same breakdowns.
pub fn plan(line: Line, wanted: Size, trial: Trial) -> Plan {
  // It suggests no more spaces than were asked for, and only between two machines.
  claim result.steps.size <= wanted
  claim (result.ending is :all_added) == (result.steps.size == wanted)
  claim every step in result.steps { step.after < line.size - 1 }

  // The suggestions fit on the floor, and the new line has exactly those spaces.
  claim result.new_line.size == line.size
  claim every at, machine in line {
    machine.spaces + result.steps.count(step => step.after == at) <= machine.floor_space
  }

  claim every at, machine in line {
    result.new_line[at].spaces == machine.spaces + result.steps.count(step => step.after == at)
  }

  // It only says that the floor is full if it is.
  claim if result.ending is :floor_is_full {
    every at in 0..line.size - 1 { result.new_line[at].spaces == line[at].floor_space }
  }

  workload = trial.prepare(line)
  today = workload.results(line)
  var new_line: Line = line
  var search = Search.new(workload, line, today.finished_by_shift)
  var steps = List<Step>(), ending = Ending.all_added
  while steps.size < wanted {
    gaps = gaps_with_room(new_line)
    best = best_improvement(search.try_gaps(new_line, gaps), search.outputs.sum()) else {
      ending = if gaps.is_empty() { :floor_is_full } else { :no_space_helps }
      break
    }

    before = copy search.outputs
    search.add_space(gaps[best])
    steps.push(Step { after: gaps[best], gain: Estimate.of_gain(before, search.outputs) })
    new_line = with_another_space(new_line, gaps[best])
  }

  new_results = if steps.is_empty() { copy today } else { workload.results(new_line) }
  if new_results.finished_by_shift != search.outputs {
    panic("two runs of the same layout disagree")
  }

  Plan { today, steps, ending, new_line, new_results }
}
