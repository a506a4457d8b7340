// Finds the gap where one more space adds the most output, without running every gap by itself.
//
// Another space never delays a part, so it never lowers a shift's output. So if a space in each of
// several gaps adds less than the best single space does, none of them is the best, and one run has
// ruled them all out. Guesses decide which gaps are run together. A bad guess only costs time.
import ./line { Line }
import ./trial { Workload }

// The line with one more space in each of `gaps`. A gap is named by the machine that it follows.
type Run { gaps: List<Size>, outputs: List<Int>, total: Int }

pub type Search {
  workload: read Workload,
  pub readonly outputs: List<Int>,  // Of each shift, with the spaces that have been added so far.
  guessed_gains: List<F64?>,        // For each gap.
  runs: List<Run> = [],             // Of the current layout.
}

pub fn Search.new(workload: Workload, line: Line, take outputs: List<Int>) -> Search {
  Search { workload, outputs, guessed_gains: List.filled(line.size, none) }
}

// A group's gain should stay under this share of the best guess, to leave room for error.
const safe_share = 0.8

fn Search.group(self, gaps: [Size]) -> List<List<Size>> {
  // Plain runs are there to check the rest against, so they take no shortcuts.
  if @workload.trial.engine is :plain_runs { return gaps.map(gap => [gap]) }

  limit = safe_share * (gaps.filter_map(gap => @guessed_gains[gap]).max() else 0.0)
  var groups = List<List<Size>>(), gains = List<F64>()
  for gap in gaps {
    guess = @guessed_gains[gap] else F64.infinity()
    if gains.find_where(gain => gain + guess <= limit) is some(at) {
      groups[at].push(gap)
      gains[at] += guess
    } else {
      groups.push([gap])
      gains.push(guess)
    }
  }

  groups
}

fn Search.run_each(self, line: Line, groups: [List<Size>]) -> List<Run> {
  var runs = List<Run>()
  for at, outputs in take @workload.outputs_with_spaces(line, groups) {
    runs.push(Run { gaps: groups[at], total: outputs.sum(), outputs })
  }

  runs
}

// Returns the total output with one more space in each of `gaps`, which all have room for it. For a
// gap that's ruled out, the number may be too high, but it's below the best, or no more than now.
pub fn Search.try_gaps(edit self, line: Line, gaps: [Size]) -> List<Int> {
  now = @outputs.sum()
  @runs = @run_each(line, @group(gaps))

  var to_beat = now + 1, doubtful = List<List<Size>>()
  for run in @runs {
    if run.gaps.size == 1 { to_beat = max(to_beat, run.total) }
  }

  for run in @runs {
    if run.gaps.size > 1 and run.total >= to_beat {
      for gap in run.gaps { doubtful.push([gap]) }
    }
  }

  @runs.append(@run_each(line, doubtful))

  // A gap that was run by itself after its group gets its total from the later run.
  var totals = List.filled(line.size, 0)
  for run in @runs {
    guessed = run.gaps.sum(gap => 1.0 + (@guessed_gains[gap] else 0.0))
    for gap in run.gaps {
      totals[gap] = run.total
      share = (1.0 + (@guessed_gains[gap] else 0.0)) / guessed
      @guessed_gains[gap] = share * F64(run.total - now)
    }
  }

  gaps.map(gap => totals[gap])
}

// Adds a space in the gap that `try_gaps` found best.
pub fn Search.add_space(edit self, gap: Size) {
  best = @runs.first_where(run => run.gaps == [gap]) else panic("the best gap is run by itself")
  @outputs = best.outputs
}
