// Finds the gap where one more space adds the most output, without trying every gap by itself.
//
// Another space never delays a part, so it never lowers the output since the line was empty, or
// that of the warm-up. So a gap adds no more to the counted shifts than a group that has it adds
// since the line was empty. If that's less than the best single space adds, no gap of the group is
// the best, and trying it has ruled them all out. Guesses decide which gaps are tried together. A
// bad guess only costs time.
import ./line { Line, Machine }
import ./model { with_space, with_spaces }
import ./results { Outputs }
import ./trial { Trial, counted_total, room_never_lowers_total }
import ./workload { Workload }

part proofs/search

// The line with one more space in each of `gaps`. A gap is named by the machine that it follows.
type TriedLayout {
  gaps: List<Size>,
  outputs: Outputs,
  total: Int,  // The counted parts with its gap, or the most that one of its gaps could give.
}

// A group's own counted parts are no limit: it may move more parts into the warm-up than one of its
// gaps does.
fn counted_limit(gaps: [Size], outputs: Outputs, now: Outputs) -> Int {
  if gaps.size == 1 { outputs.counted.sum() } else { outputs.since_empty() - now.warm_up }
}

pub type Search {
  pub readonly workload: read Workload,
  pub readonly outputs: Outputs,  // With the spaces that have been added so far.
  guessed_gains: List<F64?>,      // For each gap, since the line was empty.
  tried: List<TriedLayout> = [],  // Each adds to those spaces.
}

pub fn Search.new(workload: Workload, line: Line, take outputs: Outputs) -> Search {
  claim identical(result.workload, workload) and result.outputs == old outputs

  Search { workload, outputs, guessed_gains: List.filled(line.size, none) }
}

// A group's gain should stay under this share of the best guess, to leave room for error.
const safe_share = 0.8

fn Search.group(self, gaps: [Size]) -> List<List<Size>> {
  claim every group in result {
    every gap in group { gaps.has(gap) }
  }

  // Plain runs are there to check the rest against, so they take no shortcuts.
  if @workload.trial.engine is :plain_runs { return gaps.map(gap => [gap]) }

  trial = @workload.trial
  counted_share = F64(trial.in_a_row) / F64(trial.warm_up + trial.in_a_row)
  limit = safe_share * counted_share * (gaps.filter_map(gap => @guessed_gains[gap]).max() else 0.0)
  var groups = List<List<Size>>(), gains = List<F64>()
  for gap in gaps {
    guess = @guessed_gains[gap] else F64.infinity()
    if gains.find_where(gain => gain + guess <= limit) is some(at) {
      groups[at].push(gap)
      gains[at] += guess
    } else {
      groups.push([gap])
      gains.push(guess)
    }
  }

  groups
}

fn Search.try_each(self, line: Line, groups: [List<Size>]) -> List<TriedLayout> {
  claim result.size == groups.size and every at, layout in result { layout.gaps == groups[at] }
  claim have_limits(result, @outputs)
  claim if @workload.engine_is_exact(line) { layouts_give_outputs(result, @workload.trial, line) }

  var tried = List<TriedLayout>()
  for at, outputs in take @workload.outputs_with_spaces(line, groups) {
    tried.push(TriedLayout {
      gaps: groups[at],
      total: counted_limit(groups[at], outputs, @outputs),
      outputs,
    })
  }

  tried
}

// A group with a total below this can't have a gap that's the best, and that adds anything.
fn total_to_beat(tried: [TriedLayout], now: Int) -> Int {
  claim result == now + 1
    or any layout in tried { layout.gaps.size == 1 and layout.total == result }

  var to_beat = now + 1
  for layout in tried {
    if layout.gaps.size == 1 { to_beat = max(to_beat, layout.total) }
  }

  to_beat
}

// Lists the gaps that have to be tried again, each by itself.
fn doubtful_gaps(tried: [TriedLayout], to_beat: Int) -> List<List<Size>> {
  claim every group in result { group.size == 1 }
  claim every layout in tried {
    if layout.gaps.size > 1 and layout.total >= to_beat {
      every gap in layout.gaps {
        any group in result { group[0] == gap }
      }
    }
  }

  var doubtful = List<List<Size>>()
  for layout in tried {
    if layout.gaps.size > 1 and layout.total >= to_beat {
      for gap in layout.gaps { doubtful.push([gap]) }
    }
  }

  doubtful
}

// A gap that was tried by itself after its group gets its total from the later layout.
fn latest_total(tried: [TriedLayout], gap: Size) -> Int {
  latest = tried.find_last_where(layout => layout.gaps.has(gap)) else panic("every gap is tried")
  tried[latest].total
}

// Shares out each layout's gain among its gaps.
fn revise_guesses(edit guesses: [F64?], tried: [TriedLayout], now: Int) {
  for layout in tried {
    gain = layout.outputs.since_empty() - now
    guessed = layout.gaps.sum(gap => 1.0 + (guesses[gap] else 0.0))
    for gap in layout.gaps {
      share = (1.0 + (guesses[gap] else 0.0)) / guessed
      guesses[gap] = share * F64(gain)
    }
  }
}

// Returns the counted output with one more space in each of `gaps`, which all have room for it.
pub fn Search.try_gaps(edit self, line: Line, gaps: [Size]) -> List<Int> {
  claim result.size == gaps.size
  claim @outputs == old @outputs and identical(@workload, old @workload)
  claim if @workload.engine_is_exact(line) { @has_tried(line) }
  claim if @workload.engine_is_exact(line) and @workload.trial.gives_outputs(line, @outputs) {
    every at, total in result {
      is_safe_total(@workload.trial, line, gaps, gaps[at], total, @outputs.counted.sum())
    }
  }

  now = @outputs.counted.sum()
  var tried = @try_each(line, @group(gaps))
  to_beat = total_to_beat(tried, now)
  tried.append(@try_each(line, doubtful_gaps(tried, to_beat)))
  prove is_settled(tried, to_beat)
  proof if @workload.engine_is_exact(line) and @workload.trial.gives_outputs(line, @outputs) {
    latest_totals_are_safe(tried, @workload.trial, line, gaps, to_beat, @outputs)
  }

  revise_guesses(edit @guessed_gains, tried, @outputs.since_empty())
  @tried = tried
  gaps.map(gap => latest_total(@tried, gap))
}

// Adds a space in the gap that `try_gaps` found best.
pub fn Search.add_space(edit self, gap: Size) {
  claim identical(@workload, old @workload)
  claim every line: Line {
    if (old self).has_tried(line) {
      @workload.trial.gives_outputs(with_space(line, gap), @outputs)
    }
  }

  best =
    @tried.first_where(layout => layout.gaps == [gap]) else panic("the best gap is tried by itself")
  @outputs = best.outputs
}
