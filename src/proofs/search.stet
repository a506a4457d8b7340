// Why no gap is ruled out that could be the best.
part of search

spec fn layouts_give_outputs(tried: [TriedLayout], trial: Trial, line: [Machine]) -> Bool {
  every layout in tried {
    trial.gives_outputs(with_spaces(line, layout.gaps), layout.outputs)
  }
}

spec fn have_limits(tried: [TriedLayout], now: Outputs) -> Bool {
  every layout in tried {
    layout.total
      == layout.outputs.counted.sum()
        + if layout.gaps.size == 1 { 0 } else { layout.outputs.warm_up - now.warm_up }
  }
}

// The output of all the counted shifts, with one more space in `gap`.
pub spec fn total_with_space(trial: Trial, line: [Machine], gap: Int) -> Int {
  trial.outputs(with_space(line, gap)).sum()
}

// A gap's total is never too low. If it's too high, the gap can't be chosen with it: it's no more
// than `now`, or is below what another gap gives.
pub spec fn is_safe_total(
  trial: Trial,
  line: [Machine],
  gaps: [Size],
  gap: Int,
  total: Int,
  now: Int,
) -> Bool {
  exact = total_with_space(trial, line, gap)
  total == exact
    or (exact < total <= now)
    or (exact < total and any other in gaps { total < total_with_space(trial, line, other) })
}

pub spec fn Search.has_tried(self, line: [Machine]) -> Bool {
  layouts_give_outputs(@tried, @workload.trial, line)
}

// Every gap of a group that reached `to_beat` was tried again later.
spec fn is_settled(tried: [TriedLayout], to_beat: Int) -> Bool {
  every at, layout in tried {
    if layout.gaps.size > 1 and layout.total >= to_beat {
      every gap in layout.gaps {
        any later in at + 1..tried.size { tried[later].gaps.has(gap) }
      }
    }
  }
}

// Since the line was empty, a group does at least as well as any one of its gaps, and in the
// warm-up, that gap does at least as well as the line does now.
proof fn layout_bounds_gap(
  layout: TriedLayout,
  trial: Trial,
  line: [Machine],
  gap: Size,
  now: Outputs,
) {
  require layout.gaps.has(gap), trial.gives_outputs(with_spaces(line, layout.gaps), layout.outputs)
  require trial.gives_outputs(line, now), have_limits([layout], now)
  claim layout.total >= total_with_space(trial, line, gap)
  claim if layout.gaps.size == 1 { layout.total == total_with_space(trial, line, gap) }

  (single, group) = (with_space(line, gap), with_spaces(line, layout.gaps))

  // Each layout counts its parts since the line was empty, less those of its warm-up.
  counted_total(trial, single)
  counted_total(trial, group)
  model.group_is_as_roomy(line, layout.gaps, gap)
  room_never_lowers_total(trial, single, group, trial.run_seconds())

  // The gap's own warm-up isn't known, so the line's stands in for it.
  room_never_lowers_total(trial, line, single, trial.warm_up_seconds())
}

proof fn latest_totals_are_safe(
  tried: [TriedLayout],
  trial: Trial,
  line: [Machine],
  gaps: [Size],
  to_beat: Int,
  now: Outputs,
) {
  require layouts_give_outputs(tried, trial, line), is_settled(tried, to_beat)
  require trial.gives_outputs(line, now), have_limits(tried, now)
  require to_beat == now.counted.sum() + 1
    or any other in gaps { to_beat == total_with_space(trial, line, other) }
  claim every gap in gaps {
    if tried.find_last_where(layout => layout.gaps.has(gap)) is some(at) {
      is_safe_total(trial, line, gaps, gap, tried[at].total, now.counted.sum())
    }
  } by {
    if tried.find_last_where(layout => layout.gaps.has(gap)) is some(at) {
      layout_bounds_gap(tried[at], trial, line, gap, now)
    }
  }
}
