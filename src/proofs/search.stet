// Why no gap is ruled out that could be the best.
part of search

// Every gap of a group that reached `to_beat` was run again later.
spec fn is_settled(runs: [Run], to_beat: Int) -> Bool {
  every at, run in runs {
    if run.gaps.size > 1 and run.total >= to_beat {
      every gap in run.gaps {
        any later in at + 1..runs.size { runs[later].gaps.has(gap) }
      }
    }
  }
}

// Since the line was empty, a group does at least as well as any one of its gaps, and in the
// warm-up, that gap does at least as well as the line does now.
proof fn run_bounds_gap(run: Run, trial: Trial, line: [Machine], gap: Size, now: Outputs) {
  require run.gaps.has(gap), trial.gives(with_spaces(line, run.gaps), run.outputs)
  require trial.gives(line, now), have_limits([run], now)
  claim run.total >= total_with_space(trial, line, gap)
  claim if run.gaps.size == 1 { run.total == total_with_space(trial, line, gap) }

  (single, group) = (with_space(line, gap), with_spaces(line, run.gaps))

  // Each layout counts its parts since the line was empty, less those of its warm-up.
  counted_total(trial, single)
  counted_total(trial, group)
  model.group_is_as_roomy(line, run.gaps, gap)
  room_never_lowers_total(trial, single, group, trial.run_seconds())

  // The gap's own warm-up isn't known, so the line's stands in for it.
  room_never_lowers_total(trial, line, single, trial.warm_up_seconds())
}

proof fn latest_totals_are_safe(
  runs: [Run],
  trial: Trial,
  line: [Machine],
  gaps: [Size],
  to_beat: Int,
  now: Outputs,
) {
  require are_right(runs, trial, line), is_settled(runs, to_beat)
  require trial.gives(line, now), have_limits(runs, now)
  require to_beat == now.counted.sum() + 1
    or any other in gaps { to_beat == total_with_space(trial, line, other) }
  claim every gap in gaps {
    if runs.find_last_where(run => run.gaps.has(gap)) is some(at) {
      is_safe_total(trial, line, gaps, gap, runs[at].total, now.counted.sum())
    }
  } by {
    if runs.find_last_where(run => run.gaps.has(gap)) is some(at) {
      run_bounds_gap(runs[at], trial, line, gap, now)
    }
  }
}
