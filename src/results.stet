// Adds up what came of many runs.
import ./line { Line }
import ./shift { Elapsed, Outcome, Tally }

// What came of the same stretch of time in some runs. These rules hold whichever engine ran them,
// as each run is checked.
pub type Stretch {
  pub readonly seconds: Elapsed,
  pub readonly total: Outcome,
  pub readonly finished_by_run: List<Int>,
}
  // No part appears or vanishes.
  claim @total.started == @total.finished + @total.tallies.sum(t => t.scrapped) + @total.on_line
  claim @total.finished == @finished_by_run.sum()

  // Each machine's seconds add up to the stretch, in each run.
  claim every t in @total.tallies {
    t.working + t.starved + t.blocked + t.broken == @finished_by_run.size * @seconds
  }

pub fn Stretch.empty(line: Line, seconds: Elapsed) -> Stretch {
  total = Outcome { started: 0, finished: 0, on_line: 0, tallies: List.filled(line.size, Tally {}) }
  Stretch { seconds, total, finished_by_run: [] }
}

pub fn Stretch.add_run(edit self, outcome: Outcome) {
  if not outcome.adds_up(@seconds) { panic("a shift's parts or seconds don't add up") }
  @total.add(outcome)
  @finished_by_run.push(outcome.finished)
}

pub fn Stretch.join(edit self, more: Stretch) {
  require more.seconds == @seconds
  claim @finished_by_run == old @finished_by_run + more.finished_by_run

  @total.add(more.total)
  @finished_by_run.extend(more.finished_by_run)
}
