// Adds up what came of many runs.
import ./line { Line }
import ./run { Elapsed, Outcome, Tally }

// What came of the same stretch of time in some runs. These rules hold whichever engine ran them,
// as each run is checked.
pub type Stretch {
  pub readonly seconds: Elapsed,
  pub readonly carried_in: Int = 0,  // The parts that were on the line as it began.
  pub readonly total: Outcome,
  pub readonly finished_by_run: List<Int>,
}
  // No part appears or vanishes.
  claim @carried_in + @total.started
    == @total.finished + @total.tallies.sum(t => t.scrapped) + @total.on_line
  claim @total.finished == @finished_by_run.sum()

  // Each machine's seconds add up to the stretch, in each run.
  claim every t in @total.tallies {
    t.working + t.starved + t.blocked + t.broken == @finished_by_run.size * @seconds
  }

pub fn Stretch.empty(line: Line, seconds: Elapsed) -> Stretch {
  total = Outcome { started: 0, finished: 0, on_line: 0, tallies: List.filled(line.size, Tally {}) }
  Stretch { seconds, total, finished_by_run: [] }
}

// Some runs that have yet to begin.
pub fn Stretch.at_start(line: Line, runs: Size) -> Stretch {
  Stretch { ..Stretch.empty(line, 0), finished_by_run: List.filled(runs, 0) }
}

pub fn Stretch.add_run(edit self, outcome: Outcome) {
  claim @seconds == old @seconds and @finished_by_run == old @finished_by_run + [outcome.finished]

  if not outcome.adds_up(@seconds) { panic("a run's parts or seconds don't add up") }
  @total.add(outcome)
  @finished_by_run.push(outcome.finished)
}

pub fn Stretch.of_runs(line: Line, seconds: Elapsed, outcomes: [Outcome]) -> Stretch {
  claim result.seconds == seconds and result.finished_by_run == outcomes.map(one => one.finished)

  var stretch = Stretch.empty(line, seconds)
  for outcome in outcomes { stretch.add_run(outcome) }
  stretch
}

fn Stretch.join(edit self, more: Stretch) {
  require more.seconds == @seconds
  claim @seconds == old @seconds and @finished_by_run == old @finished_by_run + more.finished_by_run

  @carried_in += more.carried_in
  @total.add(more.total)
  @finished_by_run.extend(more.finished_by_run)
}

// Adds in the same readings of some more runs.
pub fn join_each(edit readings: [Stretch], more: [Stretch]) {
  require more.size == readings.size
  claim every at, reading in readings {
    reading.seconds == (old readings)[at].seconds == more[at].seconds
      and reading.finished_by_run == (old readings)[at].finished_by_run + more[at].finished_by_run
  }

  for at in 0..readings.size { readings[at].join(more[at]) }
}

// It's what happened from one reading of some runs until a later one.
pub spec fn Stretch.is_between(self, earlier: Stretch, later: Stretch) -> Bool {
  @seconds == later.seconds - earlier.seconds
    and @carried_in == earlier.total.on_line
    and @total.on_line == later.total.on_line
    and @total.started == later.total.started - earlier.total.started
    and @total.finished == later.total.finished - earlier.total.finished
    and @finished_by_run.size == later.finished_by_run.size == earlier.finished_by_run.size
    and every run, parts in @finished_by_run {
      parts == later.finished_by_run[run] - earlier.finished_by_run[run]
    }
}

fn Stretch.since(self, earlier: Stretch) -> Stretch {
  require earlier.seconds <= @seconds, earlier.carried_in == @carried_in
  require earlier.finished_by_run.size == @finished_by_run.size
  claim result.is_between(earlier, self)

  Stretch {
    seconds: @seconds - earlier.seconds,
    carried_in: earlier.total.on_line,
    total: @total.since(earlier.total),
    finished_by_run: List.filled_by(@finished_by_run.size, run => {
      @finished_by_run[run] - earlier.finished_by_run[run]
    }),
  }
}

// What came of one layout.
pub type Results {
  pub readonly warm_up: Stretch,
  pub readonly shifts: List<Stretch>,  // Each counted shift of a run.
  pub readonly counted: Stretch,       // All of those together.
}
  // Each shift takes over exactly what the last one left.
  claim @shifts.size > 0 and @shifts[0].carried_in == @warm_up.total.on_line
  claim every at in 1..@shifts.size { @shifts[at].carried_in == @shifts[at - 1].total.on_line }

  // The counted shifts add up to their total.
  claim @counted.carried_in == @shifts[0].carried_in
  claim @counted.total.started == @shifts.sum(shift => shift.total.started)
  claim @counted.total.finished == @shifts.sum(shift => shift.total.finished)
  claim @counted.total.on_line == @shifts[@shifts.size - 1].total.on_line

// The readings are taken as counting begins, and then as each shift ends. Each is of the whole time
// since the runs were empty.
pub fn Results.new(readings: [Stretch]) -> Results {
  require readings.size >= 2
  claim result.warm_up == readings[0]
  claim result.counted.is_between(readings[0], readings[readings.size - 1])
  claim result.shifts.size == readings.size - 1
  claim every at, shift in result.shifts { shift.is_between(readings[at], readings[at + 1]) }

  last = readings.size - 1
  var shifts = List<Stretch>()
  for done in 0..last {
    invariant shifts.size == done

    // Each shift so far lies between two readings.
    invariant every at, shift in shifts { shift.is_between(readings[at], readings[at + 1]) }

    // Each reading ends one shift and begins the next, so those in between cancel out.
    invariant shifts.sum(shift => shift.total.started)
      == readings[done].total.started - readings[0].total.started

    // So it is for finished parts.
    invariant shifts.sum(shift => shift.total.finished)
      == readings[done].total.finished - readings[0].total.finished

    shifts.push(readings[done + 1].since(readings[done]))
  }

  Results { warm_up: readings[0], shifts, counted: readings[last].since(readings[0]) }
}

// The parts that a layout finishes, which is all that's needed to compare it with another.
pub data Outputs {
  counted: List<Int>,  // In the counted shifts of each run.
  warm_up: Int,        // In the warm-ups of all the runs.
}

pub fn Outputs.since_empty(self) -> Int { @warm_up + @counted.sum() }

pub fn Results.outputs(self) -> Outputs {
  Outputs { counted: @counted.finished_by_run, warm_up: @warm_up.total.finished }
}
