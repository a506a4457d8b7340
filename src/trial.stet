// Runs a line through many shifts, on all cores.
import parallel
import ./lanes
import ./line { Line }
import ./plain
import ./shift { Outcome, Shift, ShiftSeconds, Tally, most_shifts }

pub type ShiftCount = Int where 1 <= it <= most_shifts

// Both give the same results.
pub type Engine = simd_lanes | plain_runs

pub data Trial {
  shift_seconds: ShiftSeconds,
  shifts: ShiftCount,
  seed: Int,
  engine: Engine = :simd_lanes,
}

pub data Results { total: Outcome, finished_by_shift: List<Int> }

// How many more parts each shift finished than it did in `before`.
pub fn Results.gain_over(self, before: Results) -> List<Int> {
  require @finished_by_shift.size == before.finished_by_shift.size

  List.filled_by(
    @finished_by_shift.size,
    at => @finished_by_shift[at] - before.finished_by_shift[at],
  )
}

fn Results.empty(line: Line) -> Results {
  tallies = List.filled(line.size, Tally {})
  Results { total: Outcome { started: 0, finished: 0, on_line: 0, tallies }, finished_by_shift: [] }
}

fn Results.add_shift(edit self, outcome: Outcome, seconds: ShiftSeconds) {
  if not outcome.adds_up(seconds) { panic("a shift's parts or seconds don't add up") }
  @total.add(outcome)
  @finished_by_shift.push(outcome.finished)
}

fn Results.join(edit self, take later: Results) {
  @total.add(later.total)
  @finished_by_shift.append(later.finished_by_shift)
}

// A batch is as many shifts as there are lanes, but the last one may be short.
fn Trial.run_batch(self, line: Line, batch: Size) -> List<Outcome> {
  first = Shift { seconds: @shift_seconds, seed: @seed, number: batch * lanes.batch_size }
  count = min(lanes.batch_size, @shifts - first.number)
  match @engine {
    :simd_lanes => copy lanes.run_shifts(line, first)[..count]
    :plain_runs =>
      List.filled_by(count, k => plain.run_shift(line, Shift { ..first, number: first.number + k }))
  }
}

// How many groups the batches are split into, for the cores to share.
const groups = 64

pub fn Trial.run(self, line: Line) -> Results {
  parallel.fold(
    @shifts.ceil_div(lanes.batch_size),
    groups,
    Results.empty(line),
    (edit results, batch) => {
      for outcome in @run_batch(line, batch) { results.add_shift(outcome, @shift_seconds) }
    },
    (edit results, take later) => results.join(later),
  )
}
