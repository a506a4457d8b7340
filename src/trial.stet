// Runs a line through many shifts, on all cores.
import parallel
import ./line { Line }
import ./plain
import ./shift { Outcome, Shift, ShiftSeconds, Tally, most_shifts }

pub type ShiftCount = Int where 1 <= it <= most_shifts

pub data Trial { shift_seconds: ShiftSeconds, shifts: ShiftCount, seed: Int }

pub data Results { total: Outcome, finished_by_shift: List<Int> }

fn Results.empty(line: Line) -> Results {
  tallies = List.filled(line.size, Tally {})
  Results { total: Outcome { started: 0, finished: 0, on_line: 0, tallies }, finished_by_shift: [] }
}

fn Results.add_shift(edit self, outcome: Outcome, seconds: ShiftSeconds) {
  if not outcome.adds_up(seconds) { panic("a shift's parts or seconds don't add up") }
  @total.add(outcome)
  @finished_by_shift.push(outcome.finished)
}

fn Results.join(edit self, take later: Results) {
  @total.add(later.total)
  @finished_by_shift.append(later.finished_by_shift)
}

// How many pieces the shifts are split into, for the cores to share.
const pieces = 64

pub fn Trial.run(self, line: Line) -> Results {
  parallel.fold(
    @shifts,
    pieces,
    Results.empty(line),
    (edit results, number) => {
      shift = Shift { seconds: @shift_seconds, seed: @seed, number }
      results.add_shift(plain.run_shift(line, shift), @shift_seconds)
    },
    (edit results, take later) => results.join(later),
  )
}
