// Runs a line through many shifts, on all cores.
import parallel
import random
import ./bit_lanes
import ./line { Line }
import ./plain
import ./rows
import ./script { Script, expected_codes }
import ./shift { Outcome, Shift, ShiftSeconds, Tally, most_shifts }
import ./station { Batch }
import ./timetable

pub type ShiftCount = Int where 1 <= it <= most_shifts

// Both give the same results.
pub type Engine = simd_lanes | plain_runs

pub data Trial {
  shift_seconds: ShiftSeconds,
  shifts: ShiftCount,
  seed: Int,
  engine: Engine = :simd_lanes,
}

// What came of some shifts. These rules hold whichever engine ran them, as each shift is checked.
pub type Results {
  pub readonly shift_seconds: ShiftSeconds,
  pub readonly total: Outcome,
  pub readonly finished_by_shift: List<Int>,
}
  // No part appears or vanishes.
  claim @total.started == @total.finished + @total.tallies.sum(t => t.scrapped) + @total.on_line
  claim @total.finished == @finished_by_shift.sum()

  // Each machine's seconds add up to the shifts.
  claim every t in @total.tallies {
    t.working + t.starved + t.blocked + t.broken == @finished_by_shift.size * @shift_seconds
  }

fn Results.empty(line: Line, shift_seconds: ShiftSeconds) -> Results {
  total = Outcome { started: 0, finished: 0, on_line: 0, tallies: List.filled(line.size, Tally {}) }
  Results { shift_seconds, total, finished_by_shift: [] }
}

fn Results.add_shift(edit self, outcome: Outcome) {
  if not outcome.adds_up(@shift_seconds) { panic("a shift's parts or seconds don't add up") }
  @total.add(outcome)
  @finished_by_shift.push(outcome.finished)
}

fn Results.join(edit self, later: Results) {
  require later.shift_seconds == @shift_seconds

  @total.add(later.total)
  @finished_by_shift.extend(later.finished_by_shift)
}

// A trial's shifts, ready to be run on any layout of one line's machines.
pub type Workload { pub readonly trial: Trial, batches: List<Batch> }

// Scripts take at most about 64 MB. Batches that don't fit draw their stops again in every run.
const most_codes = 16_000_000.0

pub fn Trial.prepare(self, line: Line) -> Workload {
  start = Shift { seconds: @shift_seconds, seed: @seed, number: 0 }
  codes_per_shift = line.sum(machine => expected_codes(machine, start))
  batches = parallel.filled_by(@shifts.ceil_div(rows.lanes), batch => {
    first = Shift { ..start, number: batch * rows.lanes }
    count = min(rows.lanes, @shifts - first.number)
    fits = codes_per_shift * F64(first.number + count) <= most_codes
    scripted = if fits and @engine is :simd_lanes { line.size } else { 0 }
    scripts = parallel.filled_by(scripted, at => Script.new(line[at], at, first, count))
    Batch { first, count, scripts }
  })

  Workload { trial: self, batches }
}

// Works out one of a layout's shifts again, if it's in this batch. The lanes' own audit covers
// their parts, and this their timing. Each layout draws its shift, so that no lane's faults stay
// hidden.
fn Trial.passes_spot_check(self, line: Line, batch: Batch, outputs: [Int]) -> Bool {
  var layout = 0
  for at, machine in line { layout += (at + 1) * machine.spaces }
  var rng = random.new(layout)
  lane = rng.below(@shifts) - batch.first.number
  lane < 0 or lane >= batch.count or outputs[lane] == timetable.output(line, batch.shift(lane))
}

fn Workload.batch_outputs(self, line: Line, batch: Batch) -> List<Int> {
  match @trial.engine {
    :simd_lanes => {
      outputs = bit_lanes.outputs(line, batch)
      if not @trial.passes_spot_check(line, batch, outputs) { panic("a lane's output is wrong") }
      outputs
    }
    :plain_runs =>
      parallel.filled_by(batch.count, lane => plain.run_shift(line, batch.shift(lane)).finished)
  }
}

// Each layout is the line with one more space after each of the listed machines. For each one, this
// returns how many parts each shift finishes.
pub fn Workload.outputs_with_spaces(self, line: Line, layouts: [List<Size>]) -> List<List<Int>> {
  // One flat loop shares out the work more evenly than two nested ones.
  by_batch = parallel.filled_by(layouts.size * @batches.size, job => {
    var layout = copy line
    for at in layouts[job / @batches.size] { layout[at].spaces += 1 }
    @batch_outputs(layout, @batches[job % @batches.size])
  })

  by_batch.chunks(@batches.size).map(batches => batches.flatten())
}

// How many groups the batches are split into, for the cores to share.
const groups = 64

fn Workload.run_batch(self, line: Line, batch: Batch, edit results: Results) {
  match @trial.engine {
    :simd_lanes => bit_lanes.each_outcome(line, batch, outcome => results.add_shift(outcome))
    :plain_runs => {
      outcomes = parallel.filled_by(batch.count, lane => plain.run_shift(line, batch.shift(lane)))
      for outcome in outcomes { results.add_shift(outcome) }
    }
  }
}

// Accounts for every part and every second, which takes several times as long as `outputs`.
pub fn Workload.results(self, line: Line) -> Results {
  parallel.fold(
    @batches.size,
    groups,
    Results.empty(line, @trial.shift_seconds),
    (edit results, at) => @run_batch(line, @batches[at], edit results),
    (edit results, take later) => results.join(later),
  )
}
