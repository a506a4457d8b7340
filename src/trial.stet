// Runs a line through many shifts, on all cores.
import parallel
import random
import ./bit_lanes
import ./line { Line, Machine }
import ./model
import ./plain
import ./results { Stretch }
import ./rows
import ./script { Script, expected_codes }
import ./shift { Shift, ShiftSeconds, most_shifts }
import ./station { Batch }
import ./timetable

pub type ShiftCount = Int where 1 <= it <= most_shifts

// Both give the same results.
pub type Engine = simd_lanes | plain_runs

pub data Trial {
  shift_seconds: ShiftSeconds,
  shifts: ShiftCount,
  seed: Int,
  engine: Engine = :simd_lanes,
}

// How many parts each shift finishes, by the model that plain runs are proved to follow.
pub spec fn Trial.outputs(self, line: [Machine]) -> [Int] {
  claim result.size == @shifts

  range_list(0, @shifts).map(number => {
    model.output(line, Shift { seconds: @shift_seconds, seed: @seed, number }, @shift_seconds)
  })
}

pub proof fn room_never_lowers_total(trial: Trial, tight: [Machine], roomy: [Machine]) {
  require model.is_as_roomy(roomy, tight)
  claim trial.outputs(tight).sum() <= trial.outputs(roomy).sum()

  prove every number in 0..trial.shifts {
    trial.outputs(tight)[number] <= trial.outputs(roomy)[number]
  } by {
    model.room_never_lowers_output(
      tight,
      roomy,
      Shift { seconds: trial.shift_seconds, seed: trial.seed, number },
      trial.shift_seconds,
    )
  }
}

// A trial's shifts, ready to be run on any layout of one line's machines.
pub type Workload { pub readonly trial: Trial, batches: List<Batch> }
  // The batches have each of the trial's shifts once, in order.
  claim @batches.size == @trial.shifts.ceil_div(rows.lanes)
  claim every at, batch in @batches {
    batch.first.seconds == @trial.shift_seconds
      and batch.first.seed == @trial.seed
      and batch.first.number == at * rows.lanes
      and batch.count == min(rows.lanes, @trial.shifts - at * rows.lanes)
  }

spec fn Workload.is_right(self, counts: [Int], line: [Machine], at: Int) -> Bool {
  0 <= at < @batches.size
    and counts.size == @batches[at].count
    and every lane, count in counts { count == @trial.outputs(line)[at * rows.lanes + lane] }
}

spec fn Workload.are_first(self, counts: [Int], line: [Machine], batches: Int) -> Bool {
  counts.size == min(batches * rows.lanes, @trial.shifts)
    and every number, count in counts { count == @trial.outputs(line)[number] }
}

// Either the lanes aren't used, or they count the parts that plain runs would, on this line and on
// any with more spaces. That's tested, and partly checked as they run, but it isn't proved.
pub spec fn Workload.counts_right(self, line: [Machine]) -> Bool {
  @trial.engine is :plain_runs or every layout: Line {
    if model.is_as_roomy(layout, line) {
      every at, batch in @batches {
        (if bit_lanes.outputs(layout, batch, 0) returns counts {
          @is_right(counts.whole, layout, at)
        })
          and if @lane_results(layout, batch) returns stretch {
            @is_right(stretch.finished_by_run, layout, at)
          }
      }
    }
  }
}

// Scripts take at most about 64 MB. Batches that don't fit draw their stops again in every run.
const most_codes = 16_000_000.0

pub fn Trial.prepare(self, line: Line) -> Workload {
  claim result.trial == self

  start = Shift { seconds: @shift_seconds, seed: @seed, number: 0 }
  codes_per_shift = line.sum(machine => expected_codes(machine, start))
  batches = parallel.filled_by(@shifts.ceil_div(rows.lanes), batch => {
    first = Shift { ..start, number: batch * rows.lanes }
    count = min(rows.lanes, @shifts - first.number)
    fits = codes_per_shift * F64(first.number + count) <= most_codes
    scripted = if fits and @engine is :simd_lanes { line.size } else { 0 }
    scripts = parallel.filled_by(scripted, at => Script.new(line[at], at, first, count))
    Batch { first, count, scripts }
  })

  Workload { trial: self, batches }
}

// Works out one of a layout's shifts again, if it's in this batch. The lanes' own audit covers
// their parts, and this their timing. Each layout draws its shift, so that no lane's faults stay
// hidden.
fn Trial.passes_spot_check(self, line: Line, batch: Batch, outputs: [Int]) -> Bool {
  var layout = 0
  for at, machine in line { layout += (at + 1) * machine.spaces }
  var rng = random.new(layout)
  lane = rng.below(@shifts) - batch.first.number
  lane < 0 or lane >= batch.count or outputs[lane] == timetable.output(line, batch.shift(lane))
}

fn Workload.batch_outputs(self, line: Line, at: Size) -> List<Int> {
  claim if @counts_right(line) { @is_right(result, line, at) }

  batch = @batches[at]
  match @trial.engine {
    :simd_lanes => {
      outputs = bit_lanes.outputs(line, batch, 0).whole
      if not @trial.passes_spot_check(line, batch, outputs) { panic("a lane's output is wrong") }
      outputs
    }
    :plain_runs =>
      parallel.filled_by(batch.count, lane => plain.run_shift(line, batch.shift(lane)).finished)
  }
}

fn with_spaces(take line: Line, gaps: [Size]) -> Line {
  claim identical(result[..], model.with_spaces(old line, gaps))

  for gap in gaps { line[gap].spaces += 1 }

  line
}

// Each layout is the line with one more space after each of the listed machines. For each one, this
// returns how many parts each shift finishes.
pub fn Workload.outputs_with_spaces(self, line: Line, layouts: [List<Size>]) -> List<List<Int>> {
  claim result.size == layouts.size
  claim if @counts_right(line) {
    every at, gaps in layouts { result[at] == @trial.outputs(model.with_spaces(line, gaps)) }
  }

  // One flat loop shares out the work more evenly than two nested ones.
  batches = @batches.size
  by_batch = parallel.filled_by(layouts.size * batches, job => {
    @batch_outputs(with_spaces(line, layouts[job / batches]), job % batches)
  })

  List.filled_by(layouts.size, at => List.filled_by(@trial.shifts, number => {
    by_batch[at * batches + number / rows.lanes][number % rows.lanes]
  }))
}

fn Workload.lane_results(self, line: Line, batch: Batch) -> Stretch {
  var stretch = Stretch.empty(line, @trial.shift_seconds)
  bit_lanes.each_reading(
    line,
    batch,
    [@trial.shift_seconds],
    (_, outcome) => stretch.add_run(outcome),
  )
  stretch
}

fn Workload.batch_results(self, line: Line, at: Size) -> Stretch {
  claim if @counts_right(line) { @is_right(result.finished_by_run, line, at) }

  batch = @batches[at]
  if @trial.engine is :simd_lanes { return @lane_results(line, batch) }

  var stretch = Stretch.empty(line, @trial.shift_seconds)
  outcomes = parallel.filled_by(batch.count, lane => plain.run_shift(line, batch.shift(lane)))
  for outcome in outcomes { stretch.add_run(outcome) }
  stretch
}

// How many batches are run at a time, for the cores to share.
const batches_at_once = 64

// Accounts for every part and every second, which takes several times as long as `outputs`.
pub fn Workload.results(self, line: Line) -> Stretch {
  claim result.seconds == @trial.shift_seconds
  claim if @counts_right(line) { result.finished_by_run == @trial.outputs(line) }

  var stretch = Stretch.empty(line, @trial.shift_seconds)
  var done = 0
  while done < @batches.size {
    invariant if @counts_right(line) { @are_first(stretch.finished_by_run, line, done) }

    count = min(batches_at_once, @batches.size - done)
    for at, more in parallel.filled_by(count, at => @batch_results(line, done + at)) {
      invariant if @counts_right(line) { @are_first(stretch.finished_by_run, line, done + at) }

      stretch.join(more)
    }

    done += count
  }

  stretch
}
