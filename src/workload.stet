// Simulates a trial's runs in batches, on all cores.
import parallel
import ./counting { Counts }
import ./line { Line, Machine }
import ./model
import ./plain
import ./results { Outputs, Results, Stretch }
import ./rows
import ./run { Elapsed, Run }
import ./script { Script, expected_codes }
import ./simd_lanes
import ./spot_check
import ./station { Batch }
import ./trial { Trial }

// A trial's runs, ready to be tried on any layout of one line's machines.
pub type Workload { pub readonly trial: Trial, batches: List<Batch> }
  // The batches have each of the trial's runs once, in order.
  claim @batches.size == @trial.runs.ceil_div(rows.lanes)
  claim every at, batch in @batches {
    batch.first.seconds == @trial.run_seconds()
      and batch.first.seed == @trial.seed
      and batch.first.number == at * rows.lanes
      and batch.count == min(rows.lanes, @trial.runs - at * rows.lanes)
  }

// These are the parts that each of a batch's runs finishes in its first `seconds`.
spec fn Workload.is_right(self, counts: [Int], line: [Machine], at: Int, seconds: Int) -> Bool {
  0 <= at < @batches.size and counts.size == @batches[at].count and every lane, count in counts {
    count == @trial.finished_by(line, seconds)[at * rows.lanes + lane]
  }
}

spec fn Workload.has_counts(self, counts: Counts, line: [Machine], at: Int) -> Bool {
  @is_right(counts.warm_up, line, at, @trial.warm_up_seconds())
    and @is_right(counts.whole, line, at, @trial.run_seconds())
}

spec fn Workload.has_outputs(self, outputs: Outputs, line: [Machine], at: Int) -> Bool {
  first = at * rows.lanes
  end = min(first + rows.lanes, @trial.runs)
  0 <= first < end
    and outputs.counted == @trial.outputs(line)[first..end]
    and outputs.warm_up == @trial.finished_by(line, @trial.warm_up_seconds())[first..end].sum()
}

spec fn Workload.have_outputs(self, by_batch: [Outputs], line: [Machine]) -> Bool {
  every at, outputs in by_batch { @has_outputs(outputs, line, at) }
}

spec fn Workload.are_right(self, readings: [Stretch], line: [Machine], at: Int) -> Bool {
  every reading in readings {
    @is_right(reading.finished_by_run, line, at, reading.seconds)
  }
}

// The readings are right for the runs of the first few batches.
spec fn Workload.are_first(self, readings: [Stretch], line: [Machine], batches: Int) -> Bool {
  every reading in readings {
    reading.finished_by_run.size == min(batches * rows.lanes, @trial.runs)
      and every number, count in reading.finished_by_run {
        count == @trial.finished_by(line, reading.seconds)[number]
      }
  }
}

// Either the lanes aren't used, or they count the parts that plain runs would, on this line and on
// any with more spaces. That's tested, and partly checked as they run, but it isn't proved.
pub spec fn Workload.counts_right(self, line: [Machine]) -> Bool {
  @trial.engine is :plain_runs or every layout: Line {
    if model.is_as_roomy(layout, line) {
      every at, batch in @batches {
        (if simd_lanes.outputs(layout, batch, @trial.warm_up_seconds()) returns counts {
          @has_counts(counts, layout, at)
        })
          and if @lane_readings(layout, batch) returns readings { @are_right(readings, layout, at) }
      }
    }
  }
}

// Scripts take at most about 64 MB. Batches that don't fit draw their stops again for every layout.
const most_codes = 16_000_000.0

pub fn Workload.new(trial: Trial, line: Line) -> Workload {
  claim result.trial == trial

  start = trial.run(0)
  codes_per_run = line.sum(machine => expected_codes(machine, start))
  batches = parallel.filled_by(trial.runs.ceil_div(rows.lanes), batch => {
    first = Run { ..start, number: batch * rows.lanes }
    count = min(rows.lanes, trial.runs - first.number)
    fits = codes_per_run * F64(first.number + count) <= most_codes
    scripted = if fits and trial.engine is :simd_lanes { line.size } else { 0 }
    scripts = parallel.filled_by(scripted, at => Script.new(line[at], at, first, count))
    Batch { first, count, scripts }
  })

  Workload { trial, batches }
}

fn Workload.batch_counts(self, line: Line, at: Size) -> Counts {
  claim if @counts_right(line) { @has_counts(result, line, at) }

  batch = @batches[at]
  match @trial.engine {
    :simd_lanes => {
      counts = simd_lanes.outputs(line, batch, @trial.warm_up_seconds())
      if not spot_check.passes(@trial, line, batch, counts) { panic("a lane's output is wrong") }
      counts
    }
    :plain_runs => {
      times: [Elapsed; 2] = [@trial.warm_up_seconds(), @trial.run_seconds()]
      by_run = parallel.filled_by(batch.count, lane => plain.readings(line, batch.run(lane), times))
      Counts {
        warm_up: by_run.map(run => run[0].finished),
        whole: by_run.map(run => run[1].finished),
      }
    }
  }
}

fn Workload.batch_outputs(self, line: Line, at: Size) -> Outputs {
  claim if @counts_right(line) { @has_outputs(result, line, at) }

  counts = @batch_counts(line, at)
  counted = List.filled_by(counts.whole.size, lane => counts.whole[lane] - counts.warm_up[lane])
  Outputs { counted, warm_up: counts.warm_up.sum() }
}

fn with_spaces(take line: Line, gaps: [Size]) -> Line {
  claim identical(result[..], model.with_spaces(old line, gaps))

  for gap in gaps { line[gap].spaces += 1 }

  line
}

// Each layout is the line with one more space after each of the listed machines.
pub fn Workload.outputs_with_spaces(self, line: Line, layouts: [List<Size>]) -> List<Outputs> {
  claim result.size == layouts.size
  claim if @counts_right(line) {
    every at, gaps in layouts { @trial.gives(model.with_spaces(line, gaps), result[at]) }
  }

  // One flat loop shares out the work more evenly than two nested ones.
  batches = @batches.size
  by_batch = parallel.filled_by(layouts.size * batches, index => {
    @batch_outputs(with_spaces(line, layouts[index / batches]), index % batches)
  })

  // Each layout's batches lie side by side.
  prove if @counts_right(line) {
    every at, gaps in layouts {
      @have_outputs(by_batch[at * batches..][..batches], model.with_spaces(line, gaps))
    }
  }

  List.filled_by(layouts.size, at => @joined(by_batch[at * batches..][..batches]))
}

// Puts together the outputs of a layout's batches.
fn Workload.joined(self, by_batch: [Outputs]) -> Outputs {
  require by_batch.size == @batches.size
  claim every layout: [Machine] {
    if @have_outputs(by_batch, layout) { @trial.gives(layout, result) }
  }

  var all = Outputs { counted: [], warm_up: 0 }
  all.counted.reserve(@trial.runs)
  for at, outputs in by_batch {
    invariant every layout: [Machine] {
      done = min(at * rows.lanes, @trial.runs)
      if @have_outputs(by_batch, layout) {
        all.counted == @trial.outputs(layout)[..done]
          and all.warm_up == @trial.finished_by(layout, @trial.warm_up_seconds())[..done].sum()
      }
    }

    all.counted.extend(outputs.counted)
    all.warm_up += outputs.warm_up
  }

  all
}

// When the warm-up ends, if there is one, and then each counted shift.
fn Workload.shift_ends(self) -> List<Elapsed> {
  first = max(@trial.warm_up, 1)
  last = @trial.warm_up + @trial.in_a_row
  List.filled_by(last + 1 - first, at => (first + at) * @trial.shift_seconds)
}

fn Workload.lane_readings(self, line: Line, batch: Batch) -> List<Stretch> {
  times = @shift_ends()
  var readings = times.map(time => Stretch.empty(line, time))
  simd_lanes.each_reading(line, batch, times, (at, outcome) => readings[at].add_run(outcome))
  readings
}

fn Workload.batch_readings(self, line: Line, at: Size) -> List<Stretch> {
  claim if @counts_right(line) { @are_right(result, line, at) }

  batch = @batches[at]
  if @trial.engine is :simd_lanes { return @lane_readings(line, batch) }

  times = @shift_ends()
  by_run = parallel.filled_by(batch.count, lane => plain.readings(line, batch.run(lane), times))
  List.filled_by(
    times.size,
    index => Stretch.of_runs(line, times[index], by_run.map(run => run[index])),
  )
}

// How many batches are simulated at a time, for the cores to share.
const batches_at_once = 64

// Accounts for every part and every second, which takes several times as long as `outputs`.
pub fn Workload.results(self, line: Line) -> Results {
  claim result.shifts.size == @trial.in_a_row
  claim every shift in result.shifts { shift.seconds == @trial.shift_seconds }
  claim if @counts_right(line) { @trial.has_shifts(line, result.shifts) }
  claim if @counts_right(line) { @trial.gives(line, result.outputs()) }

  var readings = @shift_ends().map(time => Stretch.empty(line, time))
  var done = 0
  while done < @batches.size {
    invariant if @counts_right(line) { @are_first(readings, line, done) }

    count = min(batches_at_once, @batches.size - done)
    for at, more in parallel.filled_by(count, at => @batch_readings(line, done + at)) {
      invariant if @counts_right(line) { @are_first(readings, line, done + at) }

      results.join_each(edit readings, more)
    }

    done += count
  }

  if @trial.warm_up == 0 { readings.insert(0, Stretch.at_start(line, @trial.runs)) }
  Results.new(readings)
}
