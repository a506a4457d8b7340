// Simulates a trial's runs in batches, on all cores.
import parallel
import ./counting { Counts }
import ./layout { with_more_spaces }
import ./line { Line, Machine }
import ./model
import ./plain
import ./results { Outputs, Results, Stretch }
import ./rows
import ./run { Elapsed, Run }
import ./script { Script, expected_codes }
import ./simd_lanes
import ./spot_check
import ./station { Batch }
import ./trial { Trial }

part proofs/workload

// A trial's runs, ready to be tried on any layout of one line's machines.
pub type Workload { pub readonly trial: Trial, batches: List<Batch> }
  // The batches have each of the trial's runs once, in order.
  claim @batches.size == @trial.runs.ceil_div(rows.lanes)
  claim every at, batch in @batches {
    batch.first.seconds == @trial.run_seconds()
      and batch.first.seed == @trial.seed
      and batch.first.number == at * rows.lanes
      and batch.count == min(rows.lanes, @trial.runs - at * rows.lanes)
  }

// Scripts take at most about 64 MB. Batches that don't fit draw their stops again for every layout.
const most_codes = 16_000_000.0

pub fn Workload.new(trial: Trial, line: Line) -> Workload {
  claim result.trial == trial

  start = trial.run(0)
  codes_per_run = line.sum(machine => expected_codes(machine, start))
  batches = parallel.filled_by(trial.runs.ceil_div(rows.lanes), batch => {
    first = Run { ..start, number: batch * rows.lanes }
    count = min(rows.lanes, trial.runs - first.number)
    fits = codes_per_run * F64(first.number + count) <= most_codes
    scripted = if fits and trial.engine is :simd_lanes { line.size } else { 0 }
    scripts = parallel.filled_by(scripted, at => Script.new(line[at], at, first, count))
    Batch { first, count, scripts }
  })

  Workload { trial, batches }
}

fn Workload.batch_counts(self, line: Line, at: Size) -> Counts {
  claim if @engine_is_exact(line) { @batch_gives_counts(result, line, at) }

  batch = @batches[at]
  match @trial.engine {
    :simd_lanes => {
      counts = simd_lanes.outputs(line, batch, @trial.warm_up_seconds())
      if not spot_check.passes(@trial, line, batch, counts) { panic("a lane's output is wrong") }
      counts
    }
    :plain_runs => {
      times: [Elapsed; 2] = [@trial.warm_up_seconds(), @trial.run_seconds()]
      by_run = parallel.filled_by(batch.count, lane => plain.readings(line, batch.run(lane), times))
      Counts {
        warm_up: by_run.map(run => run[0].finished),
        whole: by_run.map(run => run[1].finished),
      }
    }
  }
}

fn Workload.batch_outputs(self, line: Line, at: Size) -> Outputs {
  claim if @engine_is_exact(line) { @batch_gives_outputs(result, line, at) }

  counts = @batch_counts(line, at)
  counted = List.filled_by(counts.whole.size, lane => counts.whole[lane] - counts.warm_up[lane])
  Outputs { counted, warm_up: counts.warm_up.sum() }
}

// Each layout is the line with one more space after each of the listed machines.
pub fn Workload.outputs_with_spaces(self, line: Line, layouts: [List<Size>]) -> List<Outputs> {
  claim result.size == layouts.size
  claim if @engine_is_exact(line) {
    every at, gaps in layouts {
      @trial.gives_outputs(model.with_spaces(line, gaps), result[at])
    }
  }

  // One flat loop shares out the work more evenly than two nested ones.
  batches = @batches.size
  by_batch = parallel.filled_by(layouts.size * batches, index => {
    @batch_outputs(with_more_spaces(line, layouts[index / batches]), index % batches)
  })

  // Each layout's batches lie side by side.
  prove if @engine_is_exact(line) {
    every at, gaps in layouts {
      @every_batch_gives_outputs(by_batch[at * batches..][..batches], model.with_spaces(line, gaps))
    }
  }

  List.filled_by(layouts.size, at => @joined(by_batch[at * batches..][..batches]))
}

// Puts together the outputs of a layout's batches.
fn Workload.joined(self, by_batch: [Outputs]) -> Outputs {
  require by_batch.size == @batches.size
  claim every layout: [Machine] {
    if @every_batch_gives_outputs(by_batch, layout) { @trial.gives_outputs(layout, result) }
  }

  var all = Outputs { counted: [], warm_up: 0 }
  all.counted.reserve(@trial.runs)
  for at, outputs in by_batch {
    invariant every layout: [Machine] {
      done = min(at * rows.lanes, @trial.runs)
      if @every_batch_gives_outputs(by_batch, layout) {
        all.counted == @trial.outputs(layout)[..done]
          and all.warm_up == @trial.finished_by(layout, @trial.warm_up_seconds())[..done].sum()
      }
    }

    all.counted.extend(outputs.counted)
    all.warm_up += outputs.warm_up
  }

  all
}

// Runs are read as counting begins, and as each counted shift ends. With no warm-up, the first of
// those times is left out: nothing has happened by then, and lanes are faster if they're only read
// once.
fn Workload.reading_times(self) -> List<Elapsed> {
  first = max(@trial.warm_up, 1)
  last = @trial.warm_up + @trial.in_a_row
  List.filled_by(last + 1 - first, at => (first + at) * @trial.shift_seconds)
}

// Supplies the reading that `reading_times` leaves out.
fn Workload.add_reading_at_start(self, line: Line, edit readings: List<Stretch>) {
  if @trial.warm_up == 0 { readings.insert(0, Stretch.at_start(line, @trial.runs)) }
}

fn Workload.lane_readings(self, line: Line, batch: Batch) -> List<Stretch> {
  times = @reading_times()
  var readings = times.map(time => Stretch.empty(line, time))
  simd_lanes.each_reading(line, batch, times, (at, outcome) => readings[at].add_run(outcome))
  readings
}

fn Workload.batch_readings(self, line: Line, at: Size) -> List<Stretch> {
  claim if @engine_is_exact(line) { @batch_gives_readings(result, line, at) }

  batch = @batches[at]
  if @trial.engine is :simd_lanes { return @lane_readings(line, batch) }

  times = @reading_times()
  by_run = parallel.filled_by(batch.count, lane => plain.readings(line, batch.run(lane), times))
  List.filled_by(
    times.size,
    index => Stretch.of_runs(line, times[index], by_run.map(run => run[index])),
  )
}

// How many batches are simulated at a time, for the cores to share.
const batches_at_once = 64

// Accounts for every part and every second, which takes several times as long as the output alone.
pub fn Workload.results(self, line: Line) -> Results {
  claim result.shifts.size == @trial.in_a_row
  claim every shift in result.shifts { shift.seconds == @trial.shift_seconds }
  claim if @engine_is_exact(line) { @trial.gives_shifts(line, result.shifts) }
  claim if @engine_is_exact(line) { @trial.gives_outputs(line, result.outputs()) }

  var readings = @reading_times().map(time => Stretch.empty(line, time))
  var done = 0
  while done < @batches.size {
    invariant if @engine_is_exact(line) { @first_batches_give_readings(readings, line, done) }

    count = min(batches_at_once, @batches.size - done)
    for at, more in parallel.filled_by(count, at => @batch_readings(line, done + at)) {
      invariant if @engine_is_exact(line) {
        @first_batches_give_readings(readings, line, done + at)
      }

      results.join_each(edit readings, more)
    }

    done += count
  }

  @add_reading_at_start(line, edit readings)

  // With a warm-up or without, the readings now begin where counting does.
  prove every at, reading in readings {
    reading.seconds == (@trial.warm_up + at) * @trial.shift_seconds
  }

  prove if @engine_is_exact(line) { @first_batches_give_readings(readings, line, @batches.size) }
  Results.new(readings)
}
