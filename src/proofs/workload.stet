// What each batch should give: its own runs' share of what proofs/trial.stet says.
part of workload

// These are the parts that each of a batch's runs finishes in its first `seconds`.
spec fn Workload.batch_finishes(
  self,
  counts: [Int],
  line: [Machine],
  at: Int,
  seconds: Int,
) -> Bool {
  0 <= at < @batches.size and counts.size == @batches[at].count and every lane, count in counts {
    count == @trial.finished_by(line, seconds)[at * rows.lanes + lane]
  }
}

spec fn Workload.batch_gives_counts(self, counts: Counts, line: [Machine], at: Int) -> Bool {
  @batch_finishes(counts.warm_up, line, at, @trial.warm_up_seconds())
    and @batch_finishes(counts.whole, line, at, @trial.run_seconds())
}

spec fn Workload.batch_gives_outputs(self, outputs: Outputs, line: [Machine], at: Int) -> Bool {
  first = at * rows.lanes
  end = min(first + rows.lanes, @trial.runs)
  0 <= first < end
    and outputs.counted == @trial.outputs(line)[first..end]
    and outputs.warm_up == @trial.finished_by(line, @trial.warm_up_seconds())[first..end].sum()
}

spec fn Workload.every_batch_gives_outputs(self, by_batch: [Outputs], line: [Machine]) -> Bool {
  every at, outputs in by_batch { @batch_gives_outputs(outputs, line, at) }
}

spec fn Workload.batch_gives_readings(self, readings: [Stretch], line: [Machine], at: Int) -> Bool {
  every reading in readings {
    @batch_finishes(reading.finished_by_run, line, at, reading.seconds)
  }
}

// The readings have the runs of that many batches, and no others.
spec fn Workload.first_batches_give_readings(
  self,
  readings: [Stretch],
  line: [Machine],
  batches: Int,
) -> Bool {
  every reading in readings {
    reading.finished_by_run.size == min(batches * rows.lanes, @trial.runs)
      and every number, count in reading.finished_by_run {
        count == @trial.finished_by(line, reading.seconds)[number]
      }
  }
}

// Either the lanes aren't used, or they count the parts that plain runs would, on this line and on
// any with more spaces. That's tested, and partly checked as they run, but it isn't proved.
pub spec fn Workload.engine_is_exact(self, line: [Machine]) -> Bool {
  @trial.engine is :plain_runs or every layout: Line {
    if model.is_as_roomy(layout, line) {
      every at, batch in @batches {
        (if simd_lanes.outputs(layout, batch, @trial.warm_up_seconds()) returns counts {
          @batch_gives_counts(counts, layout, at)
        })
          and if @lane_readings(layout, batch) returns readings {
            @batch_gives_readings(readings, layout, at)
          }
      }
    }
  }
}
