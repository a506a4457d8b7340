// Gives counting.stet the line's output, and the accounts for its audit.
part of bit_lanes

// What a machine's jobs were still to bring about when the runs ended.
fn Simulation.still_due<beat>(self, at: Size) -> Due {
  var due = Due.nothing()
  at_end = @pulses.in_second(at, @end)
  due.add_frees(at_end)
  if at < @stations.size - 1 { due.add_parts(at_end) }  // The last machine's count as output.
  @pulses.each_after(at, @end, later => {
    due.add_frees(later)
    due.add_parts(later)
  })

  for when in [before_freeing, before_arrival] {
    @calendars[at + when].each_entry(entry => {
      booked = flip.unpack<beat>(entry)
      if booked.when != when { return }

      pulse = only_lane(booked.lane)
      due.add_frees(pulse)
      if when == before_arrival { due.add_parts(pulse) }
    })
  }

  due
}

Simulation<beat> is Counter {
  fn pause_at(edit self, batch: Batch, time: Elapsed) -> Row {
    @run_until(batch, @begin + time)
    @uncounted_parts(@stations.size - 1)
  }

  fn run_to_end(edit self, batch: Batch) {
    @run_until(batch, @end)
    @end_stops(@stations.size, @end)
    @output.add(@pulses.in_second(@stations.size - 1, @end))
  }

  fn counted_in(self, lane: Lane) -> Int { @output.in_lane(lane) }

  fn accounts(self, count: LaneCount) -> List<Account> {
    List.filled_by(@stations.size, at => Account.of(@stations[at], @still_due(at), count))
  }
}

pub fn outputs_in_beats<beat>(line: Line, batch: Batch, warm_up_seconds: Elapsed) -> Counts {
  counting.counts(Simulation.new<beat>(line, batch), batch, warm_up_seconds)
}
