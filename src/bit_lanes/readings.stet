// Keeps a timesheet for each machine, and reads every part and second of each run at a pause.
part of bit_lanes

// Returns the lanes where a machine is free in each second of a beat, and those where it has no
// room, which is only known until it has run the beat.
inline fn Simulation.free_and_blocked<beat>(
  self,
  at: Size,
  now: Second,
) -> ([Row; beat], [Row; beat]) {
  var free = [no_lanes; beat], no_room = [no_lanes; beat], is_free = @stations[at].idle
  for second in 0..beat {
    pulse = @pulses.in_second(at, now + second)
    is_free = row(k => is_free[k] | pulse[k])
    free[second] = is_free
    no_room[second] = row(k => @handover.is_blocked[k] & ~@handover.started[second][k])
  }

  (free, no_room)
}

// Runs a machine through a beat, and notes when it waits and when it starts.
simd fn Simulation.run_timed_machine<beat>(edit self, at: Size, now: Second) {
  simd512.enable()
  (free, no_room) = @free_and_blocked(at, now)
  @run_machine(at, now)
  for second in 0..beat {
    waits = row(k => free[second][k] & ~@handover.started[second][k])
    @timesheets[at].add_second(
      now + second,
      starved: row(k => waits[k] & ~no_room[second][k]),
      blocked: row(k => waits[k] & no_room[second][k]),
    )
  }

  started = @stations[at].took
  @timesheets[at].add_beat(now / beat, started)
  may_be_cut_short = if now + beat + @cycle_seconds[at] > @pause {
    started
  } else {
    @handover.stopping
  }

  words = words_in_use(may_be_cut_short)
  if words == 0 { return }

  each_bit(words, word => each_bit(may_be_cut_short[word], bit => {
    @timesheets[at].note_start(word * 64 + bit, now + @handover.start_second<beat>(word, bit))
  }))
}

// Returns the parts after a machine at the pause, in one lane. It counts a finished one that's
// still in the machine.
fn Simulation.parts_after<beat>(self, at: Size, lane: Lane, uncounted: [Row]) -> Int {
  bit_of(uncounted[at], lane)
    + if @stations.get(at + 1) is some(next) {
      next.stock.in_lane(lane) - bit_of(next.took, lane)
    } else {
      @output.in_lane(lane)
    }
}

// What has come of a lane by the pause, given each machine's work.
fn Simulation.reading<beat>(self, lane: Lane, work: [Work], uncounted: [Row]) -> Outcome {
  var on_line = work.count(one => one.has_unfinished_part()), finished = 0
  for at, one in work {
    parts = @parts_after(at, lane, uncounted)
    passed_on = if work.get(at + 1) is some(next) { next.started() } else { 0 }
    if parts != one.finished - passed_on { panic("a machine's seconds don't match its parts") }
    if at < work.size - 1 { on_line += parts } else { finished = parts }
  }

  Outcome { started: work[0].started(), finished, on_line, tallies: work.map(one => one.tally) }
}

pub fn readings_in_beats<beat>(line: Line, batch: Batch, times: [Elapsed], add: fn(Size, Outcome)) {
  var simulation = Simulation.new<beat>(line, batch)
  simulation.timesheets = List.filled(line.size, Timesheet.new())

  // All but the first machine get counted as starved before the runs begin.
  for edit sheet in simulation.timesheets[1..] {
    for lane in 0..batch.count { sheet.correct_starved(lane, -simulation.begin) }
  }

  // Replays take more memory than the simulation itself, so they're only kept if there's a later
  // reading.
  var kept = List.filled_by(if times.size > 1 { batch.count } else { 0 }, lane => {
    List.filled_by(line.size, at => Replay.new(line[at], at, batch.run(lane)))
  })

  for index, time in times {
    simulation.run_until(batch, simulation.begin + time)
    uncounted = List.filled_by(line.size, at => simulation.uncounted_parts(at))
    for lane in 0..batch.count {
      work = List.filled_by(line.size, at => if kept.is_empty() {
        var replay = Replay.new(line[at], at, batch.run(lane))
        simulation.timesheets[at].work(lane, edit replay, simulation.pause)
      } else {
        simulation.timesheets[at].work(lane, edit kept[lane][at], simulation.pause)
      })

      add(index, simulation.reading(lane, work, uncounted))
    }
  }
}
