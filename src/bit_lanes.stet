// Simulates up to 512 runs side by side, one in each 1-bit SIMD lane. The lanes can pause partway,
// to be read.
//
// Vector code goes through the runs second by second, and starts a job in each lane where the
// machine is free, has a part waiting and has room for its last one. It times routine jobs by
// itself. Scalar code steps in when a lane starts a stop, and books the stop's end in a calendar.
//
// The seconds are grouped into *beats*, which are no longer than any machine's cycle. A part that's
// started in one beat is finished in a later one, so each machine can run a whole beat in its turn,
// and its counts of parts and jobs are only updated once for it.
//
// This file has the vector code. The scalar code is in bit_lanes/stop_ends.stet, and the other two
// parts take the results: just the line's output, or every part and second.
part bit_lanes/stop_ends, bit_lanes/output, bit_lanes/readings

import cpu/simd512
import ./audit { Account, Due }
import ./calendar { Calendar }
import ./counting { Counter, Counts }
import ./flip { FlipTime, before_arrival, before_freeing }
import ./line { CycleSeconds, Line }
import ./pulses { Pulses }
import ./rows {
  BitIndex, Lane, LaneCount, Row, Total, Word, all_lanes, bit_of, each_bit, flip_if, no_lanes,
  only_lane, row, steps_between_settling, words_in_use,
}
import ./script
import ./run { Elapsed, Outcome }
import ./station { Batch, Second, Station, longest_beat, longest_beat_bits }
import ./stops { Stops }
import ./timesheet { Replay, Timesheet, Work }

// What one machine's turn passes on to the next, or to the scalar code.
type Handover {
  // For each second of the beat, the lanes that have started a job by then.
  started: [Row; longest_beat] = [no_lanes; longest_beat],
  is_blocked: Row = no_lanes,  // The machine before can't start until this one has.
  stopping: Row = no_lanes,    // The job is a stop.
  // Its second in the beat.
  start_digits: [Row; longest_beat_bits] = [no_lanes; longest_beat_bits],
}

// The second of the beat in which a lane started its job.
inline fn Handover.start_second<beat>(self, word: Word, bit: BitIndex) -> Int {
  var second = 0
  for place in reverse 0..longest_beat_bits {
    if 1 << place < beat {
      second = 2 * second + Int((@start_digits[place][word] >> bit) & 1)
    }
  }

  second
}

// A batch of runs on one layout.
type Simulation<beat> {
  stations: List<Station>,
  cycle_seconds: List<CycleSeconds>,
  calendars: List<Calendar>,  // What to flip before each machine's turn, and then the output's.
  drawn: List<Stops>,         // For each machine and lane, if the batch has no scripts.
  pulses: Pulses<beat>,
  handover: Box<Handover>,
  timesheets: List<Timesheet> = [],  // One for each machine, or none if only the output matters.
  output: Box<Total>,
  begin: Second,
  end: Second,
  pause: Second = 0,  // Where it's running to, or has got to.
}

fn Simulation.new<beat>(line: Line, batch: Batch) -> Simulation<beat> {
  var drawn = List<Stops>()
  stations = List.filled_by(line.size, at => Station.new(line, at, batch, edit drawn))
  (begin, end) = batch.begin_and_end(beat)
  var simulation = Simulation<beat> {
    stations,
    cycle_seconds: line.map(machine => machine.cycle_seconds),
    calendars: List.filled(line.size + 1, Calendar.new()),
    drawn,
    pulses: Pulses.new<beat>(line),
    handover: Box.of(Handover {}),
    output: Box.of(Total.zero()),
    begin,
    end,
  }

  // The first machine is freed as the runs begin, in the lanes that are in use.
  for lane in 0..batch.count {
    simulation.calendars[0].book(-1, 0, flip.pack<beat>(lane, begin, before_freeing))
  }

  simulation
}

// Runs one machine through the seconds of a beat, after the next machine has run them.
simd fn run_beat<beat>(
  edit station: Station,
  edit ring: [Row],
  arrivals: [Row],
  edit handover: Handover,
  at: Size,
  now: Second,
  pulse_delay: CycleSeconds,
) {
  require arrivals.size == beat, ring.size >= beat

  simd512.enable()
  is_blocked = handover.is_blocked
  had_part = if at == 0 { all_lanes } else { station.stock.has_part_after(station.took) }
  mask = ring.size - 1
  stops_next = station.routine_jobs.at_zero()
  var is_free = station.idle
  var arrived = no_lanes
  var started = no_lanes
  var gray_code = [no_lanes; longest_beat_bits]
  for second in 0..beat {
    pulse = ring[(now & mask)..][..beat][second]
    is_free = row(k => is_free[k] | pulse[k])
    arrived = row(k => arrived[k] | arrivals[second][k])
    has_part = row(k => had_part[k] | arrived[k])
    has_room = row(k => ~is_blocked[k] | handover.started[second][k])

    earlier = started
    started = row(k => is_free[k] & has_part[k] & has_room[k])
    handover.started[second] = started
    ring[(now + pulse_delay + second) & mask] = row(k => started[k] & ~earlier[k] & ~stops_next[k])

    // Counting the seconds in Gray code changes just one digit for each.
    if second < beat - 1 {
      digit = (second + 1).trailing_zeros()
      gray_code[digit] = row(k => gray_code[digit][k] ^ started[k])
    }
  }

  (_, handover.is_blocked) = station.stock.update(arrived, station.took)
  station.took = started
  station.idle = row(k => is_free[k] & ~started[k])
  handover.stopping = station.routine_jobs.step(started)

  // Turn the Gray code into binary.
  var digit = started
  for place in reverse 0..longest_beat_bits {
    if 1 << place < beat {
      digit = row(k => digit[k] ^ gray_code[place][k])
      handover.start_digits[place] = digit
    }
  }
}

inline fn Simulation.run_machine<beat>(edit self, at: Size, now: Second) {
  @pulses.lend_ring(at, now, (edit ring, arrivals, delay) => {
    run_beat<beat>(edit @stations[at], edit ring, arrivals, edit @handover.value, at, now, delay)
  })
}

// Runs on through the beats that are over by `pause`.
simd fn Simulation.run_until<beat>(edit self, batch: Batch, pause: Second) {
  require @pause <= pause

  simd512.enable()
  last = @stations.size - 1
  first_turn = @pause / beat
  @pause = pause
  for turn in first_turn..pause / beat {
    now = turn * beat
    @end_stops(last + 1, now)
    @output.add(@pulses.in_beat(last, now))

    // Going backward lets a machine use room that the next one makes in the same second.
    @handover.is_blocked = no_lanes
    for at in reverse 0..=last {
      @end_stops(at, now)
      if @timesheets.is_empty() { @run_machine(at, now) } else { @run_timed_machine(at, now) }
      @begin_stops(batch, at, now)
    }

    @pulses.end_beat(now, @stations)
    if turn % steps_between_settling == steps_between_settling - 1 {
      for edit station in @stations { station.routine_jobs.settle() }
      @output.settle(at_most: turn + 1)
    }
  }
}

// Returns the lanes where a machine has finished a part by the pause that hasn't been counted yet,
// as it arrives in the beat that's still to be run.
fn Simulation.uncounted_parts<beat>(self, at: Size) -> Row {
  turn = @pause / beat
  var parts = no_lanes
  for second in turn * beat..=@pause {
    pulses = @pulses.in_second(at, second)
    parts = row(k => parts[k] | pulses[k])
  }

  var calendar = copy @calendars[at + 1]
  calendar.take_due(turn, entry => {
    due = flip.unpack<beat>(entry)
    if due.when == before_arrival and turn * beat + due.second <= @pause {
      flip_if(edit parts, due.lane, 1)
    }
  })

  parts
}
