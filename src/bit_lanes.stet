// Simulates up to 512 runs side by side, one in each 1-bit SIMD lane, with the same results as
// plain.stet. The lanes can pause partway, to be read.
//
// Vector code goes through the runs second by second, and starts a job in each lane where the
// machine is free, has a part waiting and has room for its last one. It times routine jobs by
// itself. Scalar code steps in when a lane starts a stop, and books the stop's end in a calendar.
//
// The seconds are grouped into *beats*, which are no longer than any machine's cycle. A part that's
// started in one beat is finished in a later one, so each machine can run a whole beat in its turn,
// and its counts of parts and jobs are only updated once for it.
import cpu/simd512
import ./audit { Account, Due }
import ./calendar { Calendar }
import ./counting { Counter, Counts }
import ./flip { FlipTime, before_arrival, before_freeing }
import ./line { CycleSeconds, Line }
import ./pulses { Pulses }
import ./rows {
  BitIndex, Lane, LaneCount, Row, Total, Word, all_lanes, bit_of, each_bit, flip_if, no_lanes,
  only_lane, row, steps_between_settling, words_in_use,
}
import ./script
import ./run { Elapsed, Outcome }
import ./station { Batch, Second, Station, longest_beat, longest_beat_bits }
import ./stops { Stops }
import ./timesheet { Replay, Timesheet, Work }

// What one machine's turn passes on to the next, or to the scalar code.
type Handover {
  // For each second of the beat, the lanes that have started a job by then.
  started: [Row; longest_beat] = [no_lanes; longest_beat],
  is_blocked: Row = no_lanes,  // The machine before can't start until this one has.
  stopping: Row = no_lanes,    // The job is a stop.
  // Its second in the beat.
  start_digits: [Row; longest_beat_bits] = [no_lanes; longest_beat_bits],
}

// The second of the beat in which a lane started its job.
inline fn Handover.start_second<beat>(self, word: Word, bit: BitIndex) -> Int {
  var second = 0
  for place in reverse 0..longest_beat_bits {
    if 1 << place < beat {
      second = 2 * second + Int((@start_digits[place][word] >> bit) & 1)
    }
  }

  second
}

// A batch of runs on one layout.
type Simulation<beat> {
  stations: List<Station>,
  cycle_seconds: List<CycleSeconds>,
  calendars: List<Calendar>,  // What to flip before each machine's turn, and then the output's.
  drawn: List<Stops>,         // For each machine and lane, if the batch has no scripts.
  pulses: Pulses<beat>,
  handover: Box<Handover>,
  timesheets: List<Timesheet> = [],  // One for each machine, or none if only the output matters.
  output: Box<Total>,
  begin: Second,
  end: Second,
  pause: Second = 0,  // Where it's running to, or has got to.
}

fn Simulation.new<beat>(line: Line, batch: Batch) -> Simulation<beat> {
  var drawn = List<Stops>()
  stations = List.filled_by(line.size, at => Station.new(line, at, batch, edit drawn))
  (begin, end) = batch.begin_and_end(beat)
  var simulation = Simulation<beat> {
    stations,
    cycle_seconds: line.map(machine => machine.cycle_seconds),
    calendars: List.filled(line.size + 1, Calendar.new()),
    drawn,
    pulses: Pulses.new<beat>(line),
    handover: Box.of(Handover {}),
    output: Box.of(Total.zero()),
    begin,
    end,
  }

  // The first machine is freed as the runs begin, in the lanes that are in use.
  for lane in 0..batch.count {
    simulation.calendars[0].book(-1, 0, flip.pack<beat>(lane, begin, before_freeing))
  }

  simulation
}

// Writes the ends of stops into the pulses that a machine reads in the beat that starts at `now`.
inline fn Simulation.end_stops<beat>(edit self, at: Size, now: Second) {
  @calendars[at].take_due(now / beat, entry => @pulses.apply(at, now, flip.unpack<beat>(entry)))
}

// Runs one machine through the seconds of a beat, after the next machine has run them.
simd fn run_beat<beat>(
  edit station: Station,
  edit ring: [Row],
  arrivals: [Row],
  edit handover: Handover,
  at: Size,
  now: Second,
  pulse_delay: CycleSeconds,
) {
  require arrivals.size == beat, ring.size >= beat

  simd512.enable()
  is_blocked = handover.is_blocked
  had_part = if at == 0 { all_lanes } else { station.stock.has_part_after(station.took) }
  mask = ring.size - 1
  stops_next = station.routine_jobs.at_zero()
  var is_free = station.idle
  var arrived = no_lanes
  var started = no_lanes
  var gray_code = [no_lanes; longest_beat_bits]
  for second in 0..beat {
    pulse = ring[(now & mask)..][..beat][second]
    is_free = row(k => is_free[k] | pulse[k])
    arrived = row(k => arrived[k] | arrivals[second][k])
    has_part = row(k => had_part[k] | arrived[k])
    has_room = row(k => ~is_blocked[k] | handover.started[second][k])

    earlier = started
    started = row(k => is_free[k] & has_part[k] & has_room[k])
    handover.started[second] = started
    ring[(now + pulse_delay + second) & mask] = row(k => started[k] & ~earlier[k] & ~stops_next[k])

    // Counting the seconds in Gray code changes just one digit for each.
    if second < beat - 1 {
      digit = (second + 1).trailing_zeros()
      gray_code[digit] = row(k => gray_code[digit][k] ^ started[k])
    }
  }

  (_, handover.is_blocked) = station.stock.update(arrived, station.took)
  station.took = started
  station.idle = row(k => is_free[k] & ~started[k])
  handover.stopping = station.routine_jobs.step(started)

  // Turn the Gray code into binary.
  var digit = started
  for place in reverse 0..longest_beat_bits {
    if 1 << place < beat {
      digit = row(k => digit[k] ^ gray_code[place][k])
      handover.start_digits[place] = digit
    }
  }
}

// Returns the lanes where a machine is free in each second of a beat, and those where it has no
// room, which is only known until it has run the beat.
inline fn Simulation.free_and_blocked<beat>(
  self,
  at: Size,
  now: Second,
) -> ([Row; beat], [Row; beat]) {
  var free = [no_lanes; beat], no_room = [no_lanes; beat], is_free = @stations[at].idle
  for second in 0..beat {
    pulse = @pulses.in_second(at, now + second)
    is_free = row(k => is_free[k] | pulse[k])
    free[second] = is_free
    no_room[second] = row(k => @handover.is_blocked[k] & ~@handover.started[second][k])
  }

  (free, no_room)
}

inline fn Simulation.run_machine<beat>(edit self, at: Size, now: Second) {
  @pulses.lend_ring(at, now, (edit ring, arrivals, delay) => {
    run_beat<beat>(edit @stations[at], edit ring, arrivals, edit @handover.value, at, now, delay)
  })
}

// Runs a machine through a beat, and notes when it waits and when it starts.
simd fn Simulation.run_timed_machine<beat>(edit self, at: Size, now: Second) {
  simd512.enable()
  (free, no_room) = @free_and_blocked(at, now)
  @run_machine(at, now)
  for second in 0..beat {
    waits = row(k => free[second][k] & ~@handover.started[second][k])
    @timesheets[at].add_second(
      now + second,
      starved: row(k => waits[k] & ~no_room[second][k]),
      blocked: row(k => waits[k] & no_room[second][k]),
    )
  }

  started = @stations[at].took
  @timesheets[at].add_beat(now / beat, started)
  may_be_cut_short = if now + beat + @cycle_seconds[at] > @pause {
    started
  } else {
    @handover.stopping
  }

  words = words_in_use(may_be_cut_short)
  if words == 0 { return }

  each_bit(words, word => each_bit(may_be_cut_short[word], bit => {
    @timesheets[at].note_start(word * 64 + bit, now + @handover.start_second<beat>(word, bit))
  }))
}

// Books the ends of the stops that a machine has just started.
simd fn Simulation.begin_stops<beat>(edit self, batch: Batch, at: Size, now: Second) {
  simd512.enable()
  codes = batch.codes(at)
  var awkward = List<(Lane, Int)>()
  edit station = @stations[at]
  edit calendars = @calendars[at..at + 2]
  handover = @handover.value
  words = words_in_use(handover.stopping)
  if words == 0 { return }

  each_bit(words, word => each_bit(handover.stopping[word], bit => {
    lane = word * 64 + bit
    second = handover.start_second<beat>(word, bit)

    // Most stops end with a single flip, in a later beat.
    code = station.bookmarks[lane].code
    kind = script.kind_of(code)
    free = second + script.free_after(code)
    if (kind == script.finishes_when_free or kind == script.never_finishes) and free >= beat {
      station.pass_packed_stop(word, bit, code, codes)
      when = if script.parts_finished(code) == 1 { before_arrival } else { before_freeing }
      calendars[when].book(now / beat, (now + free) / beat, flip.pack<beat>(lane, free, when))
    } else {
      awkward.push((lane, second))
    }
  }))

  for (lane, second) in awkward { @begin_any_stop(batch, at, lane, now, now + second) }
}

fn Simulation.book<beat>(
  edit self,
  at: Size,
  lane: Lane,
  now: Second,
  second: Int,
  when: FlipTime,
) {
  @calendars[at + when].book(now / beat, second / beat, flip.pack<beat>(lane, second, when))
}

// Handles a stop of any kind. One that ruins its part can be over within the beat, and then the
// machine may start again. That's in time for its neighbors: the one before it was already
// unblocked by the first start, and the new job can't finish in this beat.
fn Simulation.begin_any_stop<beat>(
  edit self,
  batch: Batch,
  at: Size,
  lane: Lane,
  now: Second,
  start: Int,
) {
  stop = @stations[at].take_stop(at, lane, batch, edit @drawn)
  free = start + stop.free_after
  if stop.finished_after == stop.free_after { return @book(at, lane, now, free, before_arrival) }
  if stop.finished_after is some(delay) {
    @book(at, lane, now, start + delay, before_arrival)
    @book(at, lane, now, start + delay, before_freeing)
  }

  if free >= now + beat { return @book(at, lane, now, free, before_freeing) }

  part_at = @wait_for_another_part(at, lane, now, free)
  if edit @timesheets.get(at) is some(sheet) {
    sheet.correct_starved(lane, (part_at else now + beat) - free)
    if part_at is some(second) {
      sheet.add_extra_job(lane)
      sheet.note_start(lane, second)
    }
  }

  next_start = part_at else return flip_if(edit @stations[at].idle, lane, 1)
  if at > 0 { _ = @stations[at].stock.update(no_lanes, only_lane(lane)) }
  if @stations[at].routine_jobs.step(only_lane(lane)) == no_lanes {
    @pulses.add_routine_job(at, lane, next_start)
  } else {
    @begin_any_stop(batch, at, lane, now, next_start)
  }
}

// Returns the first second of this beat, from `free` on, when there's a part for a machine that has
// already taken one in it.
fn Simulation.wait_for_another_part<beat>(
  self,
  at: Size,
  lane: Lane,
  now: Second,
  free: Int,
) -> Int? {
  if at == 0 { return free }
  untaken = @stations[at].stock.in_lane(lane) - 1
  if untaken == 0 { return none }
  if untaken == 1 {
    for second in free..now + beat {
      if bit_of(@pulses.in_second(at - 1, second), lane) == 1 { return second }
    }
  }

  free
}

// Runs on through the beats that are over by `pause`.
simd fn Simulation.run_until<beat>(edit self, batch: Batch, pause: Second) {
  require @pause <= pause

  simd512.enable()
  last = @stations.size - 1
  first_turn = @pause / beat
  @pause = pause
  for turn in first_turn..pause / beat {
    now = turn * beat
    @end_stops(last + 1, now)
    @output.add(@pulses.in_beat(last, now))

    // Going backward lets a machine use room that the next one makes in the same second.
    @handover.is_blocked = no_lanes
    for at in reverse 0..=last {
      @end_stops(at, now)
      if @timesheets.is_empty() { @run_machine(at, now) } else { @run_timed_machine(at, now) }
      @begin_stops(batch, at, now)
    }

    @pulses.end_beat(now, @stations)
    if turn % steps_between_settling == steps_between_settling - 1 {
      for edit station in @stations { station.routine_jobs.settle() }
      @output.settle(at_most: turn + 1)
    }
  }
}

// Returns the lanes where a machine has finished a part by the pause that hasn't been counted yet,
// as it arrives in the beat that's still to be run.
fn Simulation.uncounted_parts<beat>(self, at: Size) -> Row {
  turn = @pause / beat
  var parts = no_lanes
  for second in turn * beat..=@pause {
    pulses = @pulses.in_second(at, second)
    parts = row(k => parts[k] | pulses[k])
  }

  var calendar = copy @calendars[at + 1]
  calendar.take_due(turn, entry => {
    due = flip.unpack<beat>(entry)
    if due.when == before_arrival and turn * beat + due.second <= @pause {
      flip_if(edit parts, due.lane, 1)
    }
  })

  parts
}

// What a machine's jobs were still to bring about when the runs ended.
fn Simulation.still_due<beat>(self, at: Size) -> Due {
  var due = Due.nothing()
  at_end = @pulses.in_second(at, @end)
  due.add_frees(at_end)
  if at < @stations.size - 1 { due.add_parts(at_end) }  // The last machine's count as output.
  @pulses.each_after(at, @end, later => {
    due.add_frees(later)
    due.add_parts(later)
  })

  for when in [before_freeing, before_arrival] {
    @calendars[at + when].each_entry(entry => {
      booked = flip.unpack<beat>(entry)
      if booked.when != when { return }

      pulse = only_lane(booked.lane)
      due.add_frees(pulse)
      if when == before_arrival { due.add_parts(pulse) }
    })
  }

  due
}

Simulation<beat> is Counter {
  fn pause_at(edit self, batch: Batch, time: Elapsed) -> Row {
    @run_until(batch, @begin + time)
    @uncounted_parts(@stations.size - 1)
  }

  fn run_to_end(edit self, batch: Batch) {
    @run_until(batch, @end)
    @end_stops(@stations.size, @end)
    @output.add(@pulses.in_second(@stations.size - 1, @end))
  }

  fn counted_in(self, lane: Lane) -> Int { @output.in_lane(lane) }

  fn accounts(self, count: LaneCount) -> List<Account> {
    List.filled_by(@stations.size, at => Account.of(@stations[at], @still_due(at), count))
  }
}

pub fn outputs_in_beats<beat>(line: Line, batch: Batch, warm_up_seconds: Elapsed) -> Counts {
  counting.counts(Simulation.new<beat>(line, batch), batch, warm_up_seconds)
}

// Returns the parts after a machine at the pause, in one lane. It counts a finished one that's
// still in the machine.
fn Simulation.parts_after<beat>(self, at: Size, lane: Lane, uncounted: [Row]) -> Int {
  bit_of(uncounted[at], lane)
    + if @stations.get(at + 1) is some(next) {
      next.stock.in_lane(lane) - bit_of(next.took, lane)
    } else {
      @output.in_lane(lane)
    }
}

// What has come of a lane by the pause, given each machine's work.
fn Simulation.reading<beat>(self, lane: Lane, work: [Work], uncounted: [Row]) -> Outcome {
  var on_line = work.count(one => one.has_unfinished_part()), finished = 0
  for at, one in work {
    parts = @parts_after(at, lane, uncounted)
    passed_on = if work.get(at + 1) is some(next) { next.started() } else { 0 }
    if parts != one.finished - passed_on { panic("a machine's seconds don't match its parts") }
    if at < work.size - 1 { on_line += parts } else { finished = parts }
  }

  Outcome { started: work[0].started(), finished, on_line, tallies: work.map(one => one.tally) }
}

pub fn readings_in_beats<beat>(line: Line, batch: Batch, times: [Elapsed], add: fn(Size, Outcome)) {
  var simulation = Simulation.new<beat>(line, batch)
  simulation.timesheets = List.filled(line.size, Timesheet.new())

  // All but the first machine get counted as starved before the runs begin.
  for edit sheet in simulation.timesheets[1..] {
    for lane in 0..batch.count { sheet.correct_starved(lane, -simulation.begin) }
  }

  // Replays take more memory than the simulation itself, so they're only kept if there's a later
  // reading.
  var kept = List.filled_by(if times.size > 1 { batch.count } else { 0 }, lane => {
    List.filled_by(line.size, at => Replay.new(line[at], at, batch.run(lane)))
  })

  for index, time in times {
    simulation.run_until(batch, simulation.begin + time)
    uncounted = List.filled_by(line.size, at => simulation.uncounted_parts(at))
    for lane in 0..batch.count {
      work = List.filled_by(line.size, at => if kept.is_empty() {
        var replay = Replay.new(line[at], at, batch.run(lane))
        simulation.timesheets[at].work(lane, edit replay, simulation.pause)
      } else {
        simulation.timesheets[at].work(lane, edit kept[lane][at], simulation.pause)
      })

      add(index, simulation.reading(lane, work, uncounted))
    }
  }
}
