// Books the end of each stop as it starts, and brings it about when its beat comes.
part of bit_lanes

// Books the ends of the stops that a machine has just started.
simd fn Simulation.begin_stops<beat>(edit self, batch: Batch, at: Size, now: Second) {
  simd512.enable()
  codes = batch.codes(at)
  var awkward = List<(Lane, Int)>()
  edit station = @stations[at]
  edit calendars = @calendars[at..at + 2]
  handover = @handover.value
  words = words_in_use(handover.stopping)
  if words == 0 { return }

  each_bit(words, word => each_bit(handover.stopping[word], bit => {
    lane = word * 64 + bit
    second = handover.start_second<beat>(word, bit)

    // Most stops end with a single flip, in a later beat.
    code = station.bookmarks[lane].code
    kind = script.kind_of(code)
    free = second + script.free_after(code)
    if (kind == script.finishes_when_free or kind == script.never_finishes) and free >= beat {
      station.pass_packed_stop(word, bit, code, codes)
      when = if script.parts_finished(code) == 1 { before_arrival } else { before_freeing }
      calendars[when].book(now / beat, (now + free) / beat, flip.pack<beat>(lane, free, when))
    } else {
      awkward.push((lane, second))
    }
  }))

  for (lane, second) in awkward { @begin_any_stop(batch, at, lane, now, now + second) }
}

fn Simulation.book<beat>(
  edit self,
  at: Size,
  lane: Lane,
  now: Second,
  second: Int,
  when: FlipTime,
) {
  @calendars[at + when].book(now / beat, second / beat, flip.pack<beat>(lane, second, when))
}

// Handles a stop of any kind. One that ruins its part can be over within the beat, and then the
// machine may start again. That's in time for its neighbors: the one before it was already
// unblocked by the first start, and the new job can't finish in this beat.
fn Simulation.begin_any_stop<beat>(
  edit self,
  batch: Batch,
  at: Size,
  lane: Lane,
  now: Second,
  start: Int,
) {
  stop = @stations[at].take_stop(at, lane, batch, edit @drawn)
  free = start + stop.free_after
  if stop.finished_after == stop.free_after { return @book(at, lane, now, free, before_arrival) }
  if stop.finished_after is some(delay) {
    @book(at, lane, now, start + delay, before_arrival)
    @book(at, lane, now, start + delay, before_freeing)
  }

  if free >= now + beat { return @book(at, lane, now, free, before_freeing) }

  part_at = @wait_for_another_part(at, lane, now, free)
  if edit @timesheets.get(at) is some(sheet) {
    sheet.correct_starved(lane, (part_at else now + beat) - free)
    if part_at is some(second) {
      sheet.add_extra_job(lane)
      sheet.note_start(lane, second)
    }
  }

  next_start = part_at else return flip_if(edit @stations[at].idle, lane, 1)
  if at > 0 { _ = @stations[at].stock.update(no_lanes, only_lane(lane)) }
  if @stations[at].routine_jobs.step(only_lane(lane)) == no_lanes {
    @pulses.add_routine_job(at, lane, next_start)
  } else {
    @begin_any_stop(batch, at, lane, now, next_start)
  }
}

// Returns the first second of this beat, from `free` on, when there's a part for a machine that has
// already taken one in it.
fn Simulation.wait_for_another_part<beat>(
  self,
  at: Size,
  lane: Lane,
  now: Second,
  free: Int,
) -> Int? {
  if at == 0 { return free }
  untaken = @stations[at].stock.in_lane(lane) - 1
  if untaken == 0 { return none }
  if untaken == 1 {
    for second in free..now + beat {
      if bit_of(@pulses.in_second(at - 1, second), lane) == 1 { return second }
    }
  }

  free
}

// Writes the ends of stops into the pulses that a machine reads in the beat that starts at `now`.
inline fn Simulation.end_stops<beat>(edit self, at: Size, now: Second) {
  @calendars[at].take_due(now / beat, entry => @pulses.apply(at, now, flip.unpack<beat>(entry)))
}
