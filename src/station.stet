// What the SIMD lanes keep for each machine, and where its stops come from.
import ./line { Line }
import ./rows { BitIndex, Countdown, Lane, LaneCount, Row, Stock, Word, all_lanes, lanes, no_lanes }
import ./script { Script }
import ./run { Run, longest_run }
import ./stops { RoutineJobs, Stop, Stops }

// Runs that are simulated together: `first`, and those that follow it.
pub data Batch {
  first: Run,
  count: LaneCount,
  scripts: List<Script>,  // One for each machine. With none, stops are drawn as they come.
}

pub fn Batch.run(self, lane: Lane) -> Run { Run { ..@first, number: @first.number + lane } }

// It's empty if the batch has no scripts.
pub inline fn Batch.codes(self, at: Size) -> [u32] {
  if @scripts.get(at) is some(listed) { listed.codes } else { [] }
}

pub const longest_beat_bits = 5
pub const longest_beat = 1 << longest_beat_bits

// A time on the lanes' clock.
pub type Second = Int where 0 <= it <= longest_run + longest_beat

// The runs begin at whatever time makes them end with a whole beat.
pub inline fn Batch.begin_and_end(self, beat: Int) -> (Second, Second) {
  end = @first.seconds.round_up(beat)
  (end - @first.seconds, end)
}

// Where a lane is in its script. The next stop's code is fetched early, to hide the wait for
// memory.
pub data Bookmark { code: u32 = script.unusual, next_index: u32 = 0 }

// What the scalar code has booked for a machine, over all the lanes. It's only used for checking.
pub data Ledger {
  jobs: Int = 0,        // Up to each lane's next stop, and including it.
  lost_parts: Int = 0,  // The stops that have been started, and never finish their parts.
  padding: [Int; rows.words - 2] = [0; rows.words - 2],
}

// A machine and the stock that it takes parts from, in every lane. That's the storage which the
// line lists for the machine before. Its size is a whole number of rows, which keeps each row in
// one cache line.
pub data Station {
  // The parts that the machine before has finished by the end of the latest beat, less those that
  // this one took in earlier beats. The last one to fit is still in that machine, and blocks it.
  stock: Stock,
  took: Row = no_lanes,  // It started a job in the latest beat.
  idle: Row,             // It was free at the end of that beat.
  routine_jobs: Countdown = Countdown.new(),
  ledger: Ledger = Ledger {},
  bookmarks: [Bookmark; lanes] = [Bookmark {}; lanes],
}

// The first machine isn't free yet, so that the caller can choose when it starts, and in which
// lanes. If the batch has no scripts, this adds the source of each lane's stops to `drawn`.
pub fn Station.new(line: Line, at: Size, batch: Batch, edit drawn: List<Stops>) -> Station {
  var station = Station {
    stock: Stock.new(if at == 0 { 0 } else { u16(line[at - 1].spaces + 1) }),
    idle: if at == 0 { no_lanes } else { all_lanes },
  }

  for lane in 0..batch.count {
    if batch.scripts.get(at) is some(listed) {
      start = listed.lane_starts[lane]
      station.bookmarks[lane] = Bookmark { code: listed.codes[start], next_index: start + 1 }
      station.pass_stop(
        lane / 64,
        lane % 64,
        script.then_routine(listed.codes[start]),
        listed.codes,
      )
    } else {
      (stops, routine) = Stops.start(line[at], at, batch.run(lane))
      station.pass_stop(lane / 64, lane % 64, routine, [])
      drawn.push(stops)
    }
  }

  station
}

// Moves a lane past the stop at its bookmark, and counts down to the one after it.
pub inline fn Station.pass_stop(
  edit self,
  word: Word,
  bit: BitIndex,
  routine: RoutineJobs,
  codes: [u32],
) {
  @routine_jobs.restart(word, bit, routine)
  @ledger.jobs += routine + 1
  edit bookmark = @bookmarks[word * 64 + bit]
  if codes.get(bookmark.next_index) is some(code) {
    bookmark = Bookmark { code, next_index: bookmark.next_index + 1 }
  }
}

// Moves a lane past the stop that it has just started, whose code isn't an unusual one.
pub inline fn Station.pass_packed_stop(
  edit self,
  word: Word,
  bit: BitIndex,
  code: u32,
  codes: [u32],
) {
  @ledger.lost_parts += 1 - script.parts_finished(code)
  @pass_stop(word, bit, script.then_routine(code), codes)
}

// Returns the stop that a lane has just started, and moves past it.
pub fn Station.take_stop(
  edit self,
  at: Size,
  lane: Lane,
  batch: Batch,
  edit drawn: [Stops],
) -> Stop {
  stop = if batch.scripts.get(at) is some(listed) {
    listed.unpack(@bookmarks[lane].code)
  } else {
    drawn[at * batch.count + lane].next()
  }

  if stop.finished_after is none { @ledger.lost_parts += 1 }
  @pass_stop(lane / 64, lane % 64, stop.then_routine, batch.codes(at))
  stop
}
