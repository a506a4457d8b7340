// Simulates 32 shifts side by side, one in each 16-bit SIMD lane, with the same results as
// plain.stet.
//
// Vector code moves the parts, a second at a time. Breakdowns are rare, so it only counts down a
// timer for them, and scalar code steps in for a lane whose timer has run out.
import cpu/simd512
import ./breakdowns { Breakdown, Breakdowns }
import ./line { Line, Machine }
import ./shift { Outcome, Shift, Tally, most_shifts }

const lanes = 32
pub const batch_size = lanes  // How many shifts `run_shifts` simulates.

type Row = [u16; lanes]

// A lane can't count far, so a long shift, spell of work or repair is cut into pieces.
const longest_piece = 60_000
type PieceSeconds = Int where 1 <= it <= longest_piece

// To the vector code, a repair is a job that's too long to finish before the timer runs out.
const repair_job: u16 = longest_piece + 2

// A machine and the storage after it, in every lane.
type Station {
  cycle_seconds: Row,
  capacity: Row,  // The storage spaces, and one more for a part that stays in the machine.
  work_left: Row = [0; lanes],  // Zero if the machine is idle.
  done: Row = [0; lanes],  // Finished parts that the next machine hasn't taken.
  timer: Row = [0; lanes],  // Seconds of work or repair until the scalar code is needed.
  starved: Row = [0; lanes],  // These two count from the start of this piece of the shift.
  blocked: Row = [0; lanes],
}

fn Station.new(machine: Machine) -> Station {
  Station {
    cycle_seconds: [u16(machine.cycle_seconds); lanes],
    capacity: [u16(machine.spaces + 1); lanes],
  }
}

// The scalar side of one machine in one lane.
type Upkeep {
  breakdowns: Breakdowns,
  breakdown: Breakdown,  // The next one, or the one that's being repaired.
  seconds_left: Int,     // Of this spell of work or repair, beyond what's on the timer.
  is_broken: Bool = false,
  paused_work: u16 = 0,     // The station's `work_left`, during a repair.
  tally: Tally = Tally {},  // This includes the seconds that are still on the timer.
}

// Runs one second. `supply` is the parts waiting for this machine. `taken` comes in as what the
// next machine just took, and goes out as what this one took. Returns a bit for each lane whose
// timer ran out.
//
// Each flag is 0 or 1, so `min` is "and". Nothing really wraps: the wrapping operators only spare
// the loop its overflow checks.
inline fn Station.run_second(edit self, supply: Row, edit taken: Row) -> u32 {
  cycle_seconds = @cycle_seconds
  capacity = @capacity
  var work_left = @work_left, done = @done, timer = @timer, starved = @starved, blocked = @blocked
  for k in 0..lanes {
    kept = done[k] -% taken[k]
    idle = u16(1).saturating_sub(work_left[k])
    ready = min(idle, capacity[k] -% kept)
    starts = min(ready, supply[k])
    blocked[k] = blocked[k] +% (idle -% ready)
    starved[k] = starved[k] +% (ready -% starts)
    taken[k] = starts

    job = work_left[k] +% starts *% cycle_seconds[k]
    busy = min(job, 1)
    work_left[k] = job -% busy
    timer[k] = timer[k] -% busy
    finishes = busy.saturating_sub(work_left[k])
    done[k] = kept +% finishes
  }

  @work_left = work_left
  @done = done
  @timer = timer
  @starved = starved
  @blocked = blocked

  var due: u32 = 0
  for k in 0..lanes {
    due |= if timer[k] == 0 { u32(1) << k } else { 0 }
  }

  due
}

fn Upkeep.new(take breakdowns: Breakdowns) -> Upkeep {
  breakdown = breakdowns.next()
  Upkeep { breakdowns, breakdown, seconds_left: breakdown.work_seconds }
}

fn Upkeep.count_seconds(edit self, seconds: Int) {
  if @is_broken { @tally.broken += seconds } else { @tally.working += seconds }
}

fn Upkeep.break_down(edit self, edit station: Station, lane: Int) {
  @paused_work = station.work_left[lane]
  if @breakdown.ruins_part {
    // If this was the part's last second, the vector code has already counted it as done.
    if @paused_work == 0 { station.done[lane] -= 1 }
    @paused_work = 0
    @tally.scrapped += 1
  }

  @is_broken = true
  @seconds_left = @breakdown.repair_seconds
}

fn Upkeep.finish_repair(edit self, edit station: Station, lane: Int) {
  station.work_left[lane] = @paused_work
  @is_broken = false
  @breakdown = @breakdowns.next()
  @seconds_left = @breakdown.work_seconds
}

// Sets a timer that has run out, after starting or finishing a repair if it's time to.
fn Upkeep.restart_timer(edit self, edit station: Station, lane: Int, piece: PieceSeconds) {
  if @seconds_left == 0 {
    if @is_broken { @finish_repair(edit station, lane) } else { @break_down(edit station, lane) }
  }

  seconds = min(@seconds_left, piece)
  @seconds_left -= seconds
  @count_seconds(seconds)
  station.timer[lane] = u16(seconds)
  if @is_broken { station.work_left[lane] = repair_job }
}

fn Upkeep.final_tally(self, station: Station, lane: Int) -> Tally {
  unspent = Int(station.timer[lane])
  if @is_broken {
    Tally { ..@tally, broken: @tally.broken - unspent }
  } else {
    Tally { ..@tally, working: @tally.working - unspent }
  }
}

fn Upkeep.parts_held(self, station: Station, lane: Int) -> Int {
  work_left = if @is_broken { @paused_work } else { station.work_left[lane] }
  Int(station.done[lane]) + Int(work_left > 0)
}

// Runs one piece of the shift, and returns how many parts were started and finished in each lane.
// `upkeep` has the first machine's lanes, then the second's, and so on.
simd fn run_piece(
  edit stations: [Station],
  edit upkeep: [Upkeep],
  seconds: PieceSeconds,
  piece: PieceSeconds,
) -> (Row, Row) {
  require stations.size > 0, upkeep.size == stations.size * lanes

  simd512.enable()
  last = stations.size - 1
  var started = [u16(0); lanes], finished = [u16(0); lanes]
  for _ in 0..seconds {
    var taken = [u16(0); lanes]
    for at in reverse 0..stations.size {
      supply = if at == 0 { [u16(1); lanes] } else { copy stations[at - 1].done }
      var due = stations[at].run_second(supply, edit taken)
      while due != 0 {
        lane = due.trailing_zeros()
        due &= due - 1
        upkeep[at * lanes + lane].restart_timer(edit stations[at], lane, piece)
      }
    }

    leaving = replace(edit stations[last].done, [0; lanes])
    for k in 0..lanes {
      started[k] = started[k] +% taken[k]
      finished[k] = finished[k] +% leaving[k]
    }
  }

  (started, finished)
}

// Moves the stations' 16-bit counts into the tallies, before they can overflow.
fn collect_idle_seconds(edit stations: [Station], edit upkeep: [Upkeep]) {
  for at, edit station in stations {
    for lane in 0..lanes {
      edit tally = upkeep[at * lanes + lane].tally
      tally.starved += replace(edit station.starved[lane], 0)
      tally.blocked += replace(edit station.blocked[lane], 0)
    }
  }
}

// Returns the outcomes of `first` and the shifts that follow it, one for each lane. `piece` doesn't
// affect them. Tests shorten it, so that a short shift has many pieces.
pub fn run_shifts(line: Line, first: Shift, piece: PieceSeconds = longest_piece) -> List<Outcome> {
  require first.number + lanes <= most_shifts

  var stations = line.map(machine => Station.new(machine)), upkeep = List<Upkeep>()
  for at, machine in line {
    for lane in 0..lanes {
      shift = Shift { ..first, number: first.number + lane }
      var one = Upkeep.new(Breakdowns.new(machine.reliability, at, shift))
      one.restart_timer(edit stations[at], lane, piece)
      upkeep.push(one)
    }
  }

  var started = [0; lanes], finished = [0; lanes], seconds_left: Int = first.seconds
  while seconds_left > 0 {
    seconds = min(seconds_left, piece)
    seconds_left -= seconds
    (newly_started, newly_finished) = run_piece(edit stations, edit upkeep, seconds, piece)
    collect_idle_seconds(edit stations, edit upkeep)
    for lane in 0..lanes {
      started[lane] += newly_started[lane]
      finished[lane] += newly_finished[lane]
    }
  }

  List.filled_by(lanes, lane => {
    var on_line = 0, tallies = List<Tally>()
    for at, station in stations {
      on_line += upkeep[at * lanes + lane].parts_held(station, lane)
      tallies.push(upkeep[at * lanes + lane].final_tally(station, lane))
    }

    Outcome { started: started[lane], finished: finished[lane], on_line, tallies }
  })
}
