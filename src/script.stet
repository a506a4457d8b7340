// One machine's stops in a batch of runs. They're drawn once, and packed into 32 bits each, so
// that every layout of the line can be run from the same list.
import ./line { CycleSeconds, Machine }
import ./rows { Lane, LaneCount }
import ./run { Run, RunNumber }
import ./stops { RoutineJobs, Stop, Stops, Track, most_routine_jobs }

// From the lowest bit, a code has one of these kinds, then `then_routine` and `free_after`. The
// odd kinds are those that finish their part.
pub const unusual = 0  // It doesn't fit, so the rest of the code is its index in a list.
pub const finishes_when_free = 1
pub const never_finishes = 2
pub const finishes_on_time = 3  // The machine broke in the part's last second.

const kind_bits = 2
const routine_bits = 11
const longest_packed_stop = (1 << (32 - kind_bits - routine_bits)) - 1

// A lane's first code holds only the number of jobs before its first stop.
pub type Script {
  pub readonly cycle_seconds: CycleSeconds,
  pub readonly codes: List<u32> = [],
  unusual_stops: List<Stop> = [],
  pub readonly lane_starts: List<u32> = [],
  pub readonly stops: ProofOnly<List<Stop>> = proof_only([]),  // What each code was made from.
}
  // Packing loses nothing.
  claim @codes.size == @stops.size
  claim every at, code in @codes {
    if kind_of(code) == unusual {
      @unusual_stops.get(code >> kind_bits) == @stops[at]
    } else {
      spells(code, @stops[at], @cycle_seconds)
    }
  }

// The code has the whole stop, as the lanes read it.
spec fn spells(code: u32, stop: Stop, cycle_seconds: Int) -> Bool {
  free_after(code) == stop.free_after
    and then_routine(code) == stop.then_routine
    and match stop.finished_after {
      none => kind_of(code) == never_finishes and parts_finished(code) == 0
      some(delay) => parts_finished(code) == 1
        and delay
          == if kind_of(code) == finishes_when_free { stop.free_after } else { cycle_seconds }
    }
}

fn Script.add(edit self, stop: Stop) {
  claim @stops == old @stops + [stop]

  kind = match stop.finished_after {
    none => never_finishes
    some(delay) if delay == stop.free_after => finishes_when_free
    some(delay) if delay == @cycle_seconds => finishes_on_time
    some(_) => unusual
  }

  if kind == unusual or stop.free_after > longest_packed_stop {
    @codes.push(u32(@unusual_stops.size << kind_bits))
    @unusual_stops.push(stop)
  } else {
    @codes.push(u32((((stop.free_after << routine_bits) | stop.then_routine) << kind_bits) | kind))
  }

  @stops = proof_only(@stops + [stop])
}

spec fn span_of(stops: [Stop], track: Track) -> Int {
  stops.sum(stop => stop.span(track.cycle_seconds))
}

// These are the model's jobs from the start of the run, in order.
spec fn follow(stops: [Stop], track: Track) -> Bool {
  stops.size > 0
    and stops[0].free_after == 0
    and track.has_routine_jobs(0, stops[0].then_routine)
    and every at in 1..stops.size { track.has_stop(span_of(stops[..at], track), stops[at]) }
}

spec fn fill_run(stops: [Stop], track: Track) -> Bool {
  opaque

  follow(stops, track) and span_of(stops, track) >= track.run_seconds
}

// Lists every stop that the machine could reach, which it would if it never had to wait.
fn Script.add_lane(edit self, machine: Machine, position: Size, run: Run) {
  spec track = Track.of(machine, position, run)
  spec first = old @stops.size
  claim (old @stops).is_prefix_of(@stops) and fill_run(@stops[first..], track)
  claim @lane_starts.size == old @lane_starts.size + 1
    and (old @lane_starts).is_prefix_of(@lane_starts)
    and @lane_starts[old @lane_starts.size] == first

  (start, routine) = Stops.start(machine, position, run)
  @lane_starts.push(u32(@codes.size))
  @add(Stop { finished_after: none, free_after: 0, then_routine: routine })

  var stops = copy start, earliest_start = routine * machine.cycle_seconds
  while earliest_start < run.seconds {
    // The earlier lanes are left alone, and this one has the model's jobs so far.
    invariant (old @stops).is_prefix_of(@stops) and follow(@stops[first..], track)
    invariant identical(stops.place.track, track) and stops.place.seconds == earliest_start
    invariant earliest_start == span_of(@stops[first..], track)

    stop = stops.next()
    @add(stop)
    earliest_start += stop.free_after + stop.then_routine * machine.cycle_seconds
  }
}

spec fn Script.has_lane(self, lane: Lane, machine: Machine, position: Size, first: Run) -> Bool {
  number = RunNumber.of(first.number + lane) else return false
  track = Track.of(machine, position, Run { ..first, number })
  start = @lane_starts.get(lane) else return false
  end = if @lane_starts.get(lane + 1) is some(next) { Int(next) } else { @stops.size }
  start <= end <= @stops.size and fill_run(@stops[start..end], track)
}

pub fn Script.new(machine: Machine, position: Size, first: Run, count: LaneCount) -> Script {
  // Each lane has its own run's stops, with a plain run's times, and enough to fill the run.
  claim every lane in 0..count { result.has_lane(lane, machine, position, first) }

  // The quick lanes unpack a code with the machine's own cycle time.
  claim result.cycle_seconds == machine.cycle_seconds

  var script = Script { cycle_seconds: machine.cycle_seconds }
  for lane in 0..count {
    invariant script.lane_starts.size == lane

    script.add_lane(machine, position, Run { ..first, number: first.number + lane })
  }

  script
}

// Roughly how many codes a machine needs for each run.
pub fn expected_codes(machine: Machine, first: Run) -> F64 {
  jobs = F64(first.seconds) / F64(machine.cycle_seconds)
  breakdowns = F64(first.seconds) * machine.reliability.failures_per_hour / 3600.0
  2.0 + breakdowns + jobs / F64(most_routine_jobs + 1)
}

pub inline fn kind_of(code: u32) -> Int { Int(code) & ((1 << kind_bits) - 1) }
pub inline fn parts_finished(code: u32) -> Int { Int(code) & 1 }
pub inline fn free_after(code: u32) -> Int { Int(code) >> (kind_bits + routine_bits) }

pub inline fn then_routine(code: u32) -> RoutineJobs {
  (Int(code) >> kind_bits) & most_routine_jobs
}

pub fn Script.unpack(self, code: u32) -> Stop {
  claim every at, listed in @codes {
    if listed == code { result == @stops[at] }
  }

  finished_after: Int? = match kind_of(code) {
    script.unusual => return @unusual_stops[code >> kind_bits]
    script.finishes_when_free => free_after(code)
    script.finishes_on_time => @cycle_seconds
    else => none
  }

  Stop { finished_after, free_after: free_after(code), then_routine: then_routine(code) }
}
