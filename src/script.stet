// One machine's stops in a batch of shifts. They're drawn once, and packed into 32 bits each, so
// that every layout of the line can be run from the same list.
import ./line { CycleSeconds, Machine }
import ./rows { LaneCount }
import ./shift { Shift }
import ./stops { RoutineJobs, Stop, Stops, longest_routine_job, most_routine_jobs }

// From the lowest bit, a code has one of these kinds, then `then_routine` and `free_after`. The
// odd kinds are those that finish their part.
pub const unusual = 0  // It doesn't fit, so the rest of the code is its index in a list.
pub const finishes_when_free = 1
pub const never_finishes = 2
pub const finishes_on_time = 3  // The machine broke in the part's last second.

const kind_bits = 2
const routine_bits = 11
const longest_packed_stop = (1 << (32 - kind_bits - routine_bits)) - 1

// A lane's first code holds only the number of jobs before its first stop.
pub type Script {
  cycle_seconds: CycleSeconds,
  pub readonly codes: List<u32> = [],
  unusual_stops: List<Stop> = [],
  pub readonly lane_starts: List<u32> = [],
}

fn Script.add(edit self, stop: Stop) {
  kind = match stop.finished_after {
    none => never_finishes
    some(delay) if delay == stop.free_after => finishes_when_free
    some(delay) if delay == @cycle_seconds => finishes_on_time
    some(_) => unusual
  }

  if kind == unusual or stop.free_after > longest_packed_stop {
    @codes.push(u32(@unusual_stops.size << kind_bits))
    @unusual_stops.push(stop)
  } else {
    @codes.push(u32((((stop.free_after << routine_bits) | stop.then_routine) << kind_bits) | kind))
  }
}

// Lists every stop that the machine could reach, which it would if it never had to wait.
pub fn Script.new(machine: Machine, position: Size, first: Shift, count: LaneCount) -> Script {
  var script = Script { cycle_seconds: machine.cycle_seconds }
  for lane in 0..count {
    (start, routine) =
      Stops.start(machine, position, Shift { ..first, number: first.number + lane })
    script.lane_starts.push(u32(script.codes.size))
    script.add(Stop { finished_after: none, free_after: 0, then_routine: routine })

    var stops = copy start, earliest_start = routine * machine.cycle_seconds
    while earliest_start < first.seconds {
      stop = stops.next()
      script.add(stop)
      earliest_start += stop.free_after + stop.then_routine * machine.cycle_seconds
    }
  }

  script
}

// Roughly how many codes a machine needs for each shift.
pub fn expected_codes(machine: Machine, first: Shift) -> F64 {
  jobs = F64(first.seconds) / F64(machine.cycle_seconds)
  breakdowns = F64(first.seconds) * machine.reliability.failures_per_hour / 3600.0
  longest_run = if machine.cycle_seconds > longest_routine_job { 0 } else { most_routine_jobs }
  2.0 + breakdowns + jobs / F64(longest_run + 1)
}

pub inline fn kind_of(code: u32) -> Int { Int(code) & ((1 << kind_bits) - 1) }
pub inline fn parts_finished(code: u32) -> Int { Int(code) & 1 }
pub inline fn free_after(code: u32) -> Int { Int(code) >> (kind_bits + routine_bits) }

pub inline fn then_routine(code: u32) -> RoutineJobs {
  (Int(code) >> kind_bits) & most_routine_jobs
}

pub fn Script.unpack(self, code: u32) -> Stop {
  finished_after: Int? = match kind_of(code) {
    script.unusual => return @unusual_stops[code >> kind_bits]
    script.finishes_when_free => free_after(code)
    script.finishes_on_time => @cycle_seconds
    else => none
  }

  Stop { finished_after, free_after: free_after(code), then_routine: then_routine(code) }
}
