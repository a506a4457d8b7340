// Turns a machine's breakdowns into the jobs that they disturb.
//
// A job is the work on one part. Most are routine: they take the cycle time, and then the part is
// finished and the machine is free. Any other job is a stop. Breakdowns are timed by seconds of
// work, so which jobs are stops, and how long each takes, doesn't depend on the line's storage.
import ./breakdowns { Breakdown, Breakdowns }
import ./line { CycleSeconds, Machine }
import ./shift { Shift, ShiftSeconds }

// The lanes count routine jobs in 11 bits, and time them in a ring with a row for each second. So
// a job that passes either limit is treated as a stop, even if nothing goes wrong in it.
pub const most_routine_jobs = 2047
pub const longest_routine_job = 256

pub type RoutineJobs = Int where 0 <= it <= most_routine_jobs

// Its times are in seconds from the start of the job.
pub data Stop {
  finished_after: Int?,  // It's none if the part is ruined, or the job outlasts the shift.
  free_after: Int,
  then_routine: RoutineJobs,  // How many jobs come before the next stop.
}

// One machine's stops in one shift, in order.
pub type Stops {
  cycle_seconds: CycleSeconds,
  shift_seconds: ShiftSeconds,
  breakdowns: Breakdowns,
  breakdown: Breakdown,  // The next one.
  work_left: Int,        // Until that breakdown.
}

// Also returns how many jobs come before the first stop. `position` is the machine's place in the
// line.
pub fn Stops.start(machine: Machine, position: Size, shift: Shift) -> (Stops, RoutineJobs) {
  var breakdowns = Breakdowns.new(machine.reliability, position, shift)
  breakdown = breakdowns.next()
  var stops = Stops {
    cycle_seconds: machine.cycle_seconds,
    shift_seconds: shift.seconds,
    breakdowns,
    breakdown,
    work_left: breakdown.work_seconds,
  }

  routine = stops.pass_routine_jobs()
  (stops, routine)
}

fn Stops.pass_routine_jobs(edit self) -> RoutineJobs {
  if @cycle_seconds > longest_routine_job { return 0 }
  jobs = min((@work_left - 1) / @cycle_seconds, most_routine_jobs)
  @work_left -= jobs * @cycle_seconds
  jobs
}

pub fn Stops.next(edit self) -> Stop {
  var needed: Int = @cycle_seconds, elapsed = 0, finished_after: Int? = none
  while needed > 0 and elapsed <= @shift_seconds {
    stint = min(needed, @work_left)
    needed -= stint
    @work_left -= stint
    elapsed += stint
    if needed == 0 { finished_after = elapsed }
    if @work_left == 0 {
      breakdown = replace(edit @breakdown, @breakdowns.next())
      @work_left = @breakdown.work_seconds
      elapsed += breakdown.repair_seconds
      if breakdown.ruins_part {
        finished_after = none
        break
      }
    }
  }

  Stop { finished_after, free_after: elapsed, then_routine: @pass_routine_jobs() }
}
