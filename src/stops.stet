// Turns a machine's breakdowns into the jobs that they disturb.
//
// A job is the work on one part. Most are routine: they take the cycle time, and then the part is
// finished and the machine is free. Any other job is a stop. Breakdowns are timed by seconds of
// work, so which jobs are stops, and how long each takes, doesn't depend on the line's storage.
import ./breakdowns { Breakdown, Breakdowns }
import ./line { CycleSeconds, Machine }
import ./model { Progress, progress }
import ./run { Run, RunSeconds }

part proofs/stops

// The lanes count routine jobs in 11 bits. So the job after that many is treated as a stop, even if
// nothing goes wrong in it.
pub const most_routine_jobs = 2047

pub type RoutineJobs = Int where 0 <= it <= most_routine_jobs

// Its times are in seconds from the start of the job.
pub data Stop {
  finished_after: Int?,  // It's none if the part is ruined, or the job outlasts the run.
  free_after: Int,
  then_routine: RoutineJobs,  // How many jobs come before the next stop.
}

// One machine in one run. Its times are in busy seconds, as the model's are.
pub spec data Track { cycle_seconds: Int, luck: Breakdowns, run_seconds: Int }

pub spec fn Track.of(machine: Machine, position: Size, run: Run) -> Track {
  luck = Breakdowns.new(machine.reliability, position, run)
  Track { cycle_seconds: machine.cycle_seconds, luck, run_seconds: run.seconds }
}

spec fn Track.at(self, seconds: Int) -> Progress { progress(@cycle_seconds, @luck, seconds) }

// In the model, the job that begins at `start` has these times, as far as the run goes. It takes
// some time, and if it finishes a part, it does so within that time.
pub spec fn Track.has_job(self, start: Int, finished_after: Int?, free_after: Int) -> Bool {
  0 < (finished_after else free_after) <= free_after
    and every second in start + 1..=min(start + free_after, @run_seconds) {
      is_finished = finished_after is some(delay) and second >= start + delay
      @at(second).started == @at(start).started + 1
        and @at(second).finished == @at(start).finished + Int(is_finished)
        and @at(second).is_free() == (second == start + free_after)
    }
}

spec fn Track.is_routine(self, start: Int) -> Bool {
  @has_job(start, @cycle_seconds, @cycle_seconds)
}

pub spec fn Track.has_routine_jobs(self, start: Int, jobs: Int) -> Bool {
  if jobs <= 0 { return true }
  @has_routine_jobs(start, jobs - 1) and @is_routine(start + (jobs - 1) * @cycle_seconds)
}

// The model has this stop at `start`, and then its routine jobs.
pub spec fn Track.has_stop(self, start: Int, stop: Stop) -> Bool {
  @has_job(start, stop.finished_after, stop.free_after)
    and @has_routine_jobs(start + stop.free_after, stop.then_routine)
}

pub spec fn Stop.span(self, cycle_seconds: Int) -> Int {
  @free_after + @then_routine * cycle_seconds
}

// Where the model is when the next stop begins.
pub spec data Place { track: Track, seconds: Int }

// One machine's stops in one run, in order.
pub type Stops {
  cycle_seconds: CycleSeconds,
  run_seconds: RunSeconds,
  breakdowns: Breakdowns,
  breakdown: Breakdown,  // The next one.
  work_left: Int,        // Until that breakdown.
  pub readonly place: ProofOnly<Place>,
}
  // It agrees with the model on what's to come, unless the run is over.
  claim @place.track.cycle_seconds == @cycle_seconds and @place.track.run_seconds == @run_seconds
  claim @place.seconds >= 0 and @work_left > 0
  claim @place.seconds > @run_seconds
    or (@place.track.at(@place.seconds).is_free()
      and awaits(@place.track.at(@place.seconds), @breakdown, @breakdowns, @work_left))

// Also returns how many jobs come before the first stop. `position` is the machine's place in the
// line.
pub fn Stops.start(machine: Machine, position: Size, run: Run) -> (Stops, RoutineJobs) {
  spec track = Track.of(machine, position, run)
  claim track.has_routine_jobs(0, result.1)
  claim identical(result.0.place, Place { track, seconds: result.1 * machine.cycle_seconds })

  var breakdowns = Breakdowns.new(machine.reliability, position, run)
  breakdown = breakdowns.next()
  var stops = Stops {
    cycle_seconds: machine.cycle_seconds,
    run_seconds: run.seconds,
    breakdowns,
    breakdown,
    work_left: breakdown.work_seconds,
    place: proof_only(Place { track, seconds: 0 }),
  }

  routine = stops.pass_routine_jobs()
  (stops, routine)
}

fn Stops.pass_routine_jobs(edit self) -> RoutineJobs {
  spec start = old @place
  claim start.track.has_routine_jobs(start.seconds, result)
  claim identical(@place, Place { ..start, seconds: start.seconds + result * @cycle_seconds })

  // Stops are slow, so a job is only one if the machine breaks in it, or the lanes' count is full.
  claim @work_left <= @cycle_seconds or result == most_routine_jobs

  jobs = min((@work_left - 1) / @cycle_seconds, most_routine_jobs)
  @work_left -= jobs * @cycle_seconds
  proof run_routine_jobs(start.track, start.seconds, jobs)
  @place = proof_only(Place { ..start, seconds: start.seconds + jobs * @cycle_seconds })
  jobs
}

pub fn Stops.next(edit self) -> Stop {
  spec start = old @place
  claim start.track.has_stop(start.seconds, result)
  claim identical(@place, Place {
    ..start,
    seconds: start.seconds + result.span(start.track.cycle_seconds),
  })

  var needed: Int = @cycle_seconds, elapsed = 0, finished_after: Int? = none
  while needed > 0 and elapsed <= @run_seconds {
    invariant 0 <= needed <= @cycle_seconds and elapsed >= 0 and @work_left > 0
    invariant if finished_after is some(delay) { 0 < delay <= elapsed } else { needed > 0 }
    invariant start.seconds > @run_seconds
      or (start.track.is_partway(start.seconds, elapsed, needed, finished_after)
        and awaits(start.track.at(start.seconds + elapsed), @breakdown, @breakdowns, @work_left))

    proof run_stint(start.track, start.seconds + elapsed)
    stint = min(needed, @work_left)
    needed -= stint
    @work_left -= stint
    elapsed += stint
    if needed == 0 { finished_after = elapsed }
    if @work_left == 0 {
      breakdown = replace(edit @breakdown, @breakdowns.next())
      @work_left = @breakdown.work_seconds
      elapsed += breakdown.repair_seconds
      if breakdown.ruins_part {
        finished_after = none
        break
      }
    }
  }

  @place = proof_only(Place { ..start, seconds: start.seconds + elapsed })
  Stop { finished_after, free_after: elapsed, then_routine: @pass_routine_jobs() }
}
