// Accounts for one machine's seconds in every lane.
//
// The lanes count the seconds in which it waits, and the jobs that it starts. Its breakdowns alone
// decide how long those jobs take, so its working and broken seconds are found by going through the
// breakdowns again. Neither count uses the other, so they only add up to the time so far if
// both are right.
import ./breakdowns { Breakdown, Breakdowns }
import ./line { CycleSeconds, Machine }
import ./rows { Lane, Row, Total, lanes, steps_between_settling }
import ./run { Run, Tally }

pub type Timesheet {
  starved: Total = Total.zero(),
  blocked: Total = Total.zero(),
  jobs: Total = Total.zero(),
  starved_corrections: [i32; lanes] = [0; lanes],
  extra_jobs: [i32; lanes] = [0; lanes],  // Those after the first in a beat.
  last_starts: [i32; lanes] = [0; lanes],
}

pub fn Timesheet.new() -> Timesheet { Timesheet {} }

// It has to be called for each second in turn, from 0.
pub inline fn Timesheet.add_second(edit self, second: Int, starved: Row, blocked: Row) {
  @starved.add(starved)
  @blocked.add(blocked)
  if second % steps_between_settling == steps_between_settling - 1 {
    @starved.settle(at_most: second + 1)
    @blocked.settle(at_most: second + 1)
  }
}

pub fn Timesheet.correct_starved(edit self, lane: Lane, seconds: Int) {
  @starved_corrections[lane] += i32(seconds)
}

// Counts a job in the lanes of `started`. It has to be called for each beat in turn, from 0.
pub inline fn Timesheet.add_beat(edit self, turn: Int, started: Row) {
  @jobs.add(started)
  if turn % steps_between_settling == steps_between_settling - 1 { @jobs.settle(at_most: turn + 1) }
}

pub fn Timesheet.add_extra_job(edit self, lane: Lane) { @extra_jobs[lane] += 1 }

// Notes the second in which a job starts. A job that's sure to end by the next reading needs no
// note.
pub fn Timesheet.note_start(edit self, lane: Lane, second: Int) { @last_starts[lane] = i32(second) }

// What a machine did in a run.
pub data Work { tally: Tally, finished: Int = 0, seconds_on_part: Int = 0 }

pub fn Work.has_unfinished_part(self) -> Bool { @seconds_on_part > 0 }
pub fn Work.started(self) -> Int { @finished + @tally.scrapped + Int(@has_unfinished_part()) }

// A machine's breakdowns in one lane, as they're gone through again.
pub type Replay {
  cycle_seconds: CycleSeconds,
  breakdowns: Breakdowns,
  breakdown: Breakdown,  // The next one.
  work_left: Int,        // Until that breakdown.
  work: Work = Work { tally: Tally {} },
}

// `position` is the machine's place in the line.
pub fn Replay.new(machine: Machine, position: Size, run: Run) -> Replay {
  var breakdowns = Breakdowns.new(machine.reliability, position, run)
  breakdown = breakdowns.next()
  Replay {
    cycle_seconds: machine.cycle_seconds,
    breakdowns,
    breakdown,
    work_left: breakdown.work_seconds,
  }
}

// Does some more jobs, or as much of them as fits in `seconds`.
fn Replay.do_jobs(edit self, jobs: Int, seconds: Int) {
  edit work = @work
  var jobs_left = jobs, seconds_left = seconds
  while jobs_left > 0 and seconds_left > 0 {
    needed = jobs_left * @cycle_seconds - work.seconds_on_part
    worked = min(needed, min(@work_left, seconds_left))
    finished = (work.seconds_on_part + worked) / @cycle_seconds
    work.seconds_on_part += worked - finished * @cycle_seconds
    work.finished += finished
    work.tally.working += worked
    jobs_left -= finished
    seconds_left -= worked
    @work_left -= worked
    if @work_left > 0 { break }

    if @breakdown.ruins_part {
      // In the part's last second, it has just been counted as finished.
      if work.has_unfinished_part() { jobs_left -= 1 } else { work.finished -= 1 }
      work.seconds_on_part = 0
      work.tally.scrapped += 1
    }

    broken = min(@breakdown.repair_seconds, seconds_left)
    work.tally.broken += broken
    seconds_left -= broken
    @breakdown = @breakdowns.next()
    @work_left = @breakdown.work_seconds
  }
}

// Returns what the machine has done before second `now`. The latest job may not be over, so
// `replay` is left just before that one, ready for a later reading.
pub fn Timesheet.work(self, lane: Lane, edit replay: Replay, now: Int) -> Work {
  starved = @starved.in_lane(lane) + @starved_corrections[lane]
  blocked = @blocked.in_lane(lane)
  jobs = @jobs.in_lane(lane) + @extra_jobs[lane]
  replay.do_jobs(jobs - 1 - replay.work.started(), now)

  var latest = copy replay
  latest.do_jobs(min(jobs, 1), now - @last_starts[lane])
  Work { ..latest.work, tally: Tally { ..latest.work.tally, starved, blocked } }
}
