// Why a machine's stops have the times that the model gives its jobs.
part of stops

spec fn work_until_breakdown(now: Progress) -> Int {
  now.next_breakdown.work_seconds - now.worked_since_repair
}

spec fn awaits(now: Progress, breakdown: Breakdown, later: Breakdowns, work_left: Int) -> Bool {
  breakdown == now.next_breakdown
    and identical(later, now.later_breakdowns)
    and work_left == work_until_breakdown(now)
    and work_left > 0
}

// The job that began at `start` isn't ruined after `elapsed` seconds, and needs `needed` more of
// work.
spec fn Track.is_partway(
  self,
  start: Int,
  elapsed: Int,
  needed: Int,
  finished_after: Int?,
) -> Bool {
  @at(start + elapsed).repair_left == 0
    and (if elapsed == 0 {
      @at(start).is_free() and needed == @cycle_seconds
    } else {
      @at(start + elapsed).work_left == needed
    })
    and (if finished_after is some(delay) { needed == 0 and delay <= elapsed } else { needed > 0 })
    and every second in start + 1..=start + elapsed {
      is_finished = finished_after is some(delay) and second >= start + delay
      @at(second).started == @at(start).started + 1
        and @at(second).finished == @at(start).finished + Int(is_finished)
        and @at(second).is_free() == (needed == 0 and second == start + elapsed)
    }
}

// A *stint* is the work until the part is finished or the machine breaks, and then any repair.
spec fn Track.can_work(self, from: Int) -> Bool {
  from >= 0
    and @cycle_seconds > 0
    and @at(from).repair_left == 0
    and @at(from).work_left >= 0
    and work_until_breakdown(@at(from)) > 0
}

spec fn Track.work_needed(self, from: Int) -> Int {
  if @at(from).work_left == 0 { @cycle_seconds } else { @at(from).work_left }
}

spec fn Track.stint_end(self, from: Int) -> Int {
  until = work_until_breakdown(@at(from))
  from
    + if @work_needed(from) < until {
      @work_needed(from)
    } else {
      until + @at(from).next_breakdown.repair_seconds
    }
}

spec fn Track.during_stint(self, from: Int, second: Int) -> Progress {
  first = @at(from)
  worked = min(second - from, work_until_breakdown(first))
  left = @work_needed(from) - worked
  broke = worked == work_until_breakdown(first)
  is_ruined = broke and first.next_breakdown.ruins_part
  Progress {
    started: first.started + Int(first.work_left == 0),
    finished: first.finished + Int(left == 0 and not is_ruined),
    work_left: if is_ruined { 0 } else { left },
    repair_left: if broke { @stint_end(from) - second } else { 0 },
    worked_since_repair: if broke { 0 } else { first.worked_since_repair + worked },
    next_breakdown: if broke { first.later_breakdowns.first() } else { first.next_breakdown },
    later_breakdowns: if broke { first.later_breakdowns.rest() } else { first.later_breakdowns },
  }
}

proof fn run_stint_until(track: Track, from: Int, second: Int) {
  require track.can_work(from), from < second <= track.stint_end(from)
  decreases second - from
  claim identical(track.at(second), track.during_stint(from, second))

  if second > from + 1 { run_stint_until(track, from, second - 1) }
}

proof fn run_stint(track: Track, from: Int) {
  claim if track.can_work(from) {
    identical(track.at(track.stint_end(from)), track.during_stint(from, track.stint_end(from)))
      and every second in from + 1..=track.stint_end(from) {
        identical(track.at(second), track.during_stint(from, second))
      }
  }

  if track.can_work(from) { run_stint_until(track, from, track.stint_end(from)) }
}

proof fn run_routine_jobs(track: Track, start: Int, jobs: Int) {
  spec first = track.at(start)
  spec worked = jobs * track.cycle_seconds

  require start >= 0, jobs >= 0, track.cycle_seconds > 0
  require start > track.run_seconds or (first.is_free() and worked < work_until_breakdown(first))
  decreases jobs

  claim track.has_routine_jobs(start, jobs)
  claim start > track.run_seconds
    or (track.at(start + worked).is_free()
      and awaits(
        track.at(start + worked),
        first.next_breakdown,
        first.later_breakdowns,
        work_until_breakdown(first) - worked,
      ))

  if jobs > 0 {
    run_routine_jobs(track, start, jobs - 1)
    run_stint(track, start + (jobs - 1) * track.cycle_seconds)
  }
}
