import ./plain
import ./samples { any_line, fragile, run_of, steady }

fn first_stop(machine: Machine, seconds: RunSeconds = 100) -> (RoutineJobs, Stop) {
  (stops, routine) = Stops.start(machine, 0, run_of(seconds))
  var rest = copy stops
  (routine, rest.next())
}

test "a breakdown ruins the part, or delays it" {
  expect first_stop(fragile(3, scrap_percent: 100.0))
    == (0, Stop { finished_after: none, free_after: 2, then_routine: 0 })

  // The last repair comes after the part is finished.
  expect first_stop(fragile(3, scrap_percent: 0.0))
    == (0, Stop { finished_after: 5, free_after: 6, then_routine: 0 })
}

test "a job isn't followed past the end of the run" {
  expect first_stop(fragile(60_000, scrap_percent: 0.0), seconds: 10)
    == (0, Stop { finished_after: none, free_after: 12, then_routine: 0 })
}

test "a job that the lanes can't count is a stop" {
  cycle = each(256, 257, 7200)
  expect first_stop(steady(cycle))
    == (2047, Stop { finished_after: cycle, free_after: cycle, then_routine: 2047 })

  // That's as many as fit in the longest run.
  expect first_stop(steady(60_000)).0 == 525
}

test "a lone machine's jobs finish when a plain run's do" (seed: Int, seconds: u8) {
  machine = any_line()[0]
  run = Run { seconds: 1 + Int(seconds), seed, number: 0 }
  (start, first_routine) = Stops.start(machine, 0, run)
  var stops = copy start, routine = first_routine, now = 0, finish_times = List<Int>()
  while now < run.seconds {
    for _ in 0..min(routine, run.seconds) {
      now += machine.cycle_seconds
      finish_times.push(now)
    }

    stop = stops.next()
    if stop.finished_after is some(delay) { finish_times.push(now + delay) }
    now += stop.free_after
    routine = stop.then_routine
  }

  expect finish_times.count(time => time <= run.seconds)
    == plain.outcome_of([machine], run).finished
}
