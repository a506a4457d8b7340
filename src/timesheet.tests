import ./line { Line }
import ./plain
import ./rows { no_lanes, only_lane }
import ./samples { any_line, run_of, steady }

// Finds when the first machine starts its last job, by cutting the run short.
fn last_start(line: Line, run: Run) -> Int {
  started = plain.outcome_of(line, run).started
  lengths = List.filled_by(run.seconds, second => second + 1)
  lengths.partition_point(
    seconds => plain.outcome_of(line, Run { ..run, seconds }).started < started
  )
}

test "a machine's jobs settle its working and broken seconds" (seed: Int, seconds: u8) {
  line = any_line()
  run = Run { seconds: 1 + Int(seconds), seed, number: 0 }
  outcome = plain.outcome_of(line, run)
  var sheet = Timesheet.new()
  for second in 0..outcome.tallies[0].blocked { sheet.add_second(second, no_lanes, only_lane(3)) }
  for turn in 0..outcome.started - 1 { sheet.add_beat(turn, only_lane(3)) }
  sheet.add_extra_job(3)
  sheet.note_start(3, last_start(line, run))
  var replay = Replay.new(line[0], 0, run)
  work = sheet.work(3, edit replay, run.seconds)
  expect work.tally == outcome.tallies[0]
  expect work.started() == outcome.started
  if line.size == 1 { expect work.finished == outcome.finished }
}

test "a second that's miscounted keeps the times from adding up" {
  error = each(-1, 0, 1)
  var sheet = Timesheet.new()
  for turn in 0..3 { sheet.add_beat(turn, only_lane(3)) }
  sheet.note_start(3, 26)
  sheet.correct_starved(3, 6 + error)
  var replay = Replay.new(steady(10), 1, run_of(30))
  expect sheet.work(3, edit replay, 30).tally == Tally { working: 24, starved: 6 + error }
}
