import sim
import ./samples { any_line, any_line_from, fragile, run_of, steady }

test "a balanced line loses time only while it fills" {
  expect outcome_of([steady(10), steady(10)], run_of(100)) == Outcome {
    started: 10,
    finished: 9,
    on_line: 1,
    tallies: [Tally { working: 100 }, Tally { working: 90, starved: 10 }],
  }
}

// The first machine works in seconds 1 to 8, by which time it has one part in the second machine,
// two in storage and one in hand. Then it makes one more each time that a part is taken.
test "a slow machine blocks the one before it, and starves the one after it" {
  expect outcome_of([steady(2, spaces: 2), steady(10), steady(1)], run_of(30)) == Outcome {
    started: 6,
    finished: 2,
    on_line: 4,
    tallies: [
      Tally { working: 12, blocked: 18 },
      Tally { working: 28, starved: 2 },
      Tally { working: 2, starved: 28 },
    ],
  }
}

test "a breakdown ruins the part, even in its last second" {
  expect outcome_of([fragile(each(1, 3), scrap_percent: 100.0)], run_of(12)) == Outcome {
    started: 6,
    finished: 0,
    on_line: 0,
    tallies: [Tally { working: 6, broken: 6, scrapped: 6 }],
  }
}

test "work on a part that survives a breakdown carries on after the repair" {
  expect outcome_of([fragile(3, scrap_percent: 0.0)], run_of(14))
    == Outcome { started: 3, finished: 2, on_line: 1, tallies: [Tally { working: 7, broken: 7 }] }
}

test "a reading is what a run of that length would give" (seed: Int, length: u8, count: u8) {
  line = any_line()
  times: List<Elapsed> = List.filled_by(1 + count % 5, at => (at + 1) * (1 + length % 40))
  run = Run { seconds: times[times.size - 1], seed, number: sim.one_of([0, 700]) }
  expect readings(line, run, times)
    == times.map(seconds => outcome_of(line, Run { ..run, seconds }))
}

// The first part is finished in second 5, and the repair that follows takes second 6.
test "a half-made part and an unfinished repair outlast a reading" {
  expect readings([fragile(3, scrap_percent: 0.0)], run_of(6), [1, 5, 6]) == [
    Outcome { started: 1, finished: 0, on_line: 1, tallies: [Tally { working: 1 }] },
    Outcome { started: 1, finished: 1, on_line: 0, tallies: [Tally { working: 3, broken: 2 }] },
    Outcome { started: 1, finished: 1, on_line: 0, tallies: [Tally { working: 3, broken: 3 }] },
  ]
}

test "the line never holds more than fits, or outruns a machine" (seed: Int, seconds: u8) {
  line = any_line()
  outcome = outcome_of(line, Run { seconds: 1 + Int(seconds), seed, number: 0 })
  expect 0 <= outcome.on_line <= line.sum(machine => 1 + Int(machine.spaces))
  for at, machine in line {
    expect outcome.finished * machine.cycle_seconds <= outcome.tallies[at].working
  }
}

test "another space never lowers a run's output" (seed: Int) {
  line = any_line()
  run = Run { seconds: 200, seed, number: 0 }
  at = Sim.below(line.size)
  var roomier = copy line
  roomier[at].floor_space += 1
  roomier[at].spaces += 1
  expect outcome_of(roomier, run).finished >= outcome_of(line, run).finished
}

// The search relies on this, to rule out several gaps with one layout.
test "more spaces never lower a run's output on a longer line" (seed: Int) {
  line = any_line_from(sim.one_of([1, 2, 8]))
  run = Run { seconds: 300, seed, number: 0 }
  var roomier = copy line
  for edit machine in roomier {
    machine.floor_space += 1
    machine.spaces += Sim.below(2)
  }

  expect outcome_of(roomier, run).finished >= outcome_of(line, run).finished
}

// A model that follows each part down the line and works out its times, with no ticking clock.
type Timetable {
  breakdowns: Breakdowns,
  next: Breakdown,
  worked: Int = 0,
  free_at: Int = 0,
  start_times: List<Int> = [],
  good_parts: Int = 0,
}

// Returns when the part is finished, or none if it's ruined.
fn Timetable.work_on_part(edit self, start: Int, cycle_seconds: Int) -> Int? {
  @start_times.push(start)
  @free_at = start
  var needed = cycle_seconds, finished_at = start
  while needed > 0 {
    stint = min(needed, @next.work_seconds - @worked)
    needed -= stint
    @worked += stint
    @free_at += stint
    finished_at = @free_at
    if @worked == @next.work_seconds {
      breakdown = replace(edit @next, @breakdowns.next())
      @worked = 0
      @free_at += breakdown.repair_seconds
      if breakdown.ruins_part { return none }
    }
  }

  @good_parts += 1
  finished_at
}

fn started_and_finished(line: Line, run: Run) -> (Int, Int) {
  var tables = List.filled_by(line.size, at => {
    var breakdowns = Breakdowns.new(line[at].reliability, at, run)
    next = breakdowns.next()
    Timetable { breakdowns, next }
  })

  var finished = 0
  while tables[0].free_at < run.seconds {
    var arrival: Int? = 0
    for at, machine in line {
      arrived = arrival else break

      // A machine can't start until the next one has taken all the parts that storage can't hold.
      excess = tables[at].good_parts - machine.spaces
      room_at = if excess > 0 and at + 1 < line.size {
        tables[at + 1].start_times[excess - 1]
      } else {
        0
      }

      start = max(max(arrived, room_at), tables[at].free_at)
      arrival = tables[at].work_on_part(start, machine.cycle_seconds)
    }

    if arrival is some(time) and time <= run.seconds { finished += 1 }
  }

  (tables[0].start_times.count(time => time < run.seconds), finished)
}

test "agrees with a timetable of each part" (seed: Int, seconds: u8) {
  line = any_line()
  run = Run { seconds: 1 + Int(seconds), seed, number: 0 }
  outcome = outcome_of(line, run)
  expect (outcome.started, outcome.finished) == started_and_finished(line, run)
}
