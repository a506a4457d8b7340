import ./plain
import ./panics { panic_in }
import ./samples { fragile, run_of, steady }

fn results_of(line: Line, times: [Elapsed]) -> Results {
  readings = plain.readings(line, run_of(times[times.size - 1]), times)
  Results.new(List.filled_by(times.size, at => {
    var reading = Stretch.empty(line, times[at])
    reading.add_run(readings[at])
    reading
  }))
}

// Lists the parts that were carried in, started, finished, scrapped and left on the line.
fn Stretch.parts(self) -> [Int; 5] {
  [@carried_in, @total.started, @total.finished, @total.scrapped(), @total.on_line]
}

// Parts are started in seconds 1, 4, 7, 10, 14, 19, 24, 29 and 34, and finished in seconds 8, 13,
// 18, 23, 28 and 33.
test "each shift takes over the parts that the last one left" {
  line: Line = [steady(3, spaces: 1), steady(5)]
  found = results_of(line, [0, 12, 24, 36])
  expect found.shifts.map(shift => shift.parts())
    == [[0, 4, 1, 0, 3], [3, 3, 3, 0, 3], [3, 2, 2, 0, 3]]
  expect found.counted.parts() == [0, 9, 6, 0, 3]

  warmed = results_of(line, [12, 24, 36])
  expect warmed.shifts == found.shifts[1..]
  expect warmed.counted.parts() == [3, 5, 5, 0, 3]
  expect warmed.counted.total.tallies == [Tally { working: 15, blocked: 9 }, Tally { working: 24 }]
}

// It ruins a part in each odd second, and is repaired in each even one.
test "a part is scrapped in the shift that has that second, and the repair resumes" {
  found = results_of([fragile(3, scrap_percent: 100.0)], [0, 3, 6])
  expect found.shifts.map(shift => shift.parts()) == [[0, 2, 0, 2, 0], [0, 1, 0, 1, 0]]
  expect found.shifts[1].total.tallies == [Tally { working: 1, broken: 2, scrapped: 1 }]
}

test "a run that doesn't add up stops the program" {
  line: Line = [steady(3), steady(4)]
  var outcome = plain.outcome_of(line, run_of(20))
  if each(true, false) { outcome.on_line += 1 } else { outcome.tallies[1].starved += 1 }
  expect panic_in(() => {
    var results = Stretch.empty(line, 20)
    results.add_run(outcome)
  }).contains("don't add up")
}
