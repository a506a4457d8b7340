import sim
import ./line { Reliability }
import ./plain
import ./samples { any_line, fragile, shift_of, steady }

fn plain_shifts(line: Line, first: Shift) -> List<Outcome> {
  List.filled_by(lanes, lane => plain.run_shift(line, Shift {
    ..first,
    number: first.number + lane,
  }))
}

test "each lane comes out exactly as a plain run does" (seed: Int, seconds: u8) {
  line = any_line()
  first = Shift {
    seconds: 1 + Int(seconds),
    seed,
    number: sim.one_of([0, 32, most_shifts - lanes]),
  }

  piece = sim.one_of([longest_piece, 1, 2, 7, 50])
  expect run_shifts(line, first, piece) == plain_shifts(line, first)
}

test "machines that break every second" {
  scrap_percent = each(0.0, 50.0, 100.0)
  line: Line = [steady(1, spaces: 2), fragile(each(1, 2), scrap_percent), fragile(1, scrap_percent)]
  expect run_shifts(line, shift_of(40)) == plain_shifts(line, shift_of(40))
}

// The first machine fills the largest storage. The second has the longest cycle, and in many lanes
// a repair that outlasts a piece.
test "counts that pass 16 bits" {
  set_time_limit(120s)
  reliability = Reliability {
    failures_per_hour: 2.0,
    mean_repair_seconds: 100_000.0,
    scrap_percent: 50.0,
  }

  line: Line = [
    steady(1, spaces: 60_000),
    Machine { name: "kiln", cycle_seconds: 60_000, reliability },
  ]
  expect run_shifts(line, shift_of(70_000)) == plain_shifts(line, shift_of(70_000))
}
