import sim
import ./plain
import ./samples { any_line, any_line_from, fragile, run_of, steady }

test "a timetable finishes the parts that a plain run does" (
  seed: Int,
  seconds: u8,
  is_short: Bool,
) {
  line = if is_short { any_line() } else { any_line_from(sim.one_of([1, 2, 8])) }
  run = Run { seconds: 1 + 2 * Int(seconds), seed, number: sim.one_of([0, 700]) }
  expect output(line, run) == plain.outcome_of(line, run).finished
}

test "parts aren't followed past the end of the run" {
  line: Line = [steady(1, spaces: 60_000), fragile(60_000, scrap_percent: 0.0)]
  expect output(line, run_of(120_000)) == 1
  expect output(line, run_of(119_999)) == 0
}
