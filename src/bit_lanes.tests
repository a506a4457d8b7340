import sim
import ./line { Machine, Reliability }
import ./plain
import ./samples { any_line, any_line_from, fragile, shift_of, steady }

fn expect_same_as_plain(line: Line, first: Shift, count: LaneCount, is_scripted: Bool = true) {
  scripts = if is_scripted {
    List.filled_by(line.size, at => Script.new(line[at], at, first, count))
  } else {
    List<Script>()
  }

  expect outputs(line, Batch { first, count, scripts }) == List.filled_by(count, lane => {
    plain.run_shift(line, Shift { ..first, number: first.number + lane }).finished
  })
}

test "each lane finishes as many parts as a plain run" (seed: Int, seconds: u8, is_scripted: Bool) {
  first = Shift { seconds: 1 + Int(seconds), seed, number: sim.one_of([0, 512]) }
  expect_same_as_plain(any_line(), first, sim.one_of([9, 1, 70]), is_scripted)
}

test "in beats of each length" (seed: Int, cycles: u8, is_scripted: Bool) {
  shortest = sim.one_of([32, 8, 2, 1])
  seconds = 1 + Sim.below(shortest * (1 + Int(cycles) / 4))
  line = any_line_from(shortest)
  expect_same_as_plain(line, Shift { seconds, seed, number: 0 }, 5, is_scripted)
}

test "a machine that ruins many parts in one beat" {
  cycle_seconds = each(8, 32)
  reliability = Reliability { failures_per_hour: 3600.0 / F64(cycle_seconds) * 2.0 }
  jamming = Machine { name: "jamming", cycle_seconds, reliability, spaces: 2, floor_space: 2 }
  line: Line = [jamming, steady(cycle_seconds, spaces: 3), jamming, jamming, steady(cycle_seconds)]
  expect_same_as_plain(line, shift_of(40 * cycle_seconds + 3), 20)
}
