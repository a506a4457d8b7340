import sim
import ./line { Machine, Reliability }
import ./plain
import ./samples { any_line, fragile, shift_of, steady }

fn expect_same_as_plain(line: Line, first: Shift, count: LaneCount, is_scripted: Bool = true) {
  scripts = if is_scripted {
    List.filled_by(line.size, at => Script.new(line[at], at, first, count))
  } else {
    List<Script>()
  }

  expect outputs(line, Batch { first, count, scripts }) == List.filled_by(count, lane => {
    plain.run_shift(line, Shift { ..first, number: first.number + lane }).finished
  })
}

test "each lane finishes as many parts as a plain run" (seed: Int, seconds: u8, is_scripted: Bool) {
  first = Shift { seconds: 1 + Int(seconds), seed, number: sim.one_of([0, 512]) }
  expect_same_as_plain(any_line(), first, sim.one_of([9, 1, 70]), is_scripted)
}
