import sim
import ./line { Reliability }
import ./samples { any_line, run_of }

fn expect_same_as_drawn(machine: Machine, first: Run) {
  script = Script.new(machine, 2, first, 3)
  for lane, start in script.lane_starts {
    (drawn, routine) = Stops.start(machine, 2, Run { ..first, number: first.number + lane })
    expect script.unpack(script.codes[start]).then_routine == routine

    var stops = copy drawn, busy = routine * machine.cycle_seconds
    for index in start + 1..(script.lane_starts.get(lane + 1) else u32(script.codes.size)) {
      stop = stops.next()
      expect script.unpack(script.codes[index]) == stop
      busy += stop.free_after + stop.then_routine * machine.cycle_seconds
    }

    expect busy >= first.seconds
  }
}

test "a script has each lane's stops, for the whole run" (seed: Int, seconds: u8) {
  first = Run { seconds: 1 + Int(seconds), seed, number: sim.one_of([0, 512]) }
  expect_same_as_drawn(any_line()[0], first)
}

test "repairs that are too long to pack" {
  reliability = Reliability { failures_per_hour: 60.0, mean_repair_seconds: 500_000.0 }
  expect_same_as_drawn(Machine { name: "kiln", cycle_seconds: 9, reliability }, run_of(9_000_000))
}

test "a script's size is about what's expected" {
  reliability = Reliability { failures_per_hour: each(0.0, 20.0), mean_repair_seconds: 1.0 }
  machine = Machine { name: "saw", cycle_seconds: each(1, 30, 300), reliability }
  size = F64(Script.new(machine, 0, run_of(20_000), 10).codes.size)
  expect 0.4 < size / (10.0 * expected_codes(machine, run_of(20_000))) < 1.2
}
