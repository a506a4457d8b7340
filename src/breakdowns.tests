fn draws(
  reliability: Reliability,
  count: Size,
  position: Size = 0,
  number: Int = 0,
  seed: Int = 1,
) -> List<Breakdown> {
  var breakdowns = Breakdowns.new(reliability, position, Run { seconds: 1, seed, number })
  var drawn = List<Breakdown>()
  for _ in 0..count { drawn.push(breakdowns.next()) }
  drawn
}

const typical = Reliability {
  failures_per_hour: 2.0,
  mean_repair_seconds: 4.0,
  scrap_percent: 25.0,
}

// Each margin is four standard errors.
test "breakdowns come at the listed rate, and take the listed time" {
  drawn = draws(typical, 10_000)
  expect (drawn.sum(b => Int(b.work_seconds)) - 18_000_000).abs() < 720_000
  expect (drawn.sum(b => Int(b.repair_seconds)) - 40_000).abs() < 1400
  expect (drawn.count(b => b.ruins_part) - 2500).abs() < 175
}

test "the ends of each range" {
  always_fails = Reliability { failures_per_hour: 3600.0, mean_repair_seconds: 1.0 }
  expect draws(always_fails, 100)
    .all(b => b == Breakdown { work_seconds: 1, repair_seconds: 1, ruins_part: true })

  never_fails = Reliability {
    failures_per_hour: each(0.0, -0.0, 1e-310),
    mean_repair_seconds: each(1e300, F64.infinity()),
    scrap_percent: 0.0,
  }

  expect draws(never_fails, 100)
    .all(b => b == Breakdown { work_seconds: endless, repair_seconds: endless, ruins_part: false })
}

test "each seed, run and machine has luck of its own" {
  all = [
    draws(typical, 5),
    draws(typical, 5, position: 1),
    draws(typical, 5, number: 1),
    draws(typical, 5, seed: 2),
  ]
  expect all.all(drawn => all.count(other => other == drawn) == 1)
  expect draws(typical, 5) == all[0]
}
