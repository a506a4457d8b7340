// Lines and runs for the other tests.
import sim
import ./line { Line, Machine, Reliability }
import ./run { Run, RunSeconds }

pub fn run_of(seconds: RunSeconds) -> Run { Run { seconds, seed: 1, number: 0 } }

// A machine that never fails.
pub fn steady(cycle_seconds: Int, spaces: Int = 0) -> Machine {
  Machine { name: "steady", cycle_seconds, spaces, floor_space: spaces }
}

// The same machine with breakdowns. They take `repair` seconds on average, and `scrap` percent of
// them ruin the part.
pub fn breaking(machine: Machine, per_hour: F64, repair: F64, scrap: F64) -> Machine {
  reliability = Reliability {
    failures_per_hour: per_hour,
    mean_repair_seconds: repair,
    scrap_percent: scrap,
  }

  Machine { ..machine, reliability }
}

// A machine that breaks after every second of work, and is repaired in one.
pub fn fragile(cycle_seconds: Int, scrap_percent: F64) -> Machine {
  reliability = Reliability { failures_per_hour: 3600.0, mean_repair_seconds: 1.0, scrap_percent }
  Machine { name: "fragile", cycle_seconds, reliability }
}

// A machine that breaks about twice a minute.
pub fn jamming(floor_space: Int) -> Machine {
  reliability = Reliability { failures_per_hour: 120.0, mean_repair_seconds: 15.0 }
  Machine { name: "jamming", cycle_seconds: 4, reliability, floor_space }
}

// A short line on which a lot happens in a minute or two.
pub fn any_line() -> Line {
  size = 1 + Sim.below(4)
  var machines = List<Machine>()
  for at in 0..size {
    reliability = Reliability {
      failures_per_hour: sim.one_of([200.0, 0.0, 60.0, 900.0, 3600.0]),
      mean_repair_seconds: sim.one_of([5.0, 1.0, 2.0, 20.0]),
      scrap_percent: sim.one_of([50.0, 0.0, 100.0]),
    }

    floor_space = if at == size - 1 { 0 } else { Sim.below(4) }
    spaces = Sim.below(floor_space + 1)
    machines.push(Machine {
      name: "m{at}",
      cycle_seconds: 1 + Sim.below(5),
      reliability,
      spaces,
      floor_space,
    })
  }

  machines
}

// A line whose cycles are at least `shortest`. Some repairs end within a cycle, and others outlast
// many, and some cycles and gaps are far larger than the rest.
pub fn any_line_from(shortest: Int) -> Line {
  size = sim.one_of([3, 1, 2, 5, 10])
  var machines = List<Machine>()
  for at in 0..size {
    reliability = Reliability {
      failures_per_hour: sim.one_of([900.0, 300.0, 3600.0, 0.0]) / F64(1 + Sim.below(shortest)),
      mean_repair_seconds: sim.one_of([2.0, 1.0, 10.0, 30.0, 300.0]),
      scrap_percent: sim.one_of([50.0, 0.0, 100.0]),
    }

    spaces = if at == size - 1 { 0 } else { sim.one_of([1, 0, 0, 2, 3, 7, 40]) }
    machines.push(Machine {
      name: "m{at}",
      cycle_seconds: shortest + sim.one_of([0, 0, 0, 1, 1, 2, 3, 5, 13, 32, 255]),
      reliability,
      spaces,
      floor_space: spaces,
    })
  }

  machines
}
