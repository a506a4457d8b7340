// A production line is a list of machines, in the order that parts visit them.

// README.md gives these limits. A cycle has to end before the dials of alarms.stet come round, and
// a gap's parts have to fit in a Stock of rows.stet.
pub type CycleSeconds = Int where 1 <= it <= 60_000
pub type Spaces = Int where 0 <= it <= 60_000

// Time passes a second at a time, so a machine fails at most once a second, and a repair takes at
// least one.
pub type FailuresPerHour = F64 where 0.0 <= it <= 3600.0
pub type RepairSeconds = F64 where it >= 1.0

pub type Percent = F64 where 0.0 <= it <= 100.0

pub data Reliability {
  failures_per_hour: FailuresPerHour = 0.0,  // Only hours of work count.
  mean_repair_seconds: RepairSeconds = 1.0,
  scrap_percent: Percent = 100.0,  // The share of breakdowns that ruin the part.
}

// A machine, and the storage between it and the next one.
pub data Machine {
  name: Text,
  cycle_seconds: CycleSeconds,
  reliability: Reliability = Reliability {},
  spaces: Spaces = 0,
  floor_space: Spaces = 0,  // The most spaces that fit, counting those already there.
} where spaces <= floor_space

pub type Line = List<Machine> where it.size > 0
