// Sums up a count that varies from run to run.

// The margin of error uses the normal distribution, which is too hopeful for fewer runs.
const fewest_runs_for_margin = 30

// It's for one shift.
pub data Estimate {
  mean: F64,
  margin: F64?,  // The 95% margin of error, if there are enough runs.
}

// `counts` has one for each run, which covers `shifts` of its shifts. Those aren't independent, so
// their average is one observation.
pub fn Estimate.of_counts(counts: [Int], shifts: Int = 1) -> Estimate {
  runs = F64(counts.size)
  mean = F64(counts.sum()) / F64(counts.size * shifts)
  if counts.size < fewest_runs_for_margin { return Estimate { mean, margin: none } }

  variance = counts.sum(count => (F64(count) / F64(shifts) - mean).powi(2)) / (runs - 1.0)
  Estimate { mean, margin: 1.96 * (variance / runs).sqrt() }
}

// Estimates how many more parts a shift finishes than it did before.
pub fn Estimate.of_gain(before: [Int], after: [Int], shifts: Int) -> Estimate {
  require before.size == after.size

  Estimate.of_counts(List.filled_by(before.size, at => after[at] - before[at]), shifts)
}
