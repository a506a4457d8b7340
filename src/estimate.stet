// Sums up a count that varies from shift to shift.

// The margin of error uses the normal distribution, which is too hopeful for fewer shifts.
const fewest_shifts_for_margin = 30

pub data Estimate {
  mean: F64,
  margin: F64?,  // The 95% margin of error, if there are enough shifts.
}

// `counts` has one for each shift.
pub fn Estimate.of_counts(counts: [Int]) -> Estimate {
  shifts = F64(counts.size)
  mean = F64(counts.sum()) / shifts
  if counts.size < fewest_shifts_for_margin { return Estimate { mean, margin: none } }

  variance = counts.sum(count => (F64(count) - mean).powi(2)) / (shifts - 1.0)
  Estimate { mean, margin: 1.96 * (variance / shifts).sqrt() }
}

// Estimates how many more parts a shift finishes than it did before.
pub fn Estimate.of_gain(before: [Int], after: [Int]) -> Estimate {
  require before.size == after.size

  Estimate.of_counts(List.filled_by(before.size, at => after[at] - before[at]))
}
