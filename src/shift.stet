// Which shift to simulate, and what came of it.

// With these limits, a total over all shifts is far from overflowing.
pub const longest_shift = 365 * 24 * 3600
pub const most_shifts = 1_000_000

pub type ShiftSeconds = Int where 1 <= it <= longest_shift
pub type ShiftNumber = Int where 0 <= it < most_shifts

// The seed and the number choose the shift's breakdowns.
pub data Shift { seconds: ShiftSeconds, seed: Int, number: ShiftNumber }
