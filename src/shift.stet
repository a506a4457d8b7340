// Which shift to simulate, and what came of it.

// With these limits, a total over all shifts is far from overflowing.
pub const longest_shift = 365 * 24 * 3600
pub const most_shifts = 1_000_000

pub type ShiftSeconds = Int where 1 <= it <= longest_shift
pub type ShiftNumber = Int where 0 <= it < most_shifts

// The seed and the number choose the shift's breakdowns.
pub data Shift { seconds: ShiftSeconds, seed: Int, number: ShiftNumber }

// How one machine spent its seconds, and how many parts its breakdowns ruined.
pub data Tally {
  working: Int = 0,
  starved: Int = 0,  // It had no part to work on.
  blocked: Int = 0,  // It had nowhere to put a finished part.
  broken: Int = 0,
  scrapped: Int = 0,
}

pub fn Tally.seconds(self) -> Int { @working + @starved + @blocked + @broken }

pub data Outcome { started: Int, finished: Int, on_line: Int, tallies: List<Tally> }

pub fn Outcome.scrapped(self) -> Int { @tallies.sum(tally => tally.scrapped) }
