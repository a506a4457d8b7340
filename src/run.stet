// Which run to simulate, and what came of it. A run starts with an empty line, and nothing happens
// between its shifts, so the code that simulates one needn't know of them. It just takes a
// *reading*, of what has come of the run so far, at each time that it's given.

// With these limits, a total over all runs is far from overflowing.
pub const longest_run = 365 * 24 * 3600
pub const most_runs = 1_000_000

pub type RunSeconds = Int where 1 <= it <= longest_run
pub type RunNumber = Int where 0 <= it < most_runs

// How far into a run something happens.
pub type Elapsed = Int where 0 <= it <= longest_run

// The seed and the number choose the run's breakdowns.
pub data Run { seconds: RunSeconds, seed: Int, number: RunNumber }

// How one machine spent its seconds, and how many parts its breakdowns ruined.
pub data Tally {
  working: Int = 0,
  starved: Int = 0,  // It had no part to work on.
  blocked: Int = 0,  // It had nowhere to put a finished part.
  broken: Int = 0,
  scrapped: Int = 0,
}

pub fn Tally.seconds(self) -> Int { @working + @starved + @blocked + @broken }

pub spec fn Tally.is_sum(self, a: Tally, b: Tally) -> Bool {
  @working == a.working + b.working
    and @starved == a.starved + b.starved
    and @blocked == a.blocked + b.blocked
    and @broken == a.broken + b.broken
    and @scrapped == a.scrapped + b.scrapped
}

pub data Outcome { started: Int, finished: Int, on_line: Int, tallies: List<Tally> }

pub fn Outcome.scrapped(self) -> Int { @tallies.sum(tally => tally.scrapped) }

// Says whether every part and every second is accounted for.
pub fn Outcome.adds_up(self, seconds: Int) -> Bool {
  @started == @finished + @scrapped() + @on_line
    and @tallies.all(tally => tally.seconds() == seconds)
}

// Adds in another run of the same line.
pub fn Outcome.add(edit self, other: Outcome) {
  require @tallies.size == other.tallies.size
  claim @started == old @started + other.started
  claim @finished == old @finished + other.finished
  claim @on_line == old @on_line + other.on_line
  claim @tallies.size == other.tallies.size
  claim every at, more in other.tallies { @tallies[at].is_sum((old @tallies)[at], more) }
  claim @tallies.sum(t => t.scrapped)
    == (old @tallies).sum(t => t.scrapped) + other.tallies.sum(t => t.scrapped)

  @started += other.started
  @finished += other.finished
  @on_line += other.on_line
  for at, more in other.tallies {
    edit tally = @tallies[at]
    tally.working += more.working
    tally.starved += more.starved
    tally.blocked += more.blocked
    tally.broken += more.broken
    tally.scrapped += more.scrapped
  }
}

// What has come of a run since an earlier reading. The parts on the line are those that are there
// now.
pub fn Outcome.since(self, earlier: Outcome) -> Outcome {
  require @tallies.size == earlier.tallies.size
  claim result.started == @started - earlier.started
  claim result.finished == @finished - earlier.finished
  claim result.on_line == @on_line
  claim result.tallies.size == @tallies.size
  claim every at, tally in @tallies { tally.is_sum(earlier.tallies[at], result.tallies[at]) }
  claim result.tallies.sum(t => t.scrapped)
    == @tallies.sum(t => t.scrapped) - earlier.tallies.sum(t => t.scrapped)

  var since = copy self
  since.started -= earlier.started
  since.finished -= earlier.finished
  for at, before in earlier.tallies {
    edit tally = since.tallies[at]
    tally.working -= before.working
    tally.starved -= before.starved
    tally.blocked -= before.blocked
    tally.broken -= before.broken
    tally.scrapped -= before.scrapped
  }

  since
}
