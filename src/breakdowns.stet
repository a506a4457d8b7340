// Each machine's random breakdowns. They're timed by the machine's seconds of work, and come from a
// random stream of its own, so a run has the same luck whatever storage the line has. That lets
// the planner see a gain that's far smaller than the difference between one run and the next.
import random
import ./line { Reliability }
import ./run { Run, longest_run, most_runs }

// Every span that outlasts the longest run has the same effect, so one value stands for them all.
pub const endless = longest_run + 1

pub type Span = Int where 1 <= it <= endless

pub data Breakdown {
  work_seconds: Span,  // The machine breaks at the end of this much work since its last repair.
  repair_seconds: Span,
  ruins_part: Bool,
}

// The wait for an event that has the same chance in every second: a geometric distribution.
type Wait { log_of_miss: F64 }

fn Wait.with_chance(chance: F64) -> Wait { Wait { log_of_miss: (-chance).log1p() } }

fn Wait.draw(self, edit rng: random.Rng) -> Span {
  log_of_draw = (1.0 - rng.float()).ln()
  if @log_of_miss == 0.0 { return endless }
  1 + (log_of_draw / @log_of_miss).floor().to_int_clamped(0, longest_run)
}

pub type Breakdowns { rng: random.Rng, failure: Wait, repair: Wait, ruin_chance: F64 }

// `position` is the machine's place in the line.
pub fn Breakdowns.new(reliability: Reliability, position: Size, run: Run) -> Breakdowns {
  Breakdowns {
    rng: random.stream(run.seed, Int(position) *% most_runs +% run.number),
    failure: Wait.with_chance(reliability.failures_per_hour / 3600.0),
    repair: Wait.with_chance(1.0 / reliability.mean_repair_seconds),
    ruin_chance: reliability.scrap_percent / 100.0,
  }
}

pub fn Breakdowns.next(edit self) -> Breakdown {
  work_seconds = @failure.draw(edit @rng)
  repair_seconds = @repair.draw(edit @rng)
  Breakdown { work_seconds, repair_seconds, ruins_part: @rng.float() < @ruin_chance }
}

// These two let proofs look ahead, without changing anything.
pub spec fn Breakdowns.first(self) -> Breakdown {
  var rest = self
  rest.next()
}

pub spec fn Breakdowns.rest(self) -> Breakdowns {
  var rest = self
  _ = rest.next()
  rest
}
