// Why a plain run does what the model says.
part of plain

// The machine has got as far as the model says.
spec fn MachineState.has_made(self, progress: Progress) -> Bool {
  @repair_left == progress.repair_left
    and @worked_since_repair == progress.worked_since_repair
    and @next_breakdown == progress.next_breakdown
    and identical(@breakdowns, progress.later_breakdowns)
    and @repair_left >= 0
    and match @part {
      :needs_seconds(left) => left == progress.work_left and left > 0
      else => progress.work_left == 0
    }
}

spec fn MachineState.finished_parts(self) -> Int {
  @stored + if @part is :finished { 1 } else { 0 }
}

// The state after `seconds`, when the next machine has taken `taken` of its parts.
spec fn MachineState.follows(self, stages: [Stage], at: Int, seconds: Int, taken: Int) -> Bool {
  0 <= at < stages.size
    and @has_made(progress_by(stages, at, seconds))
    and @finished_parts() == progress_by(stages, at, seconds).finished - taken
    and @stored <= stages[at].spaces
}

// Partway through a second. The machines from `done` on have had their turn in it.
spec fn follow_model(
  states: [MachineState],
  stages: [Stage],
  second: Int,
  done: Int,
  finished: Int,
) -> Bool {
  last = stages.size - 1
  last >= 0
    and states.size == stages.size
    and (every at in 0..last {
      taken = progress_by(stages, at + 1, clock(at + 1, second, done)).started
      states[at].follows(stages, at, clock(at, second, done), taken)
    })
    and states[last].follows(stages, last, clock(last, second, done), finished)
    and states[last].finished_parts() <= clock(last, second, done) - second
}

spec fn clock(at: Int, second: Int, done: Int) -> Int {
  if at < done { second } else { second + 1 }
}

spec fn can_start(states: [MachineState], stages: [Stage], at: Int) -> Bool {
  require 0 <= at < states.size, at < stages.size

  states[at].part is not :needs_seconds(_)
    and states[at].repair_left == 0
    and states[at].finished_parts() <= stages[at].spaces
    and (at == 0 or states[at - 1].finished_parts() > 0)
}

// What the model does in a machine's turn, in terms of the states before that turn.
proof fn turn_in_model(
  states: [MachineState],
  stages: [Stage],
  second: Int,
  at: Int,
  finished: Int,
) {
  require 0 <= at < stages.size, second >= 0, stages[at].spaces >= 0
  require follow_model(states, stages, second, at + 1, finished)

  spec own = progress_by(stages, at, second)
  spec next = progress_by(stages, at, second + 1)
  spec is_busy = can_start(states, stages, at) or not own.is_free()
  claim states[at].has_made(own) and states[at].stored <= stages[at].spaces
  claim if at > 0 { states[at - 1].follows(stages, at - 1, second, own.started) }

  claim identical(next, if is_busy { own.after_busy_second(stages[at].cycle_seconds) } else { own })
  claim next.started == own.started + if can_start(states, stages, at) { 1 } else { 0 }
}

proof fn turn_is_taken(
  before: [MachineState],
  after: [MachineState],
  stages: [Stage],
  second: Int,
  at: Int,
  finished: Int,
) {
  require 0 <= at < stages.size, second >= 0, after.size == before.size
  require follow_model(before, stages, second, at + 1, finished)

  spec own = progress_by(stages, at, second)
  spec next = progress_by(stages, at, second + 1)

  require after[at].has_made(next), after[at].stored <= stages[at].spaces
  require after[at].finished_parts() - before[at].finished_parts() == next.finished - own.finished
  require next.finished <= own.finished + 1
  require if at > 0 { after[at - 1].follows(stages, at - 1, second, next.started) }
  require every i in 0..after.size { i == at or i == at - 1 or identical(after[i], before[i]) }

  claim follow_model(after, stages, second, at, finished)
}
