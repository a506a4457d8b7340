// A run in the terms that proofs use. None of this is built into the program.
//
// A machine is *busy* when it's working or broken. Its breakdowns are timed by its own work, so how
// far it has got depends only on how long it has been busy. The rest of the line just decides when.
import ./breakdowns { Breakdown, Breakdowns }
import ./line { Machine }
import ./run { Run }

part proofs/model

// How far a machine has got.
pub spec data Progress {
  started: Int,
  finished: Int,
  work_left: Int,  // On its part. It's 0 if there's no unfinished one.
  repair_left: Int,
  worked_since_repair: Int,
  next_breakdown: Breakdown,
  later_breakdowns: Breakdowns,
}

pub spec fn Progress.is_free(self) -> Bool { @work_left == 0 and @repair_left == 0 }

// A free machine that's kept busy starts a part.
pub spec fn Progress.after_busy_second(self, cycle_seconds: Int) -> Progress {
  if @repair_left > 0 { return Progress { ..self, repair_left: @repair_left - 1 } }

  started = if @work_left == 0 { @started + 1 } else { @started }
  left = (if @work_left == 0 { cycle_seconds } else { @work_left }) - 1
  breaks = @worked_since_repair + 1 == @next_breakdown.work_seconds
  is_ruined = breaks and @next_breakdown.ruins_part
  Progress {
    started,
    finished: if left == 0 and not is_ruined { @finished + 1 } else { @finished },
    work_left: if is_ruined { 0 } else { left },
    repair_left: if breaks { @next_breakdown.repair_seconds } else { 0 },
    worked_since_repair: if breaks { 0 } else { @worked_since_repair + 1 },
    next_breakdown: if breaks { @later_breakdowns.first() } else { @next_breakdown },
    later_breakdowns: if breaks { @later_breakdowns.rest() } else { @later_breakdowns },
  }
}

pub spec fn progress(cycle_seconds: Int, luck: Breakdowns, busy_seconds: Int) -> Progress {
  if busy_seconds > 0 {
    return progress(cycle_seconds, luck, busy_seconds - 1).after_busy_second(cycle_seconds)
  }

  Progress {
    started: 0,
    finished: 0,
    work_left: 0,
    repair_left: 0,
    worked_since_repair: 0,
    next_breakdown: luck.first(),
    later_breakdowns: luck.rest(),
  }
}

// A machine in one run, and the storage after it.
pub spec data Stage { cycle_seconds: Int, luck: Breakdowns, spaces: Int }

pub spec fn Stage.after(self, busy_seconds: Int) -> Progress {
  progress(@cycle_seconds, @luck, busy_seconds)
}

// How many of the first `seconds` a machine is busy for. A free one starts as soon as the machine
// before it has finished a part for it, and its own finished parts fit in its storage.
pub spec fn busy_seconds(stages: [Stage], at: Int, seconds: Int) -> Int {
  opaque

  decreases (seconds, stages.size - at)
  claim result >= 0

  if seconds <= 0 or at < 0 or at >= stages.size { return 0 }
  so_far = busy_seconds(stages, at, seconds - 1)
  own = stages[at].after(so_far)
  has_part = at == 0
    or stages[at - 1].after(busy_seconds(stages, at - 1, seconds - 1)).finished > own.started
  has_room = at == stages.size - 1
    or own.finished - stages[at + 1].after(busy_seconds(stages, at + 1, seconds)).started
      <= stages[at].spaces
  if not own.is_free() or (has_part and has_room) { so_far + 1 } else { so_far }
}

pub spec fn progress_by(stages: [Stage], at: Int, seconds: Int) -> Progress {
  require 0 <= at < stages.size

  stages[at].after(busy_seconds(stages, at, seconds))
}

pub spec fn stages_of(line: [Machine], run: Run) -> [Stage] {
  require line.size <= Size.max_items()
  claim result.size == line.size

  range_list(0, line.size).map(at => Stage {
    cycle_seconds: line[at].cycle_seconds,
    luck: Breakdowns.new(line[at].reliability, at, run),
    spaces: line[at].spaces,
  })
}

// How many parts the line finishes in the first `seconds`, however long the run is.
pub spec fn output(line: [Machine], run: Run, seconds: Int) -> Int {
  opaque

  claim if seconds == 0 { result == 0 }

  if line.size == 0 or line.size > Size.max_items() { return 0 }  // No real line is like that.
  progress_by(stages_of(line, run), line.size - 1, seconds).finished
}

// It's the same line, with at least as many spaces in each gap.
pub spec fn is_as_roomy(roomy: [Machine], tight: [Machine]) -> Bool {
  roomy.size == tight.size and every at in 0..tight.size {
    roomy[at].cycle_seconds == tight[at].cycle_seconds
      and identical(roomy[at].reliability, tight[at].reliability)
      and roomy[at].spaces >= tight[at].spaces
  }
}

// The line with one more space after a machine, if there's room for it.
pub spec fn with_space(line: [Machine], gap: Int) -> [Machine] {
  claim is_as_roomy(result, line)
  claim every at, machine in line { result[at].floor_space == machine.floor_space }

  machine = line.get(gap) else return line
  line.with_item_at(gap, Machine {
    ..machine,
    spaces: min(machine.spaces + 1, machine.floor_space),
  })
}

pub spec fn with_spaces(line: [Machine], gaps: [Size]) -> [Machine] {
  claim is_as_roomy(result, line)
  claim every at, machine in line { result[at].floor_space == machine.floor_space }

  last = gaps.last() else return line
  with_space(with_spaces(line, gaps[..gaps.size - 1]), last)
}
