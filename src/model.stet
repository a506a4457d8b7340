// A shift in the terms that proofs use. None of this is built into the program.
//
// A machine is *busy* when it's working or broken. Its breakdowns are timed by its own work, so how
// far it has got depends only on how long it has been busy. The rest of the line just decides when.
import ./breakdowns { Breakdown, Breakdowns }
import ./line { Machine }
import ./shift { Shift }

// How far a machine has got.
pub spec data Progress {
  started: Int,
  finished: Int,
  work_left: Int,  // On its part. It's 0 if there's no unfinished one.
  repair_left: Int,
  worked_since_repair: Int,
  next_breakdown: Breakdown,
  later_breakdowns: Breakdowns,
}

pub spec fn Progress.is_free(self) -> Bool { @work_left == 0 and @repair_left == 0 }

// A free machine that's kept busy starts a part.
pub spec fn Progress.after_busy_second(self, cycle_seconds: Int) -> Progress {
  if @repair_left > 0 { return Progress { ..self, repair_left: @repair_left - 1 } }

  started = if @work_left == 0 { @started + 1 } else { @started }
  left = (if @work_left == 0 { cycle_seconds } else { @work_left }) - 1
  breaks = @worked_since_repair + 1 == @next_breakdown.work_seconds
  is_ruined = breaks and @next_breakdown.ruins_part
  Progress {
    started,
    finished: if left == 0 and not is_ruined { @finished + 1 } else { @finished },
    work_left: if is_ruined { 0 } else { left },
    repair_left: if breaks { @next_breakdown.repair_seconds } else { 0 },
    worked_since_repair: if breaks { 0 } else { @worked_since_repair + 1 },
    next_breakdown: if breaks { @later_breakdowns.first() } else { @next_breakdown },
    later_breakdowns: if breaks { @later_breakdowns.rest() } else { @later_breakdowns },
  }
}

pub spec fn progress(cycle_seconds: Int, luck: Breakdowns, busy_seconds: Int) -> Progress {
  if busy_seconds > 0 {
    return progress(cycle_seconds, luck, busy_seconds - 1).after_busy_second(cycle_seconds)
  }

  Progress {
    started: 0,
    finished: 0,
    work_left: 0,
    repair_left: 0,
    worked_since_repair: 0,
    next_breakdown: luck.first(),
    later_breakdowns: luck.rest(),
  }
}

// A machine in one shift, and the storage after it.
pub spec data Stage { cycle_seconds: Int, luck: Breakdowns, spaces: Int }

pub spec fn Stage.after(self, busy_seconds: Int) -> Progress {
  progress(@cycle_seconds, @luck, busy_seconds)
}

// How many of the first `seconds` a machine is busy for. A free one starts as soon as the machine
// before it has finished a part for it, and its own finished parts fit in its storage.
pub spec fn busy_seconds(stages: [Stage], at: Int, seconds: Int) -> Int {
  opaque

  decreases (seconds, stages.size - at)
  claim result >= 0

  if seconds <= 0 or at < 0 or at >= stages.size { return 0 }
  so_far = busy_seconds(stages, at, seconds - 1)
  own = stages[at].after(so_far)
  has_part = at == 0
    or stages[at - 1].after(busy_seconds(stages, at - 1, seconds - 1)).finished > own.started
  has_room = at == stages.size - 1
    or own.finished - stages[at + 1].after(busy_seconds(stages, at + 1, seconds)).started
      <= stages[at].spaces
  if not own.is_free() or (has_part and has_room) { so_far + 1 } else { so_far }
}

pub spec fn progress_by(stages: [Stage], at: Int, seconds: Int) -> Progress {
  require 0 <= at < stages.size

  stages[at].after(busy_seconds(stages, at, seconds))
}

pub spec fn stages_of(line: [Machine], shift: Shift) -> [Stage] {
  claim result.size == line.size

  range_list(0, line.size).map(at => Stage {
    cycle_seconds: line[at].cycle_seconds,
    luck: Breakdowns.new(line[at].reliability, at, shift),
    spaces: line[at].spaces,
  })
}

// How many parts the line finishes in the shift.
pub spec fn output(line: [Machine], shift: Shift) -> Int {
  if line.size == 0 { return 0 }
  progress_by(stages_of(line, shift), line.size - 1, shift.seconds).finished
}

// A part that's been started or finished stays so.
proof fn progress_is_kept(stage: Stage, earlier: Int, later: Int) {
  require earlier <= later
  decreases later - earlier
  claim stage.after(earlier).started <= stage.after(later).started
  claim stage.after(earlier).finished <= stage.after(later).finished

  if earlier < later { progress_is_kept(stage, earlier, later - 1) }
}

// No machine is ever behind on the roomier line. Where it's level, its neighbors are at least as
// far on, so it can start whenever it could on the tighter one.
proof fn room_keeps_busy(tight: [Stage], roomy: [Stage], at: Int, seconds: Int) {
  require tight.size == roomy.size, 0 <= at < tight.size
  require every i in 0..tight.size {
    tight[i].cycle_seconds == roomy[i].cycle_seconds
      and identical(tight[i].luck, roomy[i].luck)
      and tight[i].spaces <= roomy[i].spaces
  }

  decreases (seconds, tight.size - at)
  claim busy_seconds(tight, at, seconds) <= busy_seconds(roomy, at, seconds)

  if seconds > 0 {
    room_keeps_busy(tight, roomy, at, seconds - 1)
    if at > 0 {
      room_keeps_busy(tight, roomy, at - 1, seconds - 1)
      progress_is_kept(
        tight[at - 1],
        busy_seconds(tight, at - 1, seconds - 1),
        busy_seconds(roomy, at - 1, seconds - 1),
      )
    }

    if at < tight.size - 1 {
      room_keeps_busy(tight, roomy, at + 1, seconds)
      progress_is_kept(
        tight[at + 1],
        busy_seconds(tight, at + 1, seconds),
        busy_seconds(roomy, at + 1, seconds),
      )
    }
  }
}

// It's the same line, with at least as many spaces in each gap.
pub spec fn is_as_roomy(roomy: [Machine], tight: [Machine]) -> Bool {
  roomy.size == tight.size and every at in 0..tight.size {
    roomy[at].cycle_seconds == tight[at].cycle_seconds
      and identical(roomy[at].reliability, tight[at].reliability)
      and roomy[at].spaces >= tight[at].spaces
  }
}

pub proof fn room_never_lowers_output(tight: [Machine], roomy: [Machine], shift: Shift) {
  require is_as_roomy(roomy, tight)
  claim output(tight, shift) <= output(roomy, shift)

  if tight.size > 0 {
    (before, after, last) = (stages_of(tight, shift), stages_of(roomy, shift), tight.size - 1)
    room_keeps_busy(before, after, last, shift.seconds)
    progress_is_kept(
      before[last],
      busy_seconds(before, last, shift.seconds),
      busy_seconds(after, last, shift.seconds),
    )
  }
}
