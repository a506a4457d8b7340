// Why more spaces never lower the model's output.
part of model

// A part that's been started or finished stays so.
proof fn progress_is_kept(stage: Stage, earlier: Int, later: Int) {
  require earlier <= later
  decreases later - earlier
  claim stage.after(earlier).started <= stage.after(later).started
  claim stage.after(earlier).finished <= stage.after(later).finished

  if earlier < later { progress_is_kept(stage, earlier, later - 1) }
}

// No machine is ever behind on the roomier line. Where it's level, its neighbors are at least as
// far on, so it can start whenever it could on the tighter one.
proof fn room_keeps_busy(tight: [Stage], roomy: [Stage], at: Int, seconds: Int) {
  require tight.size == roomy.size, 0 <= at < tight.size
  require every i in 0..tight.size {
    tight[i].cycle_seconds == roomy[i].cycle_seconds
      and identical(tight[i].luck, roomy[i].luck)
      and tight[i].spaces <= roomy[i].spaces
  }

  decreases (seconds, tight.size - at)
  claim busy_seconds(tight, at, seconds) <= busy_seconds(roomy, at, seconds)

  if seconds > 0 {
    room_keeps_busy(tight, roomy, at, seconds - 1)
    if at > 0 {
      room_keeps_busy(tight, roomy, at - 1, seconds - 1)
      progress_is_kept(
        tight[at - 1],
        busy_seconds(tight, at - 1, seconds - 1),
        busy_seconds(roomy, at - 1, seconds - 1),
      )
    }

    if at < tight.size - 1 {
      room_keeps_busy(tight, roomy, at + 1, seconds)
      progress_is_kept(
        tight[at + 1],
        busy_seconds(tight, at + 1, seconds),
        busy_seconds(roomy, at + 1, seconds),
      )
    }
  }
}

pub proof fn room_never_lowers_output(tight: [Machine], roomy: [Machine], run: Run, seconds: Int) {
  require is_as_roomy(roomy, tight)
  claim output(tight, run, seconds) <= output(roomy, run, seconds)

  if 0 < tight.size <= Size.max_items() {
    (before, after, last) = (stages_of(tight, run), stages_of(roomy, run), tight.size - 1)
    room_keeps_busy(before, after, last, seconds)
    progress_is_kept(
      before[last],
      busy_seconds(before, last, seconds),
      busy_seconds(after, last, seconds),
    )
  }
}

// Spaces in several gaps leave at least the room that one of them does.
pub proof fn group_is_as_roomy(line: [Machine], gaps: [Size], gap: Size) {
  require gaps.has(gap)
  claim is_as_roomy(with_spaces(line, gaps), with_space(line, gap))

  if gaps[gaps.size - 1] != gap { group_is_as_roomy(line, gaps[..gaps.size - 1], gap) }
}
