// An alarm clock in every lane, for jobs that are too long to have a row for each of their seconds.
//
// A machine has one job at a time, so a lane needs only one alarm. Three hands show the turn in
// which it rings, like a clock's. Each dial has a row for each place, with the lanes whose hand is
// there. The dials come round in 65,536 turns, which outlasts any cycle.
import ./line { CycleSeconds }
import ./rows { Lane, Row, is_set, no_lanes, row }

pub type Alarms {
  fine: [Row; 32] = [no_lanes; 32],
  middle: [Row; 32] = [no_lanes; 32],
  coarse: [Row; 64] = [no_lanes; 64],
}

inline fn fine_place(turn: Size) -> Int { turn % 32 }
inline fn middle_place(turn: Size) -> Int { turn / 32 % 32 }
inline fn coarse_place(turn: Size) -> Int { turn / 1024 % 64 }

spec fn is_only_at(dial: [Row], lane: Lane, place: Int?) -> Bool {
  every at in 0..dial.size { is_set(dial[at], lane) == (place == at) }
}

pub spec fn Alarms.is_off(self, lane: Lane) -> Bool {
  is_only_at(@fine, lane, none)
    and is_only_at(@middle, lane, none)
    and is_only_at(@coarse, lane, none)
}

pub spec fn Alarms.shows(self, lane: Lane, turn: Size) -> Bool {
  is_only_at(@fine, lane, fine_place(turn))
    and is_only_at(@middle, lane, middle_place(turn))
    and is_only_at(@coarse, lane, coarse_place(turn))
}

pub fn Alarms.new() -> Alarms {
  claim every lane: Lane { result.is_off(lane) }

  Alarms {}
}

inline fn flip(edit dial: [Row], place: Int, lanes: Row) {
  claim every lane: Lane {
    every at in 0..dial.size {
      is_set(dial[at], lane)
        == (is_set((old dial)[at], lane) != (at == place and is_set(lanes, lane)))
    }
  }

  dial[place] = row(k => dial[place][k] ^ lanes[k])
}

// Sets the alarms of `lanes` for a turn if they're off, and turns them off if they're set for it.
pub inline fn Alarms.toggle(edit self, turn: Size, lanes: Row) {
  claim every lane: Lane {
    if is_set(lanes, lane) {
      (if (old self).is_off(lane) { @shows(lane, turn) })
        and if (old self).shows(lane, turn) { @is_off(lane) }
    } else {
      (if (old self).is_off(lane) { @is_off(lane) }) and every other: Size {
        if (old self).shows(lane, other) { @shows(lane, other) }
      }
    }
  }

  flip(edit @fine, fine_place(turn), lanes)
  flip(edit @middle, middle_place(turn), lanes)
  flip(edit @coarse, coarse_place(turn), lanes)
}

pub inline fn Alarms.ringing(self, now: Size) -> Row {
  claim every lane: Lane {
    if @is_off(lane) { not is_set(result, lane) }
  }

  // An alarm that's less than a cycle ahead rings in its own turn, and no other.
  claim every lane: Lane {
    every turn: Size {
      if @shows(lane, turn) and CycleSeconds.of(turn + 1 - now) is not none {
        is_set(result, lane) == (turn == now)
      }
    }
  }

  row(
    k => @fine[fine_place(now)][k] & @middle[middle_place(now)][k] & @coarse[coarse_place(now)][k]
  )
}

// Returns the lanes whose alarms are set.
pub fn Alarms.pending(self) -> Row {
  var lanes = no_lanes
  for hands in @coarse { lanes = row(k => lanes[k] | hands[k]) }
  lanes
}
