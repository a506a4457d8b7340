// An alarm clock in every lane, for jobs that are too long to have a row for each of their seconds.
//
// A machine has one job at a time, so a lane needs only one alarm. Three hands show its time, like
// a clock's, and a *lap* is one turn of the fine hand. Each dial has a row for each place, with the
// lanes whose hand is there. The dials come round in 65,536 seconds, which outlasts any cycle.
import ./line { CycleSeconds }
import ./rows { Lane, Row, is_set, no_lanes, row }

const fine_places = 32
const middle_places = 32
const coarse_places = 64

pub type Alarms {
  fine: [Row; fine_places] = [no_lanes; fine_places],
  middle: [Row; middle_places] = [no_lanes; middle_places],
  coarse: [Row; coarse_places] = [no_lanes; coarse_places],
}

inline fn middle_place(second: Size) -> Int { second / fine_places % middle_places }
inline fn coarse_place(second: Size) -> Int { second / fine_places / middle_places % coarse_places }

// A lane is set in the row at `place` and no other. It's in none if there's no such row.
spec fn is_only_at(dial: [Row], lane: Lane, place: Int) -> Bool {
  every at in 0..dial.size { is_set(dial[at], lane) == (at == place) }
}

spec fn is_nowhere(dial: [Row], lane: Lane) -> Bool { is_only_at(dial, lane, -1) }

pub spec fn Alarms.is_off(self, lane: Lane) -> Bool {
  is_nowhere(@fine, lane) and is_nowhere(@middle, lane) and is_nowhere(@coarse, lane)
}

pub spec fn Alarms.shows(self, lane: Lane, second: Size) -> Bool {
  is_only_at(@fine, lane, second % fine_places)
    and is_only_at(@middle, lane, middle_place(second))
    and is_only_at(@coarse, lane, coarse_place(second))
}

pub spec fn Alarms.is_same_in(self, other: Alarms, lane: Lane) -> Bool {
  (every at in 0..fine_places { is_set(@fine[at], lane) == is_set(other.fine[at], lane) })
    and (every at in 0..middle_places {
      is_set(@middle[at], lane) == is_set(other.middle[at], lane)
    })
    and every at in 0..coarse_places { is_set(@coarse[at], lane) == is_set(other.coarse[at], lane) }
}

// Each pulse has set an alarm that was off, for its own second. Other lanes are as they were.
pub spec fn Alarms.has_added(self, before: Alarms, first: Size, pulses: [Row]) -> Bool {
  every lane: Lane {
    (if is_nowhere(pulses, lane) { @is_same_in(before, lane) }) and every second: Size {
      if before.is_off(lane)
          and first <= second < first + pulses.size
          and is_only_at(pulses, lane, second - first) {
        @shows(lane, second)
      }
    }
  }
}

pub fn Alarms.new() -> Alarms {
  claim every lane: Lane { result.is_off(lane) }

  Alarms {}
}

inline fn Alarms.flip_slow_hands(edit self, second: Size, lanes: Row) {
  claim every lane: Lane {
    (every at in 0..middle_places {
      is_set(@middle[at], lane)
        == (is_set((old @middle)[at], lane) != (at == middle_place(second) and is_set(lanes, lane)))
    })
      and every at in 0..coarse_places {
        is_set(@coarse[at], lane)
          == (is_set((old @coarse)[at], lane)
            != (at == coarse_place(second) and is_set(lanes, lane)))
      }
  }

  edit middle = @middle[middle_place(second)]
  edit coarse = @coarse[coarse_place(second)]
  middle = row(k => middle[k] ^ lanes[k])
  coarse = row(k => coarse[k] ^ lanes[k])
}

inline fn Alarms.set_in_lap(edit self, first: Size, pulses: [Row]) {
  claim @has_added(old self, first, pulses)

  edit hands = @fine[first % fine_places..][..pulses.size]
  spec before = hands
  var lanes = no_lanes
  for at in 0..pulses.size {
    invariant hands[at..] == before[at..]
    invariant every lane: Lane {
      is_set(lanes, lane) != is_nowhere(pulses[..at], lane) and every done in 0..at {
        is_set(hands[done], lane) == (is_set(before[done], lane) or is_set(pulses[done], lane))
      }
    }

    pulse = pulses[at]
    hands[at] = row(k => hands[at][k] | pulse[k])
    lanes = row(k => lanes[k] | pulse[k])
  }

  // The fine dial has gained the pulses, and nothing else.
  prove every lane: Lane {
    every at in 0..fine_places {
      is_set(@fine[at], lane)
        == (is_set((old @fine)[at], lane)
          or (0 <= at - first % fine_places < pulses.size
            and is_set(pulses[at - first % fine_places], lane)))
    }
  }

  @flip_slow_hands(first, lanes)
}

// Sets alarms from `pulses`, which has a row for each second from `first`, for no longer than a
// lap.
pub inline fn Alarms.set(edit self, first: Size, pulses: [Row]) {
  claim @has_added(old self, first, pulses)

  in_lap = fine_places - first % fine_places
  if pulses.size <= in_lap { return @set_in_lap(first, pulses) }
  @set_in_lap(first, pulses[..in_lap])
  @set_in_lap(first + in_lap, pulses[in_lap..])
}

// Returns the lanes whose alarms are set for the lap that has this second.
pub inline fn Alarms.due_in_lap(self, second: Size) -> Row {
  claim every lane: Lane {
    is_set(result, lane)
      == (is_set(@middle[middle_place(second)], lane)
        and is_set(@coarse[coarse_place(second)], lane))
  }

  row(k => @middle[middle_place(second)][k] & @coarse[coarse_place(second)][k])
}

spec fn is_within_a_cycle(second: Size, first: Size) -> Bool {
  CycleSeconds.of(second + 1 - first) is not none
}

// Overwrites `pulses` with the alarms that ring in each second from `first`, all in one lap.
pub inline fn Alarms.take_due(edit self, first: Size, edit pulses: [Row]) {
  claim every lane: Lane {
    if (old self).is_off(lane) { @is_off(lane) and is_nowhere(pulses, lane) }
  }

  // An alarm that's within a cycle rings in its own second and no other, and is then off.
  claim every lane: Lane {
    every second: Size {
      if (old self).shows(lane, second) and is_within_a_cycle(second, first) {
        is_only_at(pulses, lane, second - first)
          and if second < first + pulses.size { @is_off(lane) } else { @shows(lane, second) }
      }
    }
  }

  due = @due_in_lap(first)
  prove every lane: Lane {
    every second: Size {
      if @shows(lane, second) and CycleSeconds.of(second + 1 - first) is not none {
        is_set(due, lane) == (second / fine_places == first / fine_places)
      }
    }
  }

  edit hands = @fine[first % fine_places..][..pulses.size]
  spec before = hands
  var lanes = no_lanes
  for at in 0..pulses.size {
    invariant hands[at..] == before[at..]
    invariant every lane: Lane {
      is_set(lanes, lane) != is_nowhere(pulses[..at], lane) and every done in 0..at {
        is_set(pulses[done], lane) == (is_set(before[done], lane) and is_set(due, lane))
          and is_set(hands[done], lane) == (is_set(before[done], lane) and not is_set(due, lane))
      }
    }

    hand = hands[at]
    pulses[at] = row(k => hand[k] & due[k])
    hands[at] = row(k => hand[k] & ~due[k])
    lanes = row(k => lanes[k] | (hand[k] & due[k]))
  }

  // A lane has a pulse where all three of its hands agree.
  prove every lane: Lane {
    every at in 0..pulses.size {
      is_set(pulses[at], lane)
        == (is_set((old @fine)[first % fine_places + at], lane) and is_set(due, lane))
    }
  }

  // No other second within a cycle has the same hands.
  prove every lane: Lane {
    every second: Size {
      if (old self).shows(lane, second) and is_within_a_cycle(second, first) {
        is_only_at(pulses, lane, second - first)
      }
    }
  }

  @flip_slow_hands(first, lanes)
}

// Returns the lanes whose alarms are still to ring.
pub fn Alarms.pending(self) -> Row {
  var lanes = no_lanes
  for hands in @coarse { lanes = row(k => lanes[k] | hands[k]) }
  lanes
}
