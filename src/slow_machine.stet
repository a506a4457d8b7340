// Times the routine jobs of a machine whose cycle is too long for a ring of pulses.
//
// The beat loop runs it like any other, but writes its pulses only a beat or two ahead. Each is
// then taken out of the ring, held for the rest of the cycle, which is a whole number of beats, and
// put back in the same second of a beat.
import ./alarms { Alarms }
import ./line { CycleSeconds }
import ./rows { Row, no_lanes, row, words_in_use }
import ./station { Second, longest_beat_bits }

pub type SlowMachine {
  alarms: Alarms = Alarms.new(),  // The turn in which each lane's held pulse goes back.
  second_digits: [Row; longest_beat_bits] = [no_lanes; longest_beat_bits],  // Its second in a beat.
  pub readonly at: Size,  // The machine's place in the line.
  cycle_seconds: CycleSeconds,
  padding: [Int; rows.words - 2] = [0; rows.words - 2],  // The size is a whole number of rows.
}

pub fn SlowMachine.new(at: Size, cycle_seconds: CycleSeconds) -> SlowMachine {
  SlowMachine { at, cycle_seconds }
}

// How far ahead the beat loop writes its pulses.
pub inline fn SlowMachine.pulse_delay<beat>(self) -> CycleSeconds { beat + @cycle_seconds % beat }

// Returns the lanes that have a pulse out of the ring.
pub fn SlowMachine.held_pulses(self) -> Row { @alarms.pending() }

// Takes out the pulses of the jobs that were `started` in the beat from `now`, and puts back those
// that have been held for long enough.
pub inline fn SlowMachine.hold_pulses<beat>(
  edit self,
  edit ring: [Row],
  now: Second,
  started: Row,
) {
  due = @alarms.ringing(now / beat)
  if words_in_use(row(k => due[k] | started[k])) == 0 { return }

  delay = @pulse_delay<beat>()
  taken = @swap_pulses<beat>(edit ring, now + delay, due)
  @alarms.toggle(now / beat, due)
  @alarms.toggle((now + @cycle_seconds - delay) / beat, taken)
}

// Replaces a beat of pulses, from second `first`, with the held ones of `due`. Returns the lanes
// whose pulses it took.
inline fn SlowMachine.swap_pulses<beat>(edit self, edit ring: [Row], first: Int, due: Row) -> Row {
  require ring.size >= beat

  digits = @second_digits
  var taken = no_lanes, new_digits = [no_lanes; longest_beat_bits]
  for second in 0..beat {
    edit slot = ring[(first + second) & (ring.size - 1)]
    pulse = slot
    taken = row(k => taken[k] | pulse[k])
    var returning = due
    for place in 0..longest_beat_bits {
      if (second >> place) & 1 == 1 {
        new_digits[place] = row(k => new_digits[place][k] | pulse[k])
        returning = row(k => returning[k] & digits[place][k])
      } else if 1 << place < beat {
        returning = row(k => returning[k] & ~digits[place][k])
      }
    }

    slot = returning
  }

  for place in 0..longest_beat_bits {
    if 1 << place < beat {
      @second_digits[place] = row(k => (digits[place][k] & ~taken[k]) | new_digits[place][k])
    }
  }

  taken
}
