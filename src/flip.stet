// The ends of stops, as bit_lanes.stet books them in its calendars.
import ./rows { Lane, lanes }

// A machine's pulses are read twice: by the next machine, as parts that arrive, and then by itself,
// as the times when it's free. A stop flips a pulse before one reading or the other.
pub type FlipTime = Int where 0 <= it <= 1
pub const before_arrival = 1
pub const before_freeing = 0

pub data Flip {
  lane: Lane,
  second: Int,  // Within its beat.
  when: FlipTime,
}

// From the lowest bit, an entry has the lane, then the second, and then when to flip its pulse.
const second_place = 9
const when_place = 15

// The calendar knows the beat, so only the second within it is kept.
pub inline fn pack<beat>(lane: Lane, second: Int, when: FlipTime) -> u16 {
  u16(((when << when_place) | ((second & (beat - 1)) << second_place)) | lane)
}

pub inline fn unpack<beat>(entry: u16) -> Flip {
  Flip {
    lane: Int(entry) & (lanes - 1),
    second: (Int(entry) >> second_place) & (beat - 1),
    when: Int(entry) >> when_place,
  }
}
