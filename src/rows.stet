// Vectors with one bit for each of 512 lanes, and counters that are built from them.
//
// A number is kept as several rows, lowest bit first, so one instruction works on the same bit of
// every lane's number.
import masks

part proofs/rows

pub const lanes = 512
pub const words = lanes / 64

pub type Lane = Int where 0 <= it < lanes
pub type LaneCount = Int where 1 <= it <= lanes
pub type Word = Int where 0 <= it < words
pub type BitIndex = Int where 0 <= it < 64
pub type Row = [u64; words]

pub const no_lanes: Row = [0; words]
pub const all_lanes: Row = [u64.max_value(); words]

pub inline fn row(word: fn(Word) -> u64) -> Row {
  claim every k in 0..words { result[k] == word(k) }

  var bits = [u64(0); words]
  for k in 0..words { bits[k] = word(k) }
  bits
}

pub spec fn is_set(bits: Row, lane: Lane) -> Bool { has_bit(bits[lane / 64], lane % 64) }

pub spec fn bit_in(bits: Row, lane: Lane) -> Int {
  if is_set(bits, lane) { 1 } else { 0 }
}

// The number that some rows hold in a lane.
spec fn number(digits: [Row], lane: Lane) -> Int {
  claim 0 <= result < 1 << digits.size

  top = digits.last() else return 0
  number(digits[..digits.size - 1], lane)
    + if is_set(top, lane) { 1 << (digits.size - 1) } else { 0 }
}

pub inline fn bit_of(bits: Row, lane: Lane) -> Int {
  claim result == bit_in(bits, lane)

  Int((bits[lane >> 6] >> (lane & 63)) & 1)
}

// Flips a lane's bit if the lowest bit of `flag` is set. It has no branch to mispredict.
pub inline fn flip_if(edit bits: Row, lane: Lane, flag: Int) {
  claim every other: Lane {
    is_set(bits, other) == (is_set(old bits, other) != (other == lane and flag & 1 == 1))
  }

  bits[lane >> 6] ^= u64(flag & 1) <<% (lane & 63)
}

pub fn only_lane(lane: Lane) -> Row {
  claim every other: Lane { is_set(result, other) == (other == lane) }

  var bits = no_lanes
  flip_if(edit bits, lane, 1)
  bits
}

pub fn first_lanes(count: LaneCount) -> Row {
  claim every lane: Lane { is_set(result, lane) == (lane < count) }

  row(k => if count >= 64 * (k + 1) {
    u64.max_value()
  } else {
    (u64(1) << max(count - 64 * k, 0)) - 1
  })
}

pub fn count_lanes(bits: Row) -> Int { bits.sum(word => word.count_ones()) }

// Returns a bit for each word that has a lane set.
pub inline fn words_in_use(bits: Row) -> u64 {
  claim every k in 0..64 { has_bit(result, k) == (k < words and bits[k] != 0) }

  var used: u64 = 0
  for k in 0..words {
    used |= if bits[k] != 0 { u64(1) << k } else { 0 }
  }

  used
}

// Passes each set bit's index to `visit`. There has to be at least one, which saves a test.
pub inline fn each_bit(bits: u64, visit: fn(BitIndex)) {
  var left = bits
  loop {
    visit(masks.first_set_bit(left))
    left = masks.clear_first_set_bit(left)
    if left == 0 { break }
  }
}

pub fn number_in(digits: [Row], lane: Lane) -> Int {
  claim result == number(digits, lane)

  var sum = 0
  for digit in reverse digits { sum = 2 * sum + bit_of(digit, lane) }

  sum
}

// Adds 1 in the lanes of `ones`, and returns the lanes that overflowed.
inline fn increment(edit digits: [Row], ones: Row) -> Row {
  claim every lane: Lane {
    number(digits, lane) + (if is_set(result, lane) { 1 << digits.size } else { 0 })
      == number(old digits, lane) + bit_in(ones, lane)
  }

  var carry = ones
  for at in 0..digits.size {
    invariant digits[at..] == (old digits)[at..]
    invariant every lane: Lane {
      number(digits[..at], lane) + (if is_set(carry, lane) { 1 << at } else { 0 })
        == number((old digits)[..at], lane) + bit_in(ones, lane)
    }

    before = digits[at]
    digits[at] = row(k => before[k] ^ carry[k])
    carry = row(k => before[k] & carry[k])
  }

  carry
}

// Subtracts 1 in the lanes of `ones`, and returns the lanes that were at zero.
inline fn decrement(edit digits: [Row], ones: Row) -> Row {
  claim every lane: Lane {
    number(digits, lane) - (if is_set(result, lane) { 1 << digits.size } else { 0 })
      == number(old digits, lane) - bit_in(ones, lane)
  }

  var borrow = ones
  for at in 0..digits.size {
    invariant digits[at..] == (old digits)[at..]
    invariant every lane: Lane {
      number(digits[..at], lane) - (if is_set(borrow, lane) { 1 << at } else { 0 })
        == number((old digits)[..at], lane) - bit_in(ones, lane)
    }

    before = digits[at]
    digits[at] = row(k => before[k] ^ borrow[k])
    borrow = row(k => ~before[k] & borrow[k])
  }

  borrow
}

// A counter touches only its lowest bits at each step. It has to be settled after every eighth
// step, or sooner, which brings the higher bits up to date.
const low_bits = 3
pub const steps_between_settling = 1 << low_bits

// Counts up to 2^25 - 1 in each lane, which is more than the seconds in the longest run.
pub type Total {
  low: [Row; low_bits] = [no_lanes; low_bits],
  carries: Row = no_lanes,
  high: [Row; 22] = [no_lanes; 22],
}

pub spec fn Total.count(self, lane: Lane) -> Int {
  number(@low, lane) + 8 * (bit_in(@carries, lane) + number(@high, lane))
}

// How many more ones a lane can take before it has to be settled.
pub spec fn Total.room(self, lane: Lane) -> Int {
  15 - number(@low, lane) - 8 * bit_in(@carries, lane)
}

pub fn Total.zero() -> Total {
  claim every lane: Lane {
    result.count(lane) == 0 and result.room(lane) >= steps_between_settling
  }

  Total {}
}

pub inline fn Total.add(edit self, ones: Row) {
  claim every lane: Lane {
    if (old self).room(lane) >= bit_in(ones, lane) {
      @count(lane) == (old self).count(lane) + bit_in(ones, lane)
        and @room(lane) == (old self).room(lane) - bit_in(ones, lane)
    }
  }

  carry = increment(edit @low, ones)
  @carries = row(k => @carries[k] | carry[k])
}

// No lane has counted past `at_most`.
pub inline fn Total.settle(edit self, at_most: Int) {
  claim every lane: Lane {
    @room(lane) >= steps_between_settling
      and if (old self).count(lane) <= at_most { @count(lane) == (old self).count(lane) }
  }

  spec before = @high
  in_use = (at_most >> low_bits).bit_width()
  _ = increment(edit @high[..in_use], @carries)
  prove every lane: Lane {
    number(@high, lane) - number(before, lane)
        == number(@high[..in_use], lane) - number(before[..in_use], lane)
      and number(before[..in_use], lane) <= number(before, lane)
  }

  @carries = no_lanes
}

pub fn Total.in_lane(self, lane: Lane) -> Int {
  claim result == @count(lane)

  number_in(@low, lane) + ((bit_of(@carries, lane) + number_in(@high, lane)) << low_bits)
}

// Counts down from at most 2047 in each lane. The high bits are in a byte for each lane, which is
// quicker for scalar code to set.
pub type Countdown {
  low: [Row; low_bits] = [no_lanes; low_bits],
  borrows: Row = no_lanes,
  is_near: Row = no_lanes,  // The high bits are all zero.
  high: [u8; lanes] = [0; lanes],
}

pub type CountdownStart = Int where 0 <= it < 256 << low_bits

pub spec fn Countdown.count(self, lane: Lane) -> Int {
  number(@low, lane) + 8 * (Int(@high[lane]) - bit_in(@borrows, lane))
}

// How many more steps a lane can take before it has to be settled.
pub spec fn Countdown.room(self, lane: Lane) -> Int {
  number(@low, lane) + 8 - 8 * bit_in(@borrows, lane)
}

pub spec fn Countdown.is_sound(self, lane: Lane) -> Bool {
  is_set(@is_near, lane) == (@high[lane] == 0)
    and not (is_set(@is_near, lane) and is_set(@borrows, lane))
}

pub spec fn Countdown.can_restart(self, lane: Lane) -> Bool {
  @is_sound(lane) and is_set(@is_near, lane) and number(@low, lane) == 7
}

pub spec fn Countdown.is_same_in(self, other: Countdown, lane: Lane) -> Bool {
  number(@low, lane) == number(other.low, lane)
    and is_set(@borrows, lane) == is_set(other.borrows, lane)
    and is_set(@is_near, lane) == is_set(other.is_near, lane)
    and @high[lane] == other.high[lane]
}

// Every lane starts out expired.
pub fn Countdown.new() -> Countdown {
  claim every lane: Lane { result.can_restart(lane) }

  Countdown { low: [all_lanes; low_bits], is_near: all_lanes }
}

// For each count up to 15, a word of ones for each low bit that's clear, and then one if the count
// isn't near.
const restart_flips = list_restart_flips()

fn list_restart_flips() -> [[u64; 4]; 16] {
  var flips = [[u64(0); 4]; 16]
  for count in 0..16 {
    for at in 0..4 {
      if ((count ^ 7) >> at) & 1 == 1 { flips[count][at] = u64.max_value() }
    }
  }

  flips
}

// Restarts a lane that has expired, and so is near, with all its low bits set.
pub inline fn Countdown.restart(edit self, word: Word, bit: BitIndex, count: CountdownStart) {
  spec own = word * 64 + bit
  claim if (old self).can_restart(own) {
    @is_sound(own) and @count(own) == count and @room(own) >= steps_between_settling
  }

  claim every lane: Lane { lane == own or @is_same_in(old self, lane) }

  lane_bit = u64(1) << bit
  high = count >> low_bits
  flips = restart_flips[(count & 7) + 8 * Int(high != 0)]
  for at in 0..low_bits { @low[at][word] ^= flips[at] & lane_bit }
  @is_near[word] ^= flips[low_bits] & lane_bit
  @high[word * 64 + bit] = u8(high)
}

// Returns the lanes that will expire at their next step.
pub inline fn Countdown.at_zero(self) -> Row {
  claim every lane: Lane {
    if @is_sound(lane) and @room(lane) > 0 { is_set(result, lane) == (@count(lane) == 0) }
  }

  var zero = @is_near
  for at in 0..low_bits { zero = row(k => zero[k] & ~@low[at][k]) }
  zero
}

// Subtracts 1 in the lanes of `ones`, and returns those that expired, because they were at zero.
// They have to be restarted before anything else is done.
pub inline fn Countdown.step(edit self, ones: Row) -> Row {
  claim every lane: Lane {
    if not is_set(ones, lane) {
      not is_set(result, lane) and @is_same_in(old self, lane)
    } else if (old self).is_sound(lane) and (old self).room(lane) > 0 {
      is_set(result, lane) == ((old self).count(lane) == 0)
        and if is_set(result, lane) {
          @can_restart(lane)
        } else {
          @is_sound(lane)
            and @count(lane) == (old self).count(lane) - 1
            and @room(lane) == (old self).room(lane) - 1
        }
    }
  }

  borrow = decrement(edit @low, ones)
  is_near = @is_near
  @borrows = row(k => @borrows[k] | (borrow[k] & ~is_near[k]))
  row(k => borrow[k] & is_near[k])
}

pub inline fn Countdown.settle(edit self) {
  claim every lane: Lane {
    if (old self).is_sound(lane) {
      @is_sound(lane)
        and @count(lane) == (old self).count(lane)
        and @room(lane) >= steps_between_settling
    }
  }

  for word in 0..words {
    invariant every lane: Lane {
      if lane < word * 64 {
        @high[lane] == (old @high)[lane] -% u8(bit_in(@borrows, lane))
          and is_set(@is_near, lane) == (@high[lane] == 0)
      } else {
        @high[lane] == (old @high)[lane]
      }
    }

    borrows = @borrows[word]
    var high = [u8(0); 64], are_zero: u64 = 0
    for k in 0..64 { high[k] = @high[word * 64 + k] }
    for k in 0..64 {
      high[k] = if (borrows >> k) & 1 != 0 { high[k] -% 1 } else { high[k] }
    }

    for k in 0..64 { @high[word * 64 + k] = high[k] }
    for k in 0..64 {
      invariant every j in 0..64 { has_bit(are_zero, j) == (j < k and high[j] == 0) }

      are_zero |= if high[k] == 0 { u64(1) << k } else { 0 }
    }

    @is_near[word] = are_zero
  }

  @borrows = no_lanes
}

// Adds up the counts. Only the lanes of `in_use` have ever been restarted.
pub fn Countdown.sum(self, in_use: Row) -> Int {
  var sum = @high.sum(high => Int(high)) - count_lanes(@borrows)
  for digit in reverse @low { sum = 2 * sum + count_lanes(row(k => digit[k] & in_use[k])) }
  sum
}

const most_stock_bits = 16

// One bit of a stock in every lane.
type StockDigit {
  count: Row = no_lanes,
  spare: Row,  // It's all ones if this bit of the capacity is clear.
}

// Counts the parts between two machines, from zero to a capacity of up to 65,535.
pub type Stock {
  digits: [StockDigit; most_stock_bits],
  digits_used: Int where 0 <= it <= most_stock_bits,
  padding: [Int; words - 1] = [0; words - 1],  // The size is a whole number of rows.
}

spec fn count_in(digits: [StockDigit], lane: Lane) -> Int {
  claim 0 <= result < 1 << digits.size

  top = digits.last() else return 0
  count_in(digits[..digits.size - 1], lane)
    + if is_set(top.count, lane) { 1 << (digits.size - 1) } else { 0 }
}

spec fn capacity_in(digits: [StockDigit], lane: Lane) -> Int {
  claim 0 <= result < 1 << digits.size

  top = digits.last() else return 0
  capacity_in(digits[..digits.size - 1], lane)
    + if is_set(top.spare, lane) { 0 } else { 1 << (digits.size - 1) }
}

pub spec fn Stock.count(self, lane: Lane) -> Int { count_in(@digits, lane) }
pub spec fn Stock.capacity(self, lane: Lane) -> Int { capacity_in(@digits, lane) }

pub spec fn Stock.is_sound(self, lane: Lane) -> Bool {
  @count(lane) <= @capacity(lane) < 1 << @digits_used
}

pub fn Stock.new(capacity: u16) -> Stock {
  claim every lane: Lane {
    result.is_sound(lane) and result.count(lane) == 0 and result.capacity(lane) == capacity
  } by {
    new_digits(result.digits, capacity, lane)
  }

  var digits = [StockDigit { spare: all_lanes }; most_stock_bits]
  for at in 0..most_stock_bits {
    if (capacity >> at) & 1 == 1 { digits[at].spare = no_lanes }
  }

  Stock { digits, digits_used: capacity.bit_width() }
}

// Adds 1 in the lanes of `added`, and subtracts 1 in those of `removed`. Returns the lanes that
// have a part besides the one that was added, and those that are full.
pub inline fn Stock.update(edit self, added: Row, removed: Row) -> (Row, Row) {
  claim every lane: Lane {
    kept = (old self).count(lane) - bit_in(removed, lane)
    if (old self).is_sound(lane)
        and kept >= 0
        and kept + bit_in(added, lane) <= (old self).capacity(lane) {
      @is_sound(lane)
        and @count(lane) == kept + bit_in(added, lane)
        and @capacity(lane) == (old self).capacity(lane)
        and is_set(result.0, lane) == (kept > 0)
        and is_set(result.1, lane) == (@count(lane) == @capacity(lane))
    }
  } by {
    upper_digits(@digits, old @digits, max(@digits_used, 4), lane)
  }

  lowest = @digits[0].count
  is_odd = row(k => lowest[k] ^ added[k] ^ removed[k])
  @digits[0].count = is_odd
  var carry = row(k => (added[k] ^ removed[k]) & (lowest[k] ^ removed[k]))

  // A count never passes the capacity, so it's full if it has all of that number's bits.
  var has_part = row(k => is_odd[k] & ~added[k])
  var is_full = row(k => is_odd[k] | @digits[0].spare[k])
  digits_used = @digits_used
  for at in 1..most_stock_bits {
    invariant at <= max(digits_used, 4) and @digits[at..] == (old @digits)[at..]
    invariant every lane: Lane {
      count = count_in(@digits[..at], lane)
      capacity = capacity_in(@digits[..at], lane)
      carried = if not is_set(carry, lane) {
        0
      } else if is_set(removed, lane) {
        -(1 << at)
      } else {
        1 << at
      }

      count + carried
          == count_in((old @digits)[..at], lane) + bit_in(added, lane) - bit_in(removed, lane)
        and capacity == capacity_in((old @digits)[..at], lane)
        and is_set(has_part, lane) == (count > bit_in(added, lane))
        and if is_set(is_full, lane) { count >= capacity } else { count != capacity }
    }

    // A test costs nearly as much as a digit, so the lowest few are always updated.
    if at >= 4 and at >= digits_used { break }
    edit digit = @digits[at]
    before = digit.count
    after = row(k => before[k] ^ carry[k])
    digit.count = after
    carry = row(k => carry[k] & (before[k] ^ removed[k]))
    has_part = row(k => has_part[k] | after[k])
    is_full = row(k => is_full[k] & (after[k] | digit.spare[k]))
  }

  (has_part, is_full)
}

// Returns the lanes that will still have a part after those of `removed` have lost one.
pub inline fn Stock.has_part_after(self, removed: Row) -> Row {
  claim every lane: Lane {
    if @is_sound(lane) {
      is_set(result, lane) == (@count(lane) > bit_in(removed, lane))
    }
  } by {
    upper_digits(@digits, @digits, max(@digits_used, 4), lane)
  }

  var has_part = row(k => @digits[0].count[k] & ~removed[k])
  digits_used = @digits_used
  for at in 1..most_stock_bits {
    invariant at <= max(digits_used, 4)
    invariant every lane: Lane {
      is_set(has_part, lane) == (count_in(@digits[..at], lane) > bit_in(removed, lane))
    }

    if at >= 4 and at >= digits_used { break }
    has_part = row(k => has_part[k] | @digits[at].count[k])
  }

  has_part
}

pub fn Stock.in_lane(self, lane: Lane) -> Int {
  claim if @is_sound(lane) { result == @count(lane) } by {
    upper_digits(@digits, @digits, @digits_used, lane)
  }

  var count = 0
  for at in 0..@digits_used {
    invariant count == count_in(@digits[..at], lane)

    count += bit_of(@digits[at].count, lane) << at
  }

  count
}

pub fn Stock.sum(self) -> Int {
  var sum = 0
  for digit in reverse @digits[..@digits_used] { sum = 2 * sum + count_lanes(digit.count) }
  sum
}
