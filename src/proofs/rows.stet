// Facts about numbers that are kept in rows.
part of rows

proof fn three_digits(digits: [Row], lane: Lane) {
  about number(digits, lane)
  claim if digits.size == 3 {
    number(digits, lane)
      == bit_in(digits[0], lane) + 2 * bit_in(digits[1], lane) + 4 * bit_in(digits[2], lane)
  }
}

proof fn new_digits(digits: [StockDigit], capacity: u16, lane: Lane) {
  require digits.size <= most_stock_bits
  require every at, digit in digits {
    not is_set(digit.count, lane) and is_set(digit.spare, lane) != has_bit(capacity, at)
  }

  claim count_in(digits, lane) == 0
  claim capacity_in(digits, lane) == Int(capacity) % (1 << digits.size)

  if digits.size > 0 { new_digits(digits[..digits.size - 1], capacity, lane) }
}

// The digits from `used` on are left alone, and hold nothing if the stock is sound.
proof fn upper_digits(new: [StockDigit], before: [StockDigit], used: Int, lane: Lane) {
  require 0 <= used <= new.size,
    new.size == before.size,
    every at in used..new.size { new[at] == before[at] }
  claim if count_in(before, lane) < 1 << used {
    count_in(before, lane) == count_in(before[..used], lane)
      and count_in(new, lane) == count_in(new[..used], lane)
  }

  claim if capacity_in(before, lane) < 1 << used {
    capacity_in(before, lane) == capacity_in(before[..used], lane)
      and capacity_in(new, lane) == capacity_in(new[..used], lane)
  }

  if used < new.size {
    upper_digits(new[..new.size - 1], before[..new.size - 1], used, lane)
  }
}
