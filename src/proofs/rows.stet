// Facts about numbers that are kept in rows.
part of rows

proof fn lowest_digit_first(digits: [Row], lane: Lane) {
  require digits.size > 0
  claim number(digits, lane) == bit_in(digits[0], lane) + 2 * number(digits[1..], lane)

  if digits.size > 1 { lowest_digit_first(digits[..digits.size - 1], lane) }
}

proof fn three_digits(digits: [Row], lane: Lane) {
  about number(digits, lane)
  claim if digits.size == 3 {
    number(digits, lane)
      == bit_in(digits[0], lane) + 2 * bit_in(digits[1], lane) + 4 * bit_in(digits[2], lane)
  }
}

proof fn same_high_digits(a: [Row], b: [Row], from: Int, lane: Lane) {
  require 0 <= from <= a.size, a.size == b.size, every at in from..a.size { a[at] == b[at] }
  claim number(a, lane) - number(b, lane) == number(a[..from], lane) - number(b[..from], lane)
  claim number(b[..from], lane) <= number(b, lane)

  if from < a.size {
    same_high_digits(a[..a.size - 1], b[..b.size - 1], from, lane)
  }
}
