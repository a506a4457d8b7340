// Each turn books several entries, which may overflow a page or be beyond the last one.
test "each entry comes out once, in its turn" (bookings: List<(u8, u8)>) {
  var calendar = Calendar.new(), next_entry: u16 = 0
  var expected = List.filled(bookings.size + 256, List<u16>())
  for now in 0..expected.size {
    expect calendar.take_due_as_list(now).sorted() == expected[now]
    (delay, count) = bookings.get(now) else continue
    turn = now + 1 + Int(delay)
    for _ in 0..count % 50 {
      calendar.book(now, turn, next_entry)
      expected[turn].push(next_entry)
      next_entry += 1
    }
  }
}
