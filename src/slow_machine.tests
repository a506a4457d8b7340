import ./rows { only_lane }

// Each lane's next pulse comes in as its last one goes back.
test "a held pulse goes back in its own second of a beat" {
  first = each(0, 7, 63)
  var slow = SlowMachine.new(0, 300), ring = List.filled(64, no_lanes), due = no_lanes
  var expected = List.filled(32, no_lanes)
  for step in [1, 31, 5] {
    pulses = List.filled_by(32, second => only_lane(second * step % 32))
    for second, pulse in pulses { ring[(first + second) % 64] = pulse }
    due = slow.swap_pulses<32>(edit ring, first, due)
    expect due == rows.first_lanes(32)
    expect List.filled_by(32, second => ring[(first + second) % 64]) == expected
    expected = pulses
  }
}
