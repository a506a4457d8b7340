import ./run { longest_run }

const watched: [Lane; 4] = [0, 63, 64, 511]

// Each of the low four bits of `choice` picks a watched lane.
fn chosen_lanes(choice: u8) -> Row {
  var bits = no_lanes
  for at, lane in watched { flip_if(edit bits, lane, Int(choice) >> at) }
  bits
}

test "rows of lanes" {
  expect first_lanes(66) == [u64.max_value(), 3, 0, 0, 0, 0, 0, 0]
  expect first_lanes(lanes) == all_lanes
  expect words_in_use(chosen_lanes(0b1110)) == 0b1000_0011
  expect number_in([only_lane(70), no_lanes, all_lanes], 70) == 5
}

test "a total counts each lane's ones" (choices: List<u8>) {
  var total = Total.zero(), counts = [0; 4]
  for step, choice in choices {
    total.add(chosen_lanes(choice))
    if (step + 1) % steps_between_settling == 0 { total.settle(at_most: step + 1) }
    for at, lane in watched {
      counts[at] += bit_of(chosen_lanes(choice), lane)
      expect total.in_lane(lane) == counts[at]
    }
  }
}

test "a total has room for the longest run" {
  var total = Total.zero()
  total.high[..21].fill(all_lanes)
  for _ in 0..8 { total.add(all_lanes) }
  total.settle(at_most: longest_run)
  expect total.in_lane(7) == 1 << 24
}

test "a countdown expires when it's stepped at zero" (choices: List<u8>) {
  var countdown = Countdown.new(), counts = [0; 4]
  for lane in watched { countdown.restart(lane / 64, lane % 64, 0) }
  for step, choice in choices {
    expired = countdown.step(chosen_lanes(choice))
    for at, lane in watched {
      counts[at] -= bit_of(chosen_lanes(choice), lane)
      expect bit_of(expired, lane) == Int(counts[at] < 0)
      if counts[at] < 0 {
        counts[at] = Int(choice) >> 4
        countdown.restart(lane / 64, lane % 64, counts[at])
      }
    }

    if (step + 1) % steps_between_settling == 0 { countdown.settle() }
  }
}

test "the longest countdown" {
  var countdown = Countdown.new()
  countdown.restart(4, 44, 2047)
  for step in 1..=2048 {
    expect countdown.step(only_lane(300)) == if step == 2048 { only_lane(300) } else { no_lanes }
    if step % steps_between_settling == 0 { countdown.settle() }
  }
}

test "a stock knows when it's empty or full" (choices: List<u8>, size: u8) {
  capacity = 1 + size % 9
  var stock = Stock.new(capacity), counts = [0; 4]
  for choice in choices {
    var added = no_lanes, removed = no_lanes
    for at, lane in watched {
      removes = Int(counts[at] > 0) & (Int(choice) >> at)
      adds = Int(counts[at] - removes < capacity) & (Int(choice) >> (at + 4))
      flip_if(edit removed, lane, removes)
      flip_if(edit added, lane, adds)
      counts[at] += adds - removes
    }

    had_part = stock.has_part_after(removed)
    (has_part, is_full) = stock.update(added, removed)
    expect has_part == had_part
    for at, lane in watched {
      expect stock.in_lane(lane) == counts[at]
      expect bit_of(has_part, lane) == Int(counts[at] > bit_of(added, lane))
      expect bit_of(is_full, lane) == Int(counts[at] == capacity)
    }
  }
}

test "the largest stock" {
  var stock = Stock.new(60_001)
  for count in 1..=60_001 {
    (_, is_full) = stock.update(all_lanes, no_lanes)
    expect is_full == if count == 60_001 { all_lanes } else { no_lanes }
  }
}
