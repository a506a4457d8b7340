import ./estimate { Estimate }
import ./samples { steady }

fn gap(spaces: Int, floor_space: Int) -> Machine { Machine { ..steady(1, spaces), floor_space } }

// Returns the racks, the stands and the spaces then.
fn ordered(spaces: Int, floor_space: Int, planned: Int, rack_size: Int) -> (Int, Int, Int) {
  purchase = purchase_for(gap(spaces, floor_space), 0, planned, rack_size)
  (purchase.racks, purchase.stands, purchase.spaces_then)
}

test ordered {
  // Half a rack rounds up, and less doesn't.
  0, 20, 5, 4            => (1, 1, 5)
  1, 20, 3, 4            => (1, 0, 5)
  0, 20, 2, 4            => (1, 0, 4)
  0, 20, 8, 4            => (2, 0, 8)
  0, 20, 2, 5            => (0, 2, 2)
  0, 20, 3, 5            => (1, 0, 5)
  0, 20, 1, 2            => (1, 0, 2)

  // The last rack just fits, or is one space too large.
  1, 9, 7, 4             => (2, 0, 9)
  1, 8, 7, 4             => (1, 3, 8)
  0, 1, 1, 2             => (0, 1, 1)
  0, 60_000, 59_999, 100 => (600, 0, 60_000)
  1, 60_000, 59_999, 100 => (599, 99, 60_000)
}

test "each gap's spaces are ordered together, in the line's order" {
  line: Line = [gap(0, 12), gap(1, 5), gap(1, 12), gap(0, 0)]
  steps = [2, 0, 2, 2, 0, 2, 2].map(after => Step { after, gain: Estimate.of_counts([1]) })
  expect purchases(line, steps, 4) == [
    Purchase { after: 0, planned: 2, racks: 1, stands: 0, spaces_then: 4 },
    Purchase { after: 2, planned: 5, racks: 1, stands: 1, spaces_then: 6 },
  ]

  expect purchases(line, [], 4).is_empty()
}
