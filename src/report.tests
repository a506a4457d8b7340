import ./line { Machine }

fn shown(counts: [Int]) -> Text { show(Estimate.of_counts(counts)) }

// Half of the counts are 9 above the mean and half are 9 below, so the margin is 1.96 * 9 / √81.
expect shown(List.filled_by(82, at => 91 + 18 * (at % 2))) == "100.00 ± 1.96"

expect show(Estimate.of_counts(List.filled_by(82, at => 91 + 18 * (at % 2)), shifts: 4))
  == "25.00 ± 0.49"

expect show(Estimate.of_counts(List.filled(29, 8), shifts: 4)) == "2.00"
expect shown(List.filled(30, 7)) == "7.00 ± 0.00"
expect shown([1, 2]) == "1.50"
expect shown(List.filled(999, 0) + [1]) == "under 0.01"

// Rounding each by itself would make this shift of 2 seconds last 4.
expect mean_seconds(Tally { working: 1, starved: 1, blocked: 1, broken: 1 }, 2) == [1, 0, 1, 0]

test "each time is shown to within a second" (totals: [u16; 4], count: u8) {
  shifts = 1 + Int(count)
  tally = Tally { working: totals[0], starved: totals[1], blocked: totals[2], broken: totals[3] }
  for at, shown in mean_seconds(tally, shifts) {
    expect (shown * shifts - totals[at]).abs() < shifts
  }
}

test "numbers in the order list have commas from 1,000" {
  line: Line = ["Saw", "Weld", "Pack"].map(name => Machine { name, cycle_seconds: 1 })
  purchases = [
    Purchase { after: 0, planned: 3000, racks: 1000, stands: 0, spaces_then: 60_000 },
    Purchase { after: 1, planned: 999, racks: 333, stands: 0, spaces_then: 1000 },
  ]
  expect order_list(line, purchases, 3) == """

    To order, in racks of 3:

    Between        Planned  Racks  Stands  Spaces then
    Saw and Weld     3,000  1,000       0       60,000
    Weld and Pack      999    333       0        1,000

    In all: 1,333 racks and 0 stands

    """
}
