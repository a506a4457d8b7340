import ./plain
import ./rows { no_lanes, only_lane }
import ./samples { any_line }

test "a machine's waits settle the rest of its shift" (seed: Int, seconds: u8) {
  line = any_line()
  shift = Shift { seconds: 1 + Int(seconds), seed, number: 0 }
  outcome = plain.run_shift(line, shift)
  for at, tally in outcome.tallies {
    var sheet = Timesheet.new()
    for second in 0..tally.blocked { sheet.add_second(second, no_lanes, only_lane(3)) }
    sheet.correct_starved(3, tally.starved)
    work = sheet.work(3, line[at], at, shift)
    expect work.tally == tally
    if at == 0 { expect work.started() == outcome.started }
    if at == line.size - 1 { expect work.finished == outcome.finished }
  }
}
