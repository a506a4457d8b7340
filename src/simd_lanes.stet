// Simulates a batch of runs in SIMD lanes, with the same results as plain.stet. This chooses the
// loop that's fastest for the line, and the length of its beats, which bit_lanes.stet explains.
import ./bit_lanes { outputs_in_beats, readings_in_beats }
import ./counting { Counts }
import ./line { Line }
import ./quick_lanes
import ./run { Elapsed, Outcome }
import ./station { Batch, longest_beat }

fn shortest_cycle(line: Line) -> Int { line.map(machine => machine.cycle_seconds).min() else 1 }

pub fn outputs(line: Line, batch: Batch, warm_up_seconds: Elapsed) -> Counts {
  require warm_up_seconds < batch.first.seconds

  match shortest_cycle(line) {
    1..=7 if quick_lanes.can_run(line) => quick_lanes.outputs(line, batch, warm_up_seconds)
    1 => outputs_in_beats<1>(line, batch, warm_up_seconds)
    2..=7 => outputs_in_beats<2>(line, batch, warm_up_seconds)
    8..=31 => outputs_in_beats<8>(line, batch, warm_up_seconds)
    else => outputs_in_beats<32>(line, batch, warm_up_seconds)
  }
}

// For each of `times`, passes `add` its index and what has come of each lane by then, in order.
pub fn each_reading(line: Line, batch: Batch, times: [Elapsed], add: fn(Size, Outcome)) {
  require times.last() == batch.first.seconds

  // Timesheets can only be read between two beats, so each time has to be whole beats from the end.
  var spacing = longest_beat
  for time in times { spacing = spacing.gcd(batch.first.seconds - time) }
  match min(shortest_cycle(line), spacing) {
    1 => readings_in_beats<1>(line, batch, times, add)
    2..=7 => readings_in_beats<2>(line, batch, times, add)
    8..=31 => readings_in_beats<8>(line, batch, times, add)
    else => readings_in_beats<32>(line, batch, times, add)
  }
}
