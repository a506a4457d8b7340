// Works out one of a layout's runs again. The lanes' own audit covers their parts, and this their
// timing.
import random
import ./counting { Counts }
import ./line { Line }
import ./run { Run }
import ./station { Batch }
import ./timetable
import ./trial { Trial }

// Each layout draws its run, so that no lane's faults stay hidden. A batch without that run passes.
pub fn passes(trial: Trial, line: Line, batch: Batch, counts: Counts) -> Bool {
  var layout_seed = 0
  for at, machine in line { layout_seed += (at + 1) * machine.spaces }
  var rng = random.new(layout_seed)
  lane = rng.below(trial.runs) - batch.first.number
  if lane < 0 or lane >= batch.count { return true }

  run = batch.run(lane)
  in_warm_up = if trial.warm_up == 0 {
    0
  } else {
    timetable.output(line, Run { ..run, seconds: trial.warm_up_seconds() })
  }

  counts.warm_up[lane] == in_warm_up and counts.whole[lane] == timetable.output(line, run)
}
