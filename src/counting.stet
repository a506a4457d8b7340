// Counts the parts that a batch finishes, with the loop of bit_lanes.stet or of quick_lanes.stet.
import ./audit { Account }
import ./rows { Lane, LaneCount, Row, bit_of }
import ./run { Elapsed }
import ./station { Batch }

// How many parts each lane has finished by the end of its warm-up, and by the end of its run.
pub data Counts { warm_up: List<Int>, whole: List<Int> }

pub trait Counter {
  // Runs on through the beats that are over by `time`. Returns the lanes where the line has
  // finished a part by then that isn't counted yet, as it leaves in the beat that's still to be
  // run.
  pause_at(edit self, batch: Batch, time: Elapsed) -> Row

  // Runs the beats that are left, and counts the parts that are finished in the very last second.
  run_to_end(edit self, batch: Batch)

  counted_in(self, lane: Lane) -> Int

  // Each machine's, once the runs have ended.
  accounts(self, count: LaneCount) -> List<Account>
}

// Returns how many parts each run finished, or none if the audit fails.
pub fn audited_outputs<C: Counter>(counter: C, count: LaneCount) -> List<Int>? {
  counted = List.filled_by(count, lane => counter.counted_in(lane))
  if audit.is_balanced(counter.accounts(count), counted) { counted } else { none }
}

// `counter` hasn't run any beats yet.
pub fn counts<C: Counter>(take counter: C, batch: Batch, warm_up_seconds: Elapsed) -> Counts {
  var warm_up = List.filled(batch.count, 0)
  if warm_up_seconds > 0 {
    uncounted = counter.pause_at(batch, warm_up_seconds)
    for lane, edit parts in warm_up { parts = counter.counted_in(lane) + bit_of(uncounted, lane) }
  }

  counter.run_to_end(batch)
  whole = audited_outputs(counter, batch.count) else panic("a tried layout's parts don't add up")
  Counts { warm_up, whole }
}
