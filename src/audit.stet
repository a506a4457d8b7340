// Checks the parts of a batch of runs, when the lanes only count their output.
//
// The scalar code knows how many jobs it has handed each machine, and which of them ruin their
// parts. The vector code knows what's in each stock, and what has left the line. Comparing the two
// once, at the end, costs almost nothing.
import ./rows { LaneCount, Row, count_lanes, first_lanes, no_lanes, row }
import ./station { Station }

// What a machine's jobs are still to bring about when the runs end.
pub type Due {
  parts: Int = 0,
  frees: Row = no_lanes,  // Two in one lane cancel out, as they do in the simulation.
}

pub fn Due.nothing() -> Due { Due {} }
pub fn Due.add_parts(edit self, pulses: Row) { @parts += count_lanes(pulses) }
pub fn Due.add_frees(edit self, pulses: Row) { @frees = row(k => @frees[k] ^ pulses[k]) }

// One machine's parts, over all the lanes.
pub type Account {
  received: Int,   // It has started them, or they're waiting for it.
  delivered: Int,  // It has finished them.
  is_stuck: Bool,  // In some lane, it's neither idle nor due to be free, or it's both.
}

pub fn Account.of(station: Station, due: Due, count: LaneCount) -> Account {
  in_use = first_lanes(count)
  started = station.ledger.jobs - count - station.routine_jobs.sum(in_use)
  Account {
    received: started + station.stock.sum() - count_lanes(station.took),
    delivered: started - station.ledger.lost_parts - due.parts,
    is_stuck: row(k => (station.idle[k] ^ due.frees[k]) & in_use[k]) != in_use,
  }
}

// Says whether each machine's parts all reached the next one, and the last one's were all counted.
pub fn is_balanced(accounts: [Account], outputs: [Int]) -> Bool {
  for at, account in accounts {
    received = if accounts.get(at + 1) is some(next) { next.received } else { outputs.sum() }
    if account.is_stuck or account.delivered != received { return false }
  }

  true
}
