// The loop of bit_lanes.stet, arranged for a line with short cycles.
//
// Its beats last a second or two, so there's little to do in each, and a calendar would take most
// of the time. Here a stop's end is written straight into a row for that second, and the scalar
// code steps in once for eight machines. It only counts the line's output.
import cpu/simd512
import ./audit { Account, Due }
import ./counting { Counter, Counts }
import ./line { Line }
import ./rows {
  Lane, LaneCount, Row, Total, all_lanes, each_bit, flip_if, no_lanes, only_lane, row,
  steps_between_settling, words_in_use,
}
import ./script
import ./run { Elapsed }
import ./station { Batch, Second, Station }
import ./stops { Stops }

const longest_cycle = 64

// The rows for stops reach this many seconds ahead. That's 64 KB for each machine, so a longer line
// wouldn't stay in the cache.
const horizon = 512
const most_machines = 32

pub fn can_run(line: Line) -> Bool {
  line.size <= most_machines and line.all(machine => machine.cycle_seconds <= longest_cycle)
}

// What a stop can bring about: the index of a row in `stop_ends`.
type Ending = Int where 0 <= it <= 1
const delivers = 0
const frees = 1

// Each ring has an item for each second, and is reused in a circle.
type QuickStation<ring> {
  station: Station,
  stopping: Row = no_lanes,         // It started a stop in the latest beat.
  started_at_once: Row = no_lanes,  // It started a job in that beat's first second.
  cycle_seconds: u8,
  padding: [u8; 63] = [0; 63],  // The size is a whole number of rows.
  routine_ends: [Row; ring] = [no_lanes; ring],
  stop_ends: [[Row; 2]; horizon] = [[no_lanes; 2]; horizon],
}

// One of the things that a stop brings about.
type StopEnd { second: Int, at: Size, ending: Ending, lane: Lane }

// A batch of runs on one layout.
type Simulation<beat, ring> {
  stations: List<QuickStation<ring>>,
  distant: List<StopEnd> = [],  // Those that are still beyond the horizon.
  drawn: List<Stops>,
  output: Total = Total.zero(),
  begin: Second,
  end: Second,
  pause: Second = 0,  // Where it's running to, or has got to.
}

fn Simulation.new<beat, ring>(line: Line, batch: Batch) -> Simulation<beat, ring> {
  var drawn = List<Stops>(), stations = List<QuickStation<ring>>()
  stations.reserve(line.size)
  for at, machine in line {
    stations.push(QuickStation<ring> {
      station: Station.new(line, at, batch, edit drawn),
      cycle_seconds: u8(machine.cycle_seconds),
    })
  }

  (begin, end) = batch.begin_and_end(beat)
  Simulation<beat, ring> { stations, drawn, begin, end }
}

fn Simulation.book<beat, ring>(edit self, now: Second, end: StopEnd) {
  if end.second < now + horizon {
    flip_if(edit @stations[end.at].stop_ends[end.second % horizon][end.ending], end.lane, 1)
  } else {
    @distant.push(end)
  }
}

fn Simulation.begin_any_stop<beat, ring>(
  edit self,
  batch: Batch,
  at: Size,
  lane: Lane,
  now: Second,
  start: Int,
) {
  stop = @stations[at].station.take_stop(at, lane, batch, edit @drawn)
  @book(now, StopEnd { second: start + stop.free_after, at, ending: frees, lane })
  if stop.finished_after is some(delay) {
    @book(now, StopEnd { second: start + delay, at, ending: delivers, lane })
  }
}

// Returns the lanes where the machine delivers a part in each second of the beat, and where a
// routine job ends.
inline fn QuickStation.take_ends<ring, beat>(edit self, now: Second) -> ([Row; beat], [Row; beat]) {
  var deliveries = [no_lanes; beat], routine = [no_lanes; beat]
  for second in 0..beat {
    routine[second] = @routine_ends[(now & (ring - beat)) + second]
    edit stopped = @stop_ends[(now & (horizon - beat)) + second][delivers]
    deliveries[second] = row(k => routine[second][k] | stopped[k])
    stopped = row(_ => 0)
  }

  (deliveries, routine)
}

// Runs the machine through the seconds of a beat. `started` has the lanes that have started a job
// by each second. It comes in as the next machine's, and goes out as this one's.
inline fn QuickStation.run_beat<ring, beat>(
  edit self,
  now: Second,
  routine_ends: [Row; beat],
  has_part: [Row; beat],
  is_blocked: Row,
  edit started: [Row; beat],
) -> u64 {
  var is_free = @station.idle
  for second in 0..beat {
    edit repaired = @stop_ends[(now & (horizon - beat)) + second][frees]
    is_free = row(k => is_free[k] | routine_ends[second][k] | repaired[k])
    repaired = row(_ => 0)
    has_room = row(k => ~is_blocked[k] | started[second][k])
    started[second] = row(k => is_free[k] & has_part[second][k] & has_room[k])
  }

  took = started[beat - 1]
  @station.took = took
  @station.idle = row(k => is_free[k] & ~took[k])
  stopping = @station.routine_jobs.step(took)
  @stopping = stopping
  @started_at_once = started[0]

  var earlier = row(_ => 0)
  for second in 0..beat {
    due = if ring == beat { second } else { (now + second + Int(@cycle_seconds)) & (ring - 1) }
    @routine_ends[due] = row(k => started[second][k] & ~earlier[k] & ~stopping[k])
    earlier = started[second]
  }

  words_in_use(stopping)
}

// Books the ends of the stops that have just started. `busy_words` has a byte for each machine from
// `first` on, with a bit for each word of its `stopping` that isn't zero.
inline fn Simulation.begin_stops<beat, ring>(
  edit self,
  batch: Batch,
  first: Size,
  busy_words: u64,
  now: Second,
) {
  if busy_words == 0 { return }

  each_bit(busy_words, place => {
    at = first + (place >> 3)
    word = place & 7
    stopping = @stations[at].stopping[word]
    each_bit(stopping, bit => {
      edit machine = @stations[at]
      lane = word * 64 + bit
      start = now + (beat - 1) * Int((~machine.started_at_once[word] >> bit) & 1)
      code = machine.station.bookmarks[lane].code
      kind = script.kind_of(code)
      delay = script.free_after(code)
      if kind != script.unusual and delay < horizon - beat {
        machine.station.pass_packed_stop(word, bit, code, batch.codes(at))
        machine.stop_ends[(start + delay) & (horizon - 1)][frees][word] |= u64(1) << bit
        work = if kind == script.finishes_on_time { Int(machine.cycle_seconds) } else { delay }
        machine.stop_ends[(start + work) & (horizon - 1)][delivers][word] |= u64(
          script.parts_finished(code)
        ) << bit
      } else {
        @begin_any_stop(batch, at, lane, now, start)
      }
    })
  })
}

inline fn any_in_beat<beat>(pulses: [Row; beat]) -> Row {
  row(k => pulses[0][k] | pulses[beat - 1][k])
}

// Runs on through the beats that are over by `pause`.
fn Simulation.run_until<beat, ring>(edit self, batch: Batch, pause: Second) {
  // The loop is about 6% faster if the total is a parameter of its own.
  var output = @output
  @run_beats(batch, pause, edit output)
  @output = output
}

simd fn Simulation.run_beats<beat, ring>(
  edit self,
  batch: Batch,
  pause: Second,
  edit output: Total,
) {
  require 1 <= @stations.size <= most_machines

  simd512.enable()
  var busy_by_eights = [u64(0); most_machines / 8]
  first_turn = @pause / beat
  @pause = pause
  for turn in first_turn..pause / beat {
    now = turn * beat
    last = @stations.size - 1
    (leaving, last_ends) = @stations[last].take_ends<beat>(now)
    output.add(any_in_beat<beat>(leaving))

    // Going backward lets a machine use room that the next one makes in the same second.
    var own_ends = last_ends, started = [no_lanes; beat], is_blocked = no_lanes, busy_words: u64 = 0
    for at in reverse 1..=last {
      (arrivals, supplier_ends) = @stations[at - 1].take_ends<beat>(now)
      edit machine = @stations[at]
      arrives = any_in_beat<beat>(arrivals)
      (had_part, is_full) = machine.station.stock.update(arrives, machine.station.took)
      var has_part = [no_lanes; beat]
      has_part[0] = row(k => had_part[k] | arrivals[0][k])
      has_part[beat - 1] = row(k => had_part[k] | arrives[k])
      busy_words =
        (busy_words <<% 8) | machine.run_beat(now, own_ends, has_part, is_blocked, edit started)
      (own_ends, is_blocked) = (supplier_ends, is_full)

      // The last value that's stored has the bytes of all eight machines.
      busy_by_eights[at >> 3] = busy_words
    }

    busy_words = (busy_words <<% 8)
      | @stations[0].run_beat(now, own_ends, [all_lanes; beat], is_blocked, edit started)
    busy_by_eights[0] = busy_words
    for eight in 0..=last >> 3 { @begin_stops(batch, 8 * eight, busy_by_eights[eight], now) }

    if turn % steps_between_settling == steps_between_settling - 1 {
      for edit machine in @stations { machine.station.routine_jobs.settle() }
      output.settle(at_most: turn + 1)
      if (now + beat) % (horizon / 2) == 0 { @book_distant(now + beat) }
    }
  }
}

fn Simulation.book_distant<beat, ring>(edit self, now: Second) {
  for end in replace(edit @distant, []) { @book(now, end) }
}

// What a machine's jobs were still to bring about when the runs ended.
fn Simulation.still_due<beat, ring>(self, at: Size) -> Due {
  var due = Due.nothing()
  machine = @stations[at]
  is_last = at == @stations.size - 1
  for second in @end..@end + Int(machine.cycle_seconds) {
    pulses = machine.routine_ends[second & (ring - 1)]
    due.add_frees(pulses)
    if not (is_last and second == @end) { due.add_parts(pulses) }  // Those count as output.
  }

  for ends in machine.stop_ends {
    if ends[delivers] != no_lanes { due.add_parts(ends[delivers]) }
    due.add_frees(ends[frees])
  }

  for far in @distant {
    if far.at != at { continue }
    if far.ending == delivers {
      due.add_parts(only_lane(far.lane))
    } else {
      due.add_frees(only_lane(far.lane))
    }
  }

  due
}

Simulation<beat, ring> is Counter {
  fn pause_at(edit self, batch: Batch, time: Elapsed) -> Row {
    @run_until(batch, @begin + time)
    machine = @stations[@stations.size - 1]
    var parts = no_lanes
    for second in @pause / beat * beat..=@pause {
      routine = machine.routine_ends[second % ring]
      stopped = machine.stop_ends[second % horizon][delivers]
      parts = row(k => parts[k] | routine[k] | stopped[k])
    }

    parts
  }

  fn run_to_end(edit self, batch: Batch) {
    @run_until(batch, @end)
    (leaving, _) = @stations[@stations.size - 1].take_ends<1>(@end)
    @output.add(leaving[0])
  }

  fn counted_in(self, lane: Lane) -> Int { @output.in_lane(lane) }

  fn accounts(self, count: LaneCount) -> List<Account> {
    List.filled_by(@stations.size, at => Account.of(@stations[at].station, @still_due(at), count))
  }
}

fn outputs_in_beats<beat, ring>(line: Line, batch: Batch, warm_up_seconds: Elapsed) -> Counts {
  var simulation = Simulation.new<beat, ring>(line, batch)
  for lane in 0..batch.count {
    simulation.book(0, StopEnd { second: simulation.begin, at: 0, ending: frees, lane })
  }

  counting.counts(simulation, batch, warm_up_seconds)
}

pub fn outputs(line: Line, batch: Batch, warm_up_seconds: Elapsed) -> Counts {
  require can_run(line)

  if line.any(machine => machine.cycle_seconds == 1) {
    outputs_in_beats<1, longest_cycle>(line, batch, warm_up_seconds)
  } else if line.all(machine => machine.cycle_seconds == 2) {
    // These rings never turn, which saves indexing them.
    outputs_in_beats<2, 2>(line, batch, warm_up_seconds)
  } else {
    outputs_in_beats<2, longest_cycle>(line, batch, warm_up_seconds)
  }
}
