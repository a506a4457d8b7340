// Simulates up to 512 shifts side by side, one in each 1-bit SIMD lane, with the same results as
// plain.stet.
//
// Vector code goes through the shift second by second, and starts a job in each lane where the
// machine is free, has a part waiting and has room for its last one. It times routine jobs by
// itself. Scalar code steps in when a lane starts a stop, and books the stop's end in a calendar.
//
// The counts of parts and jobs are only brought up to date once in a *beat*, which is a few seconds
// that are no longer than any machine's cycle. In one beat, a machine can't finish two parts.
import hint
import cpu/simd512
import ./calendar { Calendar }
import ./line { Line }
import ./rows {
  Countdown, Lane, LaneCount, Row, Total, all_lanes, bit_of, flip_if, lanes, no_lanes, row,
  steps_between_settling, words_in_use,
}
import ./script { Script }
import ./shift { Shift }
import ./stops { Stop, Stops, longest_routine_job }

// Shifts that run together: `first`, and those that follow it.
pub data Batch {
  first: Shift,
  count: LaneCount,
  scripts: List<Script>,  // One for each machine. With none, each run draws its stops as it goes.
}

// A machine's rows in a run's `pulses`, with one for each second, reused in a circle. A lane's bit
// is set in the second after it finishes a part.
type Ring { start: u32 = 0, mask: u32 = 0 }

inline fn Ring.row_at(self, second: Int) -> Int { Int(@start) + (second & Int(@mask)) }

const most_stock_bits = 16

// A machine and the storage before it, in every lane. Its size is a multiple of a row's, which
// keeps every row in a single cache line.
type Station {
  // The parts that the machine before has finished, and that this one hadn't taken before this
  // beat. One of them may still be in that machine.
  stock: [Row; most_stock_bits] = [no_lanes; most_stock_bits],
  took: Row = no_lanes,  // It started a job in the latest beat.
  idle: Row = no_lanes,  // It was free at the end of that beat.
  routine_jobs: Countdown,
  next_code: [u32; lanes] = [0; lanes],  // Where each lane is in the script.

  // Each word is all ones if that bit is clear in the stock that blocks the machine before.
  spare_bits: [u64; most_stock_bits],
  stock_bits: Int,
  cycle_seconds: Int,
  ring: Ring,
  supplier: Ring,
  padding: [Int; 4] = [0; 4],
}

// Machines are run in sections, and the scalar code takes its turn after each one.
const section_size = 8

// Rows that are only needed while a section is being run.
type Scratch {
  // A row for each second of the beat, for each machine of two sections. A machine is freed when
  // its pulse differs from this, as it does if it has no part to show for its job, or finishes one
  // and isn't free.
  exceptions: [Row; 64] = [no_lanes; 64],
  stopping: [Row; section_size] = [no_lanes; section_size],  // It started a stop in this beat.
  // It started in the beat's 2nd second.
  started_late: [Row; section_size] = [no_lanes; section_size],
}

// A calendar entry has a lane, then a machine and a second in the beat, then what to flip.
const flips_pulse = 1 << 14
const flips_exception = 1 << 15

type Run<beat> {
  stations: List<Station>,
  pulses: List<Row>,
  calendars: List<Calendar>,  // One for each section.
  drawn: List<Stops>,         // For each machine and lane, if the batch has no scripts.
  scratch: Box<Scratch>,
  output: Box<Total>,
  end: Int,  // The clock starts at whatever time makes the shift end with a whole beat.
}

fn Run.new<beat>(line: Line, batch: Batch) -> Run<beat> {
  var stations = List<Station>(), supplier = Ring {}, rows_used = beat
  stations.reserve(line.size)
  for at, machine in line {
    cycle_seconds = if machine.cycle_seconds > longest_routine_job {
      beat
    } else {
      machine.cycle_seconds
    }

    ring = Ring { start: u32(rows_used), mask: u32((1 << (cycle_seconds - 1).bit_width()) - 1) }
    capacity = if at == 0 { 0 } else { line[at - 1].spaces + 1 }
    var spare_bits = [u64(0); most_stock_bits]
    for bit in 0..most_stock_bits {
      if (capacity >> bit) & 1 == 0 { spare_bits[bit] = u64.max_value() }
    }

    stations.push(Station {
      routine_jobs: Countdown.new(),
      spare_bits,
      stock_bits: capacity.bit_width(),
      cycle_seconds: machine.cycle_seconds,
      ring,
      supplier,
    })

    supplier = ring
    rows_used += Int(ring.mask) + 1
  }

  var run = Run<beat> {
    stations,
    pulses: List.filled(max(rows_used, 64), no_lanes),
    calendars: List.filled(line.size.ceil_div(section_size), Calendar.new(256)),
    drawn: [],
    scratch: Box.of(Scratch {}),
    output: Box.of(Total.zero()),
    end: batch.first.seconds.round_up(beat),
  }

  for at, machine in line {
    edit station = run.stations[at]
    for lane in 0..batch.count {
      if batch.scripts.get(at) is some(script) {
        start = script.lane_starts[lane]
        station.routine_jobs.restart(lane, script.stop_at(start).then_routine)
        station.next_code[lane] = start + 1
      } else {
        (stops, routine) =
          Stops.start(machine, at, Shift { ..batch.first, number: batch.first.number + lane })
        station.routine_jobs.restart(lane, routine)
        run.drawn.push(stops)
      }
    }
  }

  // The first machine is freed as the shift begins, and the rest wait for its parts.
  for edit station in run.stations[1..] { station.idle = all_lanes }
  for lane in 0..batch.count {
    run.calendars[0].book(
      -1,
      0,
      entry<beat>(0, lane, run.end - batch.first.seconds, flips_exception),
    )
  }

  run
}

inline fn entry<beat>(at: Int, lane: Lane, second: Int, flips: Int) -> u16 {
  u16.wrap(flips | (((at & (section_size - 1)) * beat + (second & (beat - 1))) << 9) | lane)
}

// Writes the ends of a section's stops into the rows for the beat that starts at `now`.
inline fn Run.end_stops<beat>(edit self, section: Size, now: Int) {
  edit exceptions = @scratch.exceptions
  @calendars[section].take_due(now / beat, due => {
    entry = Int(due)
    lane = entry & (lanes - 1)
    place = (entry >> 9) & 31
    ring = @stations[section * section_size + place / beat].ring
    flip_if(edit @pulses[ring.row_at(now + place % beat)], lane, entry >> 14)
    flip_if(edit exceptions[((section & 1) * section_size * beat + place) & 63], lane, entry >> 15)
  })
}

inline fn any_in_beat<beat>(pulses: [Row]) -> Row {
  require pulses.size == beat

  var any = pulses[0]
  for second in 1..beat { any = row(k => any[k] | pulses[second][k]) }
  any
}

// Adds the parts that arrive in this beat, and removes those that were taken in the last one.
// Returns the lanes that have a part as the beat begins, and those where the machine before has
// room.
inline fn Station.restock(edit self, arrives: Row) -> (Row, Row) {
  took = @took
  var carry = row(k => arrives[k] ^ took[k])
  before = @stock[0]
  is_odd = row(k => before[k] ^ carry[k])
  @stock[0] = is_odd
  carry = row(k => carry[k] & (before[k] ^ took[k]))

  // The stock never passes the capacity, so it's full if it has all of that number's bits.
  spare = @spare_bits[0]
  var has_part = row(k => is_odd[k] & ~arrives[k]), is_full = row(k => is_odd[k] | spare)
  for bit in 1..min(@stock_bits, most_stock_bits) {
    old = @stock[bit]
    new = row(k => old[k] ^ carry[k])
    @stock[bit] = new
    carry = row(k => carry[k] & (old[k] ^ took[k]))
    spare_bit = @spare_bits[bit]
    has_part = row(k => has_part[k] | new[k])
    is_full = row(k => is_full[k] & (new[k] | spare_bit))
  }

  (has_part, row(k => ~is_full[k]))
}

// Books the end of a stop that starts at `start`.
inline fn Run.begin_stop<beat>(
  edit self,
  batch: Batch,
  at: Size,
  lane: Lane,
  now: Int,
  start: Int,
) {
  edit station = @stations[at]
  stop = if batch.scripts.get(at) is some(script) {
    index = station.next_code[lane]
    station.next_code[lane] = index + 1
    script.stop_at(index)
  } else {
    hint.cold_path()
    @drawn[at * batch.count + lane].next()
  }

  station.routine_jobs.restart(lane, stop.then_routine)
  edit calendar = @calendars[at / section_size]
  free = start + stop.free_after
  finish = start + (stop.finished_after else stop.free_after)
  flips = if stop.finished_after == stop.free_after { flips_pulse } else { flips_exception }
  calendar.book(now / beat, free / beat, entry<beat>(at, lane, free, flips))
  calendar.book(
    now / beat,
    finish / beat,
    entry<beat>(at, lane, finish, flips_pulse | flips_exception),
    finish != free,
  )
}

simd fn Run.run_shifts<beat>(edit self, batch: Batch) {
  simd512.enable()
  last = @stations.size - 1
  last_section = last / section_size
  for turn in 0..@end / beat {
    now = turn * beat
    @end_stops(last_section, now)
    leaving = @stations[last].ring.row_at(now)
    @output.add(any_in_beat<beat>(@pulses[leaving..leaving + beat]))

    // Going backward lets a machine use room that the next one makes in the same second. `started`
    // has the lanes where that machine has started a job, as of each second.
    var started = [no_lanes; beat], has_room = all_lanes
    for section in reverse 0..=last_section {
      if section > 0 { @end_stops(section - 1, now) }
      first = section * section_size
      var busy_words: u64 = 0
      for at in reverse first..min(first + section_size, last + 1) {
        edit station = @stations[at]
        from = station.supplier.row_at(now)
        arrivals = @pulses[from..from + beat]
        var has_part = all_lanes, supplier_has_room = all_lanes
        if at > 0 {
          (has_part, supplier_has_room) = station.restock(any_in_beat<beat>(arrivals))
        }

        own = station.ring.row_at(now)
        finishes = @pulses[own..own + beat]
        var is_free = station.idle
        for second in 0..beat {
          edit exceptions =
            @scratch.exceptions[((at & (2 * section_size - 1)) * beat + second) & 63]
          is_free = row(k => is_free[k] | (finishes[second][k] ^ exceptions[k]))
          exceptions = no_lanes
          has_part = row(k => has_part[k] | arrivals[second][k])
          started[second] = row(k => is_free[k] & has_part[k] & (has_room[k] | started[second][k]))
        }

        has_room = supplier_has_room
        took = started[beat - 1]
        station.took = took
        station.idle = row(k => is_free[k] & ~took[k])
        stopping = station.routine_jobs.step(took)
        var earlier = no_lanes
        for second in 0..beat {
          @pulses[station.ring.row_at(now + second + station.cycle_seconds)] =
            row(k => started[second][k] & ~earlier[k] & ~stopping[k])
          earlier = started[second]
        }

        @scratch.stopping[at & (section_size - 1)] = stopping
        if beat > 1 {
          @scratch.started_late[at & (section_size - 1)] = row(k => ~started[0][k])
        }

        busy_words = (busy_words <<% 8) | words_in_use(stopping)
      }

      while busy_words != 0 {
        place = busy_words.trailing_zeros()
        busy_words &= busy_words - 1
        member = (place >> 3) & 7
        word = place & 7
        var bits = @scratch.stopping[member][word]
        while bits != 0 {
          lane = word * 64 + (bits.trailing_zeros() & 63)
          bits &= bits - 1
          start = now + bit_of(@scratch.started_late[member], lane)
          @begin_stop(batch, first + member, lane, now, start)
        }
      }
    }

    if turn % steps_between_settling == steps_between_settling - 1 {
      for edit station in @stations { station.routine_jobs.settle() }
      @output.settle(at_most: turn + 1)
    }
  }

  @end_stops(last_section, @end)
  @output.add(@pulses[@stations[last].ring.row_at(@end)])
}

fn outputs_in_beats<beat>(line: Line, batch: Batch) -> List<Int> {
  var run = Run.new<beat>(line, batch)
  run.run_shifts(batch)
  List.filled_by(batch.count, lane => run.output.in_lane(lane))
}

// Returns how many parts each shift finishes.
pub fn outputs(line: Line, batch: Batch) -> List<Int> {
  if line.all(machine => machine.cycle_seconds >= 2) {
    outputs_in_beats<2>(line, batch)
  } else {
    outputs_in_beats<1>(line, batch)
  }
}
