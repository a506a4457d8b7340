// When each machine's jobs end, in every lane of bit_lanes.stet.
//
// Each machine has a ring of rows, with one for each second. A lane has a *pulse* there in the
// second after it finishes a part.
import cpu/simd512
import ./flip { Flip }
import ./line { CycleSeconds, Line }
import ./rows { Lane, Row, flip_if, no_lanes, row }
import ./slow_machine { SlowMachine }
import ./station { Second, Station }

// A longer ring wouldn't stay in the cache. A machine whose cycle doesn't fit in one is *slow*.
const longest_ring = 256

// A shorter list may not start on a cache line, which would double the cost of each row.
const fewest_aligned_rows = 64

pub type Pulses<beat> {
  rings: List<Row>,  // The first is an empty one, for the start of the line, which is at -1.
  ring_size: Size,
  delays: List<CycleSeconds>,  // How far ahead each machine writes a routine job's pulse.
  slow_machines: List<SlowMachine>,
}

pub fn Pulses.new<beat>(line: Line) -> Pulses<beat> {
  var delays: List<CycleSeconds> = line.map(machine => machine.cycle_seconds)
  var slow_machines = List<SlowMachine>()
  slow_machines.reserve(delays.count(cycle => cycle > longest_ring))
  for at, machine in line {
    if machine.cycle_seconds > longest_ring {
      slow = SlowMachine.new(at, machine.cycle_seconds)
      delays[at] = slow.pulse_delay<beat>()
      slow_machines.push(slow)
    }
  }

  longest = delays.max() else beat
  ring_size = 1 << (longest - 1).bit_width()
  rings = List.filled(max((line.size + 1) * ring_size, fewest_aligned_rows), no_lanes)
  Pulses<beat> { rings, ring_size, delays, slow_machines }
}

inline fn Pulses.index<beat>(self, at: Int, second: Int) -> Int {
  (at + 1) * @ring_size + (second & (@ring_size - 1))
}

pub inline fn Pulses.in_second<beat>(self, at: Int, second: Int) -> Row {
  @rings[@index(at, second)]
}

// Returns the lanes where a machine has a pulse in the beat that starts at `now`.
pub inline fn Pulses.in_beat<beat>(self, at: Int, now: Second) -> Row {
  pulses = @rings[@index(at, now)..][..beat]
  var any = pulses[0]
  for second in 1..beat { any = row(k => any[k] | pulses[second][k]) }
  any
}

// Flips the pulse that a machine is about to read, in the beat that starts at `now`. That's one of
// its own, or if it's about to arrive, one of the machine before.
pub inline fn Pulses.apply<beat>(edit self, at: Size, now: Second, due: Flip) {
  flip_if(edit @rings[@index(at, now) + due.second - due.when * @ring_size], due.lane, 1)
}

pub fn Pulses.add_routine_job<beat>(edit self, at: Size, lane: Lane, start: Int) {
  flip_if(edit @rings[@index(at, start + @delays[at])], lane, 1)
}

// Lends `work` a machine's ring, the parts that arrive in the beat from `now`, and how far ahead to
// write its pulses.
pub inline fn Pulses.lend_ring<beat>(
  edit self,
  at: Size,
  now: Second,
  work: fn(edit [Row], [Row], CycleSeconds),
) {
  own = @index(at, 0)
  from = @index(at - 1, now)
  work(edit @rings[own..][..@ring_size], @rings[..own][from..from + beat], @delays[at])
}

// It has to be called once all the machines have run the beat that starts at `now`.
pub inline fn Pulses.end_beat<beat>(edit self, now: Second, stations: [Station]) {
  if not @slow_machines.is_empty() { @hold_slow_pulses(now, stations) }
}

simd fn Pulses.hold_slow_pulses<beat>(edit self, now: Second, stations: [Station]) {
  simd512.enable()
  for index in 0..@slow_machines.size {
    at = @slow_machines[index].at
    own = @index(at, 0)
    @slow_machines[index].hold_pulses<beat>(
      edit @rings[own..][..@ring_size],
      now,
      stations[at].took,
    )
  }
}

// Passes `visit` the pulses of a machine's routine jobs that come after second `now`, which starts
// a beat that hasn't been run.
pub fn Pulses.each_after<beat>(self, at: Size, now: Second, visit: fn(Row)) {
  for second in now + 1..now + @delays[at] { visit(@in_second(at, second)) }
  if @slow_machines.first_where(slow => slow.at == at) is some(slow) { visit(slow.held_pulses()) }
}
