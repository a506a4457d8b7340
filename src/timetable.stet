// Works out a run's output by following each part down the line, with no ticking clock.
//
// It's a second opinion on the lanes, and shares nothing with them but the breakdowns. It's quick
// enough to give one on every layout that's tried, which a plain run isn't.
import ./breakdowns { Breakdown, Breakdowns }
import ./line { CycleSeconds, Line, Machine }
import ./run { Run }

type Timetable {
  cycle_seconds: CycleSeconds,
  breakdowns: Breakdowns,
  breakdown: Breakdown,  // The next one.
  work_left: Int,        // Until that breakdown.
  ready_at: Int = 0,     // When it's free and has room.

  // When the next machine starts each of its latest parts. It's a ring, with one more than fit.
  taken_at: List<Int>,
  oldest: Size = 0,
}

fn Timetable.new(machine: Machine, position: Size, run: Run) -> Timetable {
  var breakdowns = Breakdowns.new(machine.reliability, position, run)
  breakdown = breakdowns.next()
  Timetable {
    cycle_seconds: machine.cycle_seconds,
    breakdowns,
    breakdown,
    work_left: breakdown.work_seconds,
    taken_at: List.filled(min(machine.spaces, run.seconds / machine.cycle_seconds) + 1, 0),
  }
}

// Returns when the part is finished, or none if it's ruined or isn't finished by `end`.
inline fn Timetable.work_on_part(edit self, start: Int, end: Int) -> Int? {
  var needed = @cycle_seconds, now = start
  while needed >= @work_left and now < end {
    needed -= @work_left
    broke_at = now + @work_left
    breakdown = replace(edit @breakdown, @breakdowns.next())
    @work_left = @breakdown.work_seconds
    now = broke_at + breakdown.repair_seconds
    if breakdown.ruins_part or needed == 0 {
      @ready_at = now
      return if breakdown.ruins_part or broke_at > end { none } else { broke_at }
    }
  }

  @work_left -= needed
  @ready_at = now + needed
  if @ready_at > end { none } else { @ready_at }
}

// A machine can't start again until the next one has taken all the parts that storage can't hold.
inline fn Timetable.hand_over(edit self, time: Int) {
  @taken_at[@oldest] = time
  @oldest = if @oldest + 1 == @taken_at.size { 0 } else { @oldest + 1 }
  @ready_at = max(@ready_at, @taken_at[@oldest])
}

// Returns how many parts the run finishes.
pub fn output(line: Line, run: Run) -> Int {
  var tables = List.filled_by(line.size, at => Timetable.new(line[at], at, run)), finished = 0
  while tables[0].ready_at < run.seconds {
    var arrival: Int? = 0
    for at in 0..tables.size {
      start = max(arrival else break, tables[at].ready_at)
      if at > 0 { tables[at - 1].hand_over(start) }
      arrival = tables[at].work_on_part(start, run.seconds)
    }

    if arrival is not none { finished += 1 }
  }

  finished
}
