// One run, simulated in the slow and obvious way. This defines how a line behaves.
import ./breakdowns { Breakdown, Breakdowns }
import ./line { Line, Machine }
import ./model { Progress, Stage, busy_seconds, progress_by, stages_of }
import ./run { Elapsed, Outcome, Run, Tally }

part proofs/plain

// What a machine is holding.
type Part = absent | needs_seconds(Int) | finished

// A machine and the storage after it, partway through a run.
type MachineState {
  part: Part = :absent,
  stored: Size = 0,
  breakdowns: Breakdowns,
  next_breakdown: Breakdown,
  worked_since_repair: Int = 0,
  repair_left: Int = 0,
  tally: Tally = Tally {},
}

fn MachineState.new(take breakdowns: Breakdowns) -> MachineState {
  next_breakdown = breakdowns.next()
  MachineState { breakdowns, next_breakdown }
}

fn MachineState.parts_held(self) -> Int {
  @stored + if @part is :absent { 0 } else { 1 }
}

spec fn MachineState.parts_accounted_for(self) -> Int {
  @stored + (if @part is :absent { 0 } else { 1 }) + @tally.scrapped
}

spec fn MachineState.seconds_spent(self) -> Int {
  @tally.working + @tally.starved + @tally.blocked + @tally.broken
}

// Gives up a finished part, if there is one. Even a broken machine can be unloaded.
fn MachineState.hand_over(edit self) -> Bool {
  if @stored > 0 {
    @stored -= 1
  } else if @part is :finished {
    @part = :absent
  } else {
    return false
  }

  true
}

fn MachineState.store_finished_part(edit self, machine: Machine) {
  if @part is :finished and @stored < machine.spaces {
    @part = :absent
    @stored += 1
  }
}

fn MachineState.wants_part(self) -> Bool { @part is :absent and @repair_left == 0 }

fn MachineState.break_down(edit self) {
  if @next_breakdown.ruins_part and @part is not :absent {
    @part = :absent
    @tally.scrapped += 1
  }

  @repair_left = @next_breakdown.repair_seconds
  @worked_since_repair = 0
  @next_breakdown = @breakdowns.next()
}

inline fn MachineState.spend_second(edit self) {
  if @repair_left > 0 {
    @tally.broken += 1
    @repair_left -= 1
    return
  }

  match @part {
    :absent => @tally.starved += 1
    :finished => @tally.blocked += 1
    :needs_seconds(left) => {
      @tally.working += 1
      @part = if left == 1 { :finished } else { :needs_seconds(left - 1) }
      @worked_since_repair += 1
      if @worked_since_repair == @next_breakdown.work_seconds { @break_down() }
    }
  }
}

// The whole line, partway through a run.
type Floor { states: List<MachineState>, started: Int = 0, finished: Int = 0 }

spec fn Floor.is_after(self, stages: [Stage], seconds: Int) -> Bool {
  @started == @finished + @states.sum(state => state.parts_accounted_for())
    and (every state in @states { state.seconds_spent() == seconds })
    and follow_model(@states, stages, seconds, stages.size, @finished)
}

fn Floor.new(line: Line, run: Run) -> Floor {
  spec stages = stages_of(line, run)
  claim result.is_after(stages, 0)

  states =
    List.filled_by(line.size, at => MachineState.new(Breakdowns.new(line[at].reliability, at, run)))
  prove every at in 0..line.size { identical(progress_by(stages, at, 0), stages[at].after(0)) }
  prove every at in 0..line.size { states[at].follows(stages, at, 0, 0) }
  Floor { states }
}

fn Floor.reading(self) -> Outcome {
  claim result.started == @started and result.finished == @finished
  claim result.tallies == @states.map(state => state.tally)
  claim result.on_line + result.tallies.sum(t => t.scrapped)
    == @states.sum(state => state.parts_accounted_for())

  Outcome {
    started: @started,
    finished: @finished,
    on_line: @states.sum(state => state.parts_held()),
    tallies: @states.map(state => state.tally),
  }
}

// Works the seconds in `from..until`.
fn Floor.work(edit self, line: Line, run: Run, from: Elapsed, until: Elapsed) {
  spec stages = stages_of(line, run)
  require from <= until, @states.size == line.size
  proved require @is_after(stages, from)
  claim @is_after(stages, until)

  edit states = @states
  for second in from..until {
    invariant @started == @finished + states.sum(state => state.parts_accounted_for())

    // Every machine has counted each second so far exactly once.
    invariant every state in states { state.seconds_spent() == second }

    invariant follow_model(states, stages, second, line.size, @finished)

    // Going backward lets a machine use room that the next one makes in the same second, and keeps
    // a part from being worked on twice in one second.
    for at in reverse 0..line.size {
      invariant @started == @finished + states.sum(state => state.parts_accounted_for())
      invariant every i, state in states {
        state.seconds_spent() == if i < at { second } else { second + 1 }
      }

      invariant follow_model(states, stages, second, at, @finished)

      spec before = states
      proof turn_in_model(before, stages, second, at, @finished)

      // A machine that's partway through a part has nothing to store or start, so it takes a
      // shortcut.
      if states[at].part is :needs_seconds(_) {
        states[at].spend_second()
      } else {
        states[at].store_finished_part(line[at])

        // The first machine never runs out of material.
        if states[at].wants_part() and (at == 0 or states[at - 1].hand_over()) {
          states[at].part = :needs_seconds(line[at].cycle_seconds)
          if at == 0 { @started += 1 }
        }

        states[at].spend_second()
      }

      proof turn_is_taken(before, states, stages, second, at, @finished)
    }

    if states[line.size - 1].hand_over() { @finished += 1 }
  }
}

// Returns what has come of the run by each of `times`.
pub fn readings(line: Line, run: Run, times: [Elapsed]) -> List<Outcome> {
  claim result.size == times.size
  claim every at, reading in result { is_true_reading(reading, line, run, times[at]) }

  var floor = Floor.new(line, run), elapsed = 0, taken = List<Outcome>()
  for done, time in times {
    invariant floor.is_after(stages_of(line, run), elapsed) and taken.size == done
    invariant every at, reading in taken { is_true_reading(reading, line, run, times[at]) }

    floor.work(line, run, elapsed, time)
    elapsed = time
    prove floor.finished == model.output(line, run, time)
    taken.push(floor.reading())
  }

  taken
}

spec fn is_true_reading(reading: Outcome, line: [Machine], run: Run, seconds: Int) -> Bool {
  // No part appears or vanishes.
  reading.started == reading.finished + reading.tallies.sum(t => t.scrapped) + reading.on_line
    // Each machine's seconds add up to the time so far.
    and reading.tallies.size == line.size
    and (every t in reading.tallies { t.working + t.starved + t.blocked + t.broken == seconds })
    // It has finished the parts that the model does.
    and reading.finished == model.output(line, run, seconds)
}

pub fn outcome_of(line: Line, run: Run) -> Outcome {
  claim is_true_reading(result, line, run, run.seconds)

  readings(line, run, [run.seconds])[0]
}

// More spaces, in any number of gaps, never lower a run's output.
pub proof fn more_spaces_never_lower_output(tight: Line, roomy: Line, run: Run) {
  require model.is_as_roomy(roomy, tight)
  claim outcome_of(tight, run).finished <= outcome_of(roomy, run).finished

  model.room_never_lowers_output(tight, roomy, run, run.seconds)
}

// A change of shift changes nothing: by each reading, a run has finished the parts that it would if
// it ended there.
pub proof fn readings_change_nothing(line: Line, run: Run, times: [Elapsed], at: Size) {
  require at < times.size, times[at] > 0

  spec cut_short = Run { ..run, seconds: times[at] }
  claim if readings(line, run, times) returns taken {
    if outcome_of(line, cut_short) returns outcome { taken[at].finished == outcome.finished }
  }
}
