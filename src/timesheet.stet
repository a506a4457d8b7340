// Accounts for one machine's seconds in every lane.
//
// The lanes count the seconds in which it waits. It spends the rest working or broken, in an order
// that its breakdowns alone decide, so those are found by going through the breakdowns again.
import ./breakdowns { Breakdowns }
import ./line { Machine }
import ./rows { Lane, Row, Total, lanes, steps_between_settling }
import ./shift { Shift, Tally }

pub type Timesheet {
  starved: Total = Total.zero(),
  blocked: Total = Total.zero(),
  starved_corrections: [i32; lanes] = [0; lanes],
}

pub fn Timesheet.new() -> Timesheet { Timesheet {} }

// It has to be called for each second in turn, from 0.
pub inline fn Timesheet.add_second(edit self, second: Int, starved: Row, blocked: Row) {
  @starved.add(starved)
  @blocked.add(blocked)
  if second % steps_between_settling == steps_between_settling - 1 {
    @starved.settle(at_most: second + 1)
    @blocked.settle(at_most: second + 1)
  }
}

pub fn Timesheet.correct_starved(edit self, lane: Lane, seconds: Int) {
  @starved_corrections[lane] += i32(seconds)
}

// What a machine did in a shift.
pub data Work { tally: Tally, finished: Int, has_unfinished_part: Bool }

pub fn Work.started(self) -> Int { @finished + @tally.scrapped + Int(@has_unfinished_part) }

// `position` is the machine's place in the line.
pub fn Timesheet.work(self, lane: Lane, machine: Machine, position: Size, shift: Shift) -> Work {
  var tally = Tally {
    starved: @starved.in_lane(lane) + @starved_corrections[lane],
    blocked: @blocked.in_lane(lane),
  }

  var breakdowns = Breakdowns.new(machine.reliability, position, shift)
  var finished = 0, seconds_on_part = 0
  while tally.seconds() < shift.seconds {
    breakdown = breakdowns.next()
    worked = min(breakdown.work_seconds, shift.seconds - tally.seconds())
    tally.working += worked
    finished += (seconds_on_part + worked) / machine.cycle_seconds
    seconds_on_part = (seconds_on_part + worked) % machine.cycle_seconds
    if worked < breakdown.work_seconds { break }

    if breakdown.ruins_part {
      if seconds_on_part == 0 { finished -= 1 }  // It was the part's last second.
      seconds_on_part = 0
      tally.scrapped += 1
    }

    tally.broken += min(breakdown.repair_seconds, shift.seconds - tally.seconds())
  }

  Work { tally, finished, has_unfinished_part: seconds_on_part > 0 }
}
