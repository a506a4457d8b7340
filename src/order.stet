// Turns a plan into the racks and stands to buy. A stand has one space, at twice a rack's price for
// one.
import ./line { Line, Machine }
import ./planner { Step }

pub type RackSize = Int where 2 <= it <= 100

// What to buy for one gap.
pub data Purchase {
  after: Size,  // The position of the machine that the gap follows.
  planned: Size,
  racks: Size,
  stands: Size,
  spaces_then: Size,  // Today's spaces and all that are bought, including a rack's spare ones.
}

fn purchase_for(machine: Machine, after: Size, planned: Size, rack_size: RackSize) -> Purchase {
  whole_racks = planned / rack_size
  left_over = planned % rack_size

  // A rack is bolted down whole, so its spare spaces need floor space too.
  another_fits = machine.spaces + (whole_racks + 1) * rack_size <= machine.floor_space
  (racks, stands) = if 2 * left_over >= rack_size and another_fits {
    (whole_racks + 1, 0)
  } else {
    (whole_racks, left_over)
  }

  spaces_then = machine.spaces + racks * rack_size + stands
  Purchase { after, planned, racks, stands, spaces_then }
}

// Lists a purchase for each gap that the steps add to, in the line's order.
pub fn purchases(line: Line, steps: [Step], rack_size: RackSize) -> List<Purchase> {
  var bought = List<Purchase>()
  for at, machine in line {
    planned = steps.count(step => step.after == at)
    if planned > 0 { bought.push(purchase_for(machine, at, planned, rack_size)) }
  }

  bought
}
