// Turns a plan into the racks and stands to buy. A stand has one space, at twice a rack's price for
// one.
import ./line { Line, Machine }
import ./planner { Step }

pub type RackSize = Int where 2 <= it <= 100

// What to buy for one gap.
pub data Purchase {
  after: Size,  // The position of the machine that the gap follows.
  planned: Size,
  racks: Size,
  stands: Size,
  spaces_then: Size,  // Today's spaces and all that are bought, including a rack's spare ones.
}

// The purchase covers the planned spaces, and all of it fits on the floor.
spec fn covers_and_fits(purchase: Purchase, machine: Machine, rack_size: Int) -> Bool {
  spaces = purchase.racks * rack_size + purchase.stands
  spaces >= purchase.planned
    and purchase.spaces_then == machine.spaces + spaces
    and purchase.spaces_then <= machine.floor_space
}

// No rack is left empty or is less than half used, and stands are only for the spaces that would
// fill less than half a rack, or whose rack wouldn't fit.
spec fn fills_racks_first(purchase: Purchase, machine: Machine, rack_size: Int) -> Bool {
  spare = purchase.racks * rack_size + purchase.stands - purchase.planned
  if purchase.stands == 0 { return 2 * spare <= rack_size }

  with_rack = purchase.spaces_then - purchase.stands + rack_size
  spare == 0 and (2 * purchase.stands < rack_size or with_rack > machine.floor_space)
}

// No other mix that covers the planned spaces, and fits, would cost less.
spec fn is_cheapest(purchase: Purchase, machine: Machine, rack_size: Int) -> Bool {
  every racks: Size {
    every stands: Size {
      if purchase.planned <= racks * rack_size + stands <= machine.floor_space - machine.spaces {
        purchase.racks * rack_size + 2 * purchase.stands <= racks * rack_size + 2 * stands
      }
    }
  }
}

fn purchase_for(machine: Machine, after: Size, planned: Size, rack_size: RackSize) -> Purchase {
  proved require machine.spaces + planned <= machine.floor_space
  claim result.after == after and result.planned == planned
  claim covers_and_fits(result, machine, rack_size)
  claim fills_racks_first(result, machine, rack_size)
  claim is_cheapest(result, machine, rack_size)

  whole_racks = planned / rack_size
  left_over = planned % rack_size

  // A rack is bolted down whole, so its spare spaces need floor space too.
  another_fits = machine.spaces + (whole_racks + 1) * rack_size <= machine.floor_space
  (racks, stands) = if 2 * left_over >= rack_size and another_fits {
    (whole_racks + 1, 0)
  } else {
    (whole_racks, left_over)
  }

  spaces_then = machine.spaces + racks * rack_size + stands
  Purchase { after, planned, racks, stands, spaces_then }
}

// Lists a purchase for each gap that the steps add to, in the line's order.
pub fn purchases(line: Line, steps: [Step], rack_size: RackSize) -> List<Purchase> {
  proved require every step in steps { step.after < line.size }
  proved require every at, machine in line {
    machine.spaces + steps.count(step => step.after == at) <= machine.floor_space
  }

  // Each gap that the steps add to is listed once, in order, with all of its planned spaces.
  claim every step in steps { result.any(purchase => purchase.after == step.after) }
  claim every j in 0..result.size {
    every i in 0..j { result[i].after < result[j].after }
  }

  claim every purchase in result {
    purchase.after < line.size
      and purchase.planned == steps.count(step => step.after == purchase.after)
      and purchase.planned > 0
  }

  claim every purchase in result { covers_and_fits(purchase, line[purchase.after], rack_size) }
  claim every purchase in result { fills_racks_first(purchase, line[purchase.after], rack_size) }
  claim every purchase in result { is_cheapest(purchase, line[purchase.after], rack_size) }

  var bought = List<Purchase>()
  for at, machine in line {
    invariant every step in steps {
      if step.after < at { bought.any(purchase => purchase.after == step.after) }
    }

    planned = steps.count(step => step.after == at)
    if planned > 0 { bought.push(purchase_for(machine, at, planned, rack_size)) }
  }

  bought
}
