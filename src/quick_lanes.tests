// simd_lanes.tests compares these lanes with plain runs.
import ./samples { fragile, run_of, steady }

type Slip = none_at_all | extra_output | extra_delivery | distant_delivery | extra_freeing

test "the audit notices one slip in one lane" {
  slip = each(Slip.all)
  line: Line = [steady(2, spaces: 5), fragile(2, scrap_percent: 50.0), steady(9)]
  batch = Batch { first: run_of(60), count: 70, scripts: [] }
  var simulation = Simulation.new<2, longest_cycle>(line, batch)
  for lane in 0..batch.count {
    simulation.book(0, StopEnd { second: 0, at: 0, ending: frees, lane })
  }

  simulation.run_to_end(batch)
  match slip {
    :none_at_all => {}
    :extra_output => simulation.output.add(only_lane(66))
    :extra_delivery =>
      simulation.book(60, StopEnd { second: 99, at: 1, ending: delivers, lane: 66 })
    :distant_delivery =>
      simulation.book(60, StopEnd { second: 999, at: 1, ending: delivers, lane: 66 })
    :extra_freeing => simulation.book(60, StopEnd { second: 99, at: 0, ending: frees, lane: 66 })
  }

  expect (counting.audited_outputs(simulation, batch.count) is none) == (slip is not :none_at_all)
}

// Each lane is first freed a second later than the one before.
test "a stop ends on time at any distance from the horizon" {
  first_free = each(horizon - 256, horizon + 256)
  batch = Batch { first: run_of(1300), count: rows.lanes, scripts: [] }
  var simulation = Simulation.new<1, longest_cycle>([steady(1)], batch)
  for lane in 0..batch.count {
    simulation.book(0, StopEnd { second: first_free + lane, at: 0, ending: frees, lane })
  }

  simulation.run_to_end(batch)
  expect counting.audited_outputs(simulation, batch.count)
    == List.filled_by(batch.count, lane => 1300 - first_free - lane)
}
