// simd_lanes.tests compares these lanes with plain runs.
import ./samples { fragile, run_of, steady }

type Slip = none_at_all | extra_output | lost_from_stock | job_not_counted | never_freed

test "the audit notices one slip in one lane" {
  slip = each(Slip.all)
  line: Line = [steady(2, spaces: 5), fragile(2, scrap_percent: 50.0), steady(90), steady(2)]
  batch = Batch { first: run_of(60), count: 70, scripts: [] }
  var simulation = Simulation.new<2>(line, batch)
  simulation.run_to_end(batch)
  match slip {
    :none_at_all => {}
    :extra_output => simulation.output.add(only_lane(66))
    :lost_from_stock => _ = simulation.stations[1].stock.update(no_lanes, only_lane(66))
    :job_not_counted => _ = simulation.stations[2].routine_jobs.step(only_lane(66))
    :never_freed => flip_if(edit simulation.stations[3].idle, 66, 1)
  }

  expect (counting.audited_outputs(simulation, batch.count) is none) == (slip is not :none_at_all)
}
