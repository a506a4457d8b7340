import ./rows { first_lanes, only_lane }

// One lane starts a job in each second of a beat. The dials come round before the later jobs end.
test "each alarm rings once, a cycle after its job started" {
  beat = each(1, 8, 32)
  cycle = each(257, 1024, 60_000)
  start = each(0, 65_504)
  var alarms = Alarms.new(), pulses = List.filled_by(beat, lane => only_lane(lane))
  alarms.set(start + cycle, pulses)
  expect alarms.pending() == first_lanes(beat)

  var rung = List<(Int, Row)>()
  for now in start + beat..start + cycle + 100 by beat {
    alarms.take_due(now, edit pulses)
    for second, pulse in pulses {
      if pulse != no_lanes { rung.push((now + second, pulse)) }
    }
  }

  expect rung == List.filled_by(beat, lane => (start + lane + cycle, only_lane(lane)))
  expect alarms == Alarms.new()
}
