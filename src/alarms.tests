import ./rows { first_lanes, only_lane }

// Each lane's alarm is a turn after the last one's. From the later start, the dials come round.
test "each alarm rings once, in its turn" {
  delay = each(257, 1024, 60_000)
  start = each(0, 65_504)
  var alarms = Alarms.new()
  for lane in 0..40 { alarms.toggle(start + delay + lane, only_lane(lane)) }
  expect alarms.pending() == first_lanes(40)

  var rung = List<(Int, Row)>()
  for now in start..start + delay + 100 {
    lanes = alarms.ringing(now)
    alarms.toggle(now, lanes)
    if lanes != no_lanes { rung.push((now, lanes)) }
  }

  expect rung == List.filled_by(40, lane => (start + delay + lane, only_lane(lane)))
  expect alarms == Alarms.new()
}
