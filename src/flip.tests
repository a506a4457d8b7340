fn expect_round_trips<beat>() {
  for lane in 0..lanes {
    for second in 0..2 * beat {
      for when in [before_freeing, before_arrival] {
        expect unpack<beat>(pack<beat>(lane, second, when))
          == Flip { lane, second: second % beat, when }
      }
    }
  }
}

test "every flip comes back as it was packed, in the shortest beats and the longest" {
  expect_round_trips<1>()
  expect_round_trips<32>()
}
