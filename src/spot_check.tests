import ./samples { run_of, steady }

test "the spot check reaches every lane of every batch, in the warm-up and at the end" {
  warm_up = each(0, 1)
  trial = Trial { shift_seconds: 10 / (1 + warm_up), runs: 4, seed: 1, warm_up }
  batch = Batch { first: Run { ..run_of(10), number: each(0, 2) }, count: 2, scripts: [] }
  layouts: List<Line> = List.filled_by(40, spaces => [steady(2, spaces), steady(2)])
  var counts = Counts { warm_up: [warm_up, warm_up], whole: [4, 4] }
  expect layouts.all(line => passes(trial, line, batch, counts))
  edit wrong = if each(true, false) { counts.whole } else { counts.warm_up }
  wrong[each(0, 1)] += each(-1, 1)
  expect layouts.any(line => not passes(trial, line, batch, counts))
}
