import ./plain
import ./samples { run_of, steady }

test "a lost part or second is noticed" {
  right = plain.outcome_of([steady(3), steady(4)], run_of(20))
  expect right.adds_up(20)
  expect not right.adds_up(21)
  expect not Outcome { ..right, finished: right.finished - 1 }.adds_up(20)
}
