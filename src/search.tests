import sim
import ./samples { any_line_from }
import ./trial { Trial }

fn outputs_of(workload: Workload, line: Line) -> Outputs { workload.results(line).outputs() }

fn roomier(take line: Line, gaps: [Size]) -> Line {
  for gap in gaps { line[gap].spaces += 1 }
  line
}

test "whatever the guesses, no gap is ruled out that could be best" (seed: Int) {
  var line = any_line_from(sim.one_of([2, 1, 8]))
  for edit machine in line { machine.floor_space += 3 }
  warm_up = sim.one_of([0, 1, 4])
  workload =
    Workload.new(Trial { shift_seconds: 150 / (1 + warm_up), runs: 4, seed, warm_up }, line)
  gaps = List.filled_by(line.size - 1, gap => Size(gap))
  var search = Search.new(workload, line, outputs_of(workload, line))
  for _ in 0..3 {
    for edit guess in search.guessed_gains { guess = sim.one_of([0.0, 1.0, 3.0, 9.0]) }
    exact = gaps.map(gap => outputs_of(workload, roomier(line, [gap])).counted.sum())
    now = search.outputs.counted.sum()
    best_total = max(exact.max() else 0, now + 1)
    for gap, total in search.try_gaps(line, gaps) {
      expect total == exact[gap] or exact[gap] <= total < best_total
    }

    best = exact.find(best_total) else break
    search.add_space(best)
    line = roomier(line, [best])
    expect search.outputs == outputs_of(workload, line)
  }
}

// With this seed, a space in the middle gap costs the counted shift two parts.
test "a group that loses counted parts doesn't rule out its gaps" {
  line: Line = List.filled(4, samples.jamming(floor_space: 1))
  gaps: List<Size> = [0, 1, 2]
  workload = Workload.new(Trial { shift_seconds: 60, runs: 1, seed: 477, warm_up: 1 }, line)
  var search = Search.new(workload, line, outputs_of(workload, line))
  for edit guess in search.guessed_gains { guess = 0.0 }
  expect search.group(gaps) == [gaps]
  expect search.outputs.counted == [6] and outputs_of(workload, roomier(line, gaps)).counted == [4]
  expect search.try_gaps(line, gaps) == [6, 4, 7]
}

test "gaps with small gains share a layout" {
  line = List.filled(6, samples.steady(1))
  workload = Workload.new(Trial { shift_seconds: 1, runs: 1, seed: 1 }, line)
  var search = Search.new(workload, line, Outputs { counted: [0], warm_up: 0 })
  expect search.group([0, 1, 2]) == [[0], [1], [2]]

  search.guessed_gains = [1.0, 5.0, 10.0, 5.0, 2.0, 0.0]
  expect search.group([0, 1, 2, 3, 4]) == [[0, 1, 4], [2], [3]]
}

test "plain runs try every gap by itself" {
  line = List.filled(4, samples.steady(1))
  workload = Workload.new(Trial { shift_seconds: 1, runs: 1, seed: 1, engine: :plain_runs }, line)
  var search = Search.new(workload, line, Outputs { counted: [0], warm_up: 0 })
  search.guessed_gains = [0.0, 0.0, 10.0, 0.0]
  expect search.group([0, 1, 2]) == [[0], [1], [2]]
}
