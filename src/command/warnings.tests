// The warnings that come with a report that could mislead.
import sim
import server/scenarios { run_command }
import ../main { expect_report, few_cycles_of, header, long_repairs_of, quick, with_tool }

fn expect_warning(file: Str, shift_seconds: Int, in_a_row: Int, warm_up: Int, expected: Str) {
  run = "--shift-length {shift_seconds}s --in-a-row {in_a_row} --warm-up {warm_up}"
  with_tool(() => {
    found = run_command("- {run} --shifts {2 * in_a_row}", input: file)
    expect found.exit_code == 0 and found.stderr == expected
  })
}

test "warns when a warm-up is followed by only a few cycles" with scenarios {
  line = header
    + "A,6300,0.02,30,0,3,100\nB,6940,0.05,10,0,3,50\n"
    + "C,6940,0,0,0,3,100\nD,3500,0.05,10,0,0,50\n"
  expected = """
    Simulated 30 shifts of 28,800s, with seed 1.
    Each run has 2 warm-up shifts and 1 counted shift.

    Today: 4.27 ± 0.19 parts a shift

    Machine  Spaces  Working  Starved  Blocked  Broken  Time lost  Scrapped
    A        0 of 3  26,025s       0s   2,330s    445s       9.6%      0.20
    B        0 of 3  27,324s   1,246s       0s    230s       5.1%      0.23
    C        0 of 3  26,748s   2,052s       0s      0s       7.1%      0.00
    D             -  13,629s  15,121s       0s     50s      52.7%      0.00

    Parts in all shifts: 111 carried in + 124 started = 128 finished + 13 scrapped + 94 on the line

    One more storage space would add no output, wherever it fits.

    """
  expect_report(line, "--add 1 --shifts 30 --warm-up 2", expected, warning: few_cycles_of("B"))
}

// The counted shifts are within a second each of 50 cycles, and machines often tie.
test "warns of few cycles exactly when it should" (_draw: Int) with scenarios {
  (in_a_row, warm_up) = (sim.one_of([1, 2, 5]), sim.one_of([1, 3, 0]))
  cycles = List.filled_by(1 + Sim.below(4), _ => 1 + Sim.below(3))
  shift_seconds = 50 * sim.one_of(cycles) / in_a_row + sim.one_of([-1, 0, 1])
  var file: Text = header, expected = ""
  for at, cycle in cycles {
    file += "m{at},{cycle},0,,,,\n"
    is_longest = cycles[..at].all(other => other < cycle) and cycles.all(other => other <= cycle)
    if is_longest and warm_up > 0 and in_a_row * shift_seconds / cycle < 50 {
      expected = few_cycles_of("m{at}")
    }
  }

  expect_warning(file, shift_seconds, in_a_row, warm_up, expected)
}

test "exactly 50 cycles get no warning, nor do long repairs after a warm-up" with scenarios {
  line = header + "Saw,3,0,0,1,2,100\nPack,5,10,5,0,0,100\n"
  expected = """
    Simulated 60 shifts of 125s, with seed 1.
    Each run has 1 warm-up shift and 2 counted shifts.

    Today: 14.68 ± 3.24 parts a shift

    Machine  Spaces  Working  Starved  Blocked  Broken  Time lost  Scrapped
    Saw      1 of 2      45s       0s      80s      0s      64.3%      0.00
    Pack          -      74s       0s       0s     51s      40.7%      0.27

    Parts in all shifts: 81 carried in + 891 started = 881 finished + 16 scrapped + 75 on the line

    Shift  Carried in  Started  Finished  Scrapped  On the line  Parts a shift
        1          81      452       451         7           75   15.03 ± 3.98
        2          75      439       430         9           75   14.33 ± 3.72

    One more storage space would add no output, wherever it fits.

    """
  expect_report(line, "--add 1 --shift-length 125s --shifts 60 --in-a-row 2 --warm-up 1", expected)
}

test "warns when long repairs are cut short" with scenarios {
  line = header + "A,30,0.02,720,0,0,100\nB,32,0.02,720,0,0,100\n"
  expected = """
    Simulated 30 shifts of 28,800s, with seed 1.

    Today: 800.90 ± 84.30 parts a shift

    Machine  Spaces  Working  Starved  Blocked  Broken  Time lost  Scrapped
    A        0 of 0  24,063s       0s   3,895s    842s      16.4%      0.13
    B             -  25,635s     870s       0s  2,295s      11.0%      0.13

    Parts in all shifts: 24,086 started = 24,027 finished + 8 scrapped + 51 on the line

    There's no floor space for another storage space.

    """
  expect_report(line, "--shifts 30", expected, warning: long_repairs_of("A"))
}

// The run is within a second a shift of ten repairs, and machines often tie. Repairs are drawn in
// tenths of a minute, so that the answer is worked out exactly. In floating point, 8.3 and 16.1
// minutes come to just over their seconds, and 4.1 to just under.
test "warns of long repairs exactly when it should" (_draw: Int) with scenarios {
  (in_a_row, warm_up) = (sim.one_of([1, 2, 5]), sim.one_of([0, 0, 1]))
  repairs = List.filled_by(1 + Sim.below(4), _ => sim.one_of([1, 2, 41, 83, 161]))
  shift_seconds = 60 * sim.one_of(repairs) / in_a_row + sim.one_of([-1, 0, 1])
  var file: Text = header, expected = "", longest = 0
  for at, tenths in repairs {
    failures = sim.one_of([1.0, 0.001, 0.0])
    file += "m{at},1,{failures},{tenths / 10}.{tenths % 10},,,\n"
    if failures > 0.0
        and warm_up == 0
        and tenths > longest
        and 60 * tenths > in_a_row * shift_seconds {
      (expected, longest) = (long_repairs_of("m{at}"), tenths)
    }
  }

  expect_warning(file, shift_seconds, in_a_row, warm_up, expected)
}

test "a tenth of a run gets no warning, nor does a machine that never fails" with scenarios {
  line = header + "Saw,8,12,1,0,3,100\nPack,9,0,720,0,0,100\n"
  expected = """
    Simulated 60 shifts of 300s, with seed 1.
    Each run has 0 warm-up shifts and 2 counted shifts.

    Today: 26.98 ± 1.72 parts a shift

    Machine  Spaces  Working  Starved  Blocked  Broken  Time lost  Scrapped
    Saw      0 of 3     224s       0s      27s     49s      25.2%      0.77
    Pack          -     245s      55s       0s      0s      18.4%      0.00

    Parts in all shifts: 0 carried in + 1,713 started = 1,619 finished + 46 scrapped + 48 on the line

    Shift  Carried in  Started  Finished  Scrapped  On the line  Parts a shift
        1           0      895       819        28           48   27.30 ± 1.87
        2          48      818       800        18           48   26.67 ± 2.69

    Add storage in this order:

    Space  Between       Extra parts a shift
        1  Saw and Pack          0.43 ± 0.11

    With 1 more space: 27.42 ± 1.72 parts a shift

    Machine  Spaces  Working  Starved  Blocked  Broken  Time lost  Scrapped
    Saw      1 of 3     231s       0s      18s     51s      22.9%      0.82
    Pack          -     249s      51s       0s      0s      17.0%      0.00

    Parts in all shifts: 0 carried in + 1,767 started = 1,645 finished + 49 scrapped + 73 on the line

    Shift  Carried in  Started  Finished  Scrapped  On the line  Parts a shift
        1           0      929       832        29           68   27.73 ± 1.82
        2          68      838       813        20           73   27.10 ± 2.71

    Gain: 0.43 ± 0.11 parts a shift (+1.6%)

    """
  expect_report(line, "--add 1 --shift-length 300s --shifts 60 --in-a-row 2", expected)
}

test "a warning is one line, whatever is in the machine's name" with scenarios {
  file = header + "\"Big\nsaw\u{1b}[2J\",9,1,60,,,\n"
  with_tool(() => {
    shown = run_command("- {quick} --warm-up {each(0, 1)}", input: file).stderr
    expect shown.contains("saw") and shown.count("\n") == 1 and not shown.contains("\u{1b}")
  })
}
