// The list of racks and stands that `--rack` adds.
import server/scenarios { CommandResult, run_command }
import ../main { expect_report, few_cycles_of, header, long_repairs_of, press_line, with_tool }

// Expects `--rack` to add `list` to the report, and to change nothing else.
fn expect_order(line: Str, options: Str, rack_size: Int, list: Str, warning: Str = "") {
  engine = each("", "--plain")
  with_tool(() => {
    without = run_command("- {options} {engine}", input: line)
    expect without.exit_code == 0 and without.stderr == warning
    expect run_command("- {options} {engine} --rack {rack_size}", input: line)
      == CommandResult { stdout: without.stdout + list, stderr: warning }
  })
}

test "the report ends with the racks and stands to order" with scenarios {
  expected = """
    Simulated 40 shifts of 600s, with seed 1.

    Today: 39.70 ± 3.41 parts a shift

    Machine   Spaces  Working  Starved  Blocked  Broken  Time lost  Scrapped
    Saw      0 of 20     355s       0s     200s     45s      40.8%      1.38
    Press    1 of 20     379s      54s      49s    118s      36.8%      0.90
    Weld     2 of 20     366s     165s      20s     49s      38.9%      0.00
    Pack           -     319s     230s       0s     51s      46.8%      0.00

    Parts in all shifts: 1,813 started = 1,588 finished + 91 scrapped + 134 on the line

    Add storage in this order:

    Space  Between         Extra parts a shift
        1  Saw and Press           0.47 ± 0.21
        2  Saw and Press           0.38 ± 0.22
        3  Press and Weld          0.28 ± 0.16
        4  Press and Weld          0.35 ± 0.22
        5  Press and Weld          0.28 ± 0.20
        6  Saw and Press           0.17 ± 0.12
        7  Saw and Press           0.13 ± 0.10
        8  Saw and Press           0.20 ± 0.21
        9  Press and Weld          0.10 ± 0.09
       10  Press and Weld          0.17 ± 0.17
       11  Weld and Pack           0.13 ± 0.10

    With 11 more spaces: 42.35 ± 3.44 parts a shift

    Machine   Spaces  Working  Starved  Blocked  Broken  Time lost  Scrapped
    Saw      5 of 20     425s       0s     123s     52s      29.1%      1.52
    Press    6 of 20     421s      31s      12s    136s      29.9%      0.97
    Weld     3 of 20     395s     136s      16s     53s      34.1%      0.00
    Pack           -     341s     205s       0s     54s      43.1%      0.00

    Parts in all shifts: 2,167 started = 1,694 finished + 100 scrapped + 373 on the line

    Gain: 2.65 ± 0.89 parts a shift (+6.7%)

    To order, in racks of 4:

    Between         Planned  Racks  Stands  Spaces then
    Saw and Press         5      1       1            5
    Press and Weld        5      1       1            6
    Weld and Pack         1      0       1            3

    In all: 2 racks and 3 stands

    """
  expect_report(press_line, "--add 11 --shift-length 600s --shifts 40 --rack 4", expected)
}

test "less than half a rack is ordered as stands" with scenarios {
  line = header + "Saw,5,30,0.5,0,12,0\nWeld,5,30,0.5,0,0,0\n"
  list = """

    To order, in racks of 5:

    Between       Planned  Racks  Stands  Spaces then
    Saw and Weld        7      1       2            7

    In all: 1 rack and 2 stands

    """
  expect_order(line, "--add 7 --shift-length 400s --shifts 30", 5, list)
}

test "half a rack is ordered as a rack, in runs of several shifts too" with scenarios {
  list = """

    To order, in racks of 6:

    Between         Planned  Racks  Stands  Spaces then
    Saw and Press         3      1       0            6
    Press and Weld        3      1       0            7

    In all: 2 racks and 0 stands

    """
  expect_order(
    press_line,
    "--add 6 --shift-length 200s --shifts 60 --in-a-row 2 --warm-up 1",
    6,
    list,
    warning: few_cycles_of("Press"),
  )
}

// Both gaps get half a rack, but only the second has the floor space for a whole one.
test "a rack that wouldn't fit on the floor is ordered as stands" with scenarios {
  line = press_line.replace("0,20,100", "0,5,100").replace("1,20,50", "1,7,50")
  list = """

    To order, in racks of 6:

    Between         Planned  Racks  Stands  Spaces then
    Saw and Press         3      0       3            3
    Press and Weld        3      1       0            7

    In all: 1 rack and 3 stands

    """
  expect_order(
    line,
    "--add 6 --shift-length 200s --shifts 60 --in-a-row 2 --warm-up 1",
    6,
    list,
    warning: few_cycles_of("Press"),
  )
}

test "a rack may fill the floor exactly, but not pass it by one space" with scenarios {
  line = header + "Saw,5,30,0.5,0,3,0\nPress,5,30,0.5,1,5,0\nPack,5,30,0.5,0,0,0\n"
  expected = """
    Simulated 30 shifts of 400s, with seed 1.

    Today: 47.67 ± 3.57 parts a shift

    Machine  Spaces  Working  Starved  Blocked  Broken  Time lost  Scrapped
    Saw      0 of 3     251s       0s      88s     61s      37.3%      0.00
    Press    1 of 5     246s      63s      24s     67s      38.5%      0.00
    Pack          -     240s     126s       0s     34s      40.0%      0.00

    Parts in all shifts: 1,514 started = 1,430 finished + 0 scrapped + 84 on the line

    Add storage in this order:

    Space  Between         Extra parts a shift
        1  Saw and Press           0.57 ± 0.32
        2  Saw and Press           0.40 ± 0.20
        3  Saw and Press           0.50 ± 0.36
        4  Press and Pack          0.30 ± 0.19
        5  Press and Pack          0.37 ± 0.22
        6  Press and Pack          0.33 ± 0.22

    With 6 more spaces: 50.13 ± 3.65 parts a shift

    Machine  Spaces  Working  Starved  Blocked  Broken  Time lost  Scrapped
    Saw      3 of 3     276s       0s      58s     66s      31.0%      0.00
    Press    4 of 5     261s      56s      11s     72s      34.8%      0.00
    Pack          -     252s     112s       0s     36s      37.0%      0.00

    Parts in all shifts: 1,665 started = 1,504 finished + 0 scrapped + 161 on the line

    Gain: 2.47 ± 0.94 parts a shift (+5.2%)

    To order, in racks of 4:

    Between         Planned  Racks  Stands  Spaces then
    Saw and Press         3      0       3            3
    Press and Pack        3      1       0            5

    In all: 1 rack and 3 stands

    """
  expect_report(line, "--add 6 --shift-length 400s --shifts 30 --rack 4", expected)
}

test "the order is in the line's order, and leaves out a gap that gets nothing" with scenarios {
  line = header
    + "Saw,5,30,0.5,0,12,0\nPress,5,30,0.5,1,1,0\nWeld,5,30,0.5,1,12,0\nPack,5,30,0.5,0,0,0\n"
  list = """

    To order, in racks of 4:

    Between        Planned  Racks  Stands  Spaces then
    Saw and Press        3      1       0            4
    Weld and Pack        4      1       0            5

    In all: 2 racks and 0 stands

    """
  expect_order(line, "--add 7 --shift-length 300s --shifts 32", 4, list)
}

test "a plan that stops early is ordered as far as it goes" with scenarios {
  list = """

    To order, in racks of 3:

    Between         Planned  Racks  Stands  Spaces then
    Saw and Press         1      0       1            1
    Press and Weld        6      2       0            7

    In all: 2 racks and 1 stand

    """
  expect_order(
    press_line,
    "--add 12 --shift-length 300s --shifts 30 --seed 3",
    3,
    list,
    warning: long_repairs_of("Press"),
  )
}

test "there's no order list if the plan adds no space" with scenarios {
  line = header + "Saw,3,0,0,1,9,100\nPack,5,0,0,0,0,100\n"
  expect_order(line, "--add 5 --shift-length 60s --shifts 1", 4, "")
}
