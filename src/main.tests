// These tests run the real main on a simulated machine.
import sim
import server/scenarios { CommandResult, run_command, start_command }

const header = "machine,cycle_seconds,failures_per_hour,repair_minutes,spaces,floor_space\n"
const steady_line = header + "Saw,10,0,,1,3\nDrill,20,0,,0,3\nPack,5,0,,,\n"

fn with_tool(scene: fn()) {
  scenarios.run(main, autostart: false, files: [("steady.csv", steady_line)], scene)
}

const quick = "--shift-length 100s --shifts 2"

test "reports each machine's lost time, from a file or standard input" with scenarios {
  expected = """
    Simulated 2 shifts of 100s, with seed 1.

    Today: 4.00 parts a shift

    Machine  Spaces  Working  Starved  Blocked  Broken  Time lost  Scrapped
    Saw      1 of 3      70s       0s      30s      0s      30.0%      0.00
    Drill    0 of 3      90s      10s       0s      0s      10.0%      0.00
    Pack          -      20s      80s       0s      0s      80.0%      0.00

    Parts in all shifts: 14 started = 8 finished + 0 scrapped + 6 on the line

    """
  with_tool(() => {
    expect run_command("steady.csv {quick} --add 0") == CommandResult { stdout: expected }
    expect run_command("- {quick} --add 0", input: steady_line)
      == CommandResult { stdout: expected }
  })
}

test "says why it adds nothing" with scenarios {
  with_tool(() => {
    today = run_command("steady.csv {quick} --add 0").stdout
    expect run_command("steady.csv {quick}").stdout
      == today + "\nOne more storage space would add no output, wherever it fits.\n"
    expect run_command("- {quick}", input: header + "Saw,10,0,,,").stdout
      .ends_with("on the line\n\nThere's no floor space for another storage space.\n")
  })
}

const jamming_line = header + "Saw,4,30,0.5,0,1\nDrill,5,30,0.5,1,3\nPack,4,30,0.5,,\n"

test "reports the plan, with the same words from lanes and plain runs" with scenarios {
  expected = """
    Simulated 40 shifts of 600s, with seed 1.

    Today: 73.53 ± 3.81 parts a shift

    Machine  Spaces  Working  Starved  Blocked  Broken  Time lost  Scrapped
    Saw      0 of 1     331s       0s     190s     79s      44.9%      2.70
    Drill    1 of 3     393s      85s      35s     87s      34.4%      3.05
    Pack          -     301s     247s       0s     52s      49.9%      2.17

    Parts in all shifts: 3,356 started = 2,941 finished + 317 scrapped + 98 on the line

    Add storage in this order:

    Space  Between         Extra parts a shift
        1  Saw and Drill           1.45 ± 0.50
        2  Drill and Pack          0.85 ± 0.33
        3  Drill and Pack          0.57 ± 0.31

    There's no floor space for another storage space.

    With 3 more spaces: 76.40 ± 3.66 parts a shift

    Machine  Spaces  Working  Starved  Blocked  Broken  Time lost  Scrapped
    Saw      1 of 1     349s       0s     170s     81s      41.9%      2.85
    Drill    3 of 3     411s      74s      22s     93s      31.6%      3.23
    Pack          -     312s     232s       0s     56s      48.0%      2.27

    Parts in all shifts: 3,533 started = 3,056 finished + 334 scrapped + 143 on the line

    Gain: 2.88 ± 0.80 parts a shift (+3.9%)

    """
  engine = each("", "--plain")
  with_tool(() => {
    expect run_command("- --shift-length 10m --shifts 40 {engine}", input: jamming_line)
      == CommandResult { stdout: expected }
  })
}

test "a name can't send control characters to the terminal" with scenarios {
  rack = each("", "--rack 2")
  with_tool(() => {
    input = jamming_line.replace("Saw", "\u{1b}[2J")
    shown = run_command("- --shift-length 10m --shifts 4 {rack}", input: input).stdout
    expect shown.contains("[2J and Drill") and not shown.contains("\u{1b}")
  })
}

test "an option that's out of range exits with 2" with scenarios {
  (option, value) = each(
    ("--shift-length", "0s"),
    ("--shift-length", "1.5s"),
    ("--shift-length", "8761h"),
    ("--shift-length", "8"),
    ("--add", "-1"),
    ("--add", "2.0"),
    ("--shifts", "0"),
    ("--shifts", "1000001"),
    ("--in-a-row", "0"),
    ("--in-a-row", "1001"),
    ("--warm-up", "-1"),
    ("--warm-up", "1001"),
    ("--rack", "1"),
    ("--rack", "101"),
    ("--rack", "-4"),
    ("--rack", "2.5"),
    ("--rack", "four"),
  )
  with_tool(() => {
    refused = run_command("steady.csv {option} {value}")
    expect refused.exit_code == 2 and refused.stdout == ""
    expect refused.stderr.contains(option)
  })
}

test "a mistake in the file exits with 1, and a missing file with 2" with scenarios {
  with_tool(() => {
    expect run_command("-", input: header)
      == CommandResult { exit_code: 1, stderr: "bufferplan: no machines are listed\n" }
    scenarios.write_file("latin1.csv", [u8(0xe9)])
    expect run_command("latin1.csv")
      == CommandResult { exit_code: 1, stderr: "bufferplan: the file isn't UTF-8 text\n" }
    expect run_command("x")
      == CommandResult { exit_code: 2, stderr: "bufferplan: \"x\": no such file or folder\n" }
  })
}

test "a cell in a column with no name exits with 1" with scenarios {
  file = header.replace("\n", ",scrap_percent,\n")
    + "Saw,8,12,0.25,0,3,100,\nWeld,9,10,0.4,2,3,,50\nPack,8,15,0.25,,,,0\n"
  with_tool(() => {
    expect run_command("-", input: file) == CommandResult {
      exit_code: 1,
      stderr: "bufferplan: line 3: column 8 has no name, but it holds \"50\"\n",
    }
  })
}

test "a reader that goes away ends the tool with 141" with scenarios {
  with_tool(() => {
    process = start_command("steady.csv {quick}")
    process.close_output()
    expect process.wait_for_exit(1m) == 141
  })
}

// These lines are run for several shifts in a row.
const scrap_header = header.replace("\n", ",scrap_percent\n")
const saw_line = scrap_header + "Saw,3,0,0,1,2,100\nPack,5,0,0,0,0,100\n"
const weld_line = scrap_header + "Saw,8,12,0.5,0,3,100\nWeld,9,10,1,1,2,50\nPack,8,15,0.5,0,0,0\n"

const paint_line = scrap_header
  + "Saw,5,30,1,0,2,0\nPress,5,30,0.5,0,2,100\nWeld,5,60,1,0,2,100\nPaint,4,60,0.5,0,0,0\n"

fn expect_report(line: Str, options: Str, expected: Str, warning: Str = "") {
  engine = each("", "--plain")
  with_tool(() => {
    expect run_command("- {options} {engine}", input: line)
      == CommandResult { stdout: expected, stderr: warning }
  })
}

test "reports each shift of a run" with scenarios {
  expected = """
    Simulated 3 shifts of 12s, with seed 1.
    Each run has 0 warm-up shifts and 3 counted shifts.

    Today: 2.00 parts a shift

    Machine  Spaces  Working  Starved  Blocked  Broken  Time lost  Scrapped
    Saw      1 of 2       9s       0s       3s      0s      25.0%      0.00
    Pack          -      11s       1s       0s      0s       8.3%      0.00

    Parts in all shifts: 0 carried in + 9 started = 6 finished + 0 scrapped + 3 on the line

    Shift  Carried in  Started  Finished  Scrapped  On the line  Parts a shift
        1           0        4         1         0            3           1.00
        2           3        3         3         0            3           3.00
        3           3        2         2         0            3           2.00

    One more storage space would add no output, wherever it fits.

    """
  expect_report(saw_line, "--add 1 --shift-length 12s --shifts 3 --in-a-row 3", expected)
}

test "plans for 1,000 runs, with one observation from each" with scenarios {
  expected = """
    Simulated 3,000 shifts of 300s, with seed 1.
    Each run has 0 warm-up shifts and 3 counted shifts.

    Today: 24.27 ± 0.24 parts a shift

    Machine  Spaces  Working  Starved  Blocked  Broken  Time lost  Scrapped
    Saw      0 of 3     206s       0s      73s     21s      31.4%      0.68
    Weld     1 of 2     224s      25s      16s     35s      25.4%      0.32
    Pack          -     195s      82s       0s     23s      35.0%      0.00

    Parts in all shifts: 0 carried in + 78,394 started = 72,809 finished + 2,999 scrapped + 2,586 on the line

    Shift  Carried in  Started  Finished  Scrapped  On the line  Parts a shift
        1           0   27,345    23,682     1,048        2,615   23.68 ± 0.35
        2       2,615   25,597    24,709       952        2,551   24.71 ± 0.39
        3       2,551   25,452    24,418       999        2,586   24.42 ± 0.40

    Add storage in this order:

    Space  Between        Extra parts a shift
        1  Saw and Weld           0.42 ± 0.03
        2  Weld and Pack          0.28 ± 0.02

    With 2 more spaces: 24.97 ± 0.24 parts a shift

    Machine  Spaces  Working  Starved  Blocked  Broken  Time lost  Scrapped
    Saw      1 of 3     214s       0s      65s     21s      28.5%      0.71
    Weld     2 of 2     231s      20s      13s     36s      23.1%      0.33
    Pack          -     201s      75s       0s     24s      33.1%      0.00

    Parts in all shifts: 0 carried in + 81,652 started = 74,900 finished + 3,134 scrapped + 3,618 on the line

    Shift  Carried in  Started  Finished  Scrapped  On the line  Parts a shift
        1           0   28,974    24,163     1,097        3,714   24.16 ± 0.35
        2       3,714   26,293    25,421       996        3,590   25.42 ± 0.39
        3       3,590   26,385    25,316     1,041        3,618   25.32 ± 0.40

    Gain: 0.70 ± 0.04 parts a shift (+2.9%)

    """
  expect_report(weld_line, "--add 2 --shift-length 300s --in-a-row 3", expected)
}

test "a warm-up isn't counted, but its parts are carried in" with scenarios {
  expected = """
    Simulated 2 shifts of 12s, with seed 1.
    Each run has 1 warm-up shift and 1 counted shift.

    Today: 3.00 parts a shift

    Machine  Spaces  Working  Starved  Blocked  Broken  Time lost  Scrapped
    Saw      1 of 2       7s       0s       5s      0s      41.7%      0.00
    Pack          -      12s       0s       0s      0s       0.0%      0.00

    Parts in all shifts: 6 carried in + 6 started = 6 finished + 0 scrapped + 6 on the line

    One more storage space would add no output, wherever it fits.

    """
  expect_report(
    saw_line,
    "--add 1 --shift-length 12s --shifts 2 --warm-up 1",
    expected,
    warning: few_cycles_of("Pack"),
  )
}

test "58 shifts in 29 runs have no margins" with scenarios {
  expected = """
    Simulated 58 shifts of 200s, with seed 7.
    Each run has 2 warm-up shifts and 2 counted shifts.

    Today: 15.60 parts a shift

    Machine  Spaces  Working  Starved  Blocked  Broken  Time lost  Scrapped
    Saw      0 of 3     130s       0s      52s     18s      34.9%      0.59
    Weld     1 of 2     143s      18s      12s     27s      28.7%      0.29
    Pack          -     125s      57s       0s     18s      37.6%      0.00

    Parts in all shifts: 80 carried in + 956 started = 905 finished + 51 scrapped + 80 on the line

    Shift  Carried in  Started  Finished  Scrapped  On the line  Parts a shift
        1          80      467       442        25           80          15.24
        2          80      489       463        26           80          15.97

    Add storage in this order:

    Space  Between       Extra parts a shift
        1  Saw and Weld                 0.38
        2  Saw and Weld                 0.22
        3  Saw and Weld                 0.22

    With 3 more spaces: 16.43 parts a shift

    Machine  Spaces  Working  Starved  Blocked  Broken  Time lost  Scrapped
    Saw      3 of 3     136s       0s      45s     19s      31.8%      0.62
    Weld     1 of 2     150s      10s      13s     27s      24.8%      0.24
    Pack          -     131s      49s       0s     20s      34.4%      0.00

    Parts in all shifts: 155 carried in + 1,004 started = 953 finished + 50 scrapped + 156 on the line

    Shift  Carried in  Started  Finished  Scrapped  On the line  Parts a shift
        1         155      485       476        26          138          16.41
        2         138      519       477        24          156          16.45

    Gain: 0.83 parts a shift (+5.3%)

    """
  expect_report(
    weld_line,
    "--add 3 --shift-length 200s --shifts 58 --seed 7 --in-a-row 2 --warm-up 2",
    expected,
    warning: few_cycles_of("Weld"),
  )
}

test "plans by the counted shifts alone" with scenarios {
  expected = """
    Simulated 4 shifts of 120s, with seed 1.
    Each run has 1 warm-up shift and 1 counted shift.

    Today: 6.75 parts a shift

    Machine  Spaces  Working  Starved  Blocked  Broken  Time lost  Scrapped
    Saw      0 of 2      40s       0s      48s     32s      67.1%      0.00
    Press    0 of 2      38s      29s      36s     17s      68.5%      0.50
    Weld     0 of 2      35s      34s       0s     51s      71.3%      1.00
    Paint         -      27s      92s       0s      1s      77.9%      0.00

    Parts in all shifts: 10 carried in + 32 started = 27 finished + 6 scrapped + 9 on the line

    Add storage in this order:

    Space  Between        Extra parts a shift
        1  Saw and Press                 0.25
        2  Saw and Press                 0.25

    One more storage space would add no output, wherever it fits.

    With 2 more spaces: 7.25 parts a shift

    Machine  Spaces  Working  Starved  Blocked  Broken  Time lost  Scrapped
    Saw      2 of 2      42s       0s      48s     30s      65.4%      0.00
    Press    0 of 2      40s      16s      45s     19s      66.9%      0.75
    Weld     0 of 2      37s      23s       9s     51s      69.6%      1.00
    Paint         -      28s      71s       0s     21s      76.7%      0.00

    Parts in all shifts: 15 carried in + 33 started = 29 finished + 7 scrapped + 12 on the line

    Gain: 0.50 parts a shift (+7.4%)

    """
  expect_report(
    paint_line,
    "--add 3 --shift-length 120s --shifts 4 --warm-up 1",
    expected,
    warning: few_cycles_of("Saw"),
  )
}

test "a run of one shift is reported as a shift" with scenarios {
  expected = """
    Simulated 37 shifts of 300s, with seed 1.

    Today: 24.22 ± 1.82 parts a shift

    Machine  Spaces  Working  Starved  Blocked  Broken  Time lost  Scrapped
    Saw      0 of 3     218s       0s      58s     24s      27.5%      0.89
    Weld     1 of 2     230s      32s       7s     31s      23.4%      0.32
    Pack          -     197s      89s       0s     14s      34.5%      0.00

    Parts in all shifts: 1,033 started = 896 finished + 45 scrapped + 92 on the line

    Add storage in this order:

    Space  Between       Extra parts a shift
        1  Saw and Weld          0.62 ± 0.22

    With 1 more space: 24.84 ± 1.74 parts a shift

    Machine  Spaces  Working  Starved  Blocked  Broken  Time lost  Scrapped
    Saw      1 of 3     228s       0s      48s     24s      23.9%      0.95
    Weld     1 of 2     235s      26s       8s     31s      21.7%      0.32
    Pack          -     201s      85s       0s     14s      33.0%      0.00

    Parts in all shifts: 1,083 started = 919 finished + 47 scrapped + 117 on the line

    Gain: 0.62 ± 0.22 parts a shift (+2.6%)

    """
  expect_report(
    weld_line,
    "--add 1 --shift-length 300s --shifts 37 --in-a-row 1 --warm-up 0",
    expected,
    warning: long_repairs_of("Weld"),
  )
}

test "shifts that don't make whole runs exit with 2" with scenarios {
  with_tool(() => {
    refused = run_command("- --in-a-row 15 --shifts {each(1000, 14)}", input: saw_line)
    expect refused.exit_code == 2 and refused.stdout == "" and refused.stderr.contains("--shifts")
  })
}

test "a run that would outlast 8760h exits with 2" with scenarios {
  options = each(
    "--in-a-row 2 --shift-length 15768001s",
    "--in-a-row 1000 --shift-length 8760h",
    "--in-a-row 1000 --warm-up 96 --shifts 1000",
    "--warm-up 1 --shift-length 4381h",
  )
  with_tool(() => {
    refused = run_command("- {options}", input: saw_line)
    expect refused.exit_code == 2 and refused.stdout == "" and refused.stderr.contains("8760h")
  })
}

// These lines have their storage ordered in racks.
const press_line = scrap_header
  + "Saw,8,12,0.5,0,20,100\nPress,9,20,1,1,20,50\nWeld,9,15,1,2,20,0\nPack,8,15,0.5,0,0,0\n"

// Expects `--rack` to add `list` to the report, and to change nothing else.
fn expect_order(line: Str, options: Str, rack_size: Int, list: Str, warning: Str = "") {
  engine = each("", "--plain")
  with_tool(() => {
    without = run_command("- {options} {engine}", input: line)
    expect without.exit_code == 0 and without.stderr == warning
    expect run_command("- {options} {engine} --rack {rack_size}", input: line)
      == CommandResult { stdout: without.stdout + list, stderr: warning }
  })
}

test "the report ends with the racks and stands to order" with scenarios {
  expected = """
    Simulated 40 shifts of 600s, with seed 1.

    Today: 39.70 ± 3.41 parts a shift

    Machine   Spaces  Working  Starved  Blocked  Broken  Time lost  Scrapped
    Saw      0 of 20     355s       0s     200s     45s      40.8%      1.38
    Press    1 of 20     379s      54s      49s    118s      36.8%      0.90
    Weld     2 of 20     366s     165s      20s     49s      38.9%      0.00
    Pack           -     319s     230s       0s     51s      46.8%      0.00

    Parts in all shifts: 1,813 started = 1,588 finished + 91 scrapped + 134 on the line

    Add storage in this order:

    Space  Between         Extra parts a shift
        1  Saw and Press           0.47 ± 0.21
        2  Saw and Press           0.38 ± 0.22
        3  Press and Weld          0.28 ± 0.16
        4  Press and Weld          0.35 ± 0.22
        5  Press and Weld          0.28 ± 0.20
        6  Saw and Press           0.17 ± 0.12
        7  Saw and Press           0.13 ± 0.10
        8  Saw and Press           0.20 ± 0.21
        9  Press and Weld          0.10 ± 0.09
       10  Press and Weld          0.17 ± 0.17
       11  Weld and Pack           0.13 ± 0.10

    With 11 more spaces: 42.35 ± 3.44 parts a shift

    Machine   Spaces  Working  Starved  Blocked  Broken  Time lost  Scrapped
    Saw      5 of 20     425s       0s     123s     52s      29.1%      1.52
    Press    6 of 20     421s      31s      12s    136s      29.9%      0.97
    Weld     3 of 20     395s     136s      16s     53s      34.1%      0.00
    Pack           -     341s     205s       0s     54s      43.1%      0.00

    Parts in all shifts: 2,167 started = 1,694 finished + 100 scrapped + 373 on the line

    Gain: 2.65 ± 0.89 parts a shift (+6.7%)

    To order, in racks of 4:

    Between         Planned  Racks  Stands  Spaces then
    Saw and Press         5      1       1            5
    Press and Weld        5      1       1            6
    Weld and Pack         1      0       1            3

    In all: 2 racks and 3 stands

    """
  expect_report(press_line, "--add 11 --shift-length 600s --shifts 40 --rack 4", expected)
}

test "a plan that stops early is ordered as far as it goes" with scenarios {
  list = """

    To order, in racks of 3:

    Between         Planned  Racks  Stands  Spaces then
    Saw and Press         1      0       1            1
    Press and Weld        6      2       0            7

    In all: 2 racks and 1 stand

    """
  expect_order(
    press_line,
    "--add 12 --shift-length 300s --shifts 30 --seed 3",
    3,
    list,
    warning: long_repairs_of("Press"),
  )
}

test "less than half a rack is ordered as stands" with scenarios {
  line = scrap_header + "Saw,5,30,0.5,0,12,0\nWeld,5,30,0.5,0,0,0\n"
  list = """

    To order, in racks of 5:

    Between       Planned  Racks  Stands  Spaces then
    Saw and Weld        7      1       2            7

    In all: 1 rack and 2 stands

    """
  expect_order(line, "--add 7 --shift-length 400s --shifts 30", 5, list)
}

test "half a rack is ordered as a rack, in runs of several shifts too" with scenarios {
  list = """

    To order, in racks of 6:

    Between         Planned  Racks  Stands  Spaces then
    Saw and Press         3      1       0            6
    Press and Weld        3      1       0            7

    In all: 2 racks and 0 stands

    """
  expect_order(
    press_line,
    "--add 6 --shift-length 200s --shifts 60 --in-a-row 2 --warm-up 1",
    6,
    list,
    warning: few_cycles_of("Press"),
  )
}

test "the order is in the line's order, and leaves out a gap that gets nothing" with scenarios {
  line = scrap_header
    + "Saw,5,30,0.5,0,12,0\nPress,5,30,0.5,1,1,0\nWeld,5,30,0.5,1,12,0\nPack,5,30,0.5,0,0,0\n"
  list = """

    To order, in racks of 4:

    Between        Planned  Racks  Stands  Spaces then
    Saw and Press        3      1       0            4
    Weld and Pack        4      1       0            5

    In all: 2 racks and 0 stands

    """
  expect_order(line, "--add 7 --shift-length 300s --shifts 32", 4, list)
}

test "there's no order list if the plan adds no space" with scenarios {
  line = scrap_header + "Saw,3,0,0,1,9,100\nPack,5,0,0,0,0,100\n"
  expect_order(line, "--add 5 --shift-length 60s --shifts 1", 4, "")
}

// Both gaps get half a rack, but only the second has the floor space for a whole one.
test "a rack that wouldn't fit on the floor is ordered as stands" with scenarios {
  line = press_line.replace("0,20,100", "0,5,100").replace("1,20,50", "1,7,50")
  list = """

    To order, in racks of 6:

    Between         Planned  Racks  Stands  Spaces then
    Saw and Press         3      0       3            3
    Press and Weld        3      1       0            7

    In all: 1 rack and 3 stands

    """
  expect_order(
    line,
    "--add 6 --shift-length 200s --shifts 60 --in-a-row 2 --warm-up 1",
    6,
    list,
    warning: few_cycles_of("Press"),
  )
}

test "a line that mixes long and short cycles" with scenarios {
  line = scrap_header
    + "Turn,256,0.5,10,1,10,10\nMill,257,0.5,10,0,10,10\n"
    + "Wash,40,1,5,0,10,100\nGrind,300,0.5,10,0,0,10\n"
  expected = """
    Simulated 60 shifts of 7,200s, with seed 1.
    Each run has 0 warm-up shifts and 2 counted shifts.

    Today: 19.00 ± 0.96 parts a shift

    Machine   Spaces  Working  Starved  Blocked  Broken  Time lost  Scrapped
    Turn     1 of 10   5,556s       0s   1,145s    499s      22.8%      0.07
    Mill     0 of 10   5,304s     460s   1,001s    435s      26.3%      0.10
    Wash     0 of 10     806s   1,863s   4,482s     49s      88.8%      0.22
    Grind          -   5,793s     822s       0s    585s      19.5%      0.13

    Parts in all shifts: 0 carried in + 1,313 started = 1,140 finished + 31 scrapped + 142 on the line

    Shift  Carried in  Started  Finished  Scrapped  On the line  Parts a shift
        1           0      685       534        22          129   17.80 ± 1.22
        2         129      628       606         9          142   20.20 ± 1.20

    Add storage in this order:

    Space  Between         Extra parts a shift
        1  Wash and Grind          0.33 ± 0.12
        2  Mill and Wash           0.20 ± 0.11

    With 2 more spaces: 19.53 ± 0.85 parts a shift

    Machine   Spaces  Working  Starved  Blocked  Broken  Time lost  Scrapped
    Turn     1 of 10   5,866s       0s     817s    517s      18.5%      0.07
    Mill     1 of 10   5,640s     536s     550s    474s      21.7%      0.10
    Wash     1 of 10     845s   2,849s   3,450s     56s      88.3%      0.23
    Grind          -   5,956s     658s       0s    586s      17.3%      0.13

    Parts in all shifts: 0 carried in + 1,389 started = 1,172 finished + 32 scrapped + 185 on the line

    Shift  Carried in  Started  Finished  Scrapped  On the line  Parts a shift
        1           0      724       542        23          159   18.07 ± 1.19
        2         159      665       630         9          185   21.00 ± 1.03

    Gain: 0.53 ± 0.20 parts a shift (+2.8%)

    """
  expect_report(line, "--add 2 --shift-length 7200s --shifts 60 --in-a-row 2", expected)
}

// These reports could mislead, and so come with a warning.
fn few_cycles_of(name: Str) -> Text {
  "bufferplan: warning: a run counts fewer than 50 cycles of {name}, so other shifts may differ. "
    + "Raise --in-a-row.\n"
}

fn long_repairs_of(name: Str) -> Text {
  "bufferplan: warning: each run starts with {name} repaired. "
    + "If its long repairs carry over, use --warm-up.\n"
}

fn expect_warning(file: Str, shift_seconds: Int, in_a_row: Int, warm_up: Int, expected: Str) {
  run = "--shift-length {shift_seconds}s --in-a-row {in_a_row} --warm-up {warm_up}"
  with_tool(() => {
    found = run_command("- {run} --shifts {2 * in_a_row}", input: file)
    expect found.exit_code == 0 and found.stderr == expected
  })
}

test "warns when a warm-up is followed by only a few cycles" with scenarios {
  line = scrap_header
    + "A,6300,0.02,30,0,3,100\nB,6940,0.05,10,0,3,50\n"
    + "C,6940,0,0,0,3,100\nD,3500,0.05,10,0,0,50\n"
  expected = """
    Simulated 30 shifts of 28,800s, with seed 1.
    Each run has 2 warm-up shifts and 1 counted shift.

    Today: 4.27 ± 0.19 parts a shift

    Machine  Spaces  Working  Starved  Blocked  Broken  Time lost  Scrapped
    A        0 of 3  26,025s       0s   2,330s    445s       9.6%      0.20
    B        0 of 3  27,324s   1,246s       0s    230s       5.1%      0.23
    C        0 of 3  26,748s   2,052s       0s      0s       7.1%      0.00
    D             -  13,629s  15,121s       0s     50s      52.7%      0.00

    Parts in all shifts: 111 carried in + 124 started = 128 finished + 13 scrapped + 94 on the line

    One more storage space would add no output, wherever it fits.

    """
  expect_report(line, "--add 1 --shifts 30 --warm-up 2", expected, warning: few_cycles_of("B"))
}

// The counted shifts are within a second each of 50 cycles, and machines often tie.
test "warns of few cycles exactly when it should" (_draw: Int) with scenarios {
  (in_a_row, warm_up) = (sim.one_of([1, 2, 5]), sim.one_of([1, 3, 0]))
  cycles = List.filled_by(1 + Sim.below(4), _ => 1 + Sim.below(3))
  shift_seconds = 50 * sim.one_of(cycles) / in_a_row + sim.one_of([-1, 0, 1])
  var file: Text = header, expected = ""
  for at, cycle in cycles {
    file += "m{at},{cycle},0,,,\n"
    is_longest = cycles[..at].all(other => other < cycle) and cycles.all(other => other <= cycle)
    if is_longest and warm_up > 0 and in_a_row * shift_seconds / cycle < 50 {
      expected = few_cycles_of("m{at}")
    }
  }

  expect_warning(file, shift_seconds, in_a_row, warm_up, expected)
}

test "exactly 50 cycles get no warning, nor do long repairs after a warm-up" with scenarios {
  line = scrap_header + "Saw,3,0,0,1,2,100\nPack,5,10,5,0,0,100\n"
  expected = """
    Simulated 60 shifts of 125s, with seed 1.
    Each run has 1 warm-up shift and 2 counted shifts.

    Today: 14.68 ± 3.24 parts a shift

    Machine  Spaces  Working  Starved  Blocked  Broken  Time lost  Scrapped
    Saw      1 of 2      45s       0s      80s      0s      64.3%      0.00
    Pack          -      74s       0s       0s     51s      40.7%      0.27

    Parts in all shifts: 81 carried in + 891 started = 881 finished + 16 scrapped + 75 on the line

    Shift  Carried in  Started  Finished  Scrapped  On the line  Parts a shift
        1          81      452       451         7           75   15.03 ± 3.98
        2          75      439       430         9           75   14.33 ± 3.72

    One more storage space would add no output, wherever it fits.

    """
  expect_report(line, "--add 1 --shift-length 125s --shifts 60 --in-a-row 2 --warm-up 1", expected)
}

test "warns when long repairs are cut short" with scenarios {
  line = scrap_header + "A,30,0.02,720,0,0,100\nB,32,0.02,720,0,0,100\n"
  expected = """
    Simulated 30 shifts of 28,800s, with seed 1.

    Today: 800.90 ± 84.30 parts a shift

    Machine  Spaces  Working  Starved  Blocked  Broken  Time lost  Scrapped
    A        0 of 0  24,063s       0s   3,895s    842s      16.4%      0.13
    B             -  25,635s     870s       0s  2,295s      11.0%      0.13

    Parts in all shifts: 24,086 started = 24,027 finished + 8 scrapped + 51 on the line

    There's no floor space for another storage space.

    """
  expect_report(line, "--shifts 30", expected, warning: long_repairs_of("A"))
}

// The run is within a second a shift of ten repairs, and machines often tie. Repairs are drawn in
// tenths of a minute, so that the answer is worked out exactly. In floating point, 8.3 and 16.1
// minutes come to just over their seconds, and 4.1 to just under.
test "warns of long repairs exactly when it should" (_draw: Int) with scenarios {
  (in_a_row, warm_up) = (sim.one_of([1, 2, 5]), sim.one_of([0, 0, 1]))
  repairs = List.filled_by(1 + Sim.below(4), _ => sim.one_of([1, 2, 41, 83, 161]))
  shift_seconds = 60 * sim.one_of(repairs) / in_a_row + sim.one_of([-1, 0, 1])
  var file: Text = header, expected = "", longest = 0
  for at, tenths in repairs {
    failures = sim.one_of([1.0, 0.001, 0.0])
    file += "m{at},1,{failures},{tenths / 10}.{tenths % 10},,\n"
    if failures > 0.0
        and warm_up == 0
        and tenths > longest
        and 60 * tenths > in_a_row * shift_seconds {
      (expected, longest) = (long_repairs_of("m{at}"), tenths)
    }
  }

  expect_warning(file, shift_seconds, in_a_row, warm_up, expected)
}

test "a tenth of a run gets no warning, nor does a machine that never fails" with scenarios {
  line = scrap_header + "Saw,8,12,1,0,3,100\nPack,9,0,720,0,0,100\n"
  expected = """
    Simulated 60 shifts of 300s, with seed 1.
    Each run has 0 warm-up shifts and 2 counted shifts.

    Today: 26.98 ± 1.72 parts a shift

    Machine  Spaces  Working  Starved  Blocked  Broken  Time lost  Scrapped
    Saw      0 of 3     224s       0s      27s     49s      25.2%      0.77
    Pack          -     245s      55s       0s      0s      18.4%      0.00

    Parts in all shifts: 0 carried in + 1,713 started = 1,619 finished + 46 scrapped + 48 on the line

    Shift  Carried in  Started  Finished  Scrapped  On the line  Parts a shift
        1           0      895       819        28           48   27.30 ± 1.87
        2          48      818       800        18           48   26.67 ± 2.69

    Add storage in this order:

    Space  Between       Extra parts a shift
        1  Saw and Pack          0.43 ± 0.11

    With 1 more space: 27.42 ± 1.72 parts a shift

    Machine  Spaces  Working  Starved  Blocked  Broken  Time lost  Scrapped
    Saw      1 of 3     231s       0s      18s     51s      22.9%      0.82
    Pack          -     249s      51s       0s      0s      17.0%      0.00

    Parts in all shifts: 0 carried in + 1,767 started = 1,645 finished + 49 scrapped + 73 on the line

    Shift  Carried in  Started  Finished  Scrapped  On the line  Parts a shift
        1           0      929       832        29           68   27.73 ± 1.82
        2          68      838       813        20           73   27.10 ± 2.71

    Gain: 0.43 ± 0.11 parts a shift (+1.6%)

    """
  expect_report(line, "--add 1 --shift-length 300s --shifts 60 --in-a-row 2", expected)
}

test "a warning is one line, whatever is in the machine's name" with scenarios {
  file = header + "\"Big\nsaw\u{1b}[2J\",9,1,60,,\n"
  with_tool(() => {
    shown = run_command("- {quick} --warm-up {each(0, 1)}", input: file).stderr
    expect shown.contains("saw") and shown.count("\n") == 1 and not shown.contains("\u{1b}")
  })
}

test "reads an export with empty columns, and whole numbers that end in .0" with scenarios {
  line = """
    ,machine,cycle_seconds,failures_per_hour,repair_minutes, ,spaces,floor_space,scrap_percent,
    ,Saw,8.0,12,0.25,,0.0,3.0,100,
    ,Weld,9,10,0.4, ,2.0,3.00,50,
    ,Pack,8.00,15,0.25,,,,0,

    """
  expected = """
    Simulated 30 shifts of 300s, with seed 1.

    Today: 27.03 ± 1.18 parts a shift

    Machine  Spaces  Working  Starved  Blocked  Broken  Time lost  Scrapped
    Saw      0 of 3     241s       0s      44s     15s      19.5%      0.97
    Weld     2 of 3     256s      25s       0s     19s      14.8%      0.47
    Pack          -     219s      72s       0s      9s      27.0%      0.00

    Parts in all shifts: 928 started = 811 finished + 43 scrapped + 74 on the line

    Add storage in this order:

    Space  Between       Extra parts a shift
        1  Saw and Weld          0.53 ± 0.23

    With 1 more space: 27.57 ± 1.18 parts a shift

    Machine  Spaces  Working  Starved  Blocked  Broken  Time lost  Scrapped
    Saw      1 of 3     252s       0s      32s     16s      15.9%      1.00
    Weld     2 of 3     261s      19s       1s     19s      13.2%      0.47
    Pack          -     223s      68s       0s      9s      25.7%      0.00

    Parts in all shifts: 971 started = 827 finished + 44 scrapped + 100 on the line

    Gain: 0.53 ± 0.23 parts a shift (+2.0%)

    """
  expect_report(line, "--add 1 --shift-length 300s --shifts 30", expected)
}

test "1.000 exits with 1, as it may mean a thousand" with scenarios {
  file = scrap_header + "Saw,8,12,0.25,0.0,1.000,100\nPack,8,15,0.25,,,0\n"
  with_tool(() => {
    refused = run_command("-", input: file)
    expect refused.exit_code == 1 and refused.stdout == ""
    expect refused.stderr.starts_with("bufferplan: line 2: floor_space must be a whole number")
  })
}
