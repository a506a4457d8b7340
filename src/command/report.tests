// The report on a line that's cleared after every shift, and printing it.
import server/scenarios { CommandResult, run_command, start_command }
import ../main { expect_report, header, jamming_line, quick, steady_line, with_tool }

test "reports each machine's lost time, from a file or standard input" with scenarios {
  expected = """
    Simulated 2 shifts of 100s, with seed 1.

    Today: 4.00 parts a shift

    Machine  Spaces  Working  Starved  Blocked  Broken  Time lost  Scrapped
    Saw      1 of 3      70s       0s      30s      0s      30.0%      0.00
    Drill    0 of 3      90s      10s       0s      0s      10.0%      0.00
    Pack          -      20s      80s       0s      0s      80.0%      0.00

    Parts in all shifts: 14 started = 8 finished + 0 scrapped + 6 on the line

    """
  with_tool(() => {
    expect run_command("steady.csv {quick} --add 0") == CommandResult { stdout: expected }
    expect run_command("- {quick} --add 0", input: steady_line)
      == CommandResult { stdout: expected }
  })
}

test "says why it adds nothing" with scenarios {
  with_tool(() => {
    today = run_command("steady.csv {quick} --add 0").stdout
    expect run_command("steady.csv {quick}").stdout
      == today + "\nOne more storage space would add no output, wherever it fits.\n"
    expect run_command("- {quick}", input: header + "Saw,10,0,,,,").stdout
      .ends_with("on the line\n\nThere's no floor space for another storage space.\n")
  })
}

test "reports the plan, with the same words from lanes and plain runs" with scenarios {
  expected = """
    Simulated 40 shifts of 600s, with seed 1.

    Today: 73.53 ± 3.81 parts a shift

    Machine  Spaces  Working  Starved  Blocked  Broken  Time lost  Scrapped
    Saw      0 of 1     331s       0s     190s     79s      44.9%      2.70
    Drill    1 of 3     393s      85s      35s     87s      34.4%      3.05
    Pack          -     301s     247s       0s     52s      49.9%      2.17

    Parts in all shifts: 3,356 started = 2,941 finished + 317 scrapped + 98 on the line

    Add storage in this order:

    Space  Between         Extra parts a shift
        1  Saw and Drill           1.45 ± 0.50
        2  Drill and Pack          0.85 ± 0.33
        3  Drill and Pack          0.57 ± 0.31

    There's no floor space for another storage space.

    With 3 more spaces: 76.40 ± 3.66 parts a shift

    Machine  Spaces  Working  Starved  Blocked  Broken  Time lost  Scrapped
    Saw      1 of 1     349s       0s     170s     81s      41.9%      2.85
    Drill    3 of 3     411s      74s      22s     93s      31.6%      3.23
    Pack          -     312s     232s       0s     56s      48.0%      2.27

    Parts in all shifts: 3,533 started = 3,056 finished + 334 scrapped + 143 on the line

    Gain: 2.88 ± 0.80 parts a shift (+3.9%)

    """
  engine = each("", "--plain")
  with_tool(() => {
    expect run_command("- --shift-length 10m --shifts 40 {engine}", input: jamming_line)
      == CommandResult { stdout: expected }
  })
}

test "a gain that would round to zero is shown as under 0.01" with scenarios {
  line = header + "Saw,5,6,0.1,0,2,0\nPack,5,6,0.1,0,0,0\n"
  expected = """
    Simulated 1,000 shifts of 90s, with seed 1.

    Today: 16.61 ± 0.05 parts a shift

    Machine  Spaces  Working  Starved  Blocked  Broken  Time lost  Scrapped
    Saw      0 of 2      89s       0s       0s      1s       1.6%      0.00
    Pack          -      84s       5s       0s      1s       7.1%      0.00

    Parts in all shifts: 17,808 started = 16,611 finished + 0 scrapped + 1,197 on the line

    Add storage in this order:

    Space  Between       Extra parts a shift
        1  Saw and Pack           under 0.01

    With 1 more space: 16.61 ± 0.05 parts a shift

    Machine  Spaces  Working  Starved  Blocked  Broken  Time lost  Scrapped
    Saw      1 of 2      89s       0s       0s      1s       1.0%      0.00
    Pack          -      84s       5s       0s      1s       7.1%      0.00

    Parts in all shifts: 17,877 started = 16,615 finished + 0 scrapped + 1,262 on the line

    Gain: under 0.01 parts a shift (+0.0%)

    """
  expect_report(line, "--add 1 --shift-length 90s", expected)
}

test "a lone machine that finishes nothing in a shift" with scenarios {
  line = header + "Kiln,700,3,0.5,0,0,50\n"
  expected = """
    Simulated 30 shifts of 600s, with seed 1.

    Today: 0.00 ± 0.00 parts a shift

    Machine  Spaces  Working  Starved  Blocked  Broken  Time lost  Scrapped
    Kiln          -     585s       0s       0s     15s       2.5%      0.23

    Parts in all shifts: 36 started = 0 finished + 7 scrapped + 29 on the line

    There's no floor space for another storage space.

    """
  expect_report(line, "--shift-length 600s --shifts 30 --rack 2", expected)
}

test "a name can't send control characters to the terminal" with scenarios {
  rack = each("", "--rack 2")
  with_tool(() => {
    input = jamming_line.replace("Saw", "\u{1b}[2J")
    shown = run_command("- --shift-length 10m --shifts 4 {rack}", input: input).stdout
    expect shown.contains("[2J and Drill") and not shown.contains("\u{1b}")
  })
}

test "a reader that goes away ends the tool with 141" with scenarios {
  with_tool(() => {
    process = start_command("steady.csv {quick}")
    process.close_output()
    expect process.wait_for_exit(1m) == 141
  })
}
