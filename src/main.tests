// These tests run the real main on a simulated machine.
import server/scenarios { CommandResult, run_command, start_command }

const header = "machine,cycle_seconds,failures_per_hour,repair_minutes,spaces,floor_space\n"
const steady_line = header + "Saw,10,0,,1,3\nDrill,20,0,,0,3\nPack,5,0,,,\n"

fn with_tool(scene: fn()) {
  scenarios.run(main, autostart: false, files: [("steady.csv", steady_line)], scene)
}

const quick = "--shift-length 100s --shifts 2"

test "reports each machine's lost time, from a file or standard input" with scenarios {
  expected = """
    Simulated 2 shifts of 100s, with seed 1.

    Today: 4.00 parts a shift

    Machine  Spaces  Working  Starved  Blocked  Broken  Time lost  Scrapped
    Saw      1 of 3      70s       0s      30s      0s      30.0%      0.00
    Drill    0 of 3      90s      10s       0s      0s      10.0%      0.00
    Pack          -      20s      80s       0s      0s      80.0%      0.00

    Parts in all shifts: 14 started = 8 finished + 0 scrapped + 6 on the line

    """
  with_tool(() => {
    expect run_command("steady.csv {quick} --add 0") == CommandResult { stdout: expected }
    expect run_command("- {quick} --add 0", input: steady_line)
      == CommandResult { stdout: expected }
  })
}

test "says why it adds nothing" with scenarios {
  with_tool(() => {
    today = run_command("steady.csv {quick} --add 0").stdout
    expect run_command("steady.csv {quick}").stdout
      == today + "\nOne more storage space would add no output, wherever it fits.\n"
    expect run_command("- {quick}", input: header + "Saw,10,0,,,").stdout
      .ends_with("on the line\n\nThere's no floor space for another storage space.\n")
  })
}

const jamming_line = header + "Saw,4,30,0.5,0,1\nDrill,5,30,0.5,1,3\nPack,4,30,0.5,,\n"

test "reports the plan, with the same words from lanes and plain runs" with scenarios {
  expected = """
    Simulated 40 shifts of 600s, with seed 1.

    Today: 73.53 ± 3.81 parts a shift

    Machine  Spaces  Working  Starved  Blocked  Broken  Time lost  Scrapped
    Saw      0 of 1     331s       0s     190s     79s      44.9%      2.70
    Drill    1 of 3     393s      85s      35s     87s      34.4%      3.05
    Pack          -     301s     247s       0s     52s      49.9%      2.17

    Parts in all shifts: 3,356 started = 2,941 finished + 317 scrapped + 98 on the line

    Add storage in this order:

    Space  Between         Extra parts a shift
        1  Saw and Drill           1.45 ± 0.50
        2  Drill and Pack          0.85 ± 0.33
        3  Drill and Pack          0.57 ± 0.31

    There's no floor space for another storage space.

    With 3 more spaces: 76.40 ± 3.66 parts a shift

    Machine  Spaces  Working  Starved  Blocked  Broken  Time lost  Scrapped
    Saw      1 of 1     349s       0s     170s     81s      41.9%      2.85
    Drill    3 of 3     411s      74s      22s     93s      31.6%      3.23
    Pack          -     312s     232s       0s     56s      48.0%      2.27

    Parts in all shifts: 3,533 started = 3,056 finished + 334 scrapped + 143 on the line

    Gain: 2.88 ± 0.80 parts a shift (+3.9%)

    """
  engine = each("", "--plain")
  with_tool(() => {
    expect run_command("- --shift-length 10m --shifts 40 {engine}", input: jamming_line)
      == CommandResult { stdout: expected }
  })
}

test "a name can't send control characters to the terminal" with scenarios {
  with_tool(() => {
    input = jamming_line.replace("Saw", "\u{1b}[2J")
    shown = run_command("- --shift-length 10m --shifts 4", input: input).stdout
    expect shown.contains("[2J and Drill") and not shown.contains("\u{1b}")
  })
}

test "an option that's out of range exits with 2" with scenarios {
  (option, value) = each(
    ("--shift-length", "0s"),
    ("--shift-length", "1.5s"),
    ("--shift-length", "8761h"),
    ("--shift-length", "8"),
    ("--add", "-1"),
    ("--shifts", "0"),
    ("--shifts", "1000001"),
    ("--in-a-row", "0"),
    ("--in-a-row", "1001"),
  )
  with_tool(() => {
    refused = run_command("steady.csv {option} {value}")
    expect refused.exit_code == 2 and refused.stdout == ""
    expect refused.stderr.contains(option)
  })
}

test "a mistake in the file exits with 1, and a missing file with 2" with scenarios {
  with_tool(() => {
    expect run_command("-", input: header)
      == CommandResult { exit_code: 1, stderr: "bufferplan: no machines are listed\n" }
    scenarios.write_file("latin1.csv", [u8(0xe9)])
    expect run_command("latin1.csv")
      == CommandResult { exit_code: 1, stderr: "bufferplan: the file isn't UTF-8 text\n" }
    expect run_command("x")
      == CommandResult { exit_code: 2, stderr: "bufferplan: \"x\": no such file or folder\n" }
  })
}

test "a reader that goes away ends the tool with 141" with scenarios {
  with_tool(() => {
    process = start_command("steady.csv {quick}")
    process.close_output()
    expect process.wait_for_exit(1m) == 141
  })
}

// These lines are run for several shifts in a row.
const scrap_header = header.replace("\n", ",scrap_percent\n")
const saw_line = scrap_header + "Saw,3,0,0,1,2,100\nPack,5,0,0,0,0,100\n"
const weld_line = scrap_header + "Saw,8,12,0.5,0,3,100\nWeld,9,10,1,1,2,50\nPack,8,15,0.5,0,0,0\n"

fn expect_report(line: Str, options: Str, expected: Str) {
  engine = each("", "--plain")
  with_tool(() => {
    expect run_command("- {options} {engine}", input: line) == CommandResult { stdout: expected }
  })
}

test "reports each shift of a run" with scenarios {
  expected = """
    Simulated 3 shifts of 12s, with seed 1.
    Each run has 0 warm-up shifts and 3 counted shifts.

    Today: 2.00 parts a shift

    Machine  Spaces  Working  Starved  Blocked  Broken  Time lost  Scrapped
    Saw      1 of 2       9s       0s       3s      0s      25.0%      0.00
    Pack          -      11s       1s       0s      0s       8.3%      0.00

    Parts in all shifts: 0 carried in + 9 started = 6 finished + 0 scrapped + 3 on the line

    Shift  Carried in  Started  Finished  Scrapped  On the line  Parts a shift
        1           0        4         1         0            3           1.00
        2           3        3         3         0            3           3.00
        3           3        2         2         0            3           2.00

    One more storage space would add no output, wherever it fits.

    """
  expect_report(saw_line, "--add 1 --shift-length 12s --shifts 3 --in-a-row 3", expected)
}

test "plans for 1,000 runs, with one observation from each" with scenarios {
  expected = """
    Simulated 3,000 shifts of 300s, with seed 1.
    Each run has 0 warm-up shifts and 3 counted shifts.

    Today: 24.27 ± 0.24 parts a shift

    Machine  Spaces  Working  Starved  Blocked  Broken  Time lost  Scrapped
    Saw      0 of 3     206s       0s      73s     21s      31.4%      0.68
    Weld     1 of 2     224s      25s      16s     35s      25.4%      0.32
    Pack          -     195s      82s       0s     23s      35.0%      0.00

    Parts in all shifts: 0 carried in + 78,394 started = 72,809 finished + 2,999 scrapped + 2,586 on the line

    Shift  Carried in  Started  Finished  Scrapped  On the line  Parts a shift
        1           0   27,345    23,682     1,048        2,615   23.68 ± 0.35
        2       2,615   25,597    24,709       952        2,551   24.71 ± 0.39
        3       2,551   25,452    24,418       999        2,586   24.42 ± 0.40

    Add storage in this order:

    Space  Between        Extra parts a shift
        1  Saw and Weld           0.42 ± 0.03
        2  Weld and Pack          0.28 ± 0.02

    With 2 more spaces: 24.97 ± 0.24 parts a shift

    Machine  Spaces  Working  Starved  Blocked  Broken  Time lost  Scrapped
    Saw      1 of 3     214s       0s      65s     21s      28.5%      0.71
    Weld     2 of 2     231s      20s      13s     36s      23.1%      0.33
    Pack          -     201s      75s       0s     24s      33.1%      0.00

    Parts in all shifts: 0 carried in + 81,652 started = 74,900 finished + 3,134 scrapped + 3,618 on the line

    Shift  Carried in  Started  Finished  Scrapped  On the line  Parts a shift
        1           0   28,974    24,163     1,097        3,714   24.16 ± 0.35
        2       3,714   26,293    25,421       996        3,590   25.42 ± 0.39
        3       3,590   26,385    25,316     1,041        3,618   25.32 ± 0.40

    Gain: 0.70 ± 0.04 parts a shift (+2.9%)

    """
  expect_report(weld_line, "--add 2 --shift-length 300s --in-a-row 3", expected)
}

test "shifts that don't make whole runs exit with 2" with scenarios {
  with_tool(() => {
    refused = run_command("- --in-a-row 15 --shifts {each(1000, 14)}", input: saw_line)
    expect refused.exit_code == 2 and refused.stdout == "" and refused.stderr.contains("--shifts")
  })
}

test "a run that would outlast 8760h exits with 2" with scenarios {
  options = each("--in-a-row 2 --shift-length 15768001s", "--in-a-row 1000 --shift-length 8760h")
  with_tool(() => {
    refused = run_command("- {options}", input: saw_line)
    expect refused.exit_code == 2 and refused.stdout == "" and refused.stderr.contains("8760h")
  })
}
