// These tests run the real main on a simulated machine.
import server/scenarios { CommandResult, run_command, start_command }

const header = "machine,cycle_seconds,failures_per_hour,repair_minutes,spaces,floor_space\n"
const steady_line = header + "Saw,10,0,,1,3\nDrill,20,0,,0,3\nPack,5,0,,,\n"

fn with_tool(scene: fn()) {
  scenarios.run(main, autostart: false, files: [("steady.csv", steady_line)], scene)
}

const quick = "--shift-length 100s --shifts 2"

test "reports each machine's lost time, from a file or standard input" with scenarios {
  expected = """
    Simulated 2 shifts of 100s, with seed 1.

    Today: 4.00 parts a shift

    Machine  Spaces  Working  Starved  Blocked  Broken  Time lost  Scrapped
    Saw      1 of 3      70s       0s      30s      0s      30.0%      0.00
    Drill    0 of 3      90s      10s       0s      0s      10.0%      0.00
    Pack          -      20s      80s       0s      0s      80.0%      0.00

    Parts in all shifts: 14 started = 8 finished + 0 scrapped + 6 on the line

    """
  with_tool(() => {
    expect run_command("steady.csv {quick} --add 0") == CommandResult { stdout: expected }
    expect run_command("- {quick} --add 0", input: steady_line)
      == CommandResult { stdout: expected }
  })
}

test "says why it adds nothing" with scenarios {
  with_tool(() => {
    today = run_command("steady.csv {quick} --add 0").stdout
    expect run_command("steady.csv {quick}").stdout
      == today + "\nOne more storage space would add no output, wherever it fits.\n"
    expect run_command("- {quick}", input: header + "Saw,10,0,,,").stdout
      .ends_with("on the line\n\nThere's no floor space for another storage space.\n")
  })
}

const jamming_line = header + "Saw,4,30,0.5,0,1\nDrill,5,30,0.5,1,3\nPack,4,30,0.5,,\n"

test "reports the plan, with the same words from lanes and plain runs" with scenarios {
  expected = """
    Simulated 40 shifts of 600s, with seed 1.

    Today: 73.53 ± 3.81 parts a shift

    Machine  Spaces  Working  Starved  Blocked  Broken  Time lost  Scrapped
    Saw      0 of 1     331s       0s     190s     79s      44.9%      2.70
    Drill    1 of 3     393s      85s      35s     87s      34.4%      3.05
    Pack          -     301s     247s       0s     52s      49.9%      2.17

    Parts in all shifts: 3,356 started = 2,941 finished + 317 scrapped + 98 on the line

    Add storage in this order:

    Space  Between         Extra parts a shift
        1  Saw and Drill           1.45 ± 0.50
        2  Drill and Pack          0.85 ± 0.33
        3  Drill and Pack          0.57 ± 0.31

    There's no floor space for another storage space.

    With 3 more spaces: 76.40 ± 3.66 parts a shift

    Machine  Spaces  Working  Starved  Blocked  Broken  Time lost  Scrapped
    Saw      1 of 1     349s       0s     170s     81s      41.9%      2.85
    Drill    3 of 3     411s      74s      22s     93s      31.6%      3.23
    Pack          -     312s     232s       0s     56s      48.0%      2.27

    Parts in all shifts: 3,533 started = 3,056 finished + 334 scrapped + 143 on the line

    Gain: 2.88 ± 0.80 parts a shift (+3.9%)

    """
  engine = each("", "--plain")
  with_tool(() => {
    expect run_command("- --shift-length 10m --shifts 40 {engine}", input: jamming_line)
      == CommandResult { stdout: expected }
  })
}

test "a name can't send control characters to the terminal" with scenarios {
  with_tool(() => {
    input = jamming_line.replace("Saw", "\u{1b}[2J")
    shown = run_command("- --shift-length 10m --shifts 4", input: input).stdout
    expect shown.contains("[2J and Drill") and not shown.contains("\u{1b}")
  })
}

test "an option that's out of range exits with 2" with scenarios {
  (option, value) = each(
    ("--shift-length", "0s"),
    ("--shift-length", "1.5s"),
    ("--shift-length", "8761h"),
    ("--shift-length", "8"),
    ("--add", "-1"),
    ("--shifts", "0"),
    ("--shifts", "1000001"),
  )
  with_tool(() => {
    refused = run_command("steady.csv {option} {value}")
    expect refused.exit_code == 2 and refused.stdout == ""
    expect refused.stderr.contains(option)
  })
}

test "a mistake in the file exits with 1, and a missing file with 2" with scenarios {
  with_tool(() => {
    expect run_command("-", input: header)
      == CommandResult { exit_code: 1, stderr: "bufferplan: no machines are listed\n" }
    scenarios.write_file("latin1.csv", [u8(0xe9)])
    expect run_command("latin1.csv")
      == CommandResult { exit_code: 1, stderr: "bufferplan: the file isn't UTF-8 text\n" }
    expect run_command("x")
      == CommandResult { exit_code: 2, stderr: "bufferplan: \"x\": no such file or folder\n" }
  })
}

test "a reader that goes away ends the tool with 141" with scenarios {
  with_tool(() => {
    process = start_command("steady.csv {quick}")
    process.close_output()
    expect process.wait_for_exit(1m) == 141
  })
}
