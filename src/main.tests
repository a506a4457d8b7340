// These tests run the real main on a simulated machine.
import server/scenarios { CommandResult, run_command, start_command }

const header = "machine,cycle_seconds,failures_per_hour,repair_minutes,spaces,floor_space\n"
const steady_line = header + "Saw,10,0,,1,3\nDrill,20,0,,0,3\nPack,5,0,,,\n"

fn with_tool(scene: fn()) {
  scenarios.run(main, autostart: false, files: [("steady.csv", steady_line)], scene)
}

const quick = "--shift-length 100s --shifts 2"

test "reports each machine's lost time, from a file or standard input" with scenarios {
  expected = """
    Simulated 2 shifts of 100s, with seed 1.

    Today: 4.00 parts a shift

    Machine  Spaces  Working  Starved  Blocked  Broken  Time lost  Scrapped
    Saw      1 of 3      70s       0s      30s      0s      30.0%      0.00
    Drill    0 of 3      90s      10s       0s      0s      10.0%      0.00
    Pack          -      20s      80s       0s      0s      80.0%      0.00

    Parts in all shifts: 14 started = 8 finished + 0 scrapped + 6 on the line

    """
  with_tool(() => {
    expect run_command("steady.csv {quick}") == CommandResult { stdout: expected }
    expect run_command("- {quick}", input: steady_line) == CommandResult { stdout: expected }
  })
}

test "an option that's out of range exits with 2" with scenarios {
  (option, value) = each(
    ("--shift-length", "0s"),
    ("--shift-length", "1.5s"),
    ("--shift-length", "8761h"),
    ("--shift-length", "8"),
    ("--shifts", "0"),
    ("--shifts", "1000001"),
  )
  with_tool(() => {
    refused = run_command("steady.csv {option} {value}")
    expect refused.exit_code == 2 and refused.stdout == ""
    expect refused.stderr.contains(option)
  })
}

test "a mistake in the file exits with 1, and a missing file with 2" with scenarios {
  with_tool(() => {
    expect run_command("-", input: header)
      == CommandResult { exit_code: 1, stderr: "bufferplan: no machines are listed\n" }
    scenarios.write_file("latin1.csv", [u8(0xe9)])
    expect run_command("latin1.csv")
      == CommandResult { exit_code: 1, stderr: "bufferplan: the file isn't UTF-8 text\n" }
    expect run_command("x")
      == CommandResult { exit_code: 2, stderr: "bufferplan: \"x\": no such file or folder\n" }
  })
}

test "a reader that goes away ends the tool with 141" with scenarios {
  with_tool(() => {
    process = start_command("steady.csv {quick}")
    process.close_output()
    expect process.wait_for_exit(1m) == 141
  })
}
