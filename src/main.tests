// These tests run the real main on a simulated machine.
import server/scenarios { CommandResult, run_command, start_command }

const header = "machine,cycle_seconds,failures_per_hour,repair_minutes,spaces,floor_space\n"
const steady_line = header + "Saw,10,0,,1,3\nDrill,20,0,,0,3\nPack,5,0,,,\n"

fn with_tool(scene: fn()) {
  scenarios.run(main, autostart: false, files: [("steady.csv", steady_line)], scene)
}

test "reads a file or standard input" with scenarios {
  with_tool(() => {
    expect run_command("steady.csv") == CommandResult { stdout: "3 machines\n" }
    expect run_command("-", input: steady_line) == run_command("steady.csv")
  })
}

test "a mistake in the file exits with 1, and a missing file with 2" with scenarios {
  with_tool(() => {
    expect run_command("-", input: header)
      == CommandResult { exit_code: 1, stderr: "bufferplan: no machines are listed\n" }
    scenarios.write_file("latin1.csv", [u8(0xe9)])
    expect run_command("latin1.csv")
      == CommandResult { exit_code: 1, stderr: "bufferplan: the file isn't UTF-8 text\n" }
    expect run_command("x")
      == CommandResult { exit_code: 2, stderr: "bufferplan: \"x\": no such file or folder\n" }
  })
}

test "a reader that goes away ends the tool with 141" with scenarios {
  with_tool(() => {
    process = start_command("steady.csv")
    process.close_output()
    expect process.wait_for_exit(1m) == 141
  })
}
