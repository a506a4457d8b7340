// Options that are refused.
import server/scenarios { run_command }
import ../main { saw_line, with_tool }

test "an option that's out of range exits with 2" with scenarios {
  (option, value) = each(
    ("--shift-length", "0s"),
    ("--shift-length", "1.5s"),
    ("--shift-length", "8761h"),
    ("--shift-length", "8"),
    ("--add", "-1"),
    ("--add", "2.0"),
    ("--shifts", "0"),
    ("--shifts", "1000001"),
    ("--in-a-row", "0"),
    ("--in-a-row", "1001"),
    ("--warm-up", "-1"),
    ("--warm-up", "1001"),
    ("--rack", "1"),
    ("--rack", "101"),
    ("--rack", "-4"),
    ("--rack", "2.5"),
    ("--rack", "four"),
  )
  with_tool(() => {
    refused = run_command("steady.csv {option} {value}")
    expect refused.exit_code == 2 and refused.stdout == ""
    expect refused.stderr.contains(option)
  })
}

test "shifts that don't make whole runs exit with 2" with scenarios {
  with_tool(() => {
    refused = run_command("- --in-a-row 15 --shifts {each(1000, 14)}", input: saw_line)
    expect refused.exit_code == 2 and refused.stdout == "" and refused.stderr.contains("--shifts")
  })
}

test "a run that would outlast 8760h exits with 2" with scenarios {
  options = each(
    "--in-a-row 2 --shift-length 15768001s",
    "--in-a-row 1000 --shift-length 8760h",
    "--in-a-row 1000 --warm-up 96 --shifts 1000",
    "--warm-up 1 --shift-length 4381h",
  )
  with_tool(() => {
    refused = run_command("- {options}", input: saw_line)
    expect refused.exit_code == 2 and refused.stdout == "" and refused.stderr.contains("8760h")
  })
}
