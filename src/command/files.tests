// Files that are read, and files that are refused. line_file.tests has many more.
import server/scenarios { CommandResult, run_command }
import ../main { expect_report, header, with_tool }

test "reads an export with empty columns, and whole numbers that end in .0" with scenarios {
  line = """
    ,machine,cycle_seconds,failures_per_hour,repair_minutes, ,spaces,floor_space,scrap_percent,
    ,Saw,8.0,12,0.25,,0.0,3.0,100,
    ,Weld,9,10,0.4, ,2.0,3.00,50,
    ,Pack,8.00,15,0.25,,,,0,

    """
  expected = """
    Simulated 30 shifts of 300s, with seed 1.

    Today: 27.03 ± 1.18 parts a shift

    Machine  Spaces  Working  Starved  Blocked  Broken  Time lost  Scrapped
    Saw      0 of 3     241s       0s      44s     15s      19.5%      0.97
    Weld     2 of 3     256s      25s       0s     19s      14.8%      0.47
    Pack          -     219s      72s       0s      9s      27.0%      0.00

    Parts in all shifts: 928 started = 811 finished + 43 scrapped + 74 on the line

    Add storage in this order:

    Space  Between       Extra parts a shift
        1  Saw and Weld          0.53 ± 0.23

    With 1 more space: 27.57 ± 1.18 parts a shift

    Machine  Spaces  Working  Starved  Blocked  Broken  Time lost  Scrapped
    Saw      1 of 3     252s       0s      32s     16s      15.9%      1.00
    Weld     2 of 3     261s      19s       1s     19s      13.2%      0.47
    Pack          -     223s      68s       0s      9s      25.7%      0.00

    Parts in all shifts: 971 started = 827 finished + 44 scrapped + 100 on the line

    Gain: 0.53 ± 0.23 parts a shift (+2.0%)

    """
  expect_report(line, "--add 1 --shift-length 300s --shifts 30", expected)
}

test "reads semicolons, a byte order mark, CR LF, a blank row and columns in any order"
    with scenarios {
  line = "\u{feff}Spaces;Floor_Space;MACHINE;repair_minutes;failures_per_hour;cycle_seconds\r\n"
    + ";1;Saw, large;0.5;12;8\r\n;;\r\n1;2; Weld ;0.5;10;9\r\n;;Pack;0.5;15;8\r\n"
  expected = """
    Simulated 30 shifts of 600s, with seed 1.

    Today: 50.57 ± 2.39 parts a shift

    Machine     Spaces  Working  Starved  Blocked  Broken  Time lost  Scrapped
    Saw, large  0 of 1     451s       0s      99s     50s      24.8%      1.50
    Weld        1 of 2     485s      61s      14s     40s      19.2%      1.30
    Pack             -     413s     157s       0s     30s      31.2%      1.37

    Parts in all shifts: 1,726 started = 1,517 finished + 125 scrapped + 84 on the line

    Add storage in this order:

    Space  Between              Extra parts a shift
        1  Saw, large and Weld          1.17 ± 0.27
        2  Weld and Pack                0.40 ± 0.20

    There's no floor space for another storage space.

    With 2 more spaces: 52.13 ± 2.31 parts a shift

    Machine     Spaces  Working  Starved  Blocked  Broken  Time lost  Scrapped
    Saw, large  1 of 1     473s       0s      77s     50s      21.2%      1.53
    Weld        2 of 2     501s      51s       8s     40s      16.6%      1.30
    Pack             -     426s     144s       0s     30s      29.0%      1.37

    Parts in all shifts: 1,804 started = 1,564 finished + 126 scrapped + 114 on the line

    Gain: 1.57 ± 0.37 parts a shift (+3.1%)

    """
  expect_report(line, "--shift-length 10m --shifts 30", expected)
}

test "a mistake in the file exits with 1, and a missing file with 2" with scenarios {
  with_tool(() => {
    expect run_command("-", input: header)
      == CommandResult { exit_code: 1, stderr: "bufferplan: no machines are listed\n" }
    scenarios.write_file("latin1.csv", [u8(0xe9)])
    expect run_command("latin1.csv")
      == CommandResult { exit_code: 1, stderr: "bufferplan: the file isn't UTF-8 text\n" }
    expect run_command("missing.csv") == CommandResult {
      exit_code: 2,
      stderr: "bufferplan: \"missing.csv\": no such file or folder\n",
    }
  })
}

test "the first row's mistake is reported" with scenarios {
  file = header + "Saw,8,12,0.5,0,3,100\nSaw,9,10,1,1,2,50\nPack,0,15,0.5,,,0\n"
  with_tool(() => {
    refused = run_command("-", input: file)
    expect refused.exit_code == 1 and refused.stdout == ""
    expect refused.stderr.starts_with("bufferplan: line 3: another machine is already named")
  })
}

test "a cell in a column with no name exits with 1" with scenarios {
  file = header.replace("\n", ",\n")
    + "Saw,8,12,0.25,0,3,100,\nWeld,9,10,0.4,2,3,,50\nPack,8,15,0.25,,,,0\n"
  with_tool(() => {
    expect run_command("-", input: file) == CommandResult {
      exit_code: 1,
      stderr: "bufferplan: line 3: column 8 has no name, but it holds \"50\"\n",
    }
  })
}

test "1.000 exits with 1, as it may mean a thousand" with scenarios {
  file = header + "Saw,8,12,0.25,0.0,1.000,100\nPack,8,15,0.25,,,0\n"
  with_tool(() => {
    refused = run_command("-", input: file)
    expect refused.exit_code == 1 and refused.stdout == ""
    expect refused.stderr.starts_with("bufferplan: line 2: floor_space must be a whole number")
  })
}
