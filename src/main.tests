// What the tests in command/ share. They run the real main on a simulated machine, and each file
// there has one subject.
import server/scenarios { CommandResult, run_command }

pub const header =
  "machine,cycle_seconds,failures_per_hour,repair_minutes,spaces,floor_space,scrap_percent\n"

// These lines never break down.
pub const steady_line = header + "Saw,10,0,,1,3,\nDrill,20,0,,0,3,\nPack,5,0,,,,\n"
pub const saw_line = header + "Saw,3,0,0,1,2,100\nPack,5,0,0,0,0,100\n"

// These do.
pub const jamming_line = header + "Saw,4,30,0.5,0,1,\nDrill,5,30,0.5,1,3,\nPack,4,30,0.5,,,\n"
pub const weld_line = header + "Saw,8,12,0.5,0,3,100\nWeld,9,10,1,1,2,50\nPack,8,15,0.5,0,0,0\n"

pub const paint_line =
  header + "Saw,5,30,1,0,2,0\nPress,5,30,0.5,0,2,100\nWeld,5,60,1,0,2,100\nPaint,4,60,0.5,0,0,0\n"

pub const press_line =
  header + "Saw,8,12,0.5,0,20,100\nPress,9,20,1,1,20,50\nWeld,9,15,1,2,20,0\nPack,8,15,0.5,0,0,0\n"

pub const quick = "--shift-length 100s --shifts 2"

pub fn with_tool(scene: fn()) {
  scenarios.run(main, autostart: false, files: [("steady.csv", steady_line)], scene)
}

// Expects it from the lanes and from plain runs.
pub fn expect_report(line: Str, options: Str, expected: Str, warning: Str = "") {
  engine = each("", "--plain")
  with_tool(() => {
    expect run_command("- {options} {engine}", input: line)
      == CommandResult { stdout: expected, stderr: warning }
  })
}

pub fn few_cycles_of(name: Str) -> Text {
  "bufferplan: warning: a run counts fewer than 50 cycles of {name}, so other shifts may differ. "
    + "Raise --in-a-row.\n"
}

pub fn long_repairs_of(name: Str) -> Text {
  "bufferplan: warning: each run starts with {name} repaired. "
    + "If its long repairs carry over, use --warm-up.\n"
}
