import random
import sim
import ./samples { any_line }

const header = "machine,cycle_seconds,failures_per_hour,repair_minutes,spaces,floor_space"

fn refusal(text: Str) -> Text {
  _ = parse(text) catch problem { return problem.message }
  "accepted"
}

test "reads each column" {
  expect parse("{header},scrap_percent\nSaw,30,1.5,2.5,1,4,25\nPack,20,0,,,,\n") == [
    Machine {
      name: "Saw",
      cycle_seconds: 30,
      reliability: Reliability {
        failures_per_hour: 1.5,
        mean_repair_seconds: 150.0,
        scrap_percent: 25.0,
      },
      spaces: 1,
      floor_space: 4,
    },
    Machine { name: "Pack", cycle_seconds: 20 },
  ]
}

test "every breakdown ruins a part unless the file says otherwise" {
  expect parse("{header}\nSaw,30,1,2,,")[0].reliability.scrap_percent == 100.0
}

test "reads what a spreadsheet exports" {
  text = "\u{feff}Floor_Space; Machine;spaces;cycle_seconds;failures_per_hour;repair_minutes\r\n"
    + "0; Saw, large ;0; 30;0;0\r\n;;;;;\r\n"
  expect parse(text) == [Machine { name: "Saw, large", cycle_seconds: 30 }]
}

test "skips a blank row of any length, even before the header" {
  blank = each(" ", ",,", ",,,,,", ",,,,,,,,")
  saw = "Saw,30,0,,,"
  text = each("{blank}\n{header}\n{saw}", "{header}\n{blank}\n{saw}", "{header}\n{saw}\n{blank}\n")
  expect parse(text) == [Machine { name: "Saw", cycle_seconds: 30 }]
}

test "skips the empty column that a comma at the end of every row makes" {
  expect parse("{header},\nSaw,30,0,,,,") == [Machine { name: "Saw", cycle_seconds: 30 }]
}

test "the separator is the one between the columns' names" {
  text =
    each("{header}\nSaw,30,0,,,".replace(",", ",\t"), " \n{header}\nSaw,30,0,,,".replace(",", "|"))
  expect parse(text) == [Machine { name: "Saw", cycle_seconds: 30 }]
}

fn written(machine: Machine, column: Column) -> Text {
  zeros = sim.one_of(["", ".0", ".00"])
  match column {
    :machine => machine.name
    :cycle_seconds => "{machine.cycle_seconds}{zeros}"
    :failures_per_hour => "{machine.reliability.failures_per_hour}"
    :repair_minutes => "{machine.reliability.mean_repair_seconds / 60.0}"
    :spaces => "{machine.spaces}{zeros}"
    :floor_space => "{machine.floor_space}{zeros}"
    :scrap_percent => "{machine.reliability.scrap_percent}"
  }
}

// Writes the rows in one of the ways that a person or a spreadsheet might.
fn any_file(rows: [List<Text>]) -> Text {
  separator = sim.one_of([",", ";", "\t", "|"])
  ending = sim.one_of(["\n", "\r\n"])
  paddings = if separator == "\t" { ["", " ", "  "] } else { ["", " ", "\t"] }
  (before, after) = (sim.one_of(paddings), sim.one_of(paddings))
  is_quoted = sim.one_of([false, true])
  var file: Text = sim.one_of(["", "\u{feff}"])
  for row in rows {
    blank_rows = List.filled_by(Sim.below(3), _ => List<Text>.filled(1 + Sim.below(9), ""))
    for cells in blank_rows + [row] {
      file += cells
        .map(text => "{before}{text}{after}")
        .map(text => if is_quoted or text.contains(separator) { "\"{text}\"" } else { text })
        .join(separator)
      file += ending
    }
  }

  file
}

fn any_blank() -> Text { sim.one_of(["", " ", "\u{a0}", "\u{200b}"]) }

fn add_blank_columns(edit rows: List<List<Text>>, count: Int) {
  for _ in 0..count {
    at = Sim.below(rows[0].size + 1)
    for edit cells in rows { cells.insert(at, any_blank()) }
  }
}

test "a line reads back the same, however its file is laid out" (seed: Int) {
  var line = any_line()
  for edit machine in line {
    machine.name += sim.one_of(["", ", large", "; left", " | a|b|c|d|e|f|g"])
    if machine.reliability.failures_per_hour == 0.0 { machine.reliability = Reliability {} }
  }

  var columns = Column.all.map(column => column), rng = random.new(seed)
  rng.shuffle(edit columns)
  names = columns.map(column => sim.one_of([copy column.name, column.name.upper_ascii()]))
  var rows = [names] + line.map(machine => columns.map(column => written(machine, column)))
  add_blank_columns(edit rows, Sim.below(4))
  expect parse(any_file(rows)) == line
}

test "nothing in a column with no name is dropped" (_draw: Int) {
  line = any_line()
  var rows = [Column.all.map(column => copy column.name)]
    + line.map(machine => Column.all.map(column => written(machine, column)))
  add_blank_columns(edit rows, 1 + Sim.below(3))
  unnamed = List.filled_by(rows[0].size, at => at).filter(at => rows[0][at].is_blank())
  (first, column, text) =
    (1 + Sim.below(line.size), sim.one_of(unnamed), sim.one_of(["0", "-", "see note"]))
  rows[first][column] = text
  for edit later in rows[first + 1..] { later[sim.one_of(unnamed)] = sim.one_of(["", "7"]) }

  expect refusal(rows.map(cells => cells.join(",")).join("\n"))
    == "line {first + 1}: column {column + 1} has no name, but it holds \"{text}\""
}

test "accepts the ends of each range" {
  expect parse("{header}\nA,1,3600,0.017,60000,60000\nB,60000,1e-300,1e308,0,0").size == 2
}

test "names the line and the column of a bad cell" {
  (row, column) = each(
    (",30,1,2,0,0,0", "machine"),
    ("A,0,1,2,0,0,0", "cycle_seconds"),
    ("A,2.5,1,2,0,0,0", "cycle_seconds"),
    ("A,60001,1,2,0,0,0", "cycle_seconds"),
    ("A,30,,2,0,0,0", "failures_per_hour"),
    ("A,30,-1,2,0,0,0", "failures_per_hour"),
    ("A,30,nan,2,0,0,0", "failures_per_hour"),
    ("A,30,3601,2,0,0,0", "failures_per_hour"),
    ("A,30,1,,0,0,0", "repair_minutes"),
    ("A,30,1,0.01,0,0,0", "repair_minutes"),
    ("A,30,1,inf,0,0,0", "repair_minutes"),
    ("A,30,0,-2,0,0,0", "repair_minutes"),
    ("A,30,1,2,-1,0,0", "spaces"),
    ("A,30,1,2,0,60001,0", "floor_space"),
    ("A,30,1,2,0,0,101", "scrap_percent"),
  )
  expect refusal("{header},scrap_percent\n{row}").starts_with("line 2: {column} must be ")
}

test "a whole number can end in .0 or .00, and in nothing else" {
  digits = each("2", "", "-1", "60001", "2.5", "2e0")
  ending = each("", ".0", ".00", ".", ".000", ".0000", ".5", ".01", ".10", ".0.0", ".0.00", " .0")
  text = digits + ending
  if text == "" { return }

  (row, column) = each(
    ("A,{text},0,,2,2", "cycle_seconds"),
    ("A,2,0,,{text},2", "spaces"),
    ("A,2,0,,2,{text}", "floor_space"),
  )
  file = "{header}\n{row}\nB,1,0,,,"
  if text is "2" | "2.0" | "2.00" {
    expect parse(file)[0] == Machine { name: "A", cycle_seconds: 2, spaces: 2, floor_space: 2 }
  } else {
    expect refusal(file).starts_with("line 2: {column} must be a whole number")
  }
}

test "refuses a file that doesn't describe a line" {
  expect refusal("") == "the first row needs a column named machine"
  expect refusal(header) == "no machines are listed"
  expect refusal("{header},scrap\nA,1,0,0,0,0,5") == "unknown column \"scrap\""
  expect refusal(header.replace(",", "\t") + "\tmake, model") == "unknown column \"make, model\""
  expect refusal("\"{header}").contains("quote")
  expect refusal("{header}, Spaces\nA,1,0,0,0,0,0") == "two columns are named spaces"
  expect refusal(" \n{header}\n,,\n\nA,1,0,0,0,0,")
    == "a row has a different number of cells than the header, on line 5"
  expect refusal("{header}\nA,1,0,0,0")
    == "a row has a different number of cells than the header, on line 2"
  expect refusal("{header},\nA,1,0,0,0,0")
    == "a row has a different number of cells than the header, on line 2"
  expect refusal("{header}\nA,1,0,0,3,2\nB,1,0,0,,")
    == "line 2: spaces is 3, but floor_space only has room for 2"
  expect refusal("{header}\nA,1,0,0,,\nA,1,0,0,,")
    == "line 3: another machine is already named \"A\""
  expect refusal("{header}\nA,1,0,0,,\nB,1,0,0,0,2")
    == "floor_space is the room after a machine, so leave it blank for the last one"
}

test "a no-break space is a space, and an accent is the same however it's typed" {
  (first, second) = each(("Saw", "Saw\u{a0}"), ("Fr\u{e4}se", "Fra\u{308}se"))
  expect refusal("{header}\n{first},1,0,,,\n{second},1,0,,,")
    .starts_with("line 3: another machine is already named")
  expect refusal("{header}\n{each("\u{a0}", "\u{200b}")},1,0,,,")
    .starts_with("line 2: machine must be a name")
  expect parse("{header}\u{a0}\nSaw,30\u{a0},0,,\u{a0},") == parse("{header}\nSaw,30,0,,,")
}

test "a damaged file is read or refused, without a panic" (position: u8, new_byte: u8?) {
  var bytes = concat([header, ",scrap_percent\n\"Saw\",30,1.5,2,1,4,25\nPack,20,0,,,,\n"])
  index = Int(position) % bytes.size
  if new_byte is some(byte) { bytes[index] = byte } else { bytes.truncate(index) }
  _ = refusal(bytes.utf8_lossy())
}
