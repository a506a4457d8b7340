// Reads the supervisor's CSV file, which has a row for each machine.
import csv
import unicode
import ./line {
  CycleSeconds, FailuresPerHour, Line, Machine, Percent, Reliability, RepairSeconds, Spaces,
}

pub data Problem { message: Text }

table Column        | is_required: Bool | expected: Str {
  machine           | true              | "a name"
  cycle_seconds     | true              | "a whole number from 1 to 60000"
  failures_per_hour | true              | "a number from 0 to 3600"
  repair_minutes    | true              | "a number, and at least a second (0.017) for a machine that fails"
  spaces            | true              | "a whole number from 0 to 60000"
  floor_space       | true              | "a whole number from 0 to 60000"
  scrap_percent     | false             | "a number from 0 to 100"
}

// Returns false if only blank rows are left. csv's reader with names would refuse those that
// aren't as wide as the header.
fn next_filled_row(edit reader: csv.Reader) -> Bool {
  while reader.next() {
    if not reader.row.all(value => value.is_blank()) { return true }
  }

  false
}

fn read_header(edit reader: csv.Reader) -> List<Text> {
  if not next_filled_row(edit reader) { return [] }
  reader.row.map(name => unicode.trim(name).lower_ascii())
}

// Tabs come last, and so lose a tie, since they may only be padding.
const separators: List<csv.Separator> = [',', ';', '|', '\t']

// Returns the separator that splits the header into the most known columns.
fn separator_of(text: Str) -> csv.Separator {
  best = separators.max_by(separator => {
    var reader = csv.reader(text, separator)
    names = read_header(edit reader) catch csv.ParseError(_) { [] }
    names.count(name => Column.from_name(name) is not none)
  })

  best else panic("there are some separators")
}

// An unknown column is refused, since it may be an optional one that's misspelled. One with no
// name is checked row by row.
fn check_header(names: [Text]) {
  for column in Column.all {
    count = names.count(name => name == column.name)
    if count > 1 {
      fail Problem { message: "two columns are named {column.name}" }
    }

    if count == 0 and column.is_required {
      fail Problem { message: "the first row needs a column named {column.name}" }
    }
  }

  for name in names {
    if not name.is_blank() and Column.from_name(name) is none {
      fail Problem { message: "unknown column \"{name}\"" }
    }
  }
}

type Row { line: Size, header: [Text], cells: [Text] }

// An optional column that's left out reads as blank.
fn cell(row: Row, column: Column) -> Str {
  at = row.header.find_where(name => name == column.name) else return ""
  unicode.trim(row.cells[at])
}

fn problem_in(row: Row, message: Str) -> Problem {
  Problem { message: "line {row.line}: {message}" }
}

fn bad_cell(row: Row, column: Column) -> Problem {
  problem_in(row, "{column.name} must be {column.expected}, but it's \"{cell(row, column)}\"")
}

// A column with no name isn't read, so it has to be empty.
fn check_unnamed_cells(row: Row) {
  for at, text in row.cells {
    if row.header[at].is_blank() and not text.is_blank() {
      fail problem_in(row, "column {at + 1} has no name, but it holds \"{unicode.trim(text)}\"")
    }
  }
}

// It may end in .0 or .00. Three zeros are refused, as 1.000 may mean a thousand.
fn whole_number(row: Row, column: Column, if_blank: Int? = none) -> Int {
  text = cell(row, column)
  digits = text.strip_suffix(".00") else text.trim_suffix(".0")
  (if text.is_empty() { if_blank } else { digits.to_int() }) else fail bad_cell(row, column)
}

fn number(row: Row, column: Column, if_blank: F64? = none) -> F64 {
  text = cell(row, column)
  value = (if text.is_empty() { if_blank } else { text.to_float() }) else fail bad_cell(row, column)
  if not value.is_finite() or value < 0.0 { fail bad_cell(row, column) }
  value
}

fn read_reliability(row: Row) -> Reliability {
  failures_per_hour =
    FailuresPerHour.of(number(row, :failures_per_hour)) else fail bad_cell(row, :failures_per_hour)
  repair_minutes = number(row, :repair_minutes, if_blank: 0.0)
  scrap_percent =
    Percent.of(number(row, :scrap_percent, if_blank: 100.0)) else fail bad_cell(row, :scrap_percent)
  if failures_per_hour == 0.0 { return Reliability {} }

  mean_repair_seconds =
    RepairSeconds.of(repair_minutes * 60.0) else fail bad_cell(row, :repair_minutes)
  Reliability { failures_per_hour, mean_repair_seconds, scrap_percent }
}

fn read_spaces(row: Row, column: Column) -> Spaces {
  Spaces.of(whole_number(row, column, if_blank: 0)) else fail bad_cell(row, column)
}

fn read_machine(row: Row) -> Machine {
  name = cell(row, :machine)
  if name.is_blank() { fail bad_cell(row, :machine) }

  cycle_seconds =
    CycleSeconds.of(whole_number(row, :cycle_seconds)) else fail bad_cell(row, :cycle_seconds)
  reliability = read_reliability(row)
  spaces = read_spaces(row, :spaces)
  floor_space = read_spaces(row, :floor_space)
  if spaces > floor_space {
    fail problem_in(row, "spaces is {spaces}, but floor_space only has room for {floor_space}")
  }

  Machine { name, cycle_seconds, reliability, spaces, floor_space }
}

fn read_machines(text: Str) -> List<Machine> {
  var reader = csv.reader(text, separator_of(text))
  header = read_header(edit reader)
  check_header(header)

  var machines = List<Machine>(), names = Set<Text>()
  while next_filled_row(edit reader) {
    if reader.row.size != header.size {
      fail csv.ParseError { line: reader.line, kind: :wrong_cell_count }
    }

    row = Row { line: reader.line, header, cells: reader.row }
    check_unnamed_cells(row)
    machine = read_machine(row)
    if not names.add(unicode.nfc(machine.name)) {
      fail problem_in(row, "another machine is already named \"{machine.name}\"")
    }

    machines.push(machine)
  }

  machines
}

pub fn parse(text: Str) -> Line {
  machines = read_machines(text) catch csv.ParseError(e) { fail Problem { message: "{e}" } }
  last = machines.last() else fail Problem { message: "no machines are listed" }

  // This catches a file that lists the storage before each machine.
  if last.floor_space > 0 {
    fail Problem {
      message: "floor_space is the room after a machine, so leave it blank for the last one",
    }
  }

  machines
}
