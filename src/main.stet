// The command: reads a line's CSV file, and prints a report.
import cli
import io
import system
import ./line { Line }
import ./line_file
import ./order { RackSize }
import ./planner
import ./report
import ./run { longest_run }
import ./trial { ShiftCount, ShiftsInARow, Trial, WarmUpShifts }
import ./warning

type ShiftLength = Duration where is_shift_length(it), "must be whole seconds, from 1s to 8760h"

fn is_shift_length(length: Duration) -> Bool {
  1 <= length.seconds() <= longest_run and length == Duration.from_seconds(length.seconds())
}

const default_runs = 1000

// Simulates breakdowns on a production line, and finds where extra storage adds the most output.
data Options {
  file: cli.FileOrDash,  // a CSV file with a row for each machine, or - for standard input
  add: Size = 5,  // the most storage spaces to add
  rack: RackSize?,  // list what to order, in racks of N spaces and stands of one
  shift_length: ShiftLength = 8h,  // how long a shift lasts, such as 8h or 450m
  shifts: ShiftCount?,  // how many shifts to count in all (enough for 1000 runs by default)
  in_a_row: ShiftsInARow = 1,  // the counted shifts in a run, which keeps its parts between them
  warm_up: WarmUpShifts = 0,  // the uncounted shifts before those, for a line that's never cleared
  seed: Int = 1,  // chooses the random breakdowns
  plain: Bool,  // try each gap and each run by itself: much slower, with the same report
}
  where (shifts else in_a_row) % in_a_row == 0, "--shifts must be a multiple of --in-a-row",
    (warm_up + in_a_row) * shift_length.seconds() <= longest_run,
    "a run, with its warm-up, can't last longer than 8760h"

Options is cli.Cli { file as "FILE" }

fn read_line(file: cli.FileOrDash) -> Line {
  bytes = io.reader_or_stdin(file.path()).read_all()
  text = bytes.utf8() else fail line_file.Problem { message: "the file isn't UTF-8 text" }
  line_file.parse(text)
}

fn report_error(exit_code: u8, message: Str) -> u8 {
  io.report(exit_code, "bufferplan: {system.unquoted_line(message)}")
}

fn main() -> u8 {
  options = cli.read<Options>("bufferplan") catch e { return cli.report(e) }
  line = read_line(options.file) catch e {
    return match e {
      line_file.Problem(problem) => report_error(1, problem.message)
      io.Error(reason) => report_error(2, "{reason}")
    }
  }

  trial = Trial {
    shift_seconds: options.shift_length.seconds(),
    runs: if options.shifts is some(shifts) { shifts / options.in_a_row } else { default_runs },
    seed: options.seed,
    engine: if options.plain { :plain_runs } else { :simd_lanes },
    in_a_row: options.in_a_row,
    warm_up: options.warm_up,
  }

  plan = planner.plan(line, options.add, trial)
  var text = report.describe(line, plan, trial)
  if options.rack is some(rack_size) {
    text.add(report.order_list(line, order.purchases(line, plan.steps, rack_size), rack_size))
  }

  io.with_stdout(add => add(text)) catch e {
    return report_error(3, "the output is incomplete: {e}")
  }

  if warning.find(line, trial) is some(found) {
    Log.line("bufferplan: warning: {system.unquoted_line(found.message(line))}")
  }

  0
}
