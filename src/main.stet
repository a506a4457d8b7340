// The command: reads a line's CSV file, and prints a report.
import cli
import io
import system
import ./line { Line }
import ./line_file

// Simulates breakdowns on a production line, and finds where extra storage adds the most output.
data Options {
  file: cli.FileOrDash,  // a CSV file with a row for each machine, or - for standard input
}

Options is cli.Cli { file as "FILE" }

fn read_line(file: cli.FileOrDash) -> Line {
  bytes = io.reader_or_stdin(file.path()).read_all()
  text = bytes.utf8() else fail line_file.Problem { message: "the file isn't UTF-8 text" }
  line_file.parse(text)
}

fn report_error(exit_code: u8, message: Str) -> u8 {
  io.report(exit_code, "bufferplan: {system.unquoted_line(message)}")
}

fn main() -> u8 {
  options = cli.read<Options>("bufferplan") catch e { return cli.report(e) }
  line = read_line(options.file) catch e {
    return match e {
      line_file.Problem(problem) => report_error(1, problem.message)
      io.Error(reason) => report_error(2, "{reason}")
    }
  }

  text = "{line.size.with_noun("machine", "machines")}\n"
  io.with_stdout(add => add(text)) catch e {
    return report_error(3, "the output is incomplete: {e}")
  }

  0
}
