// The command line, the files and the exit codes.
import cli
import io
import system
import ./reports { BadLine }

// Counts crash reports.
data Options { stacks: cli.FileOrDash? }

Options is cli.Cli { stacks as "STACKS" }

fn count_reports(stacks: cli.FileOrDash?) -> Int {
  var count = 0, line = 0
  io.reader_or_stdin(stacks?.path()).each_line(text => {
    line += 1
    stack = reports.parse_stack(text) catch e { fail BadLine { line, problem: e.problem() } }
    if stack is not none { count += 1 }
  })

  count
}

fn report_error(exit_code: u8, message: Str) -> u8 {
  io.report(exit_code, "squeeze: {system.unquoted_line(message)}")
}

fn main() -> u8 {
  options = cli.read<Options>("squeeze") catch e { return cli.report(e) }
  count = count_reports(options.stacks) catch e {
    return match e {
      BadLine(bad) => report_error(1, "line {bad.line}: {bad.problem}")
      io.Error(reason) => report_error(2, "{reason}")
    }
  }

  Console.print(count.with_noun("report"))
  0
}
