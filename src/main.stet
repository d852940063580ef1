// The command line, the files and the exit codes.
import cli
import io
import system
import ./input
import ./jobs { Settings }
import ./preview
import ./printing
import ./reports { BadLine }
import ./results
import ./rule_files
import ./rules { Rules }

// Squeezes wrapper frames and recursion out of call stacks, and groups the crashes.
type Command =
  | group(stacks: cli.FileOrDash?, GroupOptions)      // print the groups, largest first
  | preview(stacks: cli.FileOrDash?, PreviewOptions)  // show what new rules would merge or split

data GroupOptions {
  rules: cli.File?,    // the frames to ignore, retain or treat as the same
  top: Size = 20,      // how many groups to show
  examples: Size = 3,  // how many original reports to show for each
}

data PreviewOptions {
  rules: cli.File?,    // the rules in use now
  new: cli.File,       // the rules that would replace them
  top: Size = 5,       // how many merges and splits to show, and how many parts of each
  examples: Size = 1,  // how many original reports to show for each part
}

Command is cli.Cli
GroupOptions is cli.Cli
PreviewOptions is cli.Cli

// The ways that a run can fail. Each one holds the message for the user.
type Failure = bad_input(Text) | read_failed(Text) | write_failed(Text)

fn bad_input(file_name: Str, bad: BadLine) -> Failure {
  :bad_input("{file_name}, line {bad.line}: {bad.problem}")
}

fn read_rules(named: cli.File?) -> Rules {
  file = named else return rules.defaults()
  text = io.read(file.path()) catch e { fail Failure.read_failed("{e}") }
  rule_files.parse(text) catch bad { fail bad_input(file.text(), bad) }
}

// Returns the text to print.
fn count_and_list(command: Command, path: Path?, take settings: Settings) -> Text {
  tally = input.tally(input.open(path), settings)
  match command {
    :group(_, options) => printing.groups_text(results.largest_groups(tally, options.top))
    :preview(_, options) => printing.preview_text(preview.preview(tally, options.top))
  }
}

fn run(command: Command) {
  (stacks, settings) = match command {
    :group(stacks, options) => {
      (stacks, Settings(read_rules(options.rules), none, options.examples))
    }
    :preview(stacks, options) => {
      (stacks, Settings(read_rules(options.rules), read_rules(options.new), options.examples))
    }
  }

  file = stacks?.file()
  text = count_and_list(command, file?.path(), settings) catch e {
    match e {
      BadLine(bad) => fail bad_input(file?.text() else "standard input", bad)
      io.Error(reason) => fail Failure.read_failed("{reason}")
    }
  }

  io.with_stdout(add => add(text)) catch e {
    fail Failure.write_failed("the output is incomplete: {e.text()}")
  }
}

// Prints the message on standard error, with any control characters escaped, and returns the code.
fn report_error(exit_code: u8, message: Str) -> u8 {
  io.report(exit_code, "squeeze: {system.unquoted_line(message)}")
}

fn main() -> u8 {
  command = cli.read<Command>("squeeze", reject_repeats: true) catch e { return cli.report(e) }
  run(command) catch failure {
    return match failure {
      :bad_input(message) => report_error(1, message)
      :read_failed(message) => report_error(2, message)
      :write_failed(message) => report_error(3, message)
    }
  }

  0
}
