// Runs the real main on a simulated machine. This file has the tests of the command line, and the
// helpers for those in end_to_end/, which has a file for each subject.
import server/scenarios { CommandResult, run_command, start_command, write_file }

pub const sample = "# Monday\na: 5 6\r\n\n1,2\n  b: 1\t2\nlost:\n7"

// How the program words its errors.
pub const not_a_frame = "isn't a function number from 0 to 4294967295"
pub const not_a_range = "{not_a_frame}, or a range of them"
pub const not_a_rule = "isn't ignore, retain, same, cycles, depth, through, overflow or handler"
pub const zero_byte = "the line has a zero byte, so the file may be damaged"
pub const lone_cr = "lines have to end in LF or CR LF, and not in a lone CR"

pub const note_in_name =
  "a name can't have # between blanks, and a report can't have a note after it"

pub fn with_tool(scene: fn()) {
  scenarios.run(main, autostart: false, files: [("stacks", sample)], scene)
}

// Runs the command on the stacks, from a file and from a pipe.
pub fn expect_output(command: Str, stacks: Str, stdout: Text) {
  write_file("stacks", stacks)
  expect run_command("{command} stacks") == CommandResult { stdout }
  expect run_command(command, input: stacks) == CommandResult { stdout }
}

// Likewise. `error` is the message from the line's number on.
pub fn expect_error(command: Str, stacks: Str, error: Str) {
  write_file("stacks", stacks)
  expect run_command("{command} stacks")
    == CommandResult { exit_code: 1, stderr: "squeeze: stacks, {error}\n" }
  expect run_command(command, input: stacks)
    == CommandResult { exit_code: 1, stderr: "squeeze: standard input, {error}\n" }
}

// The command ends in the option that `text` is the file of rules for.
pub fn expect_rules_error(command: Str, text: [u8], error: Str) {
  write_file("rules", text)
  expect run_command("{command} rules", input: "a: 1\n")
    == CommandResult { exit_code: 1, stderr: "squeeze: rules, {error}\n" }
}

test "a missing file or a wrong option exits with 2" with scenarios {
  with_tool(() => {
    expect run_command("group x")
      == CommandResult { exit_code: 2, stderr: "squeeze: \"x\": no such file or folder\n" }
    expect run_command("group stacks --top -1").exit_code == 2
    expect run_command("--help").stdout.contains("usage")
  })
}

test "a reader that goes away ends the tool with 141" with scenarios {
  with_tool(() => {
    process = start_command("group stacks")
    process.close_output()
    expect process.wait_for_exit(1m) == 141
  })
}

test "a second file of rules is refused, and doesn't silently replace the first" with scenarios {
  with_tool(() => {
    write_file("a", "retain 1")
    write_file("b", "ignore 1")
    command = each("group --rules", "preview --new b --rules", "preview --new")
    option = command.cut_last(' ').1 else panic("it ends in an option")
    result = run_command("{command} a {option} b stacks")
    expect result.exit_code == 2 and result.stderr.contains("{option} was given twice")
  })
}
