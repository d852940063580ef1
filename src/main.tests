// These tests run the real main on a simulated machine.
import random
import server/scenarios { CommandResult, run_command, start_command, write_file }

pub const sample = "# Monday\na: 5 6\r\n\n1,2\n  b: 1\t2\nlost:\n7"

// How the program words its errors.
pub const not_a_frame = "isn't a function number from 0 to 4294967295"
pub const not_a_range = "{not_a_frame}, or a range of them"
pub const not_a_rule = "isn't ignore, retain, same, cycles, depth, through, overflow or handler"
pub const zero_byte = "the line has a zero byte, so the file may be damaged"
pub const lone_cr = "lines have to end in LF or CR LF, and not in a lone CR"

pub const note_in_name =
  "a name can't have # between blanks, and a report can't have a note after it"

pub fn with_tool(scene: fn()) {
  scenarios.run(main, autostart: false, files: [("stacks", sample)], scene)
}

// Runs the command on the stacks, from a file and from a pipe.
pub fn expect_output(command: Str, stacks: Str, stdout: Text) {
  write_file("stacks", stacks)
  expect run_command("{command} stacks") == CommandResult { stdout }
  expect run_command(command, input: stacks) == CommandResult { stdout }
}

// Likewise. `error` is the message from the line's number on.
pub fn expect_error(command: Str, stacks: Str, error: Str) {
  write_file("stacks", stacks)
  expect run_command("{command} stacks")
    == CommandResult { exit_code: 1, stderr: "squeeze: stacks, {error}\n" }
  expect run_command(command, input: stacks)
    == CommandResult { exit_code: 1, stderr: "squeeze: standard input, {error}\n" }
}

// The command ends in the option that `text` is the file of rules for.
pub fn expect_rules_error(command: Str, text: [u8], error: Str) {
  write_file("rules", text)
  expect run_command("{command} rules", input: "a: 1\n")
    == CommandResult { exit_code: 1, stderr: "squeeze: rules, {error}\n" }
}

test "a bad report stops the run, with no groups printed" with scenarios {
  with_tool(() => expect_error("group", "1\n\n2 x\n3 y\n", "line 3: 'x' {not_a_frame}"))
}

test "a byte-order mark isn't part of a file's first line" with scenarios {
  expected = "1 report in 1 group\n\n#1  1 report (100.0%): 1\n    line 1: 1 2\n"
  with_tool(() => {
    write_file("rules", "{mark}ignore 2")
    expect_output("group --rules rules", "{mark}1 2", expected)
  })
}

test "a bad rule stops the run" with scenarios {
  with_tool(() => {
    expect_rules_error("group --rules", "ignore 1\nsame 9-3\n", "line 2: the range 9-3 is backward")
    expect run_command("group stacks --rules missing").exit_code == 2
  })
}

test "a missing file or a wrong option exits with 2" with scenarios {
  with_tool(() => {
    expect run_command("group x")
      == CommandResult { exit_code: 2, stderr: "squeeze: \"x\": no such file or folder\n" }
    expect run_command("group stacks --top -1").exit_code == 2
    expect run_command("--help").stdout.contains("usage")
  })
}

test "a reader that goes away ends the tool with 141" with scenarios {
  with_tool(() => {
    process = start_command("group stacks")
    process.close_output()
    expect process.wait_for_exit(1m) == 141
  })
}

test "a second file of rules is refused, and doesn't silently replace the first" with scenarios {
  with_tool(() => {
    write_file("a", "retain 1")
    write_file("b", "ignore 1")
    command = each("group --rules", "preview --new b --rules", "preview --new")
    option = command.cut_last(' ').1 else panic("it ends in an option")
    result = run_command("{command} a {option} b stacks")
    expect result.exit_code == 2 and result.stderr.contains("{option} was given twice")
  })
}

test "an error quotes a word of 40 characters whole, and no more of a longer one" with scenarios {
  forty = "1234567890".repeat(4)
  with_tool(() => {
    expect_error("group", "a: 1 {forty} 2\n", "line 1: '{forty}' {not_a_frame}")
    expect_error(
      "group",
      "a: 1\nb: {"17;".repeat(30)}42\n",
      "line 2: '17;17;17;17;17;17;17;17;17;17;17;17;17;1...' {not_a_frame}",
    )
  })
}

test "so does an error in rules" with scenarios {
  with_tool(() => {
    expect_rules_error(
      "group --rules",
      "ignore 5\n{"é".repeat(41)} 7\n",
      "line 2: '{"é".repeat(40)}...' {not_a_rule}",
    )
    expect_rules_error(
      "preview --new",
      "ignore 1-{"9".repeat(60)}\n",
      "line 1: '1-{"9".repeat(38)}...' {not_a_range}",
    )
  })
}

// Some bytes of a word, and the characters that they're printed as, whatever is next to them.
const glyphs: List<(List<u8>, Text)> = [
  (['x'], "x"),
  (['7'], "7"),
  ([0xc3, 0xa9], "é"),
  ([0xe2, 0x82, 0xac], "€"),
  ([0xf0, 0x9f, 0x92, 0xa5], "💥"),
  ([1], "\u{fffd}"),
  ([0x1b], "\u{fffd}"),
  ([0xff], "\u{fffd}"),
  ([0xe2, 0x80, 0xae], "\u{fffd}"),
  ([0xf0, 0x9f, 0x92], "\u{fffd}"),
]

test "wherever a bad word is, its first 40 printed characters are quoted" (seed: u64)
    with scenarios {
  var rng = random.new(seed)
  size = if rng.below(2) == 0 { 39 + rng.below(4) } else { 1 + rng.below(300) }
  kinds = List.filled_by(1 + rng.below(3), _ => glyphs[rng.below(glyphs.size)])
  var drawn = List.filled_by(size, _ => kinds[rng.below(kinds.size)])
  if drawn.all(glyph => glyph.1 == "7") { drawn[0] = glyphs[0] }
  word = drawn.flat_map(glyph => copy glyph.0)
  shown = drawn.first_items(40).map(glyph => copy glyph.1).join("")
  quote = if size > 40 { "'{shown}...'" } else { "'{shown}'" }
  with_tool(() => {
    write_file("stacks", concat(["1\na: 2 ", word, " 3\n"]))
    expect run_command("group stacks")
      == CommandResult { exit_code: 1, stderr: "squeeze: stacks, line 2: {quote} {not_a_frame}\n" }
    expect_rules_error("group --rules", concat([word, " 1"]), "line 1: {quote} {not_a_rule}")
    expect_rules_error("preview --new", concat(["same 1 ", word]), "line 1: {quote} {not_a_range}")
  })
}

test "a bad depth or overflow stops the run" with scenarios {
  with_tool(() => {
    expect_rules_error(
      "group --rules",
      "depth 4294967295\nthrough 5\noverflow 15\n",
      "line 3: overflow takes one number from 16 to 4294967295",
    )
    expect_rules_error(
      "preview --new",
      "overflow 16\ndepth 4\n# again\ndepth 4\n",
      "line 4: depth is set twice",
    )
  })
}

test "a handler that names no function stops the run, and an unknown rule's error lists handler"
    with scenarios {
  with_tool(() => {
    expect_rules_error(
      "group --rules",
      "handler 7\nhandler 7 8\nhandler # none yet\n",
      "line 3: the rule names no function",
    )
    expect_rules_error("preview --new", "signal 7\n", "line 1: 'signal' {not_a_rule}")
  })
}

test "a zero byte stops the run, even in a name or a comment" with scenarios {
  zeros = "\u{0}".repeat(70)
  with_tool(() => {
    expect_error(
      "group",
      "crash-1: 17 42\ncra{zeros}sh-9: 17 42\ncrash-10: x\n",
      "line 2: {zero_byte}",
    )
    expect_error(
      "group",
      "a: 17 42\n# Tues{zeros[..4]}sh-9: 17 42\nb: 17 42\n",
      "line 2: {zero_byte}",
    )
    expect_rules_error(
      "preview --new",
      "ignore 900\nignore 901 # wrap{zeros[..4]} 902\n",
      "line 2: {zero_byte}",
    )
  })
}

test "its error comes before any other of its line, and after an earlier line's" with scenarios {
  with_tool(() => {
    line = each("x \u{0}", "1\r2 \u{0}", "depth 2 #\u{0}", "1 # a\u{0}: 2", "\u{0}")
    expect_error("group", "1\n{line}", "line 2: {zero_byte}")
    expect_rules_error("group --rules", "depth 1\n{line}", "line 2: {zero_byte}")
    expect_error("group", "y\n{line}", "line 1: 'y' {not_a_frame}")
    expect_rules_error("group --rules", "y\n{line}", "line 1: 'y' {not_a_rule}")
  })
}

// Good lines of each kind. The names and notes may be longer than what's scanned at once.
fn any_stack_line(edit rng: random.Rng) -> Text {
  name = "n".repeat(rng.below(80))
  frames = List.filled_by(rng.below(30), _ => "{rng.below(3)}").join(" ")
  match rng.below(8) {
    0 => ""
    1 => "# {name}: 2"
    2 => frames
    3 => " {name}: {frames}"
    4 => "#{name}: {frames}\r"
    else => "{name}: {frames}"
  }
}

fn any_rule_line(edit rng: random.Rng) -> Text {
  note = "n".repeat(rng.below(80))
  match rng.below(4) {
    0 => ""
    1 => "# {note}"
    2 => "ignore {rng.below(3)}\r"
    else => "same 1 {rng.below(3)} # {note}"
  }
}

// Overwrites a run of bytes. Returns the text, and the number of the line where that run begins.
fn zeroed(edit rng: random.Rng, lines: [Text]) -> (Text, Int) {
  text = lines.join("\n") + "\n"
  start = rng.below(text.size)
  end = min(start + 1 + rng.below(1 << rng.below(9)), text.size)
  (text[..start] + "\u{0}".repeat(end - start) + text[end..], text[..start].count("\n") + 1)
}

test "whatever part of stacks or rules is zeroed, the run stops at that line" (seed: u64)
    with scenarios {
  var rng = random.new(seed)
  (stacks, stack_line) = zeroed(edit rng, List.filled_by(6, _ => any_stack_line(edit rng)))
  (rules, rule_line) = zeroed(edit rng, List.filled_by(6, _ => any_rule_line(edit rng)))
  with_tool(() => {
    write_file("new", "ignore 1")
    expect_error("group", stacks, "line {stack_line}: {zero_byte}")
    expect_error("preview --new new", stacks, "line {stack_line}: {zero_byte}")
    for command in ["group --rules", "preview --new", "preview --new new --rules"] {
      expect_rules_error(command, rules, "line {rule_line}: {zero_byte}")
    }
  })
}

const mark = "\u{feff}"

test "exports and rules that begin with byte-order marks can be joined" with scenarios {
  stacks = "{mark}# week: 1\r\na: 17 900 42\r\n{mark}# week: 2\r\n{mark}17 42 901\n"
    + "{mark}{mark}b: 17 42\n{mark}\n{mark} 5\n{mark}"
  expected = """
    4 reports in 2 groups

    #1  3 reports (75.0%): 17 42
        line 2: a: 17 900 42
        line 4: 17 42 901
        line 5: b: 17 42

    #2  1 report (25.0%): 5
        line 7: 5

    """
  with_tool(() => {
    write_file("rules", "{mark}ignore 900\n{mark}# more\n{mark}{mark}ignore 901\n")
    expect_output("group --rules rules", stacks, expected)
  })
}

// An example is shown without its blanks, which mustn't bring its mark to the start of the line.
test "a mark anywhere else is part of a name or a word" with scenarios {
  expected = """
    2 reports in 1 group

    #1  2 reports (100.0%): 2
        line 1: {mark}# week: 2
        line 2: a{mark}: 2

    """
  with_tool(() => {
    expect_output("group", " {mark}# week: 2\na{mark}: 2\n", expected)
    expect_error("group", each(" {mark}1", "a:{mark}1"), "line 1: '{mark}1' {not_a_frame}")
    expect_rules_error("group --rules", " {mark}1", "line 1: '{mark}1' {not_a_rule}")
  })
}

// Most of these are errors, and a mark before them mustn't change which.
const odd_lines: List<Text> = [
  "#",
  "#note",
  "##\t1: 2",
  "x",
  "\r1",
  "1\r2",
  "1 # a: 2",
  "\u{0}",
  " {mark}# a: 2",
  "\t{mark}",
  "1{mark}",
]

// Returns the text without marks at the start of its lines, and with some.
fn with_and_without_marks(edit rng: random.Rng, take lines: List<Text>) -> (Text, Text) {
  lines.insert(rng.below(lines.size + 1), odd_lines.get(rng.below(2 * odd_lines.size)) else "")
  marked = lines.map(line => mark.repeat([0, 1, 1, 2, 30][rng.below(5)]) + line)
  (lines.join("\n"), marked.join("\n"))
}

fn results_for(stacks: Str, rules: Str) -> List<CommandResult> {
  write_file("stacks", stacks)
  write_file("rules", rules)
  commands: List<Text> = ["group --examples 9", "group --rules rules", "preview --new rules"]
  commands.flat_map(command => [
    run_command("{command} stacks"),
    run_command(command, input: stacks),
  ])
}

test "byte-order marks at the start of any lines never change an answer" (seed: u64)
    with scenarios {
  var rng = random.new(seed)
  stacks = with_and_without_marks(edit rng, List.filled_by(6, _ => any_stack_line(edit rng)))
  rules = with_and_without_marks(edit rng, List.filled_by(3, _ => any_rule_line(edit rng)))
  with_tool(() => {
    expect results_for(stacks.1, rules.1) == results_for(stacks.0, rules.0)
  })
}
