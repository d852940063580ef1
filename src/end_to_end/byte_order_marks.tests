// Byte-order marks in stacks and rules.
import random
import server/scenarios { CommandResult, run_command, write_file }
import /src/main {
  expect_error, expect_output, expect_rules_error, not_a_frame, not_a_rule, with_tool,
}
import ./good_lines { any_rule_line, any_stack_line }

const mark = "\u{feff}"

test "a byte-order mark isn't part of a file's first line" with scenarios {
  expected = "1 report in 1 group\n\n#1  1 report (100.0%): 1\n    line 1: 1 2\n"
  with_tool(() => {
    write_file("rules", "{mark}ignore 2")
    expect_output("group --rules rules", "{mark}1 2", expected)
  })
}

test "exports and rules that begin with byte-order marks can be joined" with scenarios {
  stacks = "{mark}# week: 1\r\na: 17 900 42\r\n{mark}# week: 2\r\n{mark}17 42 901\n"
    + "{mark}{mark}b: 17 42\n{mark}\n{mark} 5\n{mark}"
  expected = """
    4 reports in 2 groups

    #1  3 reports (75.0%): 17 42
        line 2: a: 17 900 42
        line 4: 17 42 901
        line 5: b: 17 42

    #2  1 report (25.0%): 5
        line 7: 5

    """
  with_tool(() => {
    write_file("rules", "{mark}ignore 900\n{mark}# more\n{mark}{mark}ignore 901\n")
    expect_output("group --rules rules", stacks, expected)
  })
}

// An example is shown without its blanks, which mustn't bring its mark to the start of the line.
test "a byte-order mark that doesn't begin its line is part of a name or a word" with scenarios {
  expected = """
    2 reports in 1 group

    #1  2 reports (100.0%): 2
        line 1: {mark}# week: 2
        line 2: a{mark}: 2

    """
  with_tool(() => {
    expect_output("group", " {mark}# week: 2\na{mark}: 2\n", expected)
    expect_error("group", each(" {mark}1", "a:{mark}1"), "line 1: '{mark}1' {not_a_frame}")
    expect_rules_error("group --rules", " {mark}1", "line 1: '{mark}1' {not_a_rule}")
  })
}

// Most of these are errors, and a mark before them mustn't change which.
const odd_lines: List<Text> = [
  "#",
  "#note",
  "##\t1: 2",
  "x",
  "\r1",
  "1\r2",
  "1 # a: 2",
  "\u{0}",
  " {mark}# a: 2",
  "\t{mark}",
  "1{mark}",
]

// Returns the text without marks at the start of its lines, and with some.
fn with_and_without_marks(edit rng: random.Rng, take lines: List<Text>) -> (Text, Text) {
  lines.insert(rng.below(lines.size + 1), odd_lines.get(rng.below(2 * odd_lines.size)) else "")
  marked = lines.map(line => mark.repeat([0, 1, 1, 2, 30][rng.below(5)]) + line)
  (lines.join("\n"), marked.join("\n"))
}

fn results_for(stacks: Str, rules: Str) -> List<CommandResult> {
  write_file("stacks", stacks)
  write_file("rules", rules)
  commands: List<Text> = ["group --examples 9", "group --rules rules", "preview --new rules"]
  commands.flat_map(command => [
    run_command("{command} stacks"),
    run_command(command, input: stacks),
  ])
}

test "byte-order marks at the start of any lines never change an answer" (seed: u64)
    with scenarios {
  var rng = random.new(seed)
  stacks = with_and_without_marks(edit rng, List.filled_by(6, _ => any_stack_line(edit rng)))
  rules = with_and_without_marks(edit rng, List.filled_by(3, _ => any_rule_line(edit rng)))
  with_tool(() => {
    expect results_for(stacks.1, rules.1) == results_for(stacks.0, rules.0)
  })
}
