// Where a line of stacks or rules ends.
import server/scenarios { CommandResult, run_command, write_file }
import /src/main { expect_error, expect_rules_error, lone_cr, with_tool }

test "lines that end in a lone CR aren't swallowed by a comment or a name" with scenarios {
  with_tool(() => {
    stacks = each("# Monday\ra: 1 2\rb: 3 4\r", "1 2\r3 4\rc: 5 6\n")
    expect_error("group", stacks, "line 1: {lone_cr}")
    expect_rules_error("group --rules", "# Wrappers\rignore 5\r", "line 1: {lone_cr}")
  })
}

type Ending = lf | cr_lf | cr
type Kind = blank | comment | named | unnamed | rule | rule_and_comment
data Line { kind: Kind, ending: Ending }
type SomeLines = List<Line> where it.size <= 6

// Line n is about function n + 1.
fn text_of(lines: [Line]) -> Text {
  var text = ""
  for at, line in lines {
    text.add(match line.kind {
      :blank => " "
      :comment => "# a note"
      :named => "a name: 0 {at + 1}"
      :unnamed => "0 {at + 1}"
      :rule => "ignore {at + 1}"
      :rule_and_comment => "ignore {at + 1} # why"
    })

    text.add(match line.ending {
      :lf => "\n"
      :cr_lf => "\r\n"
      :cr => "\r"
    })
  }

  text
}

// Only a lone CR may be refused.
fn expect_start(result: CommandResult, lines: [Line], start: Str) {
  if result.exit_code == 1 and lines.any(line => line.ending is :cr) { return }
  expect result.exit_code == 0 and result.stdout.starts_with(start)
}

test "whatever ends its line, no report or rule is skipped" (lines: SomeLines) with scenarios {
  stacks = lines.filter(line => line.kind is not :rule | :rule_and_comment)
  report_count = stacks.count(line => line.kind is :named | :unnamed)
  rule_lines = lines.filter(line => line.kind is not :named | :unnamed)
  rule_count = rule_lines.count(line => line.kind is :rule | :rule_and_comment)
  with_tool(() => {
    result = run_command("group", input: text_of(stacks))
    expect_start(result, stacks, "{report_count.with_noun("report")} in ")

    // Each rule moves one of these reports to the first one's group.
    write_file("rules", text_of(rule_lines))
    ruled = run_command("group --rules rules", input: "0\n0 1\n0 2\n0 3\n0 4\n0 5\n0 6\n")
    expect_start(ruled, rule_lines, "7 reports in {7 - rule_count} group")
  })
}
