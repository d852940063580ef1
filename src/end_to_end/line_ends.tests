// Where a line of stacks or rules ends.
import server/scenarios { CommandResult, run_command, write_file }
import /src/main { expect_error, expect_output, expect_rules_error, lone_cr, with_tool }

test "lines that end in a lone CR aren't swallowed by a comment or a name" with scenarios {
  with_tool(() => {
    stacks = each("# Monday\ra: 1 2\rb: 3 4\r", "1 2\r3 4\rc: 5 6\n")
    expect_error("group", stacks, "line 1: {lone_cr}")
    expect_rules_error("group --rules", "# Wrappers\rignore 5\r", "line 1: {lone_cr}")
  })
}

test "a lone CR is reported by its line, though an earlier one ends in CR LF" with scenarios {
  stacks = "a: 1 2\r\n# Monday\rb: 3 4\nc: 4294967296\n"
  with_tool(() => expect_error("group", stacks, "line 2: {lone_cr}"))
}

test "a last line with no line end is a whole report, and commas only separate numbers"
    with scenarios {
  stacks = "a: 0 17 1 42\nb: 017,042\nc: 1000 17 42\n,,,\nlost:\nd: 17 4"
  expected = """
    6 reports in 4 groups

    #1  2 reports (33.3%): 17 42
        line 1: a: 0 17 1 42
        line 2: b: 017,042

    #2  2 reports (33.3%): (no frames)
        line 4: ,,,
        line 5: lost:

    #3  1 report (16.7%): 1000 17 42
        line 3: c: 1000 17 42

    #4  1 report (16.7%): 17 4
        line 6: d: 17 4

    """
  with_tool(() => {
    write_file("rules", "ignore 1,000\n")
    expect_output("group --rules rules", stacks, expected)
  })
}

type Ending = lf | cr_lf | cr
type Kind = blank | comment | named | unnamed | rule | rule_and_comment
data Line { kind: Kind, ending: Ending }
type SomeLines = List<Line> where it.size <= 6

// Line n is about function n + 1.
fn text_of(lines: [Line]) -> Text {
  var text = ""
  for at, line in lines {
    text.add(match line.kind {
      :blank => " "
      :comment => "# a note"
      :named => "a name: 0 {at + 1}"
      :unnamed => "0 {at + 1}"
      :rule => "ignore {at + 1}"
      :rule_and_comment => "ignore {at + 1} # why"
    })

    text.add(match line.ending {
      :lf => "\n"
      :cr_lf => "\r\n"
      :cr => "\r"
    })
  }

  text
}

// Only a lone CR may be refused.
fn expect_start(result: CommandResult, lines: [Line], start: Str) {
  if result.exit_code == 1 and lines.any(line => line.ending is :cr) { return }
  expect result.exit_code == 0 and result.stdout.starts_with(start)
}

test "whatever ends its line, no report or rule is skipped" (lines: SomeLines) with scenarios {
  stacks = lines.filter(line => line.kind is not :rule | :rule_and_comment)
  report_count = stacks.count(line => line.kind is :named | :unnamed)
  rule_lines = lines.filter(line => line.kind is not :named | :unnamed)
  rule_count = rule_lines.count(line => line.kind is :rule | :rule_and_comment)
  with_tool(() => {
    result = run_command("group", input: text_of(stacks))
    expect_start(result, stacks, "{report_count.with_noun("report")} in ")

    // Each rule moves one of these reports to the first one's group.
    write_file("rules", text_of(rule_lines))
    ruled = run_command("group --rules rules", input: "0\n0 1\n0 2\n0 3\n0 4\n0 5\n0 6\n")
    expect_start(ruled, rule_lines, "7 reports in {7 - rule_count} group")
  })
}
