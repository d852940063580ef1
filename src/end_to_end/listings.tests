// What `group` prints.
import server/scenarios { CommandResult, run_command, write_file }
import /src/main { expect_output, sample, with_tool }
import /src/model

test "groups are ranked by size and then by their first report" with scenarios {
  expected = """
    5 reports in 4 groups

    #1  2 reports (40.0%): 1 2
        line 4: 1,2
        line 5: b: 1 2

    #2  1 report (20.0%): 5 6
        line 2: a: 5 6

    #3  1 report (20.0%): (no frames)
        line 6: lost:

    #4  1 report (20.0%): 7
        line 7: 7

    """
  with_tool(() => {
    expect_output("group", sample, expected)
    expect run_command("group -", input: sample) == CommandResult { stdout: expected }
  })
}

test "groups that aren't shown are still counted" with scenarios {
  expected = """
    5 reports in 4 groups

    #1  2 reports (40.0%): 1 2
        line 4: 1,2

    and 3 more groups with 3 reports

    """
  with_tool(() => {
    expect_output("group --top 1 --examples 1", sample, expected)
    expect_output("group", "", "0 reports in 0 groups\n")
  })
}

test "examples and signatures are never shortened" with scenarios {
  name = "n".repeat(300)
  stack = List.filled_by(100, at => "{at}").join(" ")
  expected = "1 report in 1 group\n\n#1  1 report (100.0%): {stack}\n    line 1: {name}: {stack}\n"
  with_tool(() => expect_output("group", "{name}: {stack}\n", expected))
}

test "group prints what the model does" (drawn: model.Stacks, rule_set: model.RuleSet)
    with scenarios {
  stacks = model.numbers(drawn)
  with_tool(() => {
    write_file("rules", rule_set.file_text())
    expected = model.group_output(stacks, rule_set)
    expect_output("group --rules rules --examples 99", model.input_text(stacks), expected)
  })
}
