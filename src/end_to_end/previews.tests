// What `preview` prints. Its tests of one rule are with that rule's other tests.
import random
import server/scenarios { run_command, write_file }
import /src/main { expect_output, with_tool }
import /src/model

test "one group can take part in a merge and a split" with scenarios {
  stacks = "1 8 2\n1 2\n1 9 2\n1 9 2\n5 9\n6 8\n6\n"
  expected = """
    7 reports in 4 groups under the old rules, and in 5 under the new
    1 merge, 2 splits, 1 group with the same reports as before

    Merge into new #1 (3 reports): 1 2
      2 from old #2 (2 reports): 1 9 2
        line 3: 1 9 2
      and 1 more group with 1 report

    Split of old #1 (2 reports): 1 2
      1 to new #2 (1 report): 1 8 2
        line 1: 1 8 2
      and 1 more group with 1 report

    and 1 more split

    """
  with_tool(() => {
    write_file("old", "ignore 8")
    write_file("new", "ignore 9")
    expect_output("preview --rules old --new new --top 1", stacks, expected)
    expect run_command("preview --rules old", input: stacks).exit_code == 2
  })
}

test "a preview shows the merges that move the most reports" with scenarios {
  stacks =
    "30 1\n30 900 1\n900 30 1\n" + "10 1\n".repeat(4) + "10 900 1\n" + "20 1\n20 900 1\n".repeat(2)
  expected = """
    12 reports in 7 groups under the old rules, and in 3 under the new
    3 merges, 0 splits, 0 groups with the same reports as before

    Merge into new #2 (4 reports): 20 1
      2 from old #2 (2 reports): 20 1
      2 from old #3 (2 reports): 20 900 1

    Merge into new #3 (3 reports): 30 1
      1 from old #4 (1 report): 30 1
      1 from old #5 (1 report): 30 900 1
      and 1 more group with 1 report

    and 1 more merge

    """
  with_tool(() => {
    write_file("new", "ignore 900\n")
    expect_output("preview --new new --top 2 --examples 0", stacks, expected)
  })
}

test "splits are listed by the reports that they move, and then by rank" with scenarios {
  stacks = """
    a: 30 1
    b: 30 2
    c: 10 2
    d: 10 1
    e: 10 1
    f: 10 1
    g: 10 1
    h: 20 1
    i: 20 2
    j: 20 2
    k: 20 1

    """
  expected = """
    11 reports in 3 groups under the old rules, and in 6 under the new
    0 merges, 3 splits, 0 groups with the same reports as before

    Split of old #2 (4 reports): 20
      2 to new #2 (2 reports): 20 1
        line 8: h: 20 1
      2 to new #3 (2 reports): 20 2
        line 9: i: 20 2

    Split of old #1 (5 reports): 10
      4 to new #1 (4 reports): 10 1
        line 4: d: 10 1
      1 to new #6 (1 report): 10 2
        line 3: c: 10 2

    Split of old #3 (2 reports): 30
      1 to new #4 (1 report): 30 1
        line 1: a: 30 1
      1 to new #5 (1 report): 30 2
        line 2: b: 30 2

    """
  with_tool(() => {
    write_file("old", "depth 1\n")
    write_file("new", "depth 2\n")
    expect_output("preview --rules old --new new", stacks, expected)
  })
}

fn expect_models_preview(stacks: [List<Int>], old_rules: model.RuleSet, new_rules: model.RuleSet) {
  command = "preview --rules old --new new --top 99 --examples 99"
  with_tool(() => {
    write_file("old", old_rules.file_text())
    write_file("new", new_rules.file_text())
    expected = model.preview_output(stacks, old_rules, new_rules)
    expect_output(command, model.input_text(stacks), expected)
  })
}

test "preview prints what two runs of the model show" (
  drawn: model.Stacks,
  old_rules: model.RuleSet,
  new_rules: model.RuleSet,
) with scenarios {
  expect_models_preview(model.numbers(drawn), old_rules, new_rules)
}

test "preview agrees with the model on many short stacks, where merges, splits and ties are common" (
  old_rules: model.RuleSet,
  new_rules: model.RuleSet,
  seed: u64,
) with scenarios {
  var rng = random.new(seed)
  stacks = List.filled_by(40, _ => List.filled_by(rng.below(4), _ => rng.below(6)))
  expect_models_preview(stacks, old_rules, new_rules)
}
