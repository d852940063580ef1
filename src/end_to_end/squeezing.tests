// Folding, and the rules `ignore`, `retain`, `same` and `cycles`.
import server/scenarios { write_file }
import /src/main { expect_output, with_tool }

test "only whole repeats of up to eight frames are folded" with scenarios {
  stacks = """
    a: 1 2 1 2 1
    b: 1 2 1 2
    c: 1 2
    d: 1 2 3 4 5 6 7 8 1 2 3 4 5 6 7 8
    e: 1 2 3 4 5 6 7 8 9 1 2 3 4 5 6 7 8 9
    f: 1 2 3 4 5 6 7 8
    g: 1 2 3 4 5 6 7 8 9

    """
  expected = """
    7 reports in 5 groups

    #1  2 reports (28.6%): 1 2
        line 2: b: 1 2 1 2

    #2  2 reports (28.6%): 1 2 3 4 5 6 7 8
        line 4: d: 1 2 3 4 5 6 7 8 1 2 3 4 5 6 7 8

    #3  1 report (14.3%): 1 2 1
        line 1: a: 1 2 1 2 1

    and 2 more groups with 2 reports

    """
  with_tool(() => expect_output("group --top 3 --examples 1", stacks, expected))
}

// This is the rare case that NOTES.md gives.
test "two turns of a recursion can be in another group than three or more" with scenarios {
  stacks = """
    1 2 3 2 1 2 3 1 3 2 3 1 2 1 3 2 3 1 3 1 2 3 2 3 1 3 1 2 9
    1 2 3 2 1 2 3 1 3 2 3 1 2 1 3 2 3 1 3 1 2 3 2 3 1 3 1 2 3 2 3 1 3 1 2 9
    1 2 3 2 1 2 3 1 3 2 3 1 2 1 3 2 3 1 3 1 2 3 2 3 1 3 1 2 3 2 3 1 3 1 2 3 2 3 1 3 1 2 9

    """
  expected = """
    3 reports in 2 groups

    #1  2 reports (66.7%): 1 2 3 1 2 9

    #2  1 report (33.3%): 1 2 3 2 1 2 3 1 2 9

    """
  with_tool(() => expect_output("group --examples 0", stacks, expected))
}

test "ignore and retain apply along a chain of same rules, and an emptied stack isn't renamed"
    with scenarios {
  stacks = """
    a: 5 20 11 6
    b: 5 40 4294967295 6
    c: 5 30 40 6
    d: 4294967295 11 11
    e: 70 11 11

    """
  expected = """
    5 reports in 4 groups

    #1  2 reports (40.0%): 5 20 6

    #2  1 report (20.0%): 5 20 20 6

    #3  1 report (20.0%): 4294967295 11 11

    #4  1 report (20.0%): 70 11 11

    """
  with_tool(() => {
    write_file(
      "rules",
      "same 30 40\nretain 40\nsame 20 30\nignore 10-29\nsame 70 4294967295\nignore 70\n",
    )
    expect_output("group --rules rules --examples 0", stacks, expected)
  })
}

test "a preview shows the split from lowering cycles, and no change for a renamed group"
    with scenarios {
  stacks = """
    a: 1 2 1 2
    b: 1 2
    c: 1 2 1 2
    d: 1 2 1 2
    e: 8 8 9
    f: 8 9
    g: 5 6 5 6

    """
  expected = """
    7 reports in 3 groups under the old rules, and in 4 under the new
    0 merges, 1 split, 2 groups with the same reports as before

    Split of old #1 (4 reports): 1 2
      3 to new #1 (3 reports): 1 2 1 2
        line 1: a: 1 2 1 2
        line 3: c: 1 2 1 2
      1 to new #3 (1 report): 1 2
        line 2: b: 1 2

    """
  with_tool(() => {
    write_file("old", "cycles 2\n")
    write_file("new", "cycles 1\nsame 3 9\n")
    expect_output("preview --rules old --new new --examples 2", stacks, expected)
  })
}
