// The rule `overflow`.
import server/scenarios { write_file }
import /src/main { expect_output, with_tool }

test "overflows of one cycle share a group, which no other report joins" with scenarios {
  stacks = """
    a: 42 43 44 42 43 44 42 43 44 42 43 44 42 43 44 42
    b: 7 8 44 42 43 44 42 43 44 42 43 44 42 43 44 42 43 44 42 1
    c: 43 900 45 42 43 900 45 42 43 900 45 42 43 900 45 42 43 900 45 42 43 900
    d: 42 43 44 42 43 44 42 43 44 42 43 44 42 43 44
    e: 42 43 44
    f: 900 900 900 900 900 900 900 900 900 900 900 900 900 900 900 900 900 900 900 900

    """
  expected = """
    6 reports in 3 groups

    #1  3 reports (50.0%): 42 43 44 (overflow)
        line 1: a: 42 43 44 42 43 44 42 43 44 42 43 44 42 43 44 42
        line 2: b: 7 8 44 42 43 44 42 43 44 42 43 44 42 43 44 42 43 44 42 1
        line 3: c: 43 900 45 42 43 900 45 42 43 900 45 42 43 900 45 42 43 900 45 42 43 900

    #2  2 reports (33.3%): 42 43 44
        line 4: d: 42 43 44 42 43 44 42 43 44 42 43 44 42 43 44
        line 5: e: 42 43 44

    #3  1 report (16.7%): 900 900 900 900 900 900 900 900 900 900 900 900 900 900 900 900 900 900 900 900
        line 6: f: 900 900 900 900 900 900 900 900 900 900 900 900 900 900 900 900 900 900 900 900

    """
  with_tool(() => {
    write_file("rules", "overflow 16\nignore 900\nsame 44 45\n")
    expect_output("group --rules rules", stacks, expected)
  })
}

test "an overflow keeps the lowest turn of its first run, and its retained frames" with scenarios {
  stacks = """
    a: 3 1 3 2 3 1 3 2 3 1 3 2 3 1 3 2
    b: 950 6 10 9 10 9 10 9 10 9 10 9 10 9 10 9 10 9 7 950 950 1
    c: 8 8 8 8 8 8 8 8 8 8 8 8 8 8 8 8 5 5 5 5 5 5 5 5 5 5 5 5 5 5 5 5 5 5 5 5 5 5 5 5 5 5 5 5 5 5
    d: 4 7 4 4 7 4 4 7 4 4 7 4 4 7 4 4 7 4
    e: 1 2 3 4 5 1 2 3 4 5 1 2 3 4 5 1 2 3 4 5
    f: 950 6 950 6 950 6 950 6 950 6 950 6 950 6 950 6
    g: 8 8 8 8 8 8 8 8 8 8 8 8 8 8 8 5 5 5 5 5 5 5 5 5 5 5 5 5 5 5 5

    """
  expected = """
    7 reports in 7 groups

    #1  1 report (14.3%): 1 3 2 3 (overflow)

    #2  1 report (14.3%): 950 9 10 950 950 (overflow)

    #3  1 report (14.3%): 8 (overflow)

    #4  1 report (14.3%): 4 4 7 (overflow)

    #5  1 report (14.3%): 1

    #6  1 report (14.3%): 950 950 950 950 950 950 950 950

    #7  1 report (14.3%): 5 (overflow)

    """
  with_tool(() => {
    write_file("rules", "overflow 16\ndepth 1\ncycles 4\nretain 950\n")
    expect_output("group --rules rules --examples 0", stacks, expected)
  })
}

test "a preview shows the merges and splits from adding overflow" with scenarios {
  stacks = """
    a: 42 43 42 43 42 43 42 43 42 43 42 43 42 43 42 43
    b: 43 42 43 42 43 42 43 42 43 42 43 42 43 42 43 42 43
    c: 42 43 42 43

    """
  expected = """
    3 reports in 2 groups under the old rules, and in 2 under the new
    1 merge, 1 split, 0 groups with the same reports as before

    Merge into new #1 (2 reports): 42 43 (overflow)
      1 from old #1 (2 reports): 42 43
        line 1: a: 42 43 42 43 42 43 42 43 42 43 42 43 42 43 42 43
      1 from old #2 (1 report): 43 42 43
        line 2: b: 43 42 43 42 43 42 43 42 43 42 43 42 43 42 43 42 43

    Split of old #1 (2 reports): 42 43
      1 to new #1 (2 reports): 42 43 (overflow)
        line 1: a: 42 43 42 43 42 43 42 43 42 43 42 43 42 43 42 43
      1 to new #2 (1 report): 42 43
        line 3: c: 42 43 42 43

    """
  with_tool(() => {
    write_file("old", "")
    write_file("new", "overflow 16\n")
    expect_output("preview --rules old --new new", stacks, expected)
  })
}
