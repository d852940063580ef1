// The rules `depth` and `through`.
import server/scenarios { run_command, write_file }
import /src/main { expect_output, with_tool }

test "depth cuts a stack once it's squeezed, and keeps its retained frames" with scenarios {
  stacks = """
    a: 17 900 42 43 1
    b: 17 17 42 17 42 43 8 9
    c: 17 42 43
    d: 17 42 43 5 950 6 950 1
    e: 950 17 42 43
    f: 900 901 902 903
    g: 900 901 902 904
    h: 17 42

    """
  expected = """
    8 reports in 6 groups

    #1  3 reports (37.5%): 17 42 43
        line 1: a: 17 900 42 43 1
        line 2: b: 17 17 42 17 42 43 8 9
        line 3: c: 17 42 43

    #2  1 report (12.5%): 17 42 43 950 950
        line 4: d: 17 42 43 5 950 6 950 1

    #3  1 report (12.5%): 950 17 42
        line 5: e: 950 17 42 43

    #4  1 report (12.5%): 900 901 902 903
        line 6: f: 900 901 902 903

    #5  1 report (12.5%): 900 901 902 904
        line 7: g: 900 901 902 904

    #6  1 report (12.5%): 17 42
        line 8: h: 17 42

    """
  with_tool(() => {
    write_file("rules", "depth 3\nignore 900-999\nretain 950\n")
    expect_output("group --rules rules", stacks, expected)
  })
}

test "the functions of a through rule stay, and aren't counted for the depth" with scenarios {
  stacks = """
    a: 10 11 50 12 51 13 52
    b: 10 10 11 19 50 12 51 60
    c: 10 11 70 71 72
    d: 80 50 51 52
    e: 7 50 51
    f: 10 11 12
    g: 18 50 51 52 18 13

    """
  expected = """
    7 reports in 5 groups

    #1  2 reports (28.6%): 10 11 50 12 51

    #2  2 reports (28.6%): 7 50 51

    #3  1 report (14.3%): 10 11 70 71

    #4  1 report (14.3%): 10 11 12

    #5  1 report (14.3%): 18 50 51 18

    """
  with_tool(() => {
    write_file("rules", "through 10-19, 80\nsame 7 80\nignore 19\nretain 18\ndepth 2\n")
    expect_output("group --rules rules --examples 0", stacks, expected)
  })
}

test "a preview sees a change past the cut" with scenarios {
  expected = """
    2 reports in 1 group under the old rules, and in 2 under the new
    0 merges, 1 split, 0 groups with the same reports as before

    Split of old #1 (2 reports): 1 2
      1 to new #1 (1 report): 1 2 9
      1 to new #2 (1 report): 1 2

    """
  with_tool(() => {
    write_file("old", "depth 2")
    write_file("new", "depth 2\nretain 9")
    expect_output("preview --rules old --new new --examples 0", "1 2 3 9\n1 2 3\n", expected)
  })
}

test "a preview shows the merges from changing depth and through" with scenarios {
  stacks = """
    a: 10 50 51 1
    b: 10 60 61 1
    c: 20 21 22 1
    d: 20 21 23 1
    e: 10 50 52
    f: 30

    """
  expected = """
    6 reports in 6 groups under the old rules, and in 5 under the new
    1 merge, 0 splits, 4 groups with the same reports as before

    Merge into new #1 (2 reports): 20 21
      1 from old #3 (1 report): 20 21 22
        line 3: c: 20 21 22 1
      1 from old #4 (1 report): 20 21 23
        line 4: d: 20 21 23 1

    """
  with_tool(() => {
    write_file("old", "depth 3\n")
    write_file("new", "depth 2\nthrough 10\n")
    expect_output("preview --rules old --new new", stacks, expected)
  })
}

test "a preview shows what through does where nothing else differs" with scenarios {
  with_tool(() => {
    write_file("old", "depth 1")
    write_file("new", "depth 1\nthrough 9")
    (command, changes) = each(
      ("preview --rules old --new new", "\n0 merges, 1 split, "),
      ("preview --rules new --new old", "\n1 merge, 0 splits, "),
    )
    expect run_command(command, input: "9 1\n9 2\n").stdout.contains(changes)
  })
}
