// The rule `handler`, by itself and with the others.
import server/scenarios { run_command, write_file }
import /src/main { expect_output, with_tool }

test "a stack that begins in a handler joins the crash that comes after it" with scenarios {
  stacks = """
    a: 50 51 7 17 42 1
    b: 52 7 17 42 1
    c: 17 42 1
    d: 50 51 1
    e: 7 17 43 1

    """
  expected = """
    5 reports in 3 groups

    #1  3 reports (60.0%): 17 42 1
        line 1: a: 50 51 7 17 42 1
        line 2: b: 52 7 17 42 1
        line 3: c: 17 42 1

    #2  1 report (20.0%): 50 51 1
        line 4: d: 50 51 1

    #3  1 report (20.0%): 17 43 1
        line 5: e: 7 17 43 1

    """
  with_tool(() => {
    write_file("rules", "handler 7\n")
    expect_output("group --rules rules", stacks, expected)
  })
}

test "handler works for functions that are ignored, through or equivalent" with scenarios {
  stacks = """
    a: 50 10 51 11 17 900 42
    b: 50 8 17 42
    c: 60 905 17 17 42
    d: 60 13 17 42
    e: 50 10 17 42 12 17 43

    """
  expected = """
    5 reports in 3 groups

    #1  3 reports (60.0%): 17 42

    #2  1 report (20.0%): 60 13 17 42

    #3  1 report (20.0%): 17 43

    """
  with_tool(() => {
    write_file("rules", "handler 10-12, 80\nsame 8 80\nignore 900-999\nthrough 11\nhandler 905\n")
    expect_output("group --rules rules --examples 0", stacks, expected)
  })
}

test "handler keeps retained frames, and the frames of a stack that it would empty" with scenarios {
  stacks = """
    50 950 51 7 17 42
    950 17 43
    50 51 52 7
    60 51 52 7
    50 7 900
    8 8 8 8 8 8 8 8 8 8 8 8 8 8 8 8 7
    950 50 7 8 8 8 8 8 8 8 8 8 8 8 8 8 8 8 8

    """
  expected = """
    7 reports in 6 groups

    #1  2 reports (28.6%): 950 17

    #2  1 report (14.3%): 50 51 52 7

    #3  1 report (14.3%): 60 51 52 7

    #4  1 report (14.3%): 50 7 900

    #5  1 report (14.3%): 8 8 8 8 8 8 8 8 8 8 8 8 8 8 8 8 7

    #6  1 report (14.3%): 950 8 (overflow)

    """
  with_tool(() => {
    write_file("rules", "handler 7\nignore 900-999\nretain 950\ndepth 2\noverflow 16\n")
    expect_output("group --rules rules --examples 0", stacks, expected)
  })
}

test "depth counts from what handler leaves" with scenarios {
  stacks = """
    a: 50 51 52 7 5 17 42 60
    b: 5 17 42 61
    c: 50 51 52 7 20 21 22
    d: 50 51 52 1
    e: 20 21 7 20 21 20 21 23

    """
  expected = """
    5 reports in 3 groups

    #1  2 reports (40.0%): 5 17 42

    #2  2 reports (40.0%): 20 21

    #3  1 report (20.0%): 50 51

    """
  with_tool(() => {
    write_file("rules", "depth 2\nthrough 5\nhandler 7\n")
    expect_output("group --rules rules --examples 0", stacks, expected)
  })
}

test "through stops the retained frames of a handler from using up the depth" with scenarios {
  stacks = "950 50 950 7 17 42 1\n950 51 950 7 60 61 1\n"
  lumped = "2 reports in 1 group\n\n#1  2 reports (100.0%): 950 950\n"
  apart = """
    2 reports in 2 groups

    #1  1 report (50.0%): 950 950 17 42

    #2  1 report (50.0%): 950 950 60 61

    """
  with_tool(() => {
    (through, expected) = each(("", lumped), ("through 950", apart))
    write_file("rules", "handler 7\nretain 950\ndepth 2\n{through}")
    expect_output("group --rules rules --examples 0", stacks, expected)
  })
}

test "a handler's retained frames count for depth, and keep a stack from being emptied"
    with scenarios {
  stacks = """
    a: 950 50 950 7 17 42
    b: 950 51 950 7 60 61
    c: 951 50 7 17 42 1
    d: 50 51 52 7
    e: 50 7 903
    f: 50 950 7 903

    """
  expected = """
    6 reports in 5 groups

    #1  2 reports (33.3%): 950 950

    #2  1 report (16.7%): 951 17 42

    #3  1 report (16.7%): 50 51 52 7

    #4  1 report (16.7%): 50 7 903

    #5  1 report (16.7%): 950

    """
  with_tool(() => {
    write_file("rules", "handler 7\nignore 900-999\nretain 950 951\nthrough 951\ndepth 2\n")
    expect_output("group --rules rules --examples 0", stacks, expected)
  })
}

test "a recursion among a handler's frames isn't an overflow" with scenarios {
  stacks = """
    a: 8 8 8 8 8 8 8 8 8 8 8 8 8 8 8 8 7 17 42
    b: 50 7 43 42 43 42 43 42 43 42 43 42 43 42 43 42 43 42
    c: 42 43 42 43 42 43 42 43 42 43 42 43 42 43 42 43
    d: 7 9 7 9 7 9 7 9 7 9 7 9 7 9 7 9 7 9 1
    e: 42 43 7 42 43 42 43 42 43 42 43 42 43 42 43 42 43

    """
  expected = """
    5 reports in 4 groups

    #1  2 reports (40.0%): 42 43 (overflow)

    #2  1 report (20.0%): 17 42

    #3  1 report (20.0%): 9 1

    #4  1 report (20.0%): 42 43

    """
  with_tool(() => {
    write_file("rules", "overflow 16\nhandler 7\n")
    expect_output("group --rules rules --examples 0", stacks, expected)
  })
}

test "a preview shows the merges and splits from adding handler" with scenarios {
  stacks = """
    a: 50 51 7 17 42 1
    b: 50 51 7 20 21 1
    c: 17 42 2
    d: 30

    """
  expected = """
    4 reports in 3 groups under the old rules, and in 3 under the new
    1 merge, 1 split, 1 group with the same reports as before

    Merge into new #1 (2 reports): 17 42
      1 from old #1 (2 reports): 50 51
        line 1: a: 50 51 7 17 42 1
      1 from old #2 (1 report): 17 42
        line 3: c: 17 42 2

    Split of old #1 (2 reports): 50 51
      1 to new #1 (2 reports): 17 42
        line 1: a: 50 51 7 17 42 1
      1 to new #2 (1 report): 20 21
        line 2: b: 50 51 7 20 21 1

    """
  with_tool(() => {
    write_file("old", "depth 2\n")
    write_file("new", "depth 2\nhandler 7\n")
    expect_output("preview --rules old --new new", stacks, expected)
  })
}

test "a preview shows what handler does to an ignored function, where nothing else differs"
    with scenarios {
  stacks = """
    a: 50 905 17 42
    b: 17 901 42
    c: 17 42

    """
  expected = """
    3 reports in 1 group under the old rules, and in 2 under the new
    0 merges, 1 split, 0 groups with the same reports as before

    Split of old #1 (3 reports): 17 42
      2 to new #1 (2 reports): 17 42
        line 2: b: 17 901 42
      1 to new #2 (1 report): 50 17 42
        line 1: a: 50 905 17 42

    """
  with_tool(() => {
    write_file("old", "ignore 900-999\nhandler 905\n")
    write_file("new", "ignore 900-999\n")
    expect_output("preview --rules old --new new", stacks, expected)
  })
}

test "a preview sees a change among the frames that handler drops" with scenarios {
  with_tool(() => {
    write_file("old", "handler 7")
    write_file("new", "handler 7\nretain 9")
    (command, changes) = each(
      ("preview --rules old --new new", "\n0 merges, 1 split, "),
      ("preview --rules new --new old", "\n1 merge, 0 splits, "),
    )
    expect run_command(command, input: "9 7 1\n8 7 1\n").stdout.contains(changes)
  })
}
