// What tells a report's name from a comment or a note.
import random
import server/scenarios { run_command, write_file }
import /src/main { expect_error, expect_output, not_a_frame, note_in_name, with_tool }

test "what comes before the first colon is a name, if it has no # between blanks" with scenarios {
  stacks = "bug #12: 17\nC# app: 17\n#1234: 17\nbug #: 17\n17 42 #see: 1234\n12:30 17 42\n"
  expected = """
    6 reports in 3 groups

    #1  4 reports (66.7%): 17

    #2  1 report (16.7%): 1234

    #3  1 report (16.7%): 30 17 42

    """
  with_tool(() => expect_output("group --examples 0", stacks, expected))
}

test "reports whose names begin with # are counted" with scenarios {
  expected = """
    3 reports in 2 groups

    #1  2 reports (66.7%): 17 42
        line 1: #1234: 17 42
        line 2: #1235: 17 42

    #2  1 report (33.3%): 5
        line 3: b: 5

    """
  with_tool(() => expect_output("group", "#1234: 17 42\n#1235: 17 42\nb: 5\n", expected))
}

test "a comment in stacks has a blank or the line's end after its #s" with scenarios {
  stacks = "#\r\n#####\n# 1234: 17 42\n  #a1f: 7\r\n## Monday: 1 2\n\t#\t9: 7\n#: 7 7\n##9:\n#"
  expected = """
    3 reports in 2 groups

    #1  2 reports (66.7%): 7
        line 4: #a1f: 7
        line 7: #: 7 7

    #2  1 report (33.3%): (no frames)
        line 8: ##9:

    """
  with_tool(() => expect_output("group", stacks, expected))
}

test "a preview counts reports whose names begin with #, while in rules any # begins a comment"
    with scenarios {
  stacks = "#1: 17 900 42\n# 2: 17 42\n#3: 17 42\n#4: 17 901 42\n"
  expected = """
    3 reports in 3 groups under the old rules, and in 2 under the new
    1 merge, 0 splits, 1 group with the same reports as before

    Merge into new #1 (2 reports): 17 42
      1 from old #1 (1 report): 17 900 42
        line 1: #1: 17 900 42
      1 from old #2 (1 report): 17 42
        line 3: #3: 17 42

    """
  with_tool(() => {
    write_file("new", "#wrappers\nignore 900#the first\n#ignore 901\n")
    expect_output("preview --new new", stacks, expected)
  })
}

test "a line that begins with #, and is neither a comment nor a report, stops the run"
    with scenarios {
  (line, word) = each(("#17 42", "#17"), ("#note", "#note"))
  with_tool(() => {
    expect_error("group", "a: 1 2\n{line}\nb: 1 2\n", "line 2: '{word}' {not_a_frame}")
  })
}

// What may follow the `#`s at the start of a line.
table Rest    | text: Str   | reading: Reading {
  nothing     | ""          | :comment
  space       | " 12: 7"    | :comment
  tab         | "\t7"       | :comment
  number      | "12: 7"     | :report
  name        | "a #b: 7"   | :report
  note        | "a # b: 7"  | :note
  colon       | ": 7"       | :report
  comma       | ", 1: 7"    | :report
  accent      | "é: 7"      | :report
  control     | "\u{c}1: 7" | :report
  only_name   | "12:"       | :report
  only_frames | "12 7"      | :error
  word        | "note"      | :error
}

type Reading = comment | report | error | note
data HashLine { is_indented: Bool, hashes: Int where 1 <= it <= 70, rest: Rest, has_cr: Bool }
type HashLines = List<HashLine> where it.size <= 6

fn HashLine.text(self) -> Text {
  indent = if @is_indented { " \t" } else { "" }
  "{indent}{"#".repeat(@hashes)}{@rest.text}{if @has_cr { "\r" } else { "" }}\n"
}

test "each line that begins with # is a comment, is counted, or stops the run" (lines: HashLines)
    with scenarios {
  stacks = lines.map(line => line.text()).join("")
  count = lines.count(line => line.rest.reading is :report)
  with_tool(() => {
    write_file("stacks", stacks)
    write_file("new", "ignore 7")
    for result in [run_command("group stacks"), run_command("preview --new new", input: stacks)] {
      if lines.find_where(line => line.rest.reading is :error | :note) is some(at) {
        problem = if lines[at].rest.reading is :note { note_in_name } else { "'#" }
        expect result.exit_code == 1 and result.stderr.contains(", line {at + 1}: {problem}")
      } else {
        expect result.exit_code == 0 and result.stdout.starts_with("{count.with_noun("report")} in")
      }
    }
  })
}

test "a note after a report is refused, even if it has a colon" with scenarios {
  names = "bug #12: 17\nC# app: 17\n#1234: 17\n  # a # b: 17\n17 42 #see: 1234\nbug #: 17\n"
  with_tool(() => {
    expect_error("group", names + "17 42 # see bug: 1234\n", "line 7: {note_in_name}")
    expect_error("group", "a: 17 42\n17 42\t## TODO:\n", "line 2: {note_in_name}")
    expect_error("group", "17 42 # note\n", "line 1: '#' {not_a_frame}")
  })
}

// The name's odd part may lie across the end of what's scanned at once.
test "a name is refused just if one of its inner words is all #" (seed: u64) with scenarios {
  var rng = random.new(seed)
  with_tool(() => {
    for _ in 0..8 {
      odd_part = List.filled_by(rng.below(7), _ => [" ", "\t", "#", "#", "7", ","][rng.below(6)])
      name = "17".repeat(35)[..1 + rng.below(70)] + odd_part.join("")
      words = name.replace("\t", " ").split(' ').list()
      stacks = "5\n{["", " "][rng.below(2)]}{name}: 5\n"
      if words[..words.size - 1].any(word => word.size > 0 and word.count("#") == word.size) {
        expect_error("group", stacks, "line 2: {note_in_name}")
      } else {
        expect_output(
          "group --top 0",
          stacks,
          "2 reports in 1 group\n\nand 1 more group with 2 reports\n",
        )
      }
    }
  })
}
