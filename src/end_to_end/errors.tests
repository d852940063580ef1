// Lines of stacks or rules that stop the run, and what it says of them.
import random
import server/scenarios { CommandResult, run_command, write_file }
import /src/main {
  expect_error, expect_rules_error, not_a_frame, not_a_range, not_a_rule, with_tool, zero_byte,
}
import ./good_lines { any_rule_line, any_stack_line }

// ## Bad words and rules

test "a bad report stops the run, with no groups printed" with scenarios {
  with_tool(() => expect_error("group", "1\n\n2 x\n3 y\n", "line 3: 'x' {not_a_frame}"))
}

test "a bad rule stops the run" with scenarios {
  with_tool(() => {
    expect_rules_error("group --rules", "ignore 1\nsame 9-3\n", "line 2: the range 9-3 is backward")
    expect run_command("group stacks --rules missing").exit_code == 2
  })
}

test "a bad depth or overflow stops the run" with scenarios {
  with_tool(() => {
    expect_rules_error(
      "group --rules",
      "depth 4294967295\nthrough 5\noverflow 15\n",
      "line 3: overflow takes one number from 16 to 4294967295",
    )
    expect_rules_error(
      "preview --new",
      "overflow 16\ndepth 4\n# again\ndepth 4\n",
      "line 4: depth is set twice",
    )
  })
}

test "a handler that names no function stops the run, and an unknown rule's error lists handler"
    with scenarios {
  with_tool(() => {
    expect_rules_error(
      "group --rules",
      "handler 7\nhandler 7 8\nhandler # none yet\n",
      "line 3: the rule names no function",
    )
    expect_rules_error("preview --new", "signal 7\n", "line 1: 'signal' {not_a_rule}")
  })
}

// ## What an error quotes

test "an error quotes a word of 40 characters whole, and no more of a longer one" with scenarios {
  forty = "1234567890".repeat(4)
  with_tool(() => {
    expect_error("group", "a: 1 {forty} 2\n", "line 1: '{forty}' {not_a_frame}")
    expect_error(
      "group",
      "a: 1\nb: {"17;".repeat(30)}42\n",
      "line 2: '17;17;17;17;17;17;17;17;17;17;17;17;17;1...' {not_a_frame}",
    )
  })
}

test "an error in rules quotes at most 40 characters of a word" with scenarios {
  with_tool(() => {
    expect_rules_error(
      "group --rules",
      "ignore 5\n{"é".repeat(41)} 7\n",
      "line 2: '{"é".repeat(40)}...' {not_a_rule}",
    )
    expect_rules_error(
      "preview --new",
      "ignore 1-{"9".repeat(60)}\n",
      "line 1: '1-{"9".repeat(38)}...' {not_a_range}",
    )
  })
}

// Some bytes of a word, and the characters that they're printed as, whatever is next to them.
const glyphs: List<(List<u8>, Text)> = [
  (['x'], "x"),
  (['7'], "7"),
  ([0xc3, 0xa9], "é"),
  ([0xe2, 0x82, 0xac], "€"),
  ([0xf0, 0x9f, 0x92, 0xa5], "💥"),
  ([1], "\u{fffd}"),
  ([0x1b], "\u{fffd}"),
  ([0xff], "\u{fffd}"),
  ([0xe2, 0x80, 0xae], "\u{fffd}"),
  ([0xf0, 0x9f, 0x92], "\u{fffd}"),
]

test "wherever a bad word is, its first 40 printed characters are quoted" (seed: u64)
    with scenarios {
  var rng = random.new(seed)
  size = if rng.below(2) == 0 { 39 + rng.below(4) } else { 1 + rng.below(300) }
  kinds = List.filled_by(1 + rng.below(3), _ => glyphs[rng.below(glyphs.size)])
  var drawn = List.filled_by(size, _ => kinds[rng.below(kinds.size)])
  if drawn.all(glyph => glyph.1 == "7") { drawn[0] = glyphs[0] }
  word = drawn.flat_map(glyph => copy glyph.0)
  shown = drawn.first_items(40).map(glyph => copy glyph.1).join("")
  quote = if size > 40 { "'{shown}...'" } else { "'{shown}'" }
  with_tool(() => {
    write_file("stacks", concat(["1\na: 2 ", word, " 3\n"]))
    expect run_command("group stacks")
      == CommandResult { exit_code: 1, stderr: "squeeze: stacks, line 2: {quote} {not_a_frame}\n" }
    expect_rules_error("group --rules", concat([word, " 1"]), "line 1: {quote} {not_a_rule}")
    expect_rules_error("preview --new", concat(["same 1 ", word]), "line 1: {quote} {not_a_range}")
  })
}

// ## Zero bytes

test "a zero byte stops the run, even in a name or a comment" with scenarios {
  zeros = "\u{0}".repeat(70)
  with_tool(() => {
    expect_error(
      "group",
      "crash-1: 17 42\ncra{zeros}sh-9: 17 42\ncrash-10: x\n",
      "line 2: {zero_byte}",
    )
    expect_error(
      "group",
      "a: 17 42\n# Tues{zeros[..4]}sh-9: 17 42\nb: 17 42\n",
      "line 2: {zero_byte}",
    )
    expect_rules_error(
      "preview --new",
      "ignore 900\nignore 901 # wrap{zeros[..4]} 902\n",
      "line 2: {zero_byte}",
    )
  })
}

test "a zero byte's error comes before any other of its line, and after an earlier line's"
    with scenarios {
  with_tool(() => {
    line = each("x \u{0}", "1\r2 \u{0}", "depth 2 #\u{0}", "1 # a\u{0}: 2", "\u{0}")
    expect_error("group", "1\n{line}", "line 2: {zero_byte}")
    expect_rules_error("group --rules", "depth 1\n{line}", "line 2: {zero_byte}")
    expect_error("group", "y\n{line}", "line 1: 'y' {not_a_frame}")
    expect_rules_error("group --rules", "y\n{line}", "line 1: 'y' {not_a_rule}")
  })
}

// Overwrites a run of bytes. Returns the text, and the number of the line where that run begins.
fn zeroed(edit rng: random.Rng, lines: [Text]) -> (Text, Int) {
  text = lines.join("\n") + "\n"
  start = rng.below(text.size)
  end = min(start + 1 + rng.below(1 << rng.below(9)), text.size)
  (text[..start] + "\u{0}".repeat(end - start) + text[end..], text[..start].count("\n") + 1)
}

test "whatever part of stacks or rules is zeroed, the run stops at that line" (seed: u64)
    with scenarios {
  var rng = random.new(seed)
  (stacks, stack_line) = zeroed(edit rng, List.filled_by(6, _ => any_stack_line(edit rng)))
  (rules, rule_line) = zeroed(edit rng, List.filled_by(6, _ => any_rule_line(edit rng)))
  with_tool(() => {
    write_file("new", "ignore 1")
    expect_error("group", stacks, "line {stack_line}: {zero_byte}")
    expect_error("preview --new new", stacks, "line {stack_line}: {zero_byte}")
    for command in ["group --rules", "preview --new", "preview --new new --rules"] {
      expect_rules_error(command, rules, "line {rule_line}: {zero_byte}")
    }
  })
}
