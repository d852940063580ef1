import random
import ./common_rules
import ./model
import ./reports
import ./rule_files { parse }

fn squeezed(rules_text: Str, line: Str) -> Text {
  stack = reports.parse_stack(line) else panic("the test's line is a report")
  squeeze(stack, parse(rules_text)).frames.map(frame => "{frame}").join(" ")
}

test squeezed {
  "ignore 10-19", "10 3 19 2 15 1"            => "3 2 1"
  "ignore 10-19\nretain 15", "10 3 19 2 15 1" => "3 2 15 1"
  "same 7 4", "7 1 4"                         => "4 1 4"
  "", "1 1 1 2 3 2 3 2 3 4"                   => "1 2 3 4"
  "", "1 2 2 1 2 2 2 1 2 3"                   => "1 2 3"
  "", "1 2 1 2 1"                             => "1 2 1"
  "ignore 9\nsame 2 3", "1 9 2 1 3 9 9 4"     => "1 2 4"
  "", "1 2 3 4 5 6 7 8 1 2 3 4 5 6 7 8"       => "1 2 3 4 5 6 7 8"
  "", "1 2 3 4 5 6 7 8 9 1 2 3 4 5 6 7 8 9"   => "1 2 3 4 5 6 7 8 9 1 2 3 4 5 6 7 8 9"
  "cycles 1", "1 1 2 1 2"                     => "1 2 1 2"
  "cycles 0", "1 1"                           => "1 1"
  "retain 2", "1 1 2 1 2 2"                   => "1 2 1 2 2"
  "ignore 1-9\nsame 3 4", "4 4 3 9"           => "4 4 3 9"
  "ignore 1-9", "lost:"                       => ""
  "depth 2", "1 2 3"                          => "1 2"
  "depth 2", "1"                              => "1"
  "depth 3", "1 2 1 2 3 4"                    => "1 2 3"
  "depth 1\nretain 9", "1 9 2 9 9"            => "1 9 9 9"
  "depth 1\nignore 1-9", "4 4 3"              => "4 4 3"
  "depth 2\nthrough 9", "9 9 1 9 2 9"         => "9 1 9 2"
  "depth 1\nthrough 8 9\nignore 8", "8 9 1 2" => "9 1"
  "depth 1\nthrough 9\nretain 9", "9 1 2 9"   => "9 1 9"
  "through 9", "9 1 2 9"                      => "9 1 2 9"
}

test "a handler frame goes, with those before it, unless they're retained or nothing is left" {
  (rules_text, line, expected) = each(
    ("", "50 51 7 17 42", "17 42"),
    ("", "50 7 51 7 17 42", "17 42"),
    ("", "50 51 17", "50 51 17"),
    ("ignore 1-9", "50 7 8 17", "17"),
    ("same 7 8", "50 8 17", "17"),
    ("depth 2", "50 51 7 17 17 42 1", "17 42"),
    ("retain 950", "950 50 950 7 17", "950 950 17"),
    ("retain 7", "50 7 51 7 17", "7 7 17"),
    ("retain 7", "50 7", "7"),
    ("retain 950\ndepth 2", "50 950 7 17 42", "950 17"),
    ("depth 1", "50 50 7", "50 50 7"),
    ("ignore 9", "50 7 9", "50 7 9"),
  )
  expect squeezed("handler 7\n{rules_text}", line) == expected
}

type Depth = Int where 1 <= it <= 20
type Outer = List<OuterFrame> where it.size <= 10
type OuterFrame = u32 where it < 3

test "the depth of a recursion doesn't matter" (above: Outer, below: Outer, depth: Depth) {
  cycle = List.filled_by(each(1..9), at => u32(100 + at))
  top = above.map(frame => u32(frame))
  bottom = below.map(frame => u32(frame))
  expect squeeze(top + cycle.repeat(depth) + bottom, parse(""))
    == squeeze(top + cycle + bottom, parse(""))
}

test "recursive stacks get the model's signatures" (rule_set: model.RuleSet, seed: u64) {
  var rng = random.new(seed)
  for stack in [model.recursive_stack(edit rng, 0), model.deep_stack(edit rng, 0)] {
    Signature { frames, is_overflow } = squeeze(stack, parse(rule_set.file_text()))
    expect model.Signature { frames: frames.map(frame => Int(frame)), is_overflow }
      == rule_set.signature(stack.map(frame => Int(frame)))
  }
}

test "an emptied stack shares its group only with its exact copies" (rule_set: model.RuleSet) {
  rules = parse(rule_set.file_text())
  var stacks_by_signature = Map<Signature, List<List<Frame>>>()
  for first in 0..model.function_count {
    for second in 0..model.function_count {
      stack: List<Frame> = [u32(first), u32(second)]
      stacks_by_signature.get_or_insert(squeeze(stack, rules), []).push(stack)
      if first == second {
        stacks_by_signature.get_or_insert(squeeze(stack[..1], rules), []).push(copy stack[..1])
      }
    }
  }

  for _, stacks in stacks_by_signature {
    has_emptied = stacks.any(stack => rule_set.left_of(stack.map(frame => Int(frame))).is_empty())
    expect stacks.size == 1 or not has_emptied
  }
}

test "a signature under the common rules is the one under both, if the stack has no stand-in" (
  old_set: model.RuleSet,
  added: model.RuleList,
  seed: u64,
) {
  var rng = random.new(seed)
  new_set = model.RuleSet { ..old_set, rules: (old_set.rules.last_items(5) + added).first_items(6) }
  (old_rules, new_rules) = (parse(old_set.file_text()), parse(new_set.file_text()))
  both = common_rules.common(old_rules, new_rules) else panic("they fold the same cycles")
  for _ in 0..20 {
    stack = model.recursive_stack(edit rng, 0).first_items(rng.below(12)).list()
    signature = squeeze(stack, both.rules)
    names = stack.map(frame => both.rules.treat(frame)).filter(each => each.fate is not :ignored)
    if names.any(each => each.name == both.stand_in) { continue }
    expect signature == squeeze(stack, old_rules) and signature == squeeze(stack, new_rules)
  }
}
