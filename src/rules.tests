import ./model
import ./rule_files { parse }

test "each function is treated as the model says" (rule_set: model.RuleSet) {
  // The last base puts the end of a range on the largest function number.
  base = each(0, 2_147_483_640, 4_294_967_295 - 13)
  rules = parse(rule_set.file_text(base))
  expect rules.cycle_limit == (rule_set.cycles else 8)
  for function in 0..model.function_count + 2 {
    treatment = rules.treat(u32(base + function))
    expect treatment.name == base + rule_set.name(function)
    expect (treatment.fate is :ignored)
      == (rule_set.ignores(function) and not rule_set.is_handler(function))
    expect (treatment.fate is :retained) == rule_set.retains(function)
    expect treatment.is_through == rule_set.is_through(function)
    expect treatment.is_handler == rule_set.is_handler(function)
  }
}

test "retain beats ignore, in either order" {
  rules = parse(each("ignore 0-4294967295\nretain 5", "retain 5 # why\r\n\n ignore\t0-4294967295"))
  expect rules.treat(5) == Treatment { name: 5, fate: :retained }
  expect rules.treat(each(u32(0), 4, 6, u32.max_value())).fate == :ignored
}

test "equivalence carries through a chain, and so does a rule about one member" {
  rules = parse("same 30-39 50\nsame 20, 35\nsame 40-49\nignore 50")
  expect rules.treat(each(u32(20), 30, 39, 50)) == Treatment { name: 20, fate: :ignored }
  expect rules.treat(49) == Treatment { name: 40, fate: :ordinary }
  expect rules.treat(21) == Treatment { name: 21, fate: :ordinary }
}

test "a handler is one under all its names, whatever else the rules say, and in any order" {
  lines: List<Text> = ["handler 80, 11-12", "same 8 80", "ignore 1-99", "through 11", "retain 12"]
  rules = parse(each(lines, lines.reversed()).join("\n") + "\nhandler 4294967295")
  expect rules.treat(each(u32(8), 80)) == Treatment { name: 8, fate: :ordinary, is_handler: true }
  expect rules.treat(11)
    == Treatment { name: 11, fate: :ordinary, is_through: true, is_handler: true }
  expect rules.treat(12) == Treatment { name: 12, fate: :retained, is_handler: true }
  expect rules.treat(13) == Treatment { name: 13, fate: :ignored }
  expect rules.treat(u32.max_value()).is_handler
}
