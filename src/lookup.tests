import ./model
import ./rule_files { parse }

fn expect_agreement(rules: Rules, frames: [Frame]) {
  lookup = Lookup(rules)
  whole_rows = List.filled_by(frames.size.round_up(width), at => frames[at % frames.size])
  var names = List.filled(whole_rows.size, u32(0))
  lookup.renamer.rename(whole_rows, edit names)
  for at, frame in whole_rows {
    treatment = rules.treat(frame)
    expect (names[at] == lookup.ignored_name) == (treatment.fate is :ignored)
    expect names[at] == treatment.name or treatment.fate is :ignored
  }
}

fn around(number: Int) -> List<Frame> {
  List.filled_by(24, step => number - 4 + step).filter_map(near => u32.of(near))
}

// With this, rules rename too many functions to hash.
const wide_rule = "\nsame 3000000000-3000100000"

test "a row is treated as its frames are one by one" (rule_set: model.RuleSet) {
  // The low base gives a table. The others are hashed, or with the wide rule give a search across
  // the edge of a bucket and one at the very top.
  base = each(0, 2_147_483_642, 4_294_967_295 - 13)
  rules = parse(rule_set.file_text(base) + each("", wide_rule))
  expect_agreement(rules, around(base) + around(0) + around(1 << 32))
}

fn layout_name(lookup: Lookup) -> Str {
  match lookup.renamer.layout {
    :unchanged => "unchanged"
    :direct(_) => "direct"
    :hashed(_) => "hashed"
    :search(_) => "search"
  }
}

test "each layout renames right for its largest rules, and the next for those that just miss it" {
  set_time_limit(120s)
  (text, layout) = each(
    ("retain 5", "unchanged"),
    ("same 0 65534", "direct"),
    ("same 0 65535", "hashed"),
    ("ignore 4294918144-4294967295", "hashed"),
    ("ignore 4294918143-4294967295", "search"),
    ("same 0 4194302\nignore 4194303-4294967295", "direct"),
    ("same 0-99999 4194303", "search"),
    ("same 5-4294967295", "direct"),
    ("same 5 4194304-4294967295", "search"),
  )
  rules = parse(text)
  expect layout_name(Lookup(rules)) == layout
  edges: List<Int> = [0, small_table_size, max_table_size, 4_294_918_144, 1 << 32]
  expect_agreement(rules, edges.flat_map(edge => around(edge)))
}

test "a search reaches every span of a crowded bucket" {
  count = each(1, 2, 3, 4, 7, 8, 9, 64)
  text = List.filled_by(count, at => "ignore {(1 << 30) + 1 + 2 * at}\n").join("")
  expect_agreement(parse(text + wide_rule), List.filled_by(140, at => u32((1 << 30) - 2 + at)))
}
