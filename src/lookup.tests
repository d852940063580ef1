import ./model
import ./rules { parse }

fn expect_agreement(rules: Rules, frames: [Frame]) {
  lookup = Lookup(rules)
  whole_rows = List.filled_by(frames.size.round_up(width), at => frames[at % frames.size])
  var names = List.filled(whole_rows.size, u32(0))
  lookup.rename(whole_rows, edit names)
  for at, frame in whole_rows {
    treatment = rules.treat(frame)
    expect (names[at] == lookup.ignored_name) == (treatment.fate is :ignored)
    expect names[at] == treatment.name or treatment.fate is :ignored
  }
}

fn around(number: Int) -> List<Frame> {
  List.filled_by(24, step => number - 4 + step).filter_map(near => u32.of(near))
}

test "a row is treated as its frames are one by one" (rule_set: model.RuleSet) {
  // These give a table, a search across the edge of a bucket, and a search at the very top.
  base = each(0, 2_147_483_642, 4_294_967_295 - 13)
  expect_agreement(parse(rule_set.file_text(base)), around(base) + around(0) + around(1 << 32))
}

test "the largest table, and the rules that just miss it" {
  set_time_limit(120s)
  (text, is_direct) = each(
    ("same 0 4194302\nignore 4194303-4294967295", true),
    ("same 0 4194303", false),
    ("same 5-4294967295", true),
    ("same 5 4194304-4294967295", false),
  )
  expect (Lookup(parse(text)).layout is :direct(_)) == is_direct
  expect_agreement(parse(text), around(0) + around(max_table_size) + around(1 << 32))
}

test "a search reaches every span of a crowded bucket" {
  count = each(1, 2, 3, 4, 7, 8, 9, 64)
  text = List.filled_by(count, at => "ignore {(1 << 30) + 1 + 2 * at}\n").join("")
  expect_agreement(parse(text), List.filled_by(140, at => u32((1 << 30) - 2 + at)))
}
