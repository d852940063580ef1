import ./rule_files { parse }
import ./rules { Treatment }

test "the common rules give the stand-in name to only the functions that a change is about" {
  old_rules = parse("ignore 10-19\nsame 1 2\nretain 3")
  both = common(old_rules, parse("ignore 10-20\nsame 1 2\nretain 4")) else panic("they fold alike")
  expect both.stand_in == 3
  for frame in 0..30 {
    renamed = Treatment { name: 3, fate: :ordinary }
    expected = if frame is 3 | 4 | 20 { renamed } else { old_rules.treat(u32(frame)) }
    expect both.rules.treat(u32(frame)) == expected
  }

  expect common(old_rules, old_rules) is some(same) and same.stand_in is none
  expect common(parse("cycles 2"), parse("cycles 3")) is none
  expect common(parse("depth 2"), parse(each("", "depth 3"))) is none
  expect common(parse("overflow 20"), parse(each("", "overflow 21"))) is none
}
