fn problem_in(text: Str) -> Text {
  _ = parse(text) catch bad { return "{bad.line}: {bad.problem}" }
  "none"
}

test problem_in {
  "# a\n\nskip 1"            => "3: 'skip' isn't ignore, retain, same, cycles, depth, through, overflow or handler"
  "ignore # 1"               => "1: the rule names no function"
  "through , # 1"            => "1: the rule names no function"
  "handler 7\nhandler # 8"   => "2: the rule names no function"
  "same 9-3"                 => "1: the range 9-3 is backward"
  "retain 1-"                => "1: '1-' isn't a function number from 0 to 4294967295, or a range of them"
  "cycles 9"                 => "1: cycles takes one length from 0 to 8"
  "cycles 1 2"               => "1: cycles takes one length from 0 to 8"
  "cycles 1\ncycles 1"       => "2: cycles is set twice"
  "depth 1"                  => "none"
  "depth 4294967295"         => "none"
  "depth 4\ndepth 4"         => "2: depth is set twice"
  "overflow 16"              => "none"
  "overflow 4294967295"      => "none"
  "overflow 20\noverflow 20" => "2: overflow is set twice"
}

const bad_numbers: List<Text> = [
  "", "4294967296", "99999999999999999999", "20 30", "20-30", "+20", "x",
]

test "depth takes one number, from 1" {
  expect problem_in("depth {each(bad_numbers + ["0"])}")
    == "1: depth takes one number from 1 to 4294967295"
}

test "overflow takes one number, from 16" {
  expect problem_in("overflow {each(bad_numbers + ["0", "15"])}")
    == "1: overflow takes one number from 16 to 4294967295"
}
