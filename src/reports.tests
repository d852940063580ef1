test "a line holds an optional name and then a stack" {
  expect parse_stack("1 2 3") == [1, 2, 3]
  expect parse_stack("crash 17: 1,2,\t007 \r") == [1, 2, 7]
  expect parse_stack("99999999999:0 4294967295") == [0, 4_294_967_295]
}

test "a name alone is a report with no frames" {
  expect parse_stack("lost:") is some(stack) and stack.is_empty()
}

test "blank lines and comments aren't reports" {
  expect parse_stack(each("", " \t\r", "# 1 2", "  # note: 1", "#", "##\r", "#\t1:")) is none
}

test "a # that's joined to anything else doesn't begin a comment" {
  expect parse_stack(each("#1: 7", " ##a: 7", "#: 7", "#,: 7")) == [7]
  expect parse_stack(each("#17 42", "#note", "#,", "#\u{c}")) fails NotAFrame { .. }
}

test "a word of a stack that isn't a function number is refused" {
  word = each("4294967296", "99999999999999999999999", "-1", "+1", "0x10", "1.5", "b:", "#")
  expect parse_stack("a: 1 {word} 2") fails NotAFrame { .. }
}

test "a CR anywhere inside a line is refused" {
  expect parse_stack(each("a: 1 \r 2", "1\ra: 2", "# a\r1")) fails Flaw.lone_cr
}

test "control characters aren't shown" { expect printable("a\tb\u{1b}[0m") == "a b\u{fffd}[0m" }
