// Facts about folding, each by induction on the names.
part of meaning

pub proof fn one_more_name(names: [Frame], name: Frame, rules: Rules) {
  spec so_far = folded(names, rules) + [name]
  claim folded(names + [name], rules) == so_far[..so_far.size - repeat_length(so_far, rules)]
}

proof fn names_keep_retained(stack: [Frame], rules: Rules) {
  claim retained_in(names_in(stack, rules), rules)
    == retained_in(stack, rules).map(frame => rules.name_of(frame))

  if stack.last() is some(last) {
    front = stack[..stack.size - 1]
    names_keep_retained(front, rules)
  }
}

proof fn folding_keeps_retained(names: [Frame], rules: Rules) {
  claim retained_in(folded(names, rules), rules) == retained_in(names, rules)

  unfold folded(names, rules)
  if names.last() is some(last) {
    front = names[..names.size - 1]
    folding_keeps_retained(front, rules)
    so_far = folded(front, rules) + [last]
    kept = so_far.size - repeat_length(so_far, rules)
    prove retained_in(so_far[kept..], rules).is_empty()
    prove so_far == so_far[..kept] + so_far[kept..]
    prove names == front + [last]
  }
}

proof fn folding_keeps_names(names: [Frame], rules: Rules, name: Frame) {
  claim folded(names, rules).has(name) == names.has(name)

  if names.last() is some(last) {
    front = names[..names.size - 1]
    folding_keeps_names(front, rules, name)
  }
}

proof fn same_signature(stack: [Frame], a: Rules, b: Rules) {
  require a.cycle_limit == b.cycle_limit, every frame in stack { a.agrees_with(b, frame) }
  claim signature(stack, a) == signature(stack, b)

  same_names(stack, a, b)
  same_folding(names_in(stack, a), a, b)
}

proof fn same_names(stack: [Frame], a: Rules, b: Rules) {
  require every frame in stack { a.agrees_with(b, frame) }
  claim names_in(stack, a) == names_in(stack, b)
  claim every name in names_in(stack, a) { a.fate_of(name) == b.fate_of(name) }

  if stack.last() is some(last) {
    front = stack[..stack.size - 1]
    same_names(front, a, b)
  }
}

proof fn same_folding(names: [Frame], a: Rules, b: Rules) {
  require a.cycle_limit == b.cycle_limit, every name in names { a.fate_of(name) == b.fate_of(name) }
  claim folded(names, a) == folded(names, b)

  if names.last() is some(last) {
    front = names[..names.size - 1]
    same_folding(front, a, b)
    so_far = folded(front, a) + [last]
    prove every name in so_far { a.fate_of(name) == b.fate_of(name) } by {
      folding_keeps_names(front, a, name)
    }

    prove every length in 1..9 {
      ends_in_repeat(so_far, length, a) == ends_in_repeat(so_far, length, b)
    }
  }
}

pub proof fn nothing_is_left(names: [Frame], rules: Rules) {
  claim is_folded(folded(names, rules), rules)

  if names.last() is some(last) { nothing_is_left(names[..names.size - 1], rules) }
}
