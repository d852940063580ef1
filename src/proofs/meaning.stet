// Facts about folding, each by induction on the names.
part of meaning

pub proof fn one_more_name(names: [Frame], name: Frame, rules: Rules) {
  spec so_far = folded(names, rules) + [name]
  claim folded(names + [name], rules) == so_far[..so_far.size - repeat_length(so_far, rules)]

  unfold folded(names + [name], rules)
  prove (names + [name])[..names.size] == names
}

proof fn names_keep_retained(stack: [Frame], rules: Rules) {
  claim retained_in(names_in(stack, rules), rules)
    == retained_in(stack, rules).map(frame => rules.name_of(frame))

  if stack.last() is some(last) {
    front = stack[..stack.size - 1]
    names_keep_retained(front, rules)
    prove stack == front + [last]
  }
}

proof fn folding_keeps_retained(names: [Frame], rules: Rules) {
  claim retained_in(folded(names, rules), rules) == retained_in(names, rules)

  unfold folded(names, rules)
  if names.last() is some(last) {
    front = names[..names.size - 1]
    folding_keeps_retained(front, rules)
    so_far = folded(front, rules) + [last]
    kept = so_far.size - repeat_length(so_far, rules)
    prove retained_in(so_far[kept..], rules).is_empty()
    prove so_far == so_far[..kept] + so_far[kept..]
    prove names == front + [last]
  }
}

proof fn folding_keeps_names(names: [Frame], rules: Rules, name: Frame) {
  claim folded(names, rules).has(name) == names.has(name)

  unfold folded(names, rules)
  if names.last() is some(last) {
    front = names[..names.size - 1]
    folding_keeps_names(front, rules, name)
    so_far = folded(front, rules) + [last]
    length = repeat_length(so_far, rules)
    prove so_far.has(name) == names.has(name)
    prove every i in so_far.size - length..so_far.size {
      folded(names, rules)[i - length] == so_far[i]
    }
  }
}
