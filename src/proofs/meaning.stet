// Facts about folding, cuts and overflows, most of them by induction on the names.
part of meaning

pub proof fn one_more_name(names: [Frame], name: Frame, rules: Rules) {
  spec so_far = folded(names, rules) + [name]
  claim folded(names + [name], rules) == so_far[..so_far.size - repeat_length(so_far, rules)]
}

proof fn names_keep_retained(stack: [Frame], rules: Rules) {
  claim retained_in(names_in(stack, rules), rules)
    == retained_in(stack, rules).map(frame => rules.name_of(frame))

  if stack.last() is some(last) {
    front = stack[..stack.size - 1]
    names_keep_retained(front, rules)
  }
}

proof fn folding_keeps_retained(names: [Frame], rules: Rules) {
  claim retained_in(folded(names, rules), rules) == retained_in(names, rules)

  unfold folded(names, rules)
  if names.last() is some(last) {
    front = names[..names.size - 1]
    folding_keeps_retained(front, rules)
    so_far = folded(front, rules) + [last]
    kept = so_far.size - repeat_length(so_far, rules)
    prove retained_in(so_far[kept..], rules).is_empty()
    prove so_far == so_far[..kept] + so_far[kept..]
    prove names == front + [last]
  }
}

proof fn folding_keeps_names(names: [Frame], rules: Rules, name: Frame) {
  claim folded(names, rules).has(name) == names.has(name)

  if names.last() is some(last) {
    front = names[..names.size - 1]
    folding_keeps_names(front, rules, name)
  }
}

proof fn same_signature(stack: [Frame], a: Rules, b: Rules) {
  require a.has_limits_of(b), every frame in stack { a.agrees_with(b, frame) }
  claim signature(stack, a) == signature(stack, b)

  names = names_in(stack, a)
  same_names(stack, a, b)
  same_run(names, a, b)
  same_folding(names, a, b)
  prove are_alike(folded(names, a), a, b) by { folded_from_names(names, a) }
  same_cut(folded(names, a), a, b)
  unfold signature(stack, a)
  unfold signature(stack, b)
}

spec fn are_alike(names: [Frame], a: Rules, b: Rules) -> Bool {
  every name in names {
    a.fate_of(name) == b.fate_of(name) and a.is_through(name) == b.is_through(name)
  }
}

proof fn folded_from_names(names: [Frame], rules: Rules) {
  claim every name in folded(names, rules) { names.has(name) } by {
    folding_keeps_names(names, rules, name)
  }
}

proof fn marker_stays(stack: [Frame], rules: Rules, marker: Frame) {
  require names_in(stack, rules).has(marker)
  require rules.fate_of(marker) is :retained or not rules.can_drop_functions()
  claim signature(stack, rules).frames.has(marker)

  names = names_in(stack, rules)
  if rules.fate_of(marker) is :retained {
    names_keep_retained(stack, rules)
    retained_frames_stay(stack, rules)
    prove retained_in(names, rules).has(marker)
    prove retained_in(signature(stack, rules).frames, rules).has(marker)
  } else {
    unfold signature(stack, rules)
    folding_keeps_names(names, rules, marker)
  }
}

proof fn same_names(stack: [Frame], a: Rules, b: Rules) {
  require every frame in stack { a.agrees_with(b, frame) }
  claim names_in(stack, a) == names_in(stack, b)
  claim are_alike(names_in(stack, a), a, b)

  if stack.last() is some(last) {
    front = stack[..stack.size - 1]
    same_names(front, a, b)
  }
}

proof fn same_folding(names: [Frame], a: Rules, b: Rules) {
  require a.cycle_limit == b.cycle_limit, every name in names { a.fate_of(name) == b.fate_of(name) }
  claim folded(names, a) == folded(names, b)

  if names.last() is some(last) {
    front = names[..names.size - 1]
    same_folding(front, a, b)
    so_far = folded(front, a) + [last]
    prove every name in so_far { a.fate_of(name) == b.fate_of(name) } by {
      folding_keeps_names(front, a, name)
    }

    prove every length in 1..9 {
      ends_in_repeat(so_far, length, a) == ends_in_repeat(so_far, length, b)
    }
  }
}

pub proof fn nothing_is_left(names: [Frame], rules: Rules) {
  claim is_folded(folded(names, rules), rules)

  if names.last() is some(last) { nothing_is_left(names[..names.size - 1], rules) }
}

// ## Cuts

proof fn cut_keeps_retained(names: [Frame], rules: Rules) {
  claim retained_in(cut(names, rules), rules) == retained_in(names, rules)

  unfold cut(names, rules)
  if names.last() is some(last) {
    front = names[..names.size - 1]
    cut_keeps_retained(front, rules)
    prove names == front + [last]
  }
}

proof fn same_cut(names: [Frame], a: Rules, b: Rules) {
  require a.depth == b.depth, are_alike(names, a, b)
  claim cut(names, a) == cut(names, b) and counted_in(names, a) == counted_in(names, b)

  unfold cut(names, a)
  unfold cut(names, b)
  if names.last() is some(last) {
    front = names[..names.size - 1]
    same_cut(front, a, b)
    prove names == front + [last]
  }
}

// The cut comes after the first `end` names.
pub spec fn is_cut_at(names: [Frame], end: Int, rules: Rules) -> Bool {
  0 <= end <= names.size
    and (end == names.size or reaches_depth(names[..end], rules))
    and (end == 0 or not reaches_depth(names[..end - 1], rules))
}

pub proof fn cut_at(names: [Frame], end: Int, rules: Rules) {
  require is_cut_at(names, end, rules)
  claim cut(names, rules) == names[..end] + retained_in(names[end..], rules)

  unfold cut(names, rules)
  if names.last() is some(last) {
    front = names[..names.size - 1]
    if end == names.size {
      prove front.is_empty()
        or counted_in(front[..front.size - 1], rules) <= counted_in(front, rules)
      cut_at(front, end - 1, rules)
    } else {
      prove front == names[..end] + front[end..] and names[end..] == front[end..] + [last]
      prove reaches_depth(front, rules)
      cut_at(front, end, rules)
    }
  }
}

// ## Overflows

proof fn overflow_keeps_retained(names: [Frame], run: Run, rules: Rules) {
  require run.overflows(names, rules)
  claim retained_in(overflow_frames(names, run, rules), rules) == retained_in(names, rules)

  (before, after) = (names[..run.start], names[run.end..])
  prove names == before + names[run.start..run.end] + after
  prove retained_in(names[run.start..run.end], rules).is_empty()
  prove retained_in(lowest_turn(names[run.start..run.start + run.length]), rules).is_empty()
  prove retained_in(retained_in(before, rules), rules) == retained_in(before, rules)
  prove retained_in(retained_in(after, rules), rules) == retained_in(after, rules)
}

proof fn same_run(names: [Frame], a: Rules, b: Rules) {
  require a.cycle_limit == b.cycle_limit, a.overflow == b.overflow, are_alike(names, a, b)
  claim first_run(names, a) == first_run(names, b)
  claim if first_run(names, a) is some(run) {
    run.overflows(names, b) and overflow_frames(names, run, a) == overflow_frames(names, run, b)
  }

  if first_run(names, a) is some(run) {
    prove has_run_at(names, run.start, run.length, b)
    prove retained_in(names[..run.start], a) == retained_in(names[..run.start], b)
    prove retained_in(names[run.end..], a) == retained_in(names[run.end..], b)
  }

  if first_run(names, b) is some(run) { prove has_run_at(names, run.start, run.length, a) }
}

// So a stack with nothing to fold is no overflow.
pub proof fn overflow_has_repeat(names: [Frame], rules: Rules) {
  require folded(names, rules) == names
  claim first_run(names, rules) is none

  nothing_is_left(names, rules)
  if first_run(names, rules) is some(run) {
    two_turns = names[..run.start + 2 * run.length]
    prove ends_in_repeat(two_turns, run.length, rules)
    prove repeat_length(two_turns, rules) == 0
  }
}

// Each turn of a cycle lies somewhere in its first two.
pub proof fn turns_in_run(names: [Frame], start: Int, length: Int) {
  require 0 <= start, 1 <= length, start + 2 * length <= names.size
  require every i in start + length..start + 2 * length { names[i] == names[i - length] }
  claim every first in 0..length {
    turn_from(names[start..start + length], first) == names[start + first..start + first + length]
  }
}
