// Facts about folding, handlers, cuts and overflows, most of them by induction on the names.
part of meaning

pub proof fn one_more_name(names: [Frame], name: Frame, rules: Rules) {
  spec so_far = folded(names, rules) + [name]
  claim folded(names + [name], rules) == so_far[..so_far.size - repeat_length(so_far, rules)]
}

proof fn names_keep_retained(stack: [Frame], rules: Rules) {
  claim retained_in(names_in(stack, rules), rules)
    == retained_in(stack, rules).map(frame => rules.name_of(frame))

  if stack.last() is some(last) {
    front = stack[..stack.size - 1]
    names_keep_retained(front, rules)
  }
}

proof fn folding_keeps_retained(names: [Frame], rules: Rules) {
  claim retained_in(folded(names, rules), rules) == retained_in(names, rules)

  unfold folded(names, rules)
  if names.last() is some(last) {
    front = names[..names.size - 1]
    folding_keeps_retained(front, rules)
    so_far = folded(front, rules) + [last]
    kept = so_far.size - repeat_length(so_far, rules)
    prove retained_in(so_far[kept..], rules).is_empty()
    prove so_far == so_far[..kept] + so_far[kept..]
    prove names == front + [last]
  }
}

proof fn folding_keeps_names(names: [Frame], rules: Rules, name: Frame) {
  claim folded(names, rules).has(name) == names.has(name)

  if names.last() is some(last) {
    front = names[..names.size - 1]
    folding_keeps_names(front, rules, name)
  }
}

proof fn same_signature(stack: [Frame], a: Rules, b: Rules) {
  require a.has_limits_of(b), every frame in stack { a.agrees_with(b, frame) }
  claim signature(stack, a) == signature(stack, b)

  names = names_left(stack, a)
  same_handlers(stack, a, b)
  same_names(past_handlers(stack, a), a, b)
  same_run(names, a, b)
  same_folding(names, a, b)
  prove are_alike(folded(names, a), a, b) by { folded_from_names(names, a) }
  same_cut(folded(names, a), a, b)
}

spec fn are_alike(names: [Frame], a: Rules, b: Rules) -> Bool {
  every name in names {
    a.fate_of(name) == b.fate_of(name) and a.is_through(name) == b.is_through(name)
  }
}

proof fn folded_from_names(names: [Frame], rules: Rules) {
  claim every name in folded(names, rules) { names.has(name) }
}

proof fn same_names(stack: [Frame], a: Rules, b: Rules) {
  require every frame in stack { a.agrees_with(b, frame) }
  claim names_in(stack, a) == names_in(stack, b)
  claim are_alike(names_in(stack, a), a, b)

  if stack.last() is some(last) {
    front = stack[..stack.size - 1]
    same_names(front, a, b)
  }
}

proof fn same_retained(frames: [Frame], a: Rules, b: Rules) {
  require every frame in frames { a.fate_of(frame) == b.fate_of(frame) }
  claim retained_in(frames, a) == retained_in(frames, b)
}

proof fn same_folding(names: [Frame], a: Rules, b: Rules) {
  require a.cycle_limit == b.cycle_limit, every name in names { a.fate_of(name) == b.fate_of(name) }
  claim folded(names, a) == folded(names, b)

  if names.last() is some(last) {
    front = names[..names.size - 1]
    same_folding(front, a, b)
    so_far = folded(front, a) + [last]
    prove every name in so_far { a.fate_of(name) == b.fate_of(name) } by {
      folding_keeps_names(front, a, name)
    }

    prove every length in 1..9 {
      ends_in_repeat(so_far, length, a) == ends_in_repeat(so_far, length, b)
    }
  }
}

pub proof fn nothing_is_left(names: [Frame], rules: Rules) {
  claim is_folded(folded(names, rules), rules)

  if names.last() is some(last) { nothing_is_left(names[..names.size - 1], rules) }
}

// ## Handlers

// The last handler frame is just before `rest`, or there's none and that's 0.
pub proof fn past_last_handler(frames: [Frame], rest: Int, rules: Rules) {
  require 0 <= rest <= frames.size, rest == 0 or rules.is_handler(frames[rest - 1])
  require every at in rest..frames.size { not rules.is_handler(frames[at]) }
  claim past_handlers(frames, rules) == retained_in(frames[..rest], rules) + frames[rest..]

  if rest < frames.size { past_last_handler(frames[..frames.size - 1], rest, rules) }
}

// So the fast squeezer may rename the frames, and remove the ignored ones, first.
pub proof fn names_past_handlers(stack: [Frame], rules: Rules) {
  claim past_handlers(names_in(stack, rules), rules) == names_left(stack, rules)

  unfold past_handlers(stack, rules)
  unfold past_handlers(names_in(stack, rules), rules)
  if stack.last() is some(last) {
    front = stack[..stack.size - 1]
    names_past_handlers(front, rules)
    names_keep_retained(stack, rules)
    prove stack == front + [last]
    prove names_in(retained_in(stack, rules), rules)
      == retained_in(stack, rules).map(frame => rules.name_of(frame))
    if rules.fate_of(last) is not :ignored {
      prove rules.is_handler(rules.name_of(last)) == rules.is_handler(last)
      prove names_in(stack, rules) == names_in(front, rules) + [rules.name_of(last)]
      prove names_in(stack, rules)[..names_in(front, rules).size] == names_in(front, rules)
    }
  }
}

proof fn handlers_keep_retained(frames: [Frame], rules: Rules) {
  claim retained_in(past_handlers(frames, rules), rules) == retained_in(frames, rules)

  unfold past_handlers(frames, rules)
  if frames.last() is some(last) {
    front = frames[..frames.size - 1]
    handlers_keep_retained(front, rules)
    prove frames == front + [last]
  }
}

proof fn same_handlers(stack: [Frame], a: Rules, b: Rules) {
  require every frame in stack { a.agrees_with(b, frame) }
  claim past_handlers(stack, a) == past_handlers(stack, b)
  claim every frame in past_handlers(stack, a) { a.agrees_with(b, frame) }

  if stack.last() is some(last) {
    same_handlers(stack[..stack.size - 1], a, b)
    same_retained(stack, a, b)
  }
}

spec fn can_stay(frame: Frame, rules: Rules) -> Bool {
  rules.fate_of(frame) is :retained
    or (rules.fate_of(frame) is :ordinary and not rules.is_handler(frame))
}

proof fn names_left_can_stay(stack: [Frame], rules: Rules) {
  claim every name in names_left(stack, rules) { can_stay(name, rules) }

  if stack.last() is some(last) { names_left_can_stay(stack[..stack.size - 1], rules) }
}

proof fn top_is_dropped(top: [Frame], crash: [Frame], rules: Rules) {
  require top.last() is some(entry) and rules.is_handler(entry), retained_in(top, rules).is_empty()
  claim past_handlers(top + crash, rules) == past_handlers(crash, rules)

  if crash.last() is some(last) {
    front = crash[..crash.size - 1]
    top_is_dropped(top, front, rules)
  }
}

// ## Cuts

proof fn cut_keeps_retained(names: [Frame], rules: Rules) {
  claim retained_in(cut(names, rules), rules) == retained_in(names, rules)

  if names.last() is some(last) {
    front = names[..names.size - 1]
    cut_keeps_retained(front, rules)
  }
}

proof fn same_cut(names: [Frame], a: Rules, b: Rules) {
  require a.depth == b.depth, are_alike(names, a, b)
  claim cut(names, a) == cut(names, b) and counted_in(names, a) == counted_in(names, b)

  if names.last() is some(last) {
    front = names[..names.size - 1]
    same_cut(front, a, b)
  }
}

// The cut comes after the first `end` names.
pub spec fn is_cut_at(names: [Frame], end: Int, rules: Rules) -> Bool {
  0 <= end <= names.size
    and (end == names.size or reaches_depth(names[..end], rules))
    and (end == 0 or not reaches_depth(names[..end - 1], rules))
}

pub proof fn cut_at(names: [Frame], end: Int, rules: Rules) {
  require is_cut_at(names, end, rules)
  claim cut(names, rules) == names[..end] + retained_in(names[end..], rules)

  if names.last() is some(last) {
    front = names[..names.size - 1]
    if end == names.size { cut_at(front, end - 1, rules) } else { cut_at(front, end, rules) }
  }
}

proof fn cut_twice(names: [Frame], rules: Rules, lower: Rules) {
  require is_lowered(rules, lower), are_alike(names, rules, lower)
  claim cut(cut(names, rules), lower) == cut(names, lower)
  claim reaches_depth(cut(names, rules), lower) == reaches_depth(names, lower)
  claim counted_in(names, rules) == counted_in(names, lower)
  claim reaches_depth(names, rules) or cut(names, rules) == names

  unfold cut(names, rules)
  unfold cut(names, lower)
  if names.last() is some(last) {
    front = names[..names.size - 1]
    cut_twice(front, rules, lower)
    prove names == front + [last]
    unfold cut(cut(front, rules) + [last], lower)
    prove (cut(front, rules) + [last])[..cut(front, rules).size] == cut(front, rules)
  }
}

// The signature under a lower depth can be worked out from the other alone.
proof fn lowered_signature(stack: [Frame], rules: Rules, lower: Rules) {
  require is_lowered(rules, lower)

  spec (names, before) = (names_left(stack, rules), signature(stack, rules))
  claim signature(stack, lower)
    == if names.is_empty() or before.is_overflow {
      before
    } else {
      SpecSignature { frames: cut(before.frames, lower) }
    }

  same_handlers(stack, rules, lower)
  same_names(past_handlers(stack, rules), rules, lower)
  same_run(names, rules, lower)
  same_folding(names, rules, lower)
  prove are_alike(folded(names, rules), rules, lower) by { folded_from_names(names, rules) }
  cut_twice(folded(names, rules), rules, lower)
}

// ## Overflows

proof fn overflow_keeps_retained(names: [Frame], run: Run, rules: Rules) {
  require run.overflows(names, rules)
  claim retained_in(overflow_frames(names, run, rules), rules) == retained_in(names, rules)

  (before, after) = (names[..run.start], names[run.end..])
  prove names == before + names[run.start..run.end] + after
  prove retained_in(names[run.start..run.end], rules).is_empty()
  prove retained_in(lowest_turn(run.cycle(names)), rules).is_empty()
  prove retained_in(retained_in(before, rules), rules) == retained_in(before, rules)
  prove retained_in(retained_in(after, rules), rules) == retained_in(after, rules)
}

proof fn same_run(names: [Frame], a: Rules, b: Rules) {
  require a.cycle_limit == b.cycle_limit, a.overflow == b.overflow, are_alike(names, a, b)
  claim first_run(names, a) == first_run(names, b)
  claim if first_run(names, a) is some(run) {
    run.overflows(names, b) and overflow_frames(names, run, a) == overflow_frames(names, run, b)
  }

  if first_run(names, a) is some(run) {
    prove has_run_at(names, run.start, run.length, b)
    same_retained(names[..run.start], a, b)
    same_retained(names[run.end..], a, b)
  }
}

// So a stack with nothing to fold is no overflow.
pub proof fn overflow_has_repeat(names: [Frame], rules: Rules) {
  require folded(names, rules) == names
  claim first_run(names, rules) is none

  nothing_is_left(names, rules)
  if first_run(names, rules) is some(run) {
    two_turns = names[..run.start + 2 * run.length]
    prove ends_in_repeat(two_turns, run.length, rules)
  }
}

// Each turn of a cycle lies somewhere in its first two.
pub proof fn turns_in_run(names: [Frame], start: Int, length: Int) {
  require 0 <= start, 1 <= length, start + 2 * length <= names.size
  require every i in start + length..start + 2 * length { names[i] == names[i - length] }
  claim every first in 0..length {
    turn_from(names[start..start + length], first) == names[start + first..start + first + length]
  }
}

// A turn has no retained frame, so a signature can be taken apart in just one way.
proof fn overflow_parts(a: [Frame], a_run: Run, b: [Frame], b_run: Run, rules: Rules) {
  require a_run.overflows(a, rules), b_run.overflows(b, rules)

  spec (a_top, b_top) = (retained_in(a[..a_run.start], rules), retained_in(b[..b_run.start], rules))
  spec (a_turn, b_turn) = (lowest_turn(a_run.cycle(a)), lowest_turn(b_run.cycle(b)))
  spec (a_end, b_end) = (retained_in(a[a_run.end..], rules), retained_in(b[b_run.end..], rules))
  claim if overflow_frames(a, a_run, rules) == overflow_frames(b, b_run, rules) {
    a_top == b_top and a_turn == b_turn and a_end == b_end
  }

  (x, y) = (a_top + a_turn + a_end, b_top + b_turn + b_end)
  prove every name in b_turn { rules.fate_of(name) is not :retained }
  prove every i in 0..x.size {
    (rules.fate_of(x[i]) is not :retained) == (a_top.size <= i < a_top.size + a_turn.size)
  }

  if x == y {
    (a_last, b_last) = (a_top.size + a_turn.size - 1, b_top.size + b_turn.size - 1)
    prove x[a_last] == y[a_last] and x[b_last] == y[b_last]
  }
}

proof fn turn_of_turn(cycle: [Frame], first: Int, second: Int) {
  require 0 <= first < cycle.size, 0 <= second < cycle.size

  spec sum = first + second
  claim turn_from(turn_from(cycle, first), second)
    == turn_from(cycle, if sum < cycle.size { sum } else { sum - cycle.size })
}

proof fn turns_chain(a: [Frame], b: [Frame], c: [Frame]) {
  require is_turn_of(a, b), is_turn_of(b, c)
  claim is_turn_of(a, c)

  prove every first in 0..c.size {
    every second in 0..c.size { is_turn_of(turn_from(turn_from(c, first), second), c) }
  } by {
    turn_of_turn(c, first, second)
  }
}

proof fn turn_back(turn: [Frame], cycle: [Frame]) {
  require is_turn_of(turn, cycle)
  claim is_turn_of(cycle, turn)

  prove every first in 0..cycle.size { is_turn_of(cycle, turn_from(cycle, first)) } by {
    turn_of_turn(cycle, first, if first == 0 { 0 } else { cycle.size - first })
  }
}

proof fn same_lowest_turn(a: [Frame], b: [Frame]) {
  require not a.is_empty(), not b.is_empty()
  claim (lowest_turn(a) == lowest_turn(b)) == is_turn_of(b, a)

  if is_turn_of(b, a) {
    turns_chain(lowest_turn(a), a, b)
    turns_chain(lowest_turn(b), b, a)
  } else if lowest_turn(a) == lowest_turn(b) {
    turn_back(lowest_turn(b), b)

    // The lowest turn links the two cycles.
    turns_chain(b, lowest_turn(a), a)
  }
}

// ## Order

proof fn subsequences_join(a: [Frame], a_whole: [Frame], b: [Frame], b_whole: [Frame]) {
  require is_subsequence(a, a_whole), is_subsequence(b, b_whole)
  decreases b_whole.size
  claim is_subsequence(a + b, a_whole + b_whole)

  if not b_whole.is_empty() {
    front = b_whole[..b_whole.size - 1]
    if is_subsequence(b, front) {
      subsequences_join(a, a_whole, b, front)
    } else {
      subsequences_join(a, a_whole, b[..b.size - 1], front)
    }
  }
}

proof fn subsequences_chain(a: [Frame], b: [Frame], c: [Frame]) {
  require is_subsequence(a, b), is_subsequence(b, c)
  decreases c.size
  claim is_subsequence(a, c)

  if not a.is_empty() {
    (b_front, c_front) = (b[..b.size - 1], c[..c.size - 1])
    if is_subsequence(b, c_front) {
      subsequences_chain(a, b, c_front)
    } else if is_subsequence(a, b_front) {
      subsequences_chain(a, b_front, c_front)
    } else {
      subsequences_chain(a[..a.size - 1], b_front, c_front)
    }
  }
}

proof fn slice_keeps_order(names: [Frame], from: Int, to: Int) {
  require 0 <= from <= to <= names.size
  decreases names.size
  claim is_subsequence(names[from..to], names)

  if from < to {
    front = names[..names.size - 1]
    slice_keeps_order(front, from, min(to, front.size))
  }
}

proof fn folding_keeps_order(names: [Frame], rules: Rules) {
  claim is_subsequence(folded(names, rules), names)

  if names.last() is some(last) {
    front = names[..names.size - 1]
    folding_keeps_order(front, rules)
    so_far = folded(front, rules) + [last]
    slice_keeps_order(so_far, 0, so_far.size - repeat_length(so_far, rules))
    subsequences_chain(folded(names, rules), so_far, names)
  }
}

proof fn cut_keeps_order(names: [Frame], rules: Rules) {
  claim is_subsequence(cut(names, rules), names)

  if not names.is_empty() { cut_keeps_order(names[..names.size - 1], rules) }
}

proof fn retained_keep_order(names: [Frame], rules: Rules) {
  claim is_subsequence(retained_in(names, rules), names)

  if names.last() is some(last) {
    front = names[..names.size - 1]
    retained_keep_order(front, rules)
  }
}

proof fn handlers_keep_order(names: [Frame], rules: Rules) {
  claim is_subsequence(past_handlers(names, rules), names)

  retained_keep_order(names, rules)
  if not names.is_empty() { handlers_keep_order(names[..names.size - 1], rules) }
}

proof fn overflow_keeps_order(names: [Frame], run: Run, rules: Rules) {
  require run.overflows(names, rules)
  claim is_subsequence(overflow_frames(names, run, rules), names)

  (before, inside, after) = (names[..run.start], names[run.start..run.end], names[run.end..])
  turn = lowest_turn(run.cycle(names))
  prove every first in 0..run.length {
    is_subsequence(turn_from(run.cycle(names), first), inside)
  } by {
    slice_keeps_order(inside, first, first + run.length)
  }

  // Each of the signature's three parts comes from its own part of the names.
  retained_keep_order(before, rules)
  retained_keep_order(after, rules)

  // They're joined from left to right.
  subsequences_join(retained_in(before, rules), before, turn, inside)
  subsequences_join(
    retained_in(before, rules) + turn,
    before + inside,
    retained_in(after, rules),
    after,
  )
}
