// What a stack's signature is, for claims to use. None of this is ever run. Both the plain squeezer
// and the fast one are proved to give this signature, so what's proved of it holds of them.
part proofs/meaning

import ./common_rules { Common }
import ./reports { Frame, SpecSignature }
import ./rules { Rules }

pub spec fn signature(stack: [Frame], rules: Rules) -> SpecSignature {
  opaque
  names = names_left(stack, rules)
  if names.is_empty() { return SpecSignature { frames: stack } }
  if first_run(names, rules) is some(run) {
    return SpecSignature { frames: overflow_frames(names, run, rules), is_overflow: true }
  }

  SpecSignature { frames: cut(folded(names, rules), rules) }
}

// The names that a signature is made from.
pub spec fn names_left(stack: [Frame], rules: Rules) -> [Frame] {
  names_in(past_handlers(stack, rules), rules)
}

// Drops the last handler frame and all before it, apart from those that are retained.
pub spec fn past_handlers(frames: [Frame], rules: Rules) -> [Frame] {
  opaque

  claim result.size <= frames.size

  last = frames.last() else return []
  if rules.is_handler(last) { return retained_in(frames, rules) }
  past_handlers(frames[..frames.size - 1], rules) + [last]
}

// The names of the frames that aren't ignored.
pub spec fn names_in(stack: [Frame], rules: Rules) -> [Frame] {
  stack.filter(frame => rules.fate_of(frame) is not :ignored).map(frame => rules.name_of(frame))
}

// Takes the names one by one, and drops the shortest repeat that each completes.
pub spec fn folded(names: [Frame], rules: Rules) -> [Frame] {
  opaque

  claim min(names.size, 1) <= result.size <= names.size

  last = names.last() else return []
  so_far = folded(names[..names.size - 1], rules) + [last]
  so_far[..so_far.size - repeat_length(so_far, rules)]
}

// The length of the shortest repeat that may be dropped from the end, or 0 if there's none.
pub spec fn repeat_length(names: [Frame], rules: Rules) -> Int {
  opaque

  claim result == 0 or ends_in_repeat(names, result, rules)
  claim every length in 1..9 {
    if ends_in_repeat(names, length, rules) { 1 <= result <= length }
  }

  range_list(1, 9).first_where(length => ends_in_repeat(names, length, rules)) else 0
}

pub spec fn ends_in_repeat(names: [Frame], length: Int, rules: Rules) -> Bool {
  1 <= length <= rules.cycle_limit
    and 2 * length <= names.size
    and every i in names.size - length..names.size {
      names[i] == names[i - length] and rules.fate_of(names[i]) is not :retained
    }
}

// Nothing that could be folded is left.
pub spec fn is_folded(names: [Frame], rules: Rules) -> Bool {
  every end in 0..names.size + 1 { repeat_length(names[..end], rules) == 0 }
}

// A name stays if it's retained, or if the cut doesn't come before it.
pub spec fn cut(names: [Frame], rules: Rules) -> [Frame] {
  opaque

  claim min(names.size, 1) <= result.size <= names.size
  claim every name in result { names.has(name) }
  claim if rules.depth is none { result == names }

  last = names.last() else return []
  front = names[..names.size - 1]
  stays = rules.fate_of(last) is :retained or not reaches_depth(front, rules)
  cut(front, rules) + if stays { [last] } else { [] }
}

pub spec fn reaches_depth(names: [Frame], rules: Rules) -> Bool {
  rules.depth is some(depth) and counted_in(names, rules) >= depth
}

pub spec fn counted_in(names: [Frame], rules: Rules) -> Int {
  names.count(name => not rules.is_through(name))
}

// The names in `start..end` go round a cycle of `length` names.
pub spec data Run { start: Int, end: Int, length: Int }

pub spec fn Run.cycle(self, names: [Frame]) -> [Frame] {
  names.slice(@start, @start + @length) else []
}

// Whether the run is just long enough to make an overflow. Any longer one begins with such a run.
pub spec fn Run.overflows(self, names: [Frame], rules: Rules) -> Bool {
  rules.overflow is some(size)
    and @end - @start == size
    and 1 <= @length <= rules.cycle_limit
    and 0 <= @start
    and @end <= names.size
    and (every i in @start + @length..@end { names[i] == names[i - @length] })
    and every i in @start..@end { rules.fate_of(names[i]) is not :retained }
}

pub spec fn has_run_at(names: [Frame], start: Int, length: Int, rules: Rules) -> Bool {
  Run { start, end: start + (rules.overflow else 0), length }.overflows(names, rules)
}

// The run that begins first, with its shortest cycle.
pub spec fn first_run(names: [Frame], rules: Rules) -> Run? {
  opaque

  claim if result is some(run) { run.overflows(names, rules) }
  claim every start in 0..names.size {
    every length in 1..9 {
      if has_run_at(names, start, length, rules) {
        result is some(run) and (run.start < start or (run.start == start and run.length <= length))
      }
    }
  }

  size = try rules.overflow
  start = try range_list(0, names.size)
    .first_where(at => any length in 1..9 { has_run_at(names, at, length, rules) })
  length = try range_list(1, 9).first_where(length => has_run_at(names, start, length, rules))
  Run { start, end: start + size, length }
}

pub spec fn overflow_frames(names: [Frame], run: Run, rules: Rules) -> [Frame] {
  require run.overflows(names, rules)

  retained_in(names[..run.start], rules)
    + lowest_turn(run.cycle(names))
    + retained_in(names[run.end..], rules)
}

pub spec fn turn_from(cycle: [Frame], first: Int) -> [Frame] {
  require 0 <= first <= cycle.size

  cycle[first..] + cycle[..first]
}

pub spec fn lowest_turn(cycle: [Frame]) -> [Frame] {
  opaque

  claim result.size == cycle.size
  claim cycle.is_empty() or any first in 0..cycle.size { result == turn_from(cycle, first) }
  claim every first in 0..cycle.size { not turn_from(cycle, first) < result }

  turn_from(cycle, lowest_first(cycle, cycle.size))
}

// Of the first `count` places to begin a turn, the one that gives the lowest.
spec fn lowest_first(cycle: [Frame], count: Int) -> Int {
  require 0 <= count <= cycle.size
  claim 0 <= result < max(count, 1)
  claim every first in 0..count { not turn_from(cycle, first) < turn_from(cycle, result) }

  if count <= 1 { return 0 }
  earlier = lowest_first(cycle, count - 1)
  if turn_from(cycle, count - 1) < turn_from(cycle, earlier) { count - 1 } else { earlier }
}

// Every retained frame is in the signature, as many times as in the stack and in the same order.
pub proof fn retained_frames_stay(stack: [Frame], rules: Rules) {
  claim retained_in(signature(stack, rules).frames, rules)
    == retained_in(stack, rules).map(frame => rules.name_of(frame))

  names = names_left(stack, rules)
  handlers_keep_retained(stack, rules)
  names_keep_retained(past_handlers(stack, rules), rules)
  if first_run(names, rules) is some(run) {
    overflow_keeps_retained(names, run, rules)
  } else {
    folding_keeps_retained(names, rules)
    cut_keeps_retained(folded(names, rules), rules)
  }
}

pub spec fn retained_in(frames: [Frame], rules: Rules) -> [Frame] {
  frames.filter(frame => rules.fate_of(frame) is :retained)
}

// A stack that the rules would empty shares its group only with its exact copies.
pub proof fn emptied_stacks_stay_apart(emptied: [Frame], other: [Frame], rules: Rules) {
  require names_left(emptied, rules).is_empty()
  claim if signature(emptied, rules) == signature(other, rules) { emptied == other }

  names = names_left(other, rules)

  // Any other signature ends in a name that stays, which `emptied` doesn't.
  unfold signature(emptied, rules)
  unfold past_handlers(emptied, rules)
  if not names.is_empty() and first_run(names, rules) is none {
    frames = cut(folded(names, rules), rules)
    last = frames[frames.size - 1]
    folding_keeps_names(names, rules, last)
    names_left_can_stay(other, rules)
  }
}

// A signature is the original stack, or some of its names in their order.
pub proof fn frames_stay_in_order(stack: [Frame], rules: Rules) {
  spec names = names_left(stack, rules)
  claim names.is_empty() or is_subsequence(signature(stack, rules).frames, names)
  claim names.is_empty() or is_subsequence(signature(stack, rules).frames, names_in(stack, rules))

  if first_run(names, rules) is some(run) {
    overflow_keeps_order(names, run, rules)
  } else {
    folding_keeps_order(names, rules)
    cut_keeps_order(folded(names, rules), rules)
    subsequences_chain(cut(folded(names, rules), rules), folded(names, rules), names)
  }

  names_past_handlers(stack, rules)
  handlers_keep_order(names_in(stack, rules), rules)
  if not names.is_empty() {
    // What `handler` leaves is in its original order too.
    subsequences_chain(signature(stack, rules).frames, names, names_in(stack, rules))
  }
}

// Whether leaving out some of `whole` can give `part`.
spec fn is_subsequence(part: [Frame], whole: [Frame]) -> Bool {
  opaque

  decreases whole.size

  last = part.last() else return true
  if whole.is_empty() { return false }
  front = whole[..whole.size - 1]
  is_subsequence(part, front)
    or (whole.last() == last and is_subsequence(part[..part.size - 1], front))
}

// Adding or lowering `depth`, with the other rules unchanged, never splits a group.
pub proof fn lower_depth_splits_nothing(a: [Frame], b: [Frame], rules: Rules, lower: Rules) {
  require is_lowered(rules, lower)
  claim if signature(a, rules) == signature(b, rules) { signature(a, lower) == signature(b, lower) }

  // Each new signature follows from the old one, and from whether the stack was emptied.
  lowered_signature(a, rules, lower)
  lowered_signature(b, rules, lower)
  if names_left(a, rules).is_empty() { emptied_stacks_stay_apart(a, b, rules) }
  if names_left(b, rules).is_empty() { emptied_stacks_stay_apart(b, a, rules) }
}

spec fn is_lowered(rules: Rules, lower: Rules) -> Bool {
  lower.depth is some(depth)
    and depth <= (rules.depth else depth)
    and lower.cycle_limit == rules.cycle_limit
    and lower.overflow == rules.overflow
    and every frame: Frame { rules.agrees_with(lower, frame) }
}

// Another report is in an overflow's group just if it's an overflow too, with the same retained
// frames around the same cycle, wherever in that cycle it begins.
pub proof fn overflows_group_by_cycle(a: [Frame], b: [Frame], rules: Rules) {
  require first_run(names_left(a, rules), rules) is not none
  claim (signature(a, rules) == signature(b, rules))
    == overflow_alike(names_left(a, rules), names_left(b, rules), rules)

  (a_names, b_names) = (names_left(a, rules), names_left(b, rules))
  if first_run(a_names, rules) is some(a_run) and first_run(b_names, rules) is some(b_run) {
    overflow_parts(a_names, a_run, b_names, b_run, rules)
    same_lowest_turn(a_run.cycle(a_names), b_run.cycle(b_names))
  }
}

spec fn overflow_alike(a: [Frame], b: [Frame], rules: Rules) -> Bool {
  first_run(a, rules) is some(a_run)
    and first_run(b, rules) is some(b_run)
    and retained_in(a[..a_run.start], rules) == retained_in(b[..b_run.start], rules)
    and retained_in(a[a_run.end..], rules) == retained_in(b[b_run.end..], rules)
    and is_turn_of(b_run.cycle(b), a_run.cycle(a))
}

spec fn is_turn_of(turn: [Frame], cycle: [Frame]) -> Bool {
  any first in 0..cycle.size { turn == turn_from(cycle, first) }
}

// A stack with no handler frame has the same signature with `handler` rules as without them.
pub proof fn handlers_spare_other_stacks(stack: [Frame], rules: Rules, without: Rules) {
  require rules.adds_handlers_to(without), every frame in stack { not rules.is_handler(frame) }
  claim signature(stack, rules) == signature(stack, without)

  same_signature(stack, rules, without)
}

// A crash is in the same group whatever a handler's frames before it are, unless they're retained
// or the rules would empty it.
pub proof fn handler_frames_leave_no_trace(top: [Frame], crash: [Frame], rules: Rules) {
  require top.last() is some(entry) and rules.is_handler(entry)
  require retained_in(top, rules).is_empty(), not names_left(crash, rules).is_empty()
  claim signature(top + crash, rules) == signature(crash, rules)

  top_is_dropped(top, crash, rules)
}

// This is why a preview needn't squeeze most reports twice.
pub proof fn unaffected_signature_is_shared(stack: [Frame], common: Common, a: Rules, b: Rules) {
  require common.is_shared_by(a, b)

  spec shared = signature(stack, common.rules)
  claim (common.stand_in is some(stand_in) and names_in(stack, common.rules).has(stand_in))
    or (shared == signature(stack, a) and shared == signature(stack, b))

  if not (common.stand_in is some(stand_in) and names_in(stack, common.rules).has(stand_in)) {
    same_signature(stack, common.rules, a)
    same_signature(stack, common.rules, b)
  }
}
