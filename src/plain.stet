// What it means to squeeze a stack, written to be read and not to be fast. The program runs
// squeezer.stet instead.
part proofs/plain

import ./meaning
import ./reports { Frame, Signature }
import ./rules { CycleLimit, Rules, Treatment }

pub fn squeeze(stack: [Frame], rules: Rules) -> Signature {
  claim result.as_spec() == meaning.signature(stack, rules)

  left = past_handlers(stack, rules)
  frames = left.map(frame => rules.treat(frame))
  proof same_names(left, frames, rules)
  proof unfold meaning.signature(stack, rules)
  whole = uncut(stack, frames, rules)
  if frames.all(frame => frame.fate is :ignored) { return Signature { frames: whole } }

  names = frames.filter(frame => frame.fate is not :ignored).map(frame => frame.name)
  overflow(names, rules) else Signature { frames: cut(whole, rules) }
}

fn past_handlers(stack: [Frame], rules: Rules) -> List<Frame> {
  claim result == meaning.past_handlers(stack, rules)

  rest = stack.find_last_where(frame => rules.treat(frame).is_handler).map(at => at + 1) else 0
  proof meaning.past_last_handler(stack, rest, rules)
  retained(stack[..rest], rules) + stack[rest..]
}

fn overflow(names: [Frame], rules: Rules) -> Signature? {
  claim match meaning.first_run(names, rules) {
    some(run) => result is some(found)
      and found.is_overflow
      and found.frames == meaning.overflow_frames(names, run, rules)
    none => result is none
  }

  size = try rules.overflow
  for start in 0..names.size - size + 1 {
    invariant if meaning.first_run(names, rules) is some(first) { first.start >= start }

    run = names[start..start + size]
    if not retained(run, rules).is_empty() { continue }
    for length in 1..rules.cycle_limit + 1 {
      invariant if meaning.first_run(names, rules) is some(first) {
        first.start > start or first.length >= length
      }

      if run[length..] != run[..size - length] { continue }
      prove meaning.has_run_at(names, start, length, rules)
      prove run[..length] == names[start..start + length]
      (before, after) = (retained(names[..start], rules), retained(names[start + size..], rules))
      return Signature { frames: before + lowest_turn(run[..length]) + after, is_overflow: true }
    }
  }

  none
}

fn retained(names: [Frame], rules: Rules) -> List<Frame> {
  claim result == meaning.retained_in(names, rules)

  names.filter(name => rules.treat(name).fate is :retained)
}

fn lowest_turn(cycle: [Frame]) -> List<Frame> {
  require not cycle.is_empty()
  claim result == meaning.lowest_turn(cycle)

  var lowest = copy cycle
  prove lowest == meaning.turn_from(cycle, 0)
  for first in 1..cycle.size {
    invariant any at in 0..first { lowest == meaning.turn_from(cycle, at) }
    invariant every at in 0..first { not meaning.turn_from(cycle, at) < lowest }

    turn = cycle[first..] + cycle[..first]
    if turn < lowest { lowest = turn }
  }

  lowest
}

fn cut(names: [Frame], rules: Rules) -> List<Frame> {
  claim result == meaning.cut(names, rules)

  var kept = List<Frame>(), counted = 0
  for at, name in names {
    invariant kept == meaning.cut(names[..at], rules)
      and counted == meaning.counted_in(names[..at], rules)

    treatment = rules.treat(name)
    is_past_cut = rules.depth is some(depth) and counted >= depth
    if not is_past_cut or treatment.fate is :retained { kept.push(name) }
    if not treatment.is_through { counted += 1 }
  }

  kept
}

// `frames` says how the rules treat each frame of `stack` that `handler` leaves.
fn uncut(stack: [Frame], frames: [Treatment], rules: Rules) -> List<Frame> {
  require frames.size <= stack.size

  // A stack that the rules would empty keeps its original frames.
  claim if frames.all(frame => frame.fate is :ignored) {
    result == stack
  } else {
    result == kept_positions(frames, rules).map(at => frames[at].name)
  }

  // No crash ends up among those that have no frames.
  claim result.is_empty() == stack.is_empty()

  kept = kept_positions(frames, rules)
  if kept.is_empty() { copy stack } else { kept.map(at => frames[at].name) }
}

// Takes the frames that aren't ignored one by one. Whenever the last few that were kept repeat the
// ones just before them, it drops that repeat, trying the shortest first.
fn kept_positions(frames: [Treatment], rules: Rules) -> List<Size> {
  // The frames that stay are in their original order, and none of them is ignored.
  claim every i in 1..result.size { result[i - 1] < result[i] }
  claim every at in result { at < frames.size and frames[at].fate is not :ignored }

  // A retained frame is never removed, and folding never makes a function vanish.
  claim keeps_retained(frames, frames.size, result)
  claim keeps_functions(frames, frames.size, result)

  // Nothing that could be folded is left.
  claim is_folded(frames, result, rules.cycle_limit)

  claim if are_from(frames, rules) {
    names_at(frames, result) == meaning.folded(names_of(frames), rules)
  }

  var kept = List<Size>()
  for at, frame in frames {
    invariant every earlier in kept { earlier < at and frames[earlier].fate is not :ignored }
    invariant is_folded(frames, kept, rules.cycle_limit)
    invariant if are_from(frames, rules) {
      names_at(frames, kept) == meaning.folded(names_of(frames[..at]), rules)
    }

    if frame.fate is :ignored { continue }
    spec earlier = names_at(frames, kept)
    kept.push(at)
    prove names_at(frames, kept) == earlier + [frame.name]
    prove names_of(frames[..at + 1]) == names_of(frames[..at]) + [frame.name]
    proof meaning.one_more_name(names_of(frames[..at]), frame.name, rules)
    proof if are_from(frames, rules) { same_repeats(frames, kept, rules) }
    if shortest_repeat(frames, kept, rules.cycle_limit) is some(length) {
      prove if are_from(frames, rules) {
        length == meaning.repeat_length(names_at(frames, kept), rules)
      }

      kept.truncate(kept.size - length)
    }
  }

  kept
}

fn shortest_repeat(frames: [Treatment], kept: [Size], cycle_limit: CycleLimit) -> Int? {
  proved require every at in kept { at < frames.size }
  claim match result {
    some(length) => 1 <= length <= cycle_limit and repeats(frames, kept, kept.size, length)
    none => every length in 1..=cycle_limit { not repeats(frames, kept, kept.size, length) }
  }

  claim if result is some(length) {
    every shorter in 1..length { not repeats(frames, kept, kept.size, shorter) }
  }

  for length in 1..cycle_limit + 1 {
    if ends_in_repeat(frames, kept, length) { return length }
  }

  none
}

fn ends_in_repeat(frames: [Treatment], kept: [Size], length: CycleLimit) -> Bool {
  proved require every at in kept { at < frames.size }
  claim result == repeats(frames, kept, kept.size, length)

  if kept.size < 2 * length { return false }
  for i in kept.size - length..kept.size {
    frame = frames[kept[i]]
    if frame.fate is :retained or frame.name != frames[kept[i - length]].name { return false }
  }

  true
}

// Whether the `length` kept frames before `end` repeat those before them, and none is retained.
spec fn repeats(frames: [Treatment], kept: [Size], end: Int, length: Int) -> Bool {
  2 * length <= end and every i in end - length..end {
    frames[kept[i]].fate is not :retained and frames[kept[i]].name == frames[kept[i - length]].name
  }
}

spec fn is_folded(frames: [Treatment], kept: [Size], cycle_limit: Int) -> Bool {
  every end in 0..=kept.size {
    every length in 1..=cycle_limit { not repeats(frames, kept, end, length) }
  }
}

// These two are about the first `count` frames.
spec fn keeps_retained(frames: [Treatment], count: Int, kept: [Size]) -> Bool {
  every at in 0..count {
    if frames[at].fate is :retained { kept.has(at) }
  }
}

spec fn keeps_functions(frames: [Treatment], count: Int, kept: [Size]) -> Bool {
  every at in 0..count {
    frames[at].fate is :ignored or any i in 0..kept.size { frames[kept[i]].name == frames[at].name }
  }
}
