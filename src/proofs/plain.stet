// Ties the plain squeezer's positions and treatments to the names of meaning.stet.
part of plain

spec fn are_from(frames: [Treatment], rules: Rules) -> Bool {
  every frame in frames {
    frame.fate is :ignored or frame.fate == rules.fate_of(frame.name)
  }
}

spec fn names_of(frames: [Treatment]) -> [Frame] {
  frames.filter(frame => frame.fate is not :ignored).map(frame => frame.name)
}

spec fn names_at(frames: [Treatment], kept: [Size]) -> [Frame] {
  kept.map(at => frames.get(at)?.name else 0)
}

proof fn same_names(stack: [Frame], frames: [Treatment], rules: Rules) {
  require frames.size == stack.size
  require every at, frame in frames {
    frame.name == rules.name_of(stack[at]) and frame.fate == rules.fate_of(stack[at])
  }

  claim are_from(frames, rules)
  claim names_of(frames) == meaning.names_in(stack, rules)

  last = stack.size - 1
  if last >= 0 {
    same_names(stack[..last], frames[..last], rules)
    prove stack == stack[..last] + [stack[last]] and frames == frames[..last] + [frames[last]]
  }
}

proof fn same_repeats(frames: [Treatment], kept: [Size], rules: Rules) {
  require are_from(frames, rules)
  require every at in kept { at < frames.size and frames[at].fate is not :ignored }
  claim every length in 1..=rules.cycle_limit {
    repeats(frames, kept, kept.size, length)
      == meaning.ends_in_repeat(names_at(frames, kept), length, rules)
  }
}
