// Why mask compaction leaves each stack's names side by side, in order.
part of squeezer

spec fn are_inside(extents: [Extent], frames: Buffer) -> Bool {
  margin <= frames.end <= frames.slots.size
    and every extent in extents { margin <= extent.start <= extent.end <= frames.end }
}

// Where the name at this position goes, or if it's ignored, the next one that isn't.
spec fn slot_for(names: [Frame], ignored_name: Frame, position: Int) -> Int {
  opaque

  claim margin <= result <= margin + max(position, 0)

  if position <= 0 { return margin }
  slot_for(names, ignored_name, position - 1) + Int(names.get(position - 1) != ignored_name)
}

// The same, as the code works it out.
spec fn slot_by(kept: [KeptRow], position: Int) -> Int {
  if position < 0 { return margin }
  row = kept.get(position / width) else return 0
  row.start + count_before(row.mask, position % width)
}

spec fn start_by(strip: Strip, kept: [KeptRow], index: Int) -> Int {
  if index == 0 { margin } else { slot_by(kept, strip.start_of(index) - margin) }
}

spec fn is_compacted(
  names: [Frame],
  ignored_name: Frame,
  slots: [Frame],
  kept: [KeptRow],
  count: Int,
) -> Bool {
  count <= names.size and every position in 0..count {
    slot = slot_for(names, ignored_name, position)
    slot_by(kept, position) == slot
      and slot < slots.size
      and (names[position] == ignored_name or slots[slot] == names[position])
  }
}

proof fn slots_rise(names: [Frame], ignored_name: Frame, end: Int) {
  require 0 <= end <= names.size
  claim every position in 0..end {
    slot_for(names, ignored_name, position) + Int(names[position] != ignored_name)
      <= slot_for(names, ignored_name, end)
  }

  if end > 0 { slots_rise(names, ignored_name, end - 1) }
}

proof fn slots_by_mask(names: [Frame], ignored_name: Frame, first: Int, mask: Mask) {
  require 0 <= first, first + width <= names.size
  require every k in 0..width { has_bit(mask, k) == (names[first + k] != ignored_name) }

  spec start = slot_for(names, ignored_name, first)
  claim every position in first..first + width {
    slot_for(names, ignored_name, position) == start + count_before(mask, position - first)
      and count_before(mask, position - first) < width
      and has_bit(mask, position - first) == (names[position] != ignored_name)
  }

  claim slot_for(names, ignored_name, first + width) == start + mask.count_ones()

  rows.counts_by_lane(mask)
}

proof fn all_renamed(stack: [Frame], names: [Frame], squeezer: Squeezer) {
  require squeezer.lookup.ignored_name is none, names.size == stack.size
  require every at, name in names { name == squeezer.lookup.renamer.name_for(stack[at]) }
  claim names == meaning.names_in(stack, squeezer.rules())
}

proof fn compacted_stack(
  frames: [Frame],
  names: [Frame],
  ignored_name: Frame,
  slots: [Frame],
  kept: [KeptRow],
  squeezer: Squeezer,
  from: Int,
  to: Int,
) {
  require squeezer.lookup.ignored_name == ignored_name,
    names.size == frames.size,
    0 <= from <= to < names.size
  require every at, name in names { name == squeezer.lookup.renamer.name_for(frames[at]) }
  require is_compacted(names, ignored_name, slots, kept, names.size)
  decreases to - from

  spec (start, end) = (slot_for(names, ignored_name, from), slot_for(names, ignored_name, to))
  claim start <= end <= slots.size
    and slots[start..end] == meaning.names_in(frames[from..to], squeezer.rules())

  if from < to {
    compacted_stack(frames, names, ignored_name, slots, kept, squeezer, from, to - 1)
  }
}

// Of the first `count` stacks, it lists each that's empty or has a suspect, and none twice.
spec fn lists_unfinished(listed: [Size], extents: [Extent], suspects: [u8], count: Int) -> Bool {
  count <= extents.size
    and (every later, index in listed {
      index < count and every earlier in 0..later { listed[earlier] < index }
    })
    and every index in 0..count {
      extent = extents[index]
      listed.has(index)
        or (extent.start != extent.end
          and cycles.has_no_suspect(suspects, extent.start, extent.end))
    }
}

// A signature that has yet to be cut.
spec data Draft { frames: List<Frame>, form: Form }

spec fn Signatures.draft_at(self, index: Int) -> Draft {
  Draft { frames: @frames_at(index), form: @extents.get(index)?.form else :folded }
}

spec fn uncut(stack: [Frame], rules: Rules) -> Draft {
  opaque
  names = meaning.names_left(stack, rules)
  if names.is_empty() { return Draft { frames: stack, form: :original } }
  match meaning.first_run(names, rules) {
    some(run) => Draft { frames: meaning.overflow_frames(names, run, rules), form: :overflow }
    none => Draft { frames: meaning.folded(names, rules), form: :folded }
  }
}

spec fn Draft.cut(self, rules: Rules) -> SpecSignature {
  SpecSignature {
    frames: if @form is :folded { meaning.cut(@frames, rules) } else { @frames },
    is_overflow: @form is :overflow,
  }
}

proof fn cut_completes(stack: [Frame], rules: Rules) {
  claim uncut(stack, rules).cut(rules) == meaning.signature(stack, rules)
}
