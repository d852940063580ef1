// Cuts folded stacks to the depth that the rules give.
import ./lookup { Found, Lookup }
import ./meaning { counted_in, retained_in }
import ./reports { Frame }
import ./rows { Buffer, margin }
import ./rules { Depth, Rules }

// Each lookup ignores just the functions that it's named for, so it finds them as fast as wrappers
// are found.
pub type Cutter { depth: Depth, through: Lookup, retained: Lookup }

pub spec fn Cutter.follows(self, rules: Rules) -> Bool {
  rules.depth == @depth and every frame: Frame {
    @through.ignores(frame) == rules.is_through(frame)
      and @retained.ignores(frame) == (rules.fate_of(frame) is :retained)
  }
}

pub fn Cutter.of(rules: Rules) -> Cutter? {
  claim if result is some(cutter) { cutter.follows(rules) } else { rules.depth is none }

  Cutter {
    depth: try rules.depth,
    through: Lookup(rules.ignoring_only(rules.spans.map(span => span.is_through))),
    retained: Lookup(rules.ignoring_only(rules.spans.map(span => span.fate is :retained))),
  }
}

// What a cut needs to know about each slot of a buffer.
pub type Marks { through: Found = Found(), retained: Found = Found() }

pub fn Marks.new() -> Marks { Marks {} }

pub spec fn Marks.describe(self, slots: [Frame], from: Int, to: Int, rules: Rules) -> Bool {
  0 <= from and to <= slots.size and every at in from..to {
    @through.is_at(at) == rules.is_through(slots[at])
      and @retained.is_at(at) == (rules.fate_of(slots[at]) is :retained)
  }
}

pub fn Cutter.mark(self, frames: Buffer, edit marks: Marks, rules: ProofOnly<Rules>) {
  proved require @follows(rules) and frames.end <= frames.slots.size
  claim marks.describe(frames.slots, margin, frames.end, rules)

  marks.through.fill(frames, @through)
  marks.retained.fill(frames, @retained)
}

// Cuts the stack in `slots[from..to]`, and returns where its signature starts and ends. One that
// has retained frames past the cut is written again, after the others.
pub inline fn Cutter.cut(
  self,
  edit frames: Buffer,
  marks: Marks,
  from: Size,
  to: Size,
  rules: ProofOnly<Rules>,
) -> (Size, Size) {
  proved require @follows(rules) and from <= to <= frames.end <= frames.slots.size
  proved require marks.describe(frames.slots, from, to, rules)
  claim frames.extends(old frames) and from <= result.0 <= result.1 <= frames.end
  claim frames.slots[result.0..result.1] == meaning.cut((old frames.slots)[from..to], rules)

  spec given = frames
  cut = @cut_point(marks, from, to, proof_only(frames.slots), rules)
  proof meaning.cut_at(given.slots[from..to], cut - from, rules)
  if not marks.retained.has_any(cut, to) { return (from, cut) }

  start = frames.end
  for at in from..cut {
    invariant frames.extends(given) and frames.slots[start..frames.end] == given.slots[from..at]

    frames.push(frames.slots[at])
  }

  for at in cut..to {
    invariant frames.extends(given)
    invariant frames.slots[start..frames.end]
      == given.slots[from..cut] + retained_in(given.slots[cut..at], rules)

    if marks.retained.has(at) { frames.push(frames.slots[at]) }
  }

  (start, frames.end)
}

inline fn Cutter.cut_point(
  self,
  marks: Marks,
  from: Size,
  to: Size,
  slots: ProofOnly<List<Frame>>,
  rules: ProofOnly<Rules>,
) -> Size {
  proved require rules.depth == @depth and from <= to and marks.describe(slots, from, to, rules)
  claim meaning.is_cut_at(slots[from..to], result - from, rules)

  if to - from <= @depth { return to }

  var at = from, counted = 0
  while at < to and counted < @depth {
    invariant from <= at <= to and counted == counted_in(slots[from..at], rules)

    counted += Int(not marks.through.has(at))
    at += 1
  }

  at
}
