// Cuts folded stacks to the depth that the rules give.
import ./finders { Finder, Hits }
import ./meaning { counted_in, retained_in }
import ./reports { Frame }
import ./rows { Buffer }
import ./rules { Depth, Rules }

// retain_filter.stet says why a cut has its own way to find retained frames.
pub type Cutter { depth: Depth, pub readonly through: Finder, pub readonly retained: Finder }

pub spec fn Cutter.follows(self, rules: Rules) -> Bool {
  rules.depth == @depth and @through.finds(:through, rules) and @retained.finds(:retained, rules)
}

pub fn Cutter.of(rules: Rules) -> Cutter? {
  claim if result is some(cutter) { cutter.follows(rules) } else { rules.depth is none }

  depth = try rules.depth
  Cutter { depth, through: Finder(:through, rules), retained: Finder(:retained, rules) }
}

// Cuts the stack in `slots[from..to]`, and returns where its signature starts and ends. One that
// has retained frames past the cut is written again, after the others.
pub inline fn Cutter.cut(
  self,
  edit frames: Buffer,
  through: Hits,
  retained: Hits,
  from: Size,
  to: Size,
  rules: ProofOnly<Rules>,
) -> (Size, Size) {
  proved require @follows(rules) and from <= to <= frames.end <= frames.slots.size
  proved require through.are_for(:through, frames.slots, from, to, rules)
  proved require retained.are_for(:retained, frames.slots, from, to, rules)
  claim frames.extends(old frames) and from <= result.0 <= result.1 <= frames.end
  claim frames.slots[result.0..result.1] == meaning.cut((old frames.slots)[from..to], rules)

  spec given = frames
  cut = @cut_point(through, from, to, proof_only(frames.slots), rules)
  proof meaning.cut_at(given.slots[from..to], cut - from, rules)
  if not retained.has_any(cut, to) { return (from, cut) }

  start = frames.end
  for at in from..cut {
    invariant frames.extends(given) and frames.slots[start..frames.end] == given.slots[from..at]

    frames.push(frames.slots[at])
  }

  for at in cut..to {
    invariant frames.extends(given)
    invariant frames.slots[start..frames.end]
      == given.slots[from..cut] + retained_in(given.slots[cut..at], rules)

    if retained.has(at) { frames.push(frames.slots[at]) }
  }

  (start, frames.end)
}

inline fn Cutter.cut_point(
  self,
  through: Hits,
  from: Size,
  to: Size,
  slots: ProofOnly<List<Frame>>,
  rules: ProofOnly<Rules>,
) -> Size {
  proved require rules.depth == @depth and from <= to
  proved require through.are_for(:through, slots, from, to, rules)
  claim meaning.is_cut_at(slots[from..to], result - from, rules)

  if to - from <= @depth { return to }

  var at = from, counted = 0
  while at < to and counted < @depth {
    invariant from <= at <= to and counted == counted_in(slots[from..at], rules)

    counted += Int(not through.has(at))
    at += 1
  }

  at
}
