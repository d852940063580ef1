// Cuts folded stacks to the depth that the rules give.
import ./lookup { Lookup }
import ./meaning
import ./reports { Frame }
import ./rows { Buffer, margin, width }
import ./rules { Depth, Rules }

// Each lookup ignores just the functions that it's named for, so it finds them as fast as wrappers
// are found.
pub type Cutter { depth: Depth, through: Lookup, retained: Lookup }

pub fn Cutter.of(rules: Rules) -> Cutter? {
  Cutter {
    depth: try rules.depth,
    through: Lookup(rules.ignoring_only(rules.spans.map(span => span.is_through))),
    retained: Lookup(rules.ignoring_only(rules.spans.map(span => span.fate is :retained))),
  }
}

// What a cut needs to know about each slot of a buffer. `names` is only here to be reused.
pub type Marks {
  is_through: List<Bool> = [],
  is_retained: List<Bool> = [],
  names: List<Frame> = [],
}

pub fn Marks.new() -> Marks { Marks {} }

pub fn Cutter.mark(self, frames: Buffer, edit marks: Marks) {
  whole_rows = frames.slots[..frames.end.round_up(width)]
  mark_ignored(@through, whole_rows, edit marks.names, edit marks.is_through)
  mark_ignored(@retained, whole_rows, edit marks.names, edit marks.is_retained)
}

simd fn mark_ignored(
  lookup: Lookup,
  frames: [Frame],
  edit names: List<Frame>,
  edit marks: List<Bool>,
) {
  marks.clear()
  marks.grow_to(frames.size, false)
  ignored_name = lookup.ignored_name else return
  names.grow_to(frames.size, 0)
  lookup.rename(frames, edit names[..frames.size])
  for at, name in names[..frames.size] { marks[at] = name == ignored_name }
}

// Cuts the stack in `slots[from..to]`, and returns where its signature starts and ends. One that
// has retained frames past the cut is written again, after the others.
pub inline fn Cutter.cut(
  self,
  edit frames: Buffer,
  marks: Marks,
  from: Size,
  to: Size,
) -> (Size, Size) {
  var cut = from, counted = 0
  while cut < to and counted < @depth {
    counted += Int(not marks.is_through[cut])
    cut += 1
  }

  if not marks.is_retained[cut..to].has(true) { return (from, cut) }

  start = frames.end
  for at in from..to {
    if at < cut or marks.is_retained[at] { frames.push(frames.slots[at]) }
  }

  (start, frames.end)
}
