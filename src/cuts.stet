// Cuts folded stacks to the depth that the rules give.
import ./lookup { Lookup }
import ./reports { Frame }
import ./rows { Buffer, margin, width }
import ./rules { Depth, Rules }

// Each lookup ignores just the functions that it's named for, so it finds them as fast as wrappers
// are found.
pub type Cutter { depth: Depth, through: Lookup, retained: Lookup }

pub fn Cutter.of(rules: Rules) -> Cutter? {
  Cutter {
    depth: try rules.depth,
    through: Lookup(rules.ignoring_only(rules.spans.map(span => span.is_through))),
    retained: Lookup(rules.ignoring_only(rules.spans.map(span => span.fate is :retained))),
  }
}

// The slots of a buffer whose functions a lookup ignores. They're the ones that have `name` here.
type Found { names: List<Frame> = [], name: Frame? = none }

fn Found.fill(edit self, frames: Buffer, lookup: Lookup) {
  @name = lookup.ignored_name
  if @name is none { return }

  end = frames.end.round_up(width)
  @names.grow_to(end + margin, 0)
  lookup.rename(frames.slots[margin..end], edit @names[margin..end])
}

inline fn Found.has(self, at: Size) -> Bool { @name is some(name) and @names[at] == name }

inline fn Found.has_any(self, from: Size, to: Size) -> Bool {
  @name is some(name) and rows.has(@names, from, to, name)
}

// What a cut needs to know about each slot of a buffer.
pub type Marks { through: Found = Found {}, retained: Found = Found {} }

pub fn Marks.new() -> Marks { Marks {} }

pub fn Cutter.mark(self, frames: Buffer, edit marks: Marks) {
  marks.through.fill(frames, @through)
  marks.retained.fill(frames, @retained)
}

// Cuts the stack in `slots[from..to]`, and returns where its signature starts and ends. One that
// has retained frames past the cut is written again, after the others.
pub inline fn Cutter.cut(
  self,
  edit frames: Buffer,
  marks: Marks,
  from: Size,
  to: Size,
) -> (Size, Size) {
  cut = @cut_point(marks, from, to)
  if not marks.retained.has_any(cut, to) { return (from, cut) }

  start = frames.end
  for at in from..to {
    if at < cut or marks.retained.has(at) { frames.push(frames.slots[at]) }
  }

  (start, frames.end)
}

inline fn Cutter.cut_point(self, marks: Marks, from: Size, to: Size) -> Size {
  if to - from <= @depth { return to }

  var at = from, counted = 0
  while at < to and counted < @depth {
    counted += Int(not marks.through.has(at))
    at += 1
  }

  at
}
