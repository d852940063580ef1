// The rules, laid out to rename many frames at once. Equivalent functions get the lowest of their
// numbers, and all the ignored ones share one name, so one comparison then finds those.
import ./perfect_hash { Renaming }
import ./reports { Frame }
import ./rows { row_of, width }
import ./rules { Rules, Span }

// A table of names that's this small stays in the cache, and is faster than hashing.
const small_table_size = 1 << 16

// A table of this many names takes 16 MB, and a few milliseconds to fill.
const max_table_size = 1 << 22

const bucket_shift = 16

pub type Lookup { layout: Layout, pub readonly ignored_name: Frame? }

type Layout =
  | unchanged                   // No function is renamed.
  | direct(Direct)              // The rules only name low numbers.
  | hashed(perfect_hash.Table)  // They rename few functions, however scattered.
  | search(Search)              // Any rules at all.

// A frame's name is `(frame & keep) | alias`.
type Effect { keep: u32, alias: u32 }

// `names` has an entry for each function before the last span, and a spare one.
type Direct { names: List<Frame>, last_span: Effect }

// For each bucket of 65,536 numbers, `first_spans` has the span of the number just before it, or
// span 0. A binary search from there that begins with `first_stride` reaches any in the bucket.
type Search { first_spans: List<u32>, first_stride: u32, starts: List<Frame>, spans: List<Effect> }

pub fn Lookup.new(rules: Rules) -> Lookup {
  ignored_name = rules.spans.find_where(span => span.fate is :ignored).map(at => rules.starts[at])
  effects = rules.spans.map(span => effect_of(span, ignored_name))
  Lookup { layout: fastest_layout(rules, effects), ignored_name }
}

fn effect_of(span: Span, ignored_name: Frame?) -> Effect {
  match if span.fate is :ignored { ignored_name } else { span.alias } {
    some(alias) => Effect { keep: 0, alias }
    none => Effect { keep: u32.max_value(), alias: 0 }
  }
}

inline fn Effect.name(self, frame: Frame) -> Frame { (frame & @keep) | @alias }

fn fastest_layout(rules: Rules, effects: [Effect]) -> Layout {
  if effects.all(effect => effect.keep != 0) { return :unchanged }

  starts = rules.starts
  table_size = starts[starts.size - 1]
  if table_size < small_table_size { return :direct(Direct(starts, effects)) }
  if hashed_table(rules, effects) is some(table) { return :hashed(table) }
  if table_size < max_table_size { return :direct(Direct(starts, effects)) }
  :search(Search(starts, effects))
}

fn hashed_table(rules: Rules, effects: [Effect]) -> perfect_hash.Table? {
  var renamings = List<Renaming>()
  for at, effect in effects {
    if effect.keep != 0 { continue }
    (start, end) = (Int(rules.starts[at]), rules.end_of_span(at))
    if renamings.size + (end - start) > perfect_hash.max_renamings { return none }
    for frame in start..end {
      renamings.push(Renaming { frame: u32(frame), name: effect.alias })
    }
  }

  perfect_hash.build(renamings)
}

fn Direct.new(starts: [Frame], effects: [Effect]) -> Direct {
  last = starts.size - 1
  var names = List<Frame>()
  for at in 0..last {
    for frame in starts[at]..starts[at + 1] { names.push(effects[at].name(frame)) }
  }

  names.push(0)
  Direct { names, last_span: effects[last] }
}

fn Search.new(starts: [Frame], effects: [Effect]) -> Search {
  var first_spans = List<u32>(), widest = 0, span = 0
  for bucket in 0..1 << (32 - bucket_shift) {
    first = span
    while starts.get(span + 1) is some(start) and start >> bucket_shift == bucket { span += 1 }
    first_spans.push(u32(first))
    widest = max(widest, span - first)
  }

  first_stride = u32((1 << u64(widest).bit_width()) / 2)
  Search { first_spans, first_stride, starts: copy starts, spans: copy effects }
}

// Works on whole rows.
pub fn Lookup.rename(self, frames: [Frame], edit names: [Frame]) {
  require names.size == frames.size, frames.size % width == 0

  match @layout {
    :unchanged => names.copy_from(frames)
    :direct(direct) => direct.rename(frames, edit names)
    :hashed(table) => table.rename(frames, edit names)
    :search(search) => search.rename(frames, edit names)
  }
}

simd fn Direct.rename(self, frames: [Frame], edit names: [Frame]) {
  last = u32(@names.size - 1)
  for at in 0..frames.size by width {
    row = rows.load(frames, at)
    indexes = row_of(k => min(row[k], last))
    found = row_of(k => @names[indexes[k]])
    renamed = row_of(k => if row[k] < last { found[k] } else { @last_span.name(row[k]) })
    rows.store(edit names, at, renamed)
  }
}

// All the lanes search in step, so that no branch depends on a frame.
simd fn Search.rename(self, frames: [Frame], edit names: [Frame]) {
  last = u32(@starts.size - 1)
  for at in 0..frames.size by width {
    row = rows.load(frames, at)
    var found = row_of(k => @first_spans[row[k] >> bucket_shift]), stride = @first_stride
    while stride > 0 {
      tried = row_of(k => min(found[k] + stride, last))
      starts = row_of(k => @starts[tried[k]])
      for k in 0..width {
        found[k] = if starts[k] <= row[k] { tried[k] } else { found[k] }
      }

      stride /= 2
    }

    rows.store(edit names, at, row_of(k => @spans[found[k]].name(row[k])))
  }
}
