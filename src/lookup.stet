// The rules, laid out to rename many frames at once. Equivalent functions get the lowest of their
// numbers, and all the ignored ones share one name, so one comparison then finds those.
part proofs/lookup

import ./perfect_hash { Renaming }
import ./reports { Frame }
import ./rows { row_of, width }
import ./rules { Rules, are_cuts, span_at }

// A table of names that's this small stays in the cache, and is faster than hashing.
const small_table_size = 1 << 16

// A table of this many names takes 16 MB, and a few milliseconds to fill.
const max_table_size = 1 << 22

const bucket_shift = 16

pub type Lookup { pub readonly renamer: Renamer, pub readonly ignored_name: Frame? }

// Each function gets its name under the rules, unless it's ignored, and only then `ignored_name`.
pub spec fn Lookup.follows(self, rules: Rules) -> Bool {
  every frame: Frame {
    name = @renamer.name_for(frame)
    if rules.fate_of(frame) is :ignored {
      @ignored_name == name
    } else {
      name == rules.name_of(frame) and @ignored_name != name
    }
  }
}

pub fn Lookup.new(rules: Rules) -> Lookup {
  claim result.follows(rules)

  ignored_name = rules.spans.find_where(span => span.fate is :ignored).map(at => rules.starts[at])
  aliases = rules.spans.map(span => if span.fate is :ignored { ignored_name } else { span.alias })
  Lookup { renamer: Renamer(rules, aliases), ignored_name }
}

// Gives all the functions of some spans another name, by the fastest layout that they fit.
pub type Renamer { layout: Layout }

pub spec fn Renamer.name_for(self, frame: Frame) -> Frame {
  opaque
  @layout.name_for(frame)
}

type Layout =
  | unchanged                   // No function is renamed.
  | direct(Direct)              // The rules only name low numbers.
  | hashed(perfect_hash.Table)  // They rename few functions, however scattered.
  | search(Search)              // Any rules at all.

// A frame's name is `(frame & keep) | alias`.
type Effect { keep: u32, alias: u32 }
  claim @keep == 0 or (@keep == u32.max_value() and @alias == 0)

// `names` has an entry for each function before the last span, and a spare one.
type Direct { names: List<Frame>, last_span: Effect }
  claim 1 <= @names.size <= 1 << 32

// For each bucket of 65,536 numbers, `first_spans` has the span of the number just before it, or
// span 0. A binary search from there that begins with `first_stride` reaches any in the bucket.
type Search { first_spans: List<u32>, first_stride: u32, starts: List<Frame>, spans: List<Effect> }
  claim are_cuts(@starts) and @spans.size == @starts.size and is_stride(@first_stride)
  claim @first_spans.size == 1 << (32 - bucket_shift)
  claim every frame: Frame {
    is_in_reach(@first_spans[frame >> bucket_shift], @first_stride, span_at(@starts, frame))
  }

// `aliases` has a name for each span of the rules, or none if its functions keep their own.
pub fn Renamer.new(rules: Rules, aliases: [Frame?]) -> Renamer {
  proved require aliases.size == rules.spans.size
  claim every frame: Frame {
    result.name_for(frame) == (aliases[span_at(rules.starts, frame)] else frame)
  }

  Renamer { layout: fastest_layout(rules, aliases.map(alias => effect_of(alias))) }
}

fn effect_of(alias: Frame?) -> Effect {
  claim if alias is some(name) {
    result.keep == 0 and result.alias == name
  } else {
    result.keep != 0
  }

  match alias {
    some(name) => Effect { keep: 0, alias: name }
    none => Effect { keep: u32.max_value(), alias: 0 }
  }
}

inline fn Effect.name(self, frame: Frame) -> Frame {
  claim result == if @keep == 0 { @alias } else { frame }

  (frame & @keep) | @alias
}

fn fastest_layout(rules: Rules, effects: [Effect]) -> Layout {
  proved require effects.size == rules.starts.size
  claim every frame: Frame {
    result.name_for(frame) == name_by(rules.starts, effects, frame)
  }

  if effects.all(effect => effect.keep != 0) { return :unchanged }

  starts = rules.starts
  table_size = starts[starts.size - 1]
  if table_size < small_table_size { return :direct(Direct(starts, effects)) }
  if hashed_table(rules, effects) is some(table) { return :hashed(table) }
  if table_size < max_table_size { return :direct(Direct(starts, effects)) }
  :search(Search(starts, effects))
}

fn hashed_table(rules: Rules, effects: [Effect]) -> perfect_hash.Table? {
  proved require effects.size == rules.starts.size
  claim if result is some(table) {
    every frame: Frame {
      table.name_for(frame) == name_by(rules.starts, effects, frame)
    }
  }

  var renamings = List<Renaming>()
  for at, effect in effects {
    invariant are_renamings(renamings, rules.starts, effects, start_of(rules.starts, at))

    (start, end) = (Int(rules.starts[at]), rules.end_of_span(at))
    if effect.keep != 0 { continue }
    if renamings.size + (end - start) > perfect_hash.max_renamings { return none }
    for frame in start..end {
      invariant are_renamings(renamings, rules.starts, effects, frame)

      renamings.push(Renaming { frame: u32(frame), name: effect.alias })
    }
  }

  perfect_hash.build(renamings)
}

fn Direct.new(starts: [Frame], effects: [Effect]) -> Direct {
  proved require are_cuts(starts), effects.size == starts.size
  claim every frame: Frame { result.name_for(frame) == name_by(starts, effects, frame) }

  last = starts.size - 1
  var names = List<Frame>()
  for at in 0..last {
    invariant names.size == starts[at]
    invariant every i, name in names { name == name_by(starts, effects, u32(i)) }

    for frame in starts[at]..starts[at + 1] { names.push(effects[at].name(frame)) }
  }

  names.push(0)
  Direct { names, last_span: effects[last] }
}

fn Search.new(starts: [Frame], effects: [Effect]) -> Search {
  proved require are_cuts(starts), effects.size == starts.size
  claim result.starts == starts and result.spans == effects

  var first_spans = List<u32>(), widest = 0, span = 0
  for bucket in 0..1 << (32 - bucket_shift) {
    invariant first_spans.size == bucket and 0 <= widest <= span < starts.size
    invariant span == span_before(starts, bucket)
    invariant every i, first in first_spans {
      first == span_before(starts, i) and span_before(starts, i + 1) - first <= widest
    }

    first = span
    while starts.get(span + 1) is some(start) and start >> bucket_shift == bucket { span += 1 }
    first_spans.push(u32(first))
    widest = max(widest, span - first)
  }

  first_stride = stride_for(u32(widest))
  Search { first_spans, first_stride, starts: copy starts, spans: copy effects }
}

fn stride_for(distance: u32) -> u32 {
  claim is_stride(result) and is_in_reach(0, result, distance)

  u32((u64(1) << distance.bit_width()) / 2)
}

// Works on whole rows.
pub fn Renamer.rename(self, frames: [Frame], edit names: [Frame]) {
  require names.size == frames.size, frames.size % width == 0
  claim every i in 0..frames.size { names[i] == @name_for(frames[i]) }

  match @layout {
    :unchanged => names.copy_from(frames)
    :direct(direct) => direct.rename(frames, edit names)
    :hashed(table) => table.rename(frames, edit names)
    :search(search) => search.rename(frames, edit names)
  }
}

simd fn Direct.rename(self, frames: [Frame], edit names: [Frame]) {
  proved require names.size == frames.size
  claim every i in 0..frames.size { names[i] == @name_for(frames[i]) }

  last = u32(@names.size - 1)
  for at in 0..frames.size by width {
    row = rows.load(frames, at)
    indexes = row_of(k => min(row[k], last))
    found = row_of(k => @names[indexes[k]])
    renamed = row_of(k => if row[k] < last { found[k] } else { @last_span.name(row[k]) })
    rows.store(edit names, at, renamed)
  }
}

// All the lanes search in step, so that no branch depends on a frame.
simd fn Search.rename(self, frames: [Frame], edit names: [Frame]) {
  proved require names.size == frames.size
  claim every i in 0..frames.size { names[i] == name_by(@starts, @spans, frames[i]) }

  last = u32(@starts.size - 1)
  for at in 0..frames.size by width {
    row = rows.load(frames, at)
    var found = row_of(k => @first_spans[row[k] >> bucket_shift]), stride = @first_stride
    while stride > 0 {
      invariant every k in 0..width { is_in_reach(found[k], stride, span_at(@starts, row[k])) }

      tried = row_of(k => min(found[k] + stride, last))
      starts = row_of(k => @starts[tried[k]])
      found = row_of(k => if starts[k] <= row[k] { tried[k] } else { found[k] })
      proof stride_halves(stride)
      stride /= 2
    }

    rows.store(edit names, at, row_of(k => @spans[found[k]].name(row[k])))
  }
}
