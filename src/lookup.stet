// The rules, laid out to look up a row of frames at once.
import ./reports { Frame }
import ./rows { Row, row_of, width }
import ./rules { Fate, Rules }

// Each lane of `fates` is one of the codes below.
pub data TreatedRow { names: Row, fates: Row }

pub const ignored = u32(Int(Fate.ignored))
pub const retained = u32(Int(Fate.retained))

// A table of this many entries takes 16 MB, and a few milliseconds to fill.
const max_table_size = 1 << 22

const fate_bits = 2
const bucket_shift = 16

pub type Lookup =
  // Has an entry for each function up to the last that the rules name. The final entry serves all
  // higher numbers. An entry holds the fate, and above it how far the name is below the number.
  | direct(List<u32>)
  // Serves rules whose numbers are too high for such a table, as hashes are.
  | search(Search)

// For each bucket of 65,536 numbers, `first_spans` has the span of the number just before it, or
// span 0. A binary search from there that begins with `first_stride` reaches any in the bucket.
type Search { first_spans: List<u32>, first_stride: u32, starts: List<Frame>, spans: List<Effect> }

// A frame's name is `(frame & keep) | alias`.
type Effect { keep: u32, alias: u32, fate: u32 }

pub fn Lookup.new(rules: Rules) -> Lookup {
  last = rules.starts.size - 1
  if rules.starts[last] < max_table_size and rules.spans[last].alias is none {
    :direct(direct_table(rules))
  } else {
    :search(Search(rules))
  }
}

fn direct_table(rules: Rules) -> List<u32> {
  var entries = List<u32>()
  for at, span in rules.spans {
    start = rules.starts[at]
    for frame in start..(rules.starts.get(at + 1) else start + 1) {
      entries.push(((frame - (span.alias else frame)) << fate_bits) | u32(Int(span.fate)))
    }
  }

  entries
}

fn Search.new(rules: Rules) -> Search {
  var first_spans = List<u32>(), widest = 0, span = 0
  for bucket in 0..1 << (32 - bucket_shift) {
    first = span
    while rules.starts.get(span + 1) is some(start) and start >> bucket_shift == bucket {
      span += 1
    }

    first_spans.push(u32(first))
    widest = max(widest, span - first)
  }

  spans = rules.spans.map(each => Effect {
    keep: if each.alias is none { u32.max_value() } else { 0 },
    alias: each.alias else 0,
    fate: u32(Int(each.fate)),
  })

  first_stride = u32((1 << u64(widest).bit_width()) / 2)
  Search { first_spans, first_stride, starts: rules.starts, spans }
}

pub inline fn Lookup.treat(self, frames: Row) -> TreatedRow {
  match self {
    :direct(entries) => treat_directly(entries, frames)
    :search(search) => search.treat(frames)
  }
}

inline fn treat_directly(entries: [u32], frames: Row) -> TreatedRow {
  last = u32(entries.size - 1)
  indexes = row_of(k => min(frames[k], last))
  found = row_of(k => entries[indexes[k]])
  TreatedRow {
    names: row_of(k => frames[k] - (found[k] >> fate_bits)),
    fates: row_of(k => found[k] & ((1 << fate_bits) - 1)),
  }
}

// All the lanes search in step, so that no branch depends on a frame.
inline fn Search.treat(self, frames: Row) -> TreatedRow {
  last = u32(@starts.size - 1)
  var found = row_of(k => @first_spans[frames[k] >> bucket_shift]), stride = @first_stride
  while stride > 0 {
    tried = row_of(k => min(found[k] + stride, last))
    starts = row_of(k => @starts[tried[k]])
    for k in 0..width {
      found[k] = if starts[k] <= frames[k] { tried[k] } else { found[k] }
    }

    stride /= 2
  }

  TreatedRow {
    names: row_of(k => (frames[k] & @spans[found[k]].keep) | @spans[found[k]].alias),
    fates: row_of(k => @spans[found[k]].fate),
  }
}
