// Tells whether names are retained, one at a time.
//
// A Finder can tell that too, and speed needs both. A Finder goes through every frame of a strip,
// which suits a cut, since that asks about most of them. With this filter in its place, rules that
// retain many functions took about half as long again. Folding, overflows and handlers ask about
// few frames, and a Finder's pass made `handler` nearly a tenth slower.
import ./meaning
import ./reports { Frame }
import ./rows { Buffer }
import ./rules { Rules, span_at }

const filter_size = 1 << 12

// `may_retain` is indexed by the low bits of a frame, and rules out nearly all that aren't
// retained.
pub type RetainFilter { pub readonly rules: Rules, may_retain: [Bool; filter_size] }
  claim every frame: Frame {
    if @rules.fate_of(frame) is :retained { @may_retain[frame % filter_size] }
  }

// The filter has the retained frames of the first `count` spans.
spec fn has_retained(may_retain: [Bool; filter_size], rules: Rules, count: Int) -> Bool {
  every frame: Frame {
    if span_at(rules.starts, frame) < count and rules.fate_of(frame) is :retained {
      may_retain[frame % filter_size]
    }
  }
}

pub fn RetainFilter.new(rules: Rules) -> RetainFilter {
  claim result.rules == rules

  var may_retain = [false; filter_size]
  for at, span in rules.spans {
    invariant has_retained(may_retain, rules, at)

    if span.fate is not :retained { continue }
    start = Int(rules.starts[at])
    end = min(rules.end_of_span(at), start + filter_size)
    for frame in start..end { may_retain[frame % filter_size] = true }

    prove every frame: Frame {
      if span_at(rules.starts, frame) == at { may_retain[frame % filter_size] }
    } by {
      first_alike = start + (frame - start) % filter_size
      prove start <= first_alike < end and first_alike % filter_size == frame % filter_size
    }
  }

  RetainFilter { rules, may_retain }
}

// A name has the same fate as the frames that it stands for.
pub inline fn RetainFilter.has_any(self, names: [Frame]) -> Bool {
  claim result == any name in names { @rules.fate_of(name) is :retained }

  names.any(name => @has(name))
}

inline fn RetainFilter.has(self, name: Frame) -> Bool {
  claim result == (@rules.fate_of(name) is :retained)

  @may_retain[name % filter_size] and @rules.treat(name).fate is :retained
}

// Appends the retained names of `slots[from..to]`.
pub inline fn RetainFilter.append_retained(self, edit frames: Buffer, from: Size, to: Size) {
  proved require from <= to <= frames.end <= frames.slots.size
  claim frames.extends(old frames)
  claim frames.slots[old frames.end..frames.end]
    == meaning.retained_in((old frames.slots)[from..to], @rules)

  for at in from..to {
    name = frames.slots[at]
    if @has(name) { frames.push(name) }
  }
}
