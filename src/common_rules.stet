// Finds what a preview's two sets of rules have in common, so that most stacks are squeezed once.
part proofs/common_rules

import ./reports { Frame }
import ./rules { Rules, Span, are_cuts, span_at }

// Every function that the two sets of rules treat differently is renamed to `stand_in`. A stack
// that has that name is *affected*. Any other has the same signature under these rules as under
// both. A signature can't tell which it is, since a cut or an overflow may drop that name.
pub data Common { rules: Rules, stand_in: Frame? }

pub spec fn Common.is_shared_by(self, a: Rules, b: Rules) -> Bool {
  @rules.has_limits_of(a) and @rules.has_limits_of(b) and every frame: Frame {
    (@rules.agrees_with(a, frame) and @rules.agrees_with(b, frame))
      or (@rules.fate_of(frame) is :ordinary and @stand_in == @rules.name_of(frame))
  }
}

// Returns none if they differ in a limit, which can change any signature.
pub fn common(a: Rules, b: Rules) -> Common? {
  claim if result is some(both) { both.is_shared_by(a, b) } else { not a.has_limits_of(b) }

  if not a.has_limits_of(b) { return none }

  var starts = a.starts + b.starts
  starts.sort()
  starts.dedup()
  prove are_cuts(starts)
  prove (every start in a.starts { starts.has(start) })
    and every start in b.starts { starts.has(start) }
  stand_in: Frame? = starts.first_where(start => not is_alike(a.span_of(start), b.span_of(start)))
  spans = starts.map(start => {
    in_a = a.span_of(start)
    if is_alike(in_a, b.span_of(start)) { in_a } else { Span { alias: stand_in, fate: :ordinary } }
  })

  // The new cuts include those of both, so a whole span is treated as its start is.
  prove every function: Frame {
    spans[span_at(starts, function)] == common_span(
      a.spans[span_at(a.starts, function)],
      b.spans[span_at(b.starts, function)],
      stand_in,
    )
  } by {
    // The same reason holds for each set of rules.
    finer_cuts(a.starts, starts, function)
    finer_cuts(b.starts, starts, function)
  }

  Common { rules: a.with_spans(starts, spans), stand_in }
}

fn is_alike(a: Span, b: Span) -> Bool { a == b or (a.fate is :ignored and b.fate is :ignored) }
