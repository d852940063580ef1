// Drops the frames of a crash handler from the front of each stack.
import ./finders { Finder, Hits }
import ./meaning
import ./reports { Frame }
import ./retain_filter { RetainFilter }
import ./rows { Buffer }
import ./rules { Rules }

// Returns none if the rules have no handler.
pub fn finder(rules: Rules) -> Finder? {
  claim match result {
    some(handlers) => handlers.finds(:handler, rules)
    none => every frame: Frame { not rules.is_handler(frame) }
  }

  if rules.spans.any(span => span.is_handler) { Finder(:handler, rules) } else { none }
}

// Returns where what's left of the names in `slots[from..to]` starts and ends. A stack that has
// retained frames among the handler's is written again, after the others.
pub inline fn drop(
  edit frames: Buffer,
  handlers: Hits,
  from: Size,
  to: Size,
  filter: RetainFilter,
) -> (Size, Size) {
  proved require from <= to <= frames.end <= frames.slots.size
  proved require handlers.are_for(:handler, frames.slots, from, to, filter.rules)
  claim frames.extends(old frames) and from <= result.0 <= result.1 <= frames.end
  claim frames.slots[result.0..result.1]
    == meaning.past_handlers((old frames.slots)[from..to], filter.rules)

  rest = handlers.after_last(from, to)
  proof meaning.past_last_handler(frames.slots[from..to], rest - from, filter.rules)
  start = frames.end
  filter.append_retained(edit frames, from, rest)
  if frames.end == start { return (rest, to) }

  for at in rest..to { frames.push(frames.slots[at]) }
  (start, frames.end)
}
