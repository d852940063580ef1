// Drops the frames of a crash handler from the front of each stack.
import ./cycles { Folder }
import ./lookup { Found, Lookup }
import ./meaning
import ./reports { Frame }
import ./rows { Buffer, margin }
import ./rules { Rules }

// The lookup ignores just the handlers, so it finds them as fast as wrappers are found.
pub type Handlers { lookup: Lookup }

pub spec fn Handlers.follows(self, rules: Rules) -> Bool {
  every frame: Frame { @lookup.ignores(frame) == rules.is_handler(frame) }
}

pub fn Handlers.of(rules: Rules) -> Handlers? {
  claim match result {
    some(handlers) => handlers.follows(rules)
    none => every frame: Frame { not rules.is_handler(frame) }
  }

  if not rules.spans.any(span => span.is_handler) { return none }
  Handlers { lookup: Lookup(rules.ignoring_only(rules.spans.map(span => span.is_handler))) }
}

pub spec fn are_found(found: Found, slots: [Frame], from: Int, to: Int, rules: Rules) -> Bool {
  margin <= from
    and to <= slots.size
    and every at in from..to { found.is_at(at) == rules.is_handler(slots[at]) }
}

pub fn Handlers.find(self, frames: Buffer, edit found: Found, rules: ProofOnly<Rules>) {
  proved require @follows(rules) and frames.end <= frames.slots.size
  claim are_found(found, frames.slots, margin, frames.end, rules)

  found.fill(frames, @lookup)
}

// Returns where what's left of the names in `slots[from..to]` starts and ends. A stack that has
// retained frames among the handler's is written again, after the others.
pub inline fn drop(
  edit frames: Buffer,
  found: Found,
  from: Size,
  to: Size,
  folder: Folder,
) -> (Size, Size) {
  proved require from <= to <= frames.end <= frames.slots.size
  proved require are_found(found, frames.slots, from, to, folder.rules)
  claim frames.extends(old frames) and from <= result.0 <= result.1 <= frames.end
  claim frames.slots[result.0..result.1]
    == meaning.past_handlers((old frames.slots)[from..to], folder.rules)

  rest = found.after_last(from, to)
  proof meaning.past_last_handler(frames.slots[from..to], rest - from, folder.rules)
  start = frames.end
  cycles.append_retained(edit frames, from, rest, folder)
  if frames.end == start { return (rest, to) }

  for at in rest..to { frames.push(frames.slots[at]) }
  (start, frames.end)
}
