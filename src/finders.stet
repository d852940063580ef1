// Finds the frames that have some role, a row at a time. All the functions in that role are given
// one name, so they're found as fast as ignored ones are.
import ./lookup { Renamer }
import ./reports { Frame }
import ./rows { Buffer, margin, width }
import ./rules { Rules, Span }

// What a stack is searched for, once its ignored frames have gone.
pub type Role = retained | through | handler

pub spec fn has_role(frame: Frame, role: Role, rules: Rules) -> Bool {
  match role {
    :retained => rules.fate_of(frame) is :retained
    :through => rules.is_through(frame)
    :handler => rules.is_handler(frame)
  }
}

fn Role.is_given_to(self, span: Span) -> Bool {
  match self {
    :retained => span.fate is :retained
    :through => span.is_through
    :handler => span.is_handler
  }
}

// The functions in its role are renamed to `name`, which is none if there aren't any.
pub type Finder { pub readonly role: Role, renamer: Renamer, name: Frame? }

pub spec fn Finder.finds(self, role: Role, rules: Rules) -> Bool {
  @role == role and every frame: Frame {
    (@name == @renamer.name_for(frame)) == has_role(frame, role, rules)
  }
}

pub fn Finder.new(role: Role, rules: Rules) -> Finder {
  claim result.finds(role, rules)

  name = rules.spans.find_where(span => role.is_given_to(span)).map(at => rules.starts[at])
  aliases = rules.spans.map(span => if role.is_given_to(span) { name } else { none })
  Finder { role, renamer: Renamer(rules, aliases), name }
}

pub fn Finder.find(self, frames: Buffer, edit hits: Hits, rules: ProofOnly<Rules>) {
  proved require @finds(@role, rules) and frames.end <= frames.slots.size
  claim hits.are_for(@role, frames.slots, margin, frames.end, rules)

  hits.name = @name
  if @name is none { return }

  end = frames.end.round_up(width)
  hits.names.grow_to(end + margin, 0)
  @renamer.rename(frames.slots[margin..end], edit hits.names[margin..end])
}

// The slots of a buffer whose frames a finder found. They're the ones that have `name` here.
pub type Hits { names: List<Frame> = [], name: Frame? = none }

pub fn Hits.new() -> Hits { Hits {} }

pub spec fn Hits.is_at(self, at: Int) -> Bool { @name is some(name) and @names.get(at) == name }

// In `from..to`, they're just the slots whose frames have the role.
pub spec fn Hits.are_for(
  self,
  role: Role,
  slots: [Frame],
  from: Int,
  to: Int,
  rules: Rules,
) -> Bool {
  margin <= from
    and to <= slots.size
    and every at in from..to { @is_at(at) == has_role(slots[at], role, rules) }
}

pub inline fn Hits.has(self, at: Size) -> Bool {
  claim result == @is_at(at)

  @name is some(name) and @names[at] == name
}

pub inline fn Hits.has_any(self, from: Size, to: Size) -> Bool {
  claim result or every at in from..to { not @is_at(at) }

  @name is some(name) and rows.has(@names, from, to, name)
}

// Returns the slot after the last one in `from..to`, or `from` if there's none.
pub inline fn Hits.after_last(self, from: Size, to: Size) -> Size {
  proved require margin <= from <= to
  claim from <= result <= to and (result == from or @is_at(result - 1))
  claim every at in result..to { not @is_at(at) }

  name = @name else return from
  rows.after_last(@names, from, to, name)
}
