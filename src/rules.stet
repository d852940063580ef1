// Compiles the rules as they were written, to say how they treat each function.
part proofs/rules

import graph
import ./reports { Frame }

pub const longest_cycle = 8

pub type CycleLimit = Int where 0 <= it <= longest_cycle

// How many counted frames a signature is cut after.
pub type Depth = Int where 1 <= it <= u32.max_value()

// How many frames in a row make an overflow. That's at least two turns of any cycle.
pub type RunSize = Int where min_run_size <= it <= u32.max_value()

pub const min_run_size = 16

// What becomes of a function's frames. `fate_under` says which rule wins where they disagree.
pub type Fate = ordinary | ignored | retained

// `name` is the lowest number among the function and its equivalents. A frame `is_through` if it
// isn't counted for the depth, and `is_handler` if a crash handler is entered by it.
pub data Treatment { name: Frame, fate: Fate, is_through: Bool = false, is_handler: Bool = false }

// Both ends are included.
pub data Range { low: Frame, high: Frame } where low <= high

// The rules as they were written.
pub data Source {
  ignored: List<Range> = [],
  retained: List<Range> = [],
  through: List<Range> = [],
  handlers: List<Range> = [],
  same: List<List<Range>> = [],
  cycle_limit: CycleLimit? = none,
  depth: Depth? = none,
  overflow: RunSize? = none,
}

// A run of function numbers that are all treated alike.
pub data Span { alias: Frame?, fate: Fate, is_through: Bool = false, is_handler: Bool = false }

// Span i has the functions from `starts[i]` up to the next start. The first starts at 0.
pub type Rules {
  pub readonly starts: List<Frame>,
  pub readonly spans: List<Span>,
  pub readonly cycle_limit: CycleLimit,
  pub readonly depth: Depth?,
  pub readonly overflow: RunSize?,
}
  claim are_cuts(@starts) and @spans.size == @starts.size
  claim every span in @spans { span.is_allowed_among(@starts, @spans) }

// A name that can appear in a signature is treated as the functions that it stands for are. And a
// handler frame isn't ignored, since it has to be found among a stack's names first.
pub spec fn Span.is_allowed_among(self, starts: [Frame], spans: [Span]) -> Bool {
  if @fate is :ignored { return not @is_handler }
  name = @alias else return true
  spans.get(span_at(starts, name)) == self
}

pub spec fn are_cuts(starts: [Frame]) -> Bool {
  starts.size > 0 and starts[0] == 0 and every later in 0..starts.size {
    every earlier in 0..later { starts[earlier] < starts[later] }
  }
}

// The last span that starts at or before the frame.
pub spec fn span_at(starts: [Frame], frame: Int) -> Int {
  opaque

  claim result == 0 or (0 < result < starts.size and starts[result] <= frame)
  claim every later in result + 1..starts.size { frame < starts[later] }

  last = starts.size - 1
  if last <= 0 { 0 } else if starts[last] <= frame { last } else { span_at(starts[..last], frame) }
}

pub spec fn Rules.name_of(self, frame: Frame) -> Frame {
  @spans[span_at(@starts, frame)].alias else frame
}

pub spec fn Rules.fate_of(self, frame: Frame) -> Fate { @spans[span_at(@starts, frame)].fate }

pub spec fn Rules.is_through(self, frame: Frame) -> Bool {
  @spans[span_at(@starts, frame)].is_through
}

pub spec fn Rules.is_handler(self, frame: Frame) -> Bool {
  @spans[span_at(@starts, frame)].is_handler
}

pub fn Rules.treat(self, frame: Frame) -> Treatment {
  claim result == Treatment {
    name: @name_of(frame),
    fate: @fate_of(frame),
    is_through: @is_through(frame),
    is_handler: @is_handler(frame),
  }

  span = @span_of(frame)
  Treatment {
    name: span.alias else frame,
    fate: span.fate,
    is_through: span.is_through,
    is_handler: span.is_handler,
  }
}

pub fn Rules.span_of(self, frame: Frame) -> Span {
  claim result == @spans[span_at(@starts, frame)]

  @spans[@starts.partition_point(start => start <= frame) - 1]
}

// Whether they have the same rules that name no function.
pub fn Rules.has_limits_of(self, other: Rules) -> Bool {
  @cycle_limit == other.cycle_limit and @depth == other.depth and @overflow == other.overflow
}

pub spec fn Rules.agrees_with(self, other: Rules, frame: Frame) -> Bool {
  @fate_of(frame) == other.fate_of(frame)
    and (@fate_of(frame) is :ignored
      or (@name_of(frame) == other.name_of(frame)
        and @is_through(frame) == other.is_through(frame)
        and @is_handler(frame) == other.is_handler(frame)))
}

// They're the same rules, but for the functions that these make handlers.
pub spec fn Rules.adds_handlers_to(self, other: Rules) -> Bool {
  @has_limits_of(other) and every frame: Frame { @is_handler(frame) or @agrees_with(other, frame) }
}

// Rules that have these limits, and treat the functions in another way.
pub fn Rules.with_spans(self, take starts: List<Frame>, take spans: List<Span>) -> Rules {
  proved require are_cuts(starts) and spans.size == starts.size
  proved require every span in spans { span.is_allowed_among(starts, spans) }
  claim result.starts == starts and result.spans == spans and result.has_limits_of(self)

  Rules { ..self, starts, spans }
}

// Returns the first number after the span, which for the last one is 2^32.
pub fn Rules.end_of_span(self, at: Size) -> Int {
  if @starts.get(at + 1) is some(next) { Int(next) } else { 1 << 32 }
}

// With no rules, recursion is still folded.
pub fn defaults() -> Rules { compile(Source {}) }

spec fn mentions(ranges: [Range], function: Int) -> Bool {
  any range in ranges { range.low <= function <= range.high }
}

// Whether the ranges mention the function, or one that has the same name.
spec fn applies(ranges: [Range], rules: Rules, function: Frame) -> Bool {
  any other: Frame {
    mentions(ranges, other) and rules.name_of(other) == rules.name_of(function)
  }
}

// No `same` rule ties a function of the family to one outside it.
spec fn is_closed(family: [Frame], same: [List<Range>]) -> Bool {
  opaque
  every rule in same {
    every a: Frame {
      every b: Frame {
        if mentions(rule, a) and mentions(rule, b) and family.has(a) { family.has(b) }
      }
    }
  }
}

// The work depends on how many ranges there are, and not on how wide they are or how they overlap.
pub fn compile(source: Source) -> Rules {
  // The functions of a `same` rule have one name, and so do all those along a chain of such rules.
  claim every rule in source.same {
    every a: Frame {
      every b: Frame {
        if mentions(rule, a) and mentions(rule, b) { result.name_of(a) == result.name_of(b) }
      }
    }
  }

  // A function only takes the name of one that a chain leads to, and that's the lowest of them.
  claim every family: List<Frame> {
    every function: Frame {
      if is_closed(family, source.same) {
        family.has(function) == family.has(result.name_of(function))
      }
    }
  }

  claim every function: Frame {
    result.name_of(function) <= function
      and result.name_of(result.name_of(function)) == result.name_of(function)
  }

  // A rule about one function is about all its equivalents. `retain` and `handler` beat `ignore`.
  claim every function: Frame {
    (result.fate_of(function) is :retained) == applies(source.retained, result, function)
  }

  claim every function: Frame {
    (result.fate_of(function) is :ignored)
      == (applies(source.ignored, result, function)
        and result.fate_of(function) is not :retained
        and not result.is_handler(function))
  }

  claim every function: Frame {
    result.is_through(function) == applies(source.through, result, function)
  }

  claim every function: Frame {
    result.is_handler(function) == applies(source.handlers, result, function)
  }

  claim result.cycle_limit == (source.cycle_limit else 8)
  claim result.depth == source.depth and result.overflow == source.overflow

  same = source.same.flatten()
  proof flattened(source.same)
  starts = span_starts(source.ignored + source.retained + source.through + source.handlers + same)

  // Each kind of rule covers whole spans.
  prove every ranges in [source.ignored, source.retained, source.through, source.handlers] {
    is_cut_for(starts, ranges)
  }

  has_alias = covered(starts, same)
  classes = equivalence_classes(starts, source.same)
  is_ignored = covered_classes(starts, classes, source.ignored)
  is_retained = covered_classes(starts, classes, source.retained)
  is_through = covered_classes(starts, classes, source.through)
  is_handler = covered_classes(starts, classes, source.handlers)
  spans = List.filled_by(starts.size, at => {
    class = classes[at]
    Span {
      alias: if has_alias[at] { starts[class] } else { none },
      fate: fate_under(is_retained[class], is_handler[class], is_ignored[class]),
      is_through: is_through[class],
      is_handler: is_handler[class],
    }
  })

  rules = Rules {
    starts,
    spans,
    cycle_limit: source.cycle_limit else longest_cycle,
    depth: source.depth,
    overflow: source.overflow,
  }

  prove is_named_by(rules, classes, source.same)
  proof names_follow_rules(rules, classes, source.same)

  // A rule applies to a function just if it covers some span of that function's class.
  prove every ranges in [source.ignored, source.retained, source.through, source.handlers] {
    every function: Frame {
      class = classes[span_at(rules.starts, function)]
      applies(ranges, rules, function) == is_class_covered(rules.starts, classes, ranges, class)
    }
  } by {
    applies_by_class(rules, classes, source.same, ranges, function)
  }

  rules
}

// `handler` rules change nothing about the functions that they don't make handlers.
pub proof fn handlers_change_nothing_else(source: Source) {
  spec others = Source { ..source, handlers: [] }
  claim if compile(source) returns rules and compile(others) returns without {
    rules.adds_handlers_to(without)
  }

  if compile(source) returns rules and compile(others) returns without {
    prove every function: Frame { rules.name_of(function) == without.name_of(function) } by {
      name_is_lowest(rules, without, source.same, function)
      name_is_lowest(without, rules, source.same, function)
    }
  }
}

// `retain` beats `ignore`. So does `handler`, since a handler frame has to be found among a stack's
// names. It's dropped afterward, with the frames before it.
table fate_under(is_retained: Bool, is_handler: Bool, is_ignored: Bool) -> Fate {
  true  | _     | _     => :retained
  false | true  | _     => :ordinary
  false | false | true  => :ignored
  false | false | false => :ordinary
}

// Says of each class, at the index that labels it, whether the ranges hold any of its functions.
fn covered_classes(starts: [Frame], classes: [Size], ranges: [Range]) -> List<Bool> {
  require classes.size == starts.size
  proved require are_cuts(starts)
  claim result.size == starts.size
  claim every class in 0..result.size {
    result[class] == is_class_covered(starts, classes, ranges, class)
  }

  is_covered = covered(starts, ranges)
  var has_covered = List.filled(classes.size, false)
  for at, class in classes {
    invariant has_covered.size == classes.size and every label in 0..classes.size {
      has_covered[label] == any done in 0..at { is_covered[done] and classes[done] == label }
    }

    if is_covered[at] { has_covered[class] = true }
  }

  has_covered
}

// Cuts the function numbers wherever a range begins or ends.
fn span_starts(ranges: [Range]) -> List<Frame> {
  claim are_cuts(result) and is_cut_for(result, ranges)

  var starts: List<Frame> = [0]
  for at, range in ranges {
    invariant starts.has(0) and is_cut_for(starts, ranges[..at])

    starts.push(range.low)
    if range.high.checked_add(1) is some(after) { starts.push(after) }
  }

  starts.sort()
  starts.dedup()
  starts
}

fn count_below(starts: [Frame], limit: Int) -> Size {
  proved require are_cuts(starts)
  claim result <= starts.size and every at, start in starts { (at < result) == (start < limit) }

  starts.partition_point(start => start < limit)
}

// Says of each start whether a range holds it, after that range's first `skipped` functions.
fn covered(starts: [Frame], ranges: [Range], skipped: Int = 0) -> List<Bool> {
  require 0 <= skipped <= 1
  proved require are_cuts(starts)
  claim result.size == starts.size
  claim every at, start in starts {
    result[at] == any range in ranges { range.low + skipped <= start <= range.high }
  }

  var changes = List.filled(starts.size + 1, 0)
  for done, range in ranges {
    invariant changes.size == starts.size + 1
    invariant every at in 0..starts.size {
      changes[..at + 1].sum() == count_holding(ranges[..done], skipped, starts[at])
    }

    changes[count_below(starts, Int(range.low) + skipped)] += 1
    changes[count_below(starts, Int(range.high) + 1)] -= 1
  }

  var is_covered = List<Bool>(), open_ranges = 0
  for at in 0..starts.size {
    invariant is_covered.size == at and open_ranges == changes[..at].sum()
    invariant every i in 0..at {
      is_covered[i] == (count_holding(ranges, skipped, starts[i]) > 0)
    }

    open_ranges += changes[at]
    is_covered.push(open_ranges > 0)
  }

  is_covered
}

// Labels each span with the first one that a chain of `same` rules connects it to.
fn equivalence_classes(starts: [Frame], same: [List<Range>]) -> List<Size> {
  proved require are_cuts(starts), every rule in same { is_cut_for(starts, rule) }
  claim are_classes(result, starts, same)

  var classes = graph.UnionFind.new()
  for done, rule in same {
    invariant is_sound(classes, starts, same)

    for step, range in rule {
      invariant every earlier in same[..done] { are_lows_joined(classes, starts, earlier) }
      invariant are_lows_joined(classes, starts, rule[..step])

      (first, next) = (count_below(starts, rule[0].low), count_below(starts, range.low))
      spec before = classes
      _ = classes.union(first, next)
      proof stays_sound(before, classes, starts, same, rule, first, next)
    }
  }

  // A span that starts inside a range, and not at its beginning, continues the span before it.
  proof flattened(same)
  continues = covered(starts, same.flatten(), skipped: 1)
  for at in 0..starts.size {
    invariant is_sound(classes, starts, same)
    invariant every rule in same { are_lows_joined(classes, starts, rule) }
    invariant every i in 0..at {
      if continues[i] { classes.smallest_in_set(i - 1) == classes.smallest_in_set(i) }
    }

    if not continues[at] { continue }
    spec before = classes
    _ = classes.union(at - 1, at)
    prove every rule in same {
      every range in rule {
        if range.low < starts[at] <= range.high { is_sound(classes, starts, same) }
      }
    } by {
      prove range.low <= starts[at - 1]
      stays_sound(before, classes, starts, same, rule, at - 1, at)
    }
  }

  labels = classes.labels(starts.size)
  prove every rule in same {
    every range in rule {
      every at in 0..starts.size {
        if range.low <= starts[at] <= range.high {
          labels[at] == labels[span_at(starts, range.low)]
        }
      }
    }
  } by {
    one_label_in_range(labels, starts, range)
  }

  labels
}
