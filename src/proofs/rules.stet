// Why the spans that `compile` makes treat each function as the rules say.
part of rules

// Each range is made of whole spans.
spec fn is_cut_for(starts: [Frame], ranges: [Range]) -> Bool {
  every range in ranges {
    starts.has(range.low) and (range.high == u32.max_value() or starts.has(range.high + 1))
  }
}

proof fn flattened(same: [List<Range>]) {
  claim every rule in same {
    every range in rule { same.flat_map(list => list).has(range) }
  }

  claim every range in same.flat_map(list => list) {
    any rule in same { rule.has(range) }
  }
}

spec fn count_holding(ranges: [Range], skipped: Int, function: Int) -> Int {
  ranges.count(range => range.low + skipped <= function <= range.high)
}

spec fn is_aliased(same: [List<Range>], function: Int) -> Bool {
  any rule in same { mentions(rule, function) }
}

// Two functions that the rules give a reason to treat as one.
spec fn are_tied(same: [List<Range>], a: Frame, b: Frame) -> Bool {
  opaque
  is_aliased(same, a) and is_aliased(same, b) and every family: List<Frame> {
    if is_closed(family, same) { family.has(a) == family.has(b) }
  }
}

// No two spans have been joined without a reason.
spec fn is_sound(classes: graph.UnionFind, starts: [Frame], same: [List<Range>]) -> Bool {
  every at in 0..starts.size {
    root = classes.smallest_in_set(at)
    0 <= root <= at
      and classes.smallest_in_set(root) == root
      and (root == at or are_tied(same, starts[at], starts[root]))
  }
}

proof fn stays_sound(
  before: graph.UnionFind,
  after: graph.UnionFind,
  starts: [Frame],
  same: [List<Range>],
  rule: List<Range>,
  a: Int,
  b: Int,
) {
  require are_cuts(starts),
    0 <= a < starts.size,
    0 <= b < starts.size,
    is_sound(before, starts, same)
  require same.has(rule), mentions(rule, starts[a]), mentions(rule, starts[b])
  require every at in 0..starts.size {
    (root, of_a, of_b) =
      (before.smallest_in_set(at), before.smallest_in_set(a), before.smallest_in_set(b))
    after.smallest_in_set(at) == if root == of_a or root == of_b { min(of_a, of_b) } else { root }
  }

  claim is_sound(after, starts, same)
}

spec fn are_lows_joined(classes: graph.UnionFind, starts: [Frame], rule: [Range]) -> Bool {
  every range in rule {
    classes.smallest_in_set(span_at(starts, range.low))
      == classes.smallest_in_set(span_at(starts, rule[0].low))
  }
}

proof fn one_label_in_range(labels: [Size], starts: [Frame], range: Range) {
  require are_cuts(starts), labels.size == starts.size, starts.has(range.low)
  require every at in 1..starts.size {
    if range.low < starts[at] <= range.high { labels[at - 1] == labels[at] }
  }

  claim every at in 0..starts.size {
    if range.low <= starts[at] <= range.high { labels[at] == labels[span_at(starts, range.low)] }
  }
}

spec fn are_classes(classes: [Size], starts: [Frame], same: [List<Range>]) -> Bool {
  classes.size == starts.size
    and starts.size > 0
    and (every at, class in classes {
      class <= at
        and classes[class] == class
        and (class == at or are_tied(same, starts[at], starts[class]))
    })
    and every rule in same {
      every at in 0..starts.size {
        if mentions(rule, starts[at]) { classes[at] == classes[span_at(starts, rule[0].low)] }
      }
    }
}

spec fn is_named_by(rules: Rules, classes: [Size], same: [List<Range>]) -> Bool {
  are_classes(classes, rules.starts, same)
    and (every rule in same { is_cut_for(rules.starts, rule) })
    and every at, span in rules.spans {
      span.alias
        == if is_aliased(same, rules.starts[at]) { some(rules.starts[classes[at]]) } else { none }
    }
}

proof fn names_follow_rules(rules: Rules, classes: [Size], same: [List<Range>]) {
  require is_named_by(rules, classes, same)
  claim every rule in same {
    every a: Frame {
      if mentions(rule, a) {
        rules.name_of(a) == rules.starts[classes[span_at(rules.starts, rule[0].low)]]
      }
    }
  }

  claim every function: Frame {
    name = rules.name_of(function)
    name <= function and rules.name_of(name) == name
  }

  claim every function: Frame {
    every family: List<Frame> {
      if is_closed(family, same) { family.has(function) == family.has(rules.name_of(function)) }
    }
  }
}

spec fn is_class_covered(starts: [Frame], classes: [Size], ranges: [Range], class: Int) -> Bool {
  any at in 0..min(starts.size, classes.size) {
    mentions(ranges, starts[at]) and classes[at] == class
  }
}

proof fn applies_by_class(
  rules: Rules,
  classes: [Size],
  same: [List<Range>],
  ranges: [Range],
  function: Frame,
) {
  require is_named_by(rules, classes, same), is_cut_for(rules.starts, ranges)

  spec own = span_at(rules.starts, function)
  claim applies(ranges, rules, function)
    == is_class_covered(rules.starts, classes, ranges, classes[own])
}

// The functions that have one name are a closed family, so other rules with the same `same` rules
// take their name from among them.
proof fn name_is_lowest(rules: Rules, other: Rules, same: [List<Range>], function: Frame) {
  require every rule in same {
    every a: Frame {
      every b: Frame {
        if mentions(rule, a) and mentions(rule, b) { rules.name_of(a) == rules.name_of(b) }
      }
    }
  }

  require every frame: Frame { rules.name_of(frame) <= frame }
  require every family: List<Frame> {
    if is_closed(family, same) { family.has(function) == family.has(other.name_of(function)) }
  }

  claim rules.name_of(function) <= other.name_of(function)

  family = named_below(rules, rules.name_of(function), 1 << 32)
  prove is_closed(family, same) by { unfold is_closed(family, same) }
  prove family.has(other.name_of(function))
}

spec fn named_below(rules: Rules, name: Frame, limit: Int) -> [Frame] {
  opaque

  require 0 <= limit <= 1 << 32
  claim result.size <= limit
  claim every frame: Frame {
    result.has(frame) == (frame < limit and rules.name_of(frame) == name)
  }

  if limit == 0 { return [] }
  last = u32(limit - 1)
  named_below(rules, name, limit - 1) + if rules.name_of(last) == name { [last] } else { [] }
}
