import random
import ./model
import ./plain
import ./rule_files { parse }
import ./strips

// The buffers are reused from strip to strip, as they are in a run, so they hold leftovers. And
// each stack follows one that it mustn't be folded into.
fn expect_agreement(rules_text: Str, stacks: [List<Frame>]) {
  rules = parse(rules_text)
  squeezer = Squeezer(rules)
  var strip = Strip {}, signatures = Signatures()
  for some_stacks in stacks.chunks(7) {
    strip.clear()
    for stack in some_stacks { strip.add(stack, strips.Cursor {}) }
    squeezer.squeeze(strip, edit signatures)
    for at, stack in some_stacks { expect signatures.get(at) == plain.squeeze(stack, rules) }
  }
}

test "recursive stacks get the plain version's signatures" (rule_set: model.RuleSet, seed: u64) {
  var rng = random.new(seed)
  base = if rng.below(8) == 0 { 3_000_000_000 } else { 0 }
  expect_agreement(
    rule_set.file_text(base),
    List.filled_by(40, _ => model.recursive_stack(edit rng, base)),
  )
}

test "every stack of up to seven frames from three functions gets the plain version's signature" {
  var stacks: List<List<Frame>> = [[]], at = 0
  while stacks[at].size < 7 {
    for frame in 0..3 { stacks.push(stacks[at] + [u32(frame)]) }
    at += 1
  }

  others = each("", "ignore 0", "retain 1", "same 0 2", "ignore 0-2", "cycles 0")
  expect_agreement(others + each("", "\nhandler 0", "\nhandler 1"), stacks)
}

test "a cycle of each length, in each lane, under each limit, gets the plain version's signature" {
  var stacks = List<List<Frame>>()
  for length in 1..=9 {
    cycle = List.filled_by(length, step => u32.max_value() - u32(step))
    for lead in 0..=width {
      for turns in 1..=3 {
        stacks.push(
          List.filled_by(lead, step => u32(step)) + cycle.repeat(turns) + cycle[..lead % 2]
        )
      }
    }
  }

  expect_agreement("cycles {each(0..9)}", stacks)
}

test "a cycle far into a long stack, or of many rows, gets the plain version's signature" {
  var stacks = List<List<Frame>>()
  for lead in 40..75 {
    distinct = List.filled_by(lead, step => u32(step))
    stacks.push(distinct + [100, 100])
    stacks.push(distinct[..lead - 40] + List.filled_by(lead, step => u32(100 + step % 3)) + [200])
  }

  expect_agreement(each("", "ignore 7", "retain 100", "retain 4196"), stacks)
}

test "a name is found anywhere in a stack, even past its cut, and not in its neighbors" {
  var strip = Strip {}, signatures = Signatures()
  size = each(0, 1, 16, 47, 48, 49, 100)
  for first in [1000, 0, size] {
    strip.add(List.filled_by(size, at => u32(first + at)), strips.Cursor {})
  }

  Squeezer(parse(each("", "depth 1"))).squeeze(strip, edit signatures)
  for name in 0..2 * size { expect signatures.had(1, u32(name)) == (name < size) }
  expect not signatures.had(1, u32(999 + size))
}

// NOTES.md gives the exceptions: one turn often isn't enough, and two rarely aren't. No such case
// of two is known with fewer than 14 frames before the recursion, and these have fewer than 10.
test "how deep a recursion went, from two turns on, doesn't change its group" (seed: u64) {
  var rng = random.new(seed), strip = Strip {}, signatures = Signatures()
  squeezer = Squeezer(parse("ignore 0\nsame 1 2"))
  for _ in 0..50 {
    functions = 2 + rng.below(6)
    top = List.filled_by(rng.below(10), _ => u32(rng.below(functions)))
    cycle = List.filled_by(1 + rng.below(8), _ => u32(rng.below(functions)))
    strip.clear()
    for turns in [2, 3 + rng.below(20)] {
      strip.add(top + cycle.repeat(turns) + [99], strips.Cursor {})
    }

    squeezer.squeeze(strip, edit signatures)
    expect signatures.get(0) == signatures.get(1)
  }
}

test "a stack is cut at any depth, whichever frames are retained or aren't counted" {
  stacks = List.filled_by(70, size => List.filled_by(size, at => u32(1000 * (size - at))))
  choices = ["1000", "20000 50000 70000", "0-4294967295", "30000-3000000000"]
  depth = each(1, 16, 49, 4_294_967_295)
  expect_agreement("depth {depth}\nretain {each(choices)}\nthrough {each(choices)}", stacks)
}

test "adding or lowering depth never splits a group" (rule_set: model.RuleSet, seed: u64) {
  var rng = random.new(seed), strip = Strip {}, before = Signatures(), after = Signatures()
  lower = model.RuleSet { ..rule_set, depth: 1 + rng.below(rule_set.depth else 12) }
  for _ in 0..10 {
    is_deep = rng.below(2) == 0
    stack = if is_deep { model.deep_stack(edit rng, 0) } else { model.recursive_stack(edit rng, 0) }
    for _ in 0..6 {
      strip.add(stack[..rng.below(stack.size + 1)], strips.Cursor {})
    }
  }

  Squeezer(parse(rule_set.file_text())).squeeze(strip, edit before)
  Squeezer(parse(lower.file_text())).squeeze(strip, edit after)
  for a in 0..strip.reports.size {
    for b in 0..a {
      expect before.get(a) != before.get(b) or after.get(a) == after.get(b)
    }
  }
}

test "deep stacks get the plain version's signatures" (rule_set: model.RuleSet, seed: u64) {
  var rng = random.new(seed)
  base = if rng.below(8) == 0 { 3_000_000_000 } else { 0 }
  with_overflow = model.RuleSet { ..rule_set, overflow: rule_set.overflow else 16 }
  expect_agreement(
    with_overflow.file_text(base),
    List.filled_by(20, _ => model.deep_stack(edit rng, base)),
  )
}

test "a run overflows from just its size on, in each lane, and under each limit" {
  (size, limit) = each((16, 0), (16, 3), (16, 8), (17, 8), (33, 7), (100, 8))
  squeezer = Squeezer(parse("overflow {size}\ncycles {limit}"))
  var strip = Strip {}, signatures = Signatures()
  for length in 1..=9 {
    for lead in 0..=width {
      // Each run follows one that it mustn't be joined to.
      strip.clear()
      for (first, count) in [(lead, size - 1), (0, size - 1), (0, size), (lead, size)] {
        run = List.filled_by(count, at => u32.max_value() - u32(at % length))
        strip.add(List.filled_by(first, at => u32(at)) + run, strips.Cursor {})
      }

      squeezer.squeeze(strip, edit signatures)
      for at in 0..4 {
        expect signatures.get(at).is_overflow == (at >= 2 and length <= limit)
      }
    }
  }
}

test "overflows of one cycle share a group, wherever they begin or end" (seed: u64) {
  var rng = random.new(seed), strip = Strip {}, signatures = Signatures()
  cycle = List.filled_by(1 + rng.below(8), _ => u32(rng.below(3)))
  (above, below) = (List.filled(rng.below(3), u32(50)), List.filled(rng.below(3), u32(51)))
  for _ in 0..20 {
    first = rng.below(cycle.size)
    run = List.filled_by(16 + rng.below(40), at => cycle[(first + at) % cycle.size])
    top = List.filled_by(rng.below(20), at => u32(10 + at))
    bottom = List.filled_by(rng.below(30), _ => u32(rng.below(9)))
    strip.add(above + top + run + bottom + below, strips.Cursor {})
  }

  squeezer = Squeezer(parse("overflow 16\nretain 50 51\ndepth 12"))
  squeezer.squeeze(strip, edit signatures)
  shared = signatures.get(0)
  expect shared.is_overflow
  for at in 0..20 { expect signatures.get(at) == shared }

  // Neither a report with just those frames joins them, nor an overflow with other retained ones.
  strip.clear()
  strip.add(shared.frames, strips.Cursor {})
  strip.add(above + [51] + cycle.repeat(16) + below, strips.Cursor {})
  squeezer.squeeze(strip, edit signatures)
  expect signatures.get(0) != shared and signatures.get(1) != shared
}

test "the last handler frame is found anywhere in a stack, and not in its neighbors" {
  var stacks = List<List<Frame>>()
  for before in [0, 1, 15, 16, 47, 48, 100] {
    top = List.filled_by(before, at => u32(if at % 9 == 4 { 7 } else { 100 + at }))
    for after in 0..100 {
      rest = List.filled_by(after, at => u32(1000 + at))
      stacks.push(top + [7] + rest)
      stacks.push(rest)
    }
  }

  others = each("", "ignore 5-101", "retain 100 1001", "retain 7\ndepth 2", "handler 3000000000")
  expect_agreement("handler 7\n{others}", stacks)
}

test "handler changes no stack that has no handler frame, and leaves no trace on one that has" (
  rule_set: model.RuleSet,
  runs: model.Runs,
  seed: u64,
) {
  var rng = random.new(seed), strip = Strip {}, before = Signatures(), after = Signatures()
  without = model.RuleSet {
    ..rule_set,
    rules: rule_set.rules.filter(rule => rule.kind is not :handler).first_items(5),
  }

  added = model.RuleSet { ..without, rules: without.rules + [model.Rule { kind: :handler, runs }] }
  crash = model.deep_stack(edit rng, 0).filter(frame => not added.is_handler(frame))
  top = model.deep_stack(edit rng, 0).filter(frame => not added.retains(frame))
  entry = u32(runs[0].first)
  strip.add(crash, strips.Cursor {})
  strip.add(top + [entry] + crash, strips.Cursor {})

  Squeezer(parse(without.file_text())).squeeze(strip, edit before)
  Squeezer(parse(added.file_text())).squeeze(strip, edit after)
  expect after.get(0) == before.get(0)
  if not added.retains(entry) and crash.any(frame => not added.ignores(frame)) {
    expect after.get(1) == before.get(0)
  }
}
