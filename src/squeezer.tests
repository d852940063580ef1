import random
import ./model
import ./plain
import ./rules { parse }

// The buffers are reused from stack to stack, as they are in a batch, so they hold leftovers.
fn expect_agreement(rules_text: Str, stacks: [List<Frame>]) {
  rules = parse(rules_text)
  squeezer = Squeezer(rules)
  var input = Buffer {}, scratch = Buffer {}, out = Buffer {}
  for at, stack in stacks {
    // Every other signature follows one that it mustn't be folded into, as in a preview.
    if at % 2 == 0 { out.clear() }
    expected = out.frames() + plain.squeeze(stack, rules)
    input.clear()
    input.extend(stack)
    squeezer.squeeze(input, edit scratch, edit out)
    expect out.frames() == expected
  }
}

test "recursive stacks get the plain version's signatures" (rule_set: model.RuleSet, seed: u64) {
  var rng = random.new(seed)
  base = if rng.below(8) == 0 { 3_000_000_000 } else { 0 }
  expect_agreement(
    rule_set.file_text(base),
    List.filled_by(40, _ => model.recursive_stack(edit rng, base)),
  )
}

test "so does every stack of up to seven frames from three functions" {
  var stacks: List<List<Frame>> = [[]], at = 0
  while stacks[at].size < 7 {
    for frame in 0..3 { stacks.push(stacks[at] + [u32(frame)]) }
    at += 1
  }

  expect_agreement(each("", "ignore 0", "retain 1", "same 0 2", "ignore 0-2", "cycles 0"), stacks)
}

test "so does a cycle of each length, in each lane, under each limit" {
  var stacks = List<List<Frame>>()
  for length in 1..=9 {
    cycle = List.filled_by(length, step => u32.max_value() - u32(step))
    for lead in 0..=width {
      for turns in 1..=3 {
        stacks.push(
          List.filled_by(lead, step => u32(step)) + cycle.repeat(turns) + cycle[..lead % 2]
        )
      }
    }
  }

  expect_agreement("cycles {each(0..9)}", stacks)
}
