// What it means to squeeze a stack, written to be read and not to be fast.
import ./reports { Frame }
import ./rules { CycleLimit, Rules, Treatment }

// Returns the stack's signature. Reports with the same signature make up a group.
pub fn squeeze(stack: [Frame], rules: Rules) -> List<Frame> {
  frames = stack.map(frame => rules.treat(frame))
  kept = kept_positions(frames, rules.cycle_limit)
  if kept.is_empty() { copy stack } else { kept.map(at => frames[at].name) }
}

// Takes the frames that aren't ignored one by one. Whenever the last few that were kept repeat the
// ones just before them, it drops that repeat, trying the shortest first.
fn kept_positions(frames: [Treatment], cycle_limit: CycleLimit) -> List<Size> {
  var kept = List<Size>()
  for at, frame in frames {
    if frame.fate is :ignored { continue }
    kept.push(at)
    for length in 1..=cycle_limit {
      if ends_in_repeat(frames, kept, length) {
        kept.truncate(kept.size - length)
        break
      }
    }
  }

  kept
}

fn ends_in_repeat(frames: [Treatment], kept: [Size], length: CycleLimit) -> Bool {
  if kept.size < 2 * length { return false }
  for i in kept.size - length..kept.size {
    frame = frames[kept[i]]
    if frame.fate is :retained or frame.name != frames[kept[i - length]].name { return false }
  }

  true
}
