// Finds stack overflows: long runs of one cycle, among names that haven't been folded yet.
part proofs/overflows

import ./cycles { Folder }
import ./meaning { retained_in, turn_from }
import ./reports { Frame }
import ./rows { Buffer, load, margin, mask_of, width }
import ./rules { Rules, RunSize, longest_cycle }

type Length = Int where 1 <= it <= longest_cycle

// A run whose cycle has `length` frames begins at the slot `start`.
type Run { start: Size, length: Length }

// If the names in `slots[from..to]` are an overflow, appends its signature and returns true.
pub simd fn append_overflow(
  edit frames: Buffer,
  from: Size,
  to: Size,
  size: RunSize,
  folder: Folder,
) -> Bool {
  proved require margin <= from <= to <= frames.end <= frames.slots.size
  proved require folder.rules().overflow == size

  spec names = (old frames.slots)[from..to]
  claim frames.extends(old frames)
  claim match meaning.first_run(names, folder.rules()) {
    some(run) => result
      and frames.slots[old frames.end..frames.end]
        == meaning.overflow_frames(names, run, folder.rules())
    none => not result and frames.end == old frames.end
  }

  spec given = frames
  Run { start, length } = first_run(frames.slots, from, to, size, folder) else return false

  // The rest of the run has no retained frame either, so it needn't be looked up.
  var end = start + size
  while end < to and frames.slots[end] == frames.slots[end - length] { end += 1 }

  turn = lowest_turn(frames.slots, start, length)
  folder.retained.append_retained(edit frames, from, start)
  spec with_top = frames
  for at in turn..turn + length {
    invariant frames.extends(with_top)
      and frames.slots[with_top.end..frames.end] == given.slots[turn..at]

    frames.push(frames.slots[at])
  }

  spec with_turn = frames
  prove with_turn.slots[end..to] == given.slots[end..to]
  folder.retained.append_retained(edit frames, end, to)
  proof overflow_in_slots(given.slots, from, to, start, length, end, folder.rules())
  true
}

// It checks each candidate from its end, so that a miss nearly always rules out most of its frames
// as starts too. The work is linear, however many runs fall just short.
inline fn first_run(slots: [Frame], from: Size, to: Size, size: RunSize, folder: Folder) -> Run? {
  proved require margin <= from <= to <= slots.size and folder.rules().overflow == size
  claim match result {
    some(run) => is_first_run(slots, from, to, run.start, run.length, folder.rules())
    none => meaning.first_run(slots[from..to], folder.rules()) is none
  }

  var start = from
  while start + size <= to {
    // No start that was skipped begins a run, of any cycle.
    invariant from <= start and has_no_run(slots, from, start, 9, folder.rules())

    end = start + size
    var next = end
    for length in 1..folder.cycle_limit + 1 {
      invariant start <= next <= end and has_no_run(slots, start, next, length, folder.rules())

      earliest = periodic_from(slots, start, end, length)
      if earliest > start {
        next = min(next, earliest)
      } else if folder.retained.has_any(slots[end - length..end]) {
        next = min(next, end - length + 1)
      } else {
        proof one_turn_tells(slots, start, end, length, folder.rules())
        proof found_first(slots, from, to, start, length, folder.rules())
        return Run { start, length }
      }
    }

    start = next
  }

  proof found_none(slots, from, to, start, folder.rules())
  none
}

// Going back from `to`, returns where the frames stop repeating a cycle of this length. If that's
// before `from`, it may return any slot up to `from`.
inline fn periodic_from(slots: [Frame], from: Size, to: Size, length: Length) -> Size {
  proved require margin <= from and from + width <= to <= slots.size
  claim result <= to - length
  claim if result <= from {
    is_periodic(slots, from, to, length)
  } else {
    slots[result - 1] != slots[result - 1 + length]
  }

  var end = to
  loop {
    invariant from + length < end <= to and is_periodic(slots, end - length, to, length)

    row = load(slots, end - width)
    turn_before = load(slots, end - width - length)
    breaks = mask_of(k => row[k] != turn_before[k])
    alike = breaks.leading_zeros()
    proof last_clear_lanes(breaks)

    end -= alike
    if alike < width or end - length <= from { return end - length }
  }
}

// A run has two whole turns, so each way to begin one is there as it stands.
inline fn lowest_turn(slots: [Frame], start: Size, length: Length) -> Size {
  proved require is_periodic(slots, start, start + 2 * length, length)
  claim start <= result < start + length
  claim slots[result..result + length] == meaning.lowest_turn(slots[start..start + length])

  spec cycle = slots[start..start + length]
  proof meaning.turns_in_run(slots, start, length)
  var lowest = start
  for at in start + 1..start + length {
    invariant start <= lowest < at
    invariant every first in 0..at - start {
      not turn_from(cycle, first) < turn_from(cycle, lowest - start)
    }

    if slots[at..at + length] < slots[lowest..lowest + length] { lowest = at }
  }

  lowest
}
