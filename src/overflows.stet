// Finds stack overflows: long runs of one cycle, among names that haven't been folded yet.
import ./cycles { Folder }
import ./meaning
import ./reports { Frame }
import ./rows { Buffer, load, margin, mask_of, width }
import ./rules { RunSize, longest_cycle }

type Length = Int where 1 <= it <= longest_cycle

// A run whose cycle has `length` frames begins at the slot `start`.
type Run { start: Size, length: Length }

// If the names in `slots[from..to]` are an overflow, appends its signature and returns true.
pub simd fn append_overflow(
  edit frames: Buffer,
  from: Size,
  to: Size,
  size: RunSize,
  folder: Folder,
) -> Bool {
  Run { start, length } = first_run(frames.slots, from, to, size, folder) else return false
  var end = start + size
  while end < to and frames.slots[end] == frames.slots[end - length] { end += 1 }

  turn = lowest_turn(frames.slots, start, length)
  append_retained(edit frames, from, start, folder)
  for at in turn..turn + length { frames.push(frames.slots[at]) }
  append_retained(edit frames, end, to, folder)
  true
}

// A longer cycle only wins if its run begins sooner, so the search for it stops short of that.
inline fn first_run(slots: [Frame], from: Size, to: Size, size: RunSize, folder: Folder) -> Run? {
  var first: Run? = none, limit = to
  for length in 1..folder.rules.cycle_limit + 1 {
    start = first_start(slots, from, limit, size, length, folder) else continue
    first = Run { start, length }
    limit = start + size - 1
  }

  first
}

// It checks each candidate from its end, so that a miss nearly always rules out most of its frames
// as starts too. The work is linear, however many runs fall just short.
inline fn first_start(
  slots: [Frame],
  from: Size,
  to: Size,
  size: RunSize,
  length: Length,
  folder: Folder,
) -> Size? {
  var start = from
  while start + size <= to {
    end = start + size
    if last_break(slots, start + length, end, length) is some(at) {
      start = at - length + 1
    } else if folder.retains_any(slots[end - length..end]) {
      start = end - length + 1
    } else {
      return start
    }
  }

  none
}

// The last slot in `from..to` that differs from the one a turn before it.
inline fn last_break(slots: [Frame], from: Size, to: Size, length: Length) -> Size? {
  var end = to
  while end > from {
    row = load(slots, end - width)
    turn_before = load(slots, end - width - length)
    breaks = mask_of(k => row[k] != turn_before[k])
    if breaks != 0 {
      at = end - 1 - breaks.leading_zeros()
      return if at >= from { at } else { none }
    }

    end -= width
  }

  none
}

// A run has two whole turns, so each way to begin one is there as it stands.
inline fn lowest_turn(slots: [Frame], start: Size, length: Length) -> Size {
  var lowest = start
  for at in start + 1..start + length {
    if slots[at..at + length] < slots[lowest..lowest + length] { lowest = at }
  }

  lowest
}

inline fn append_retained(edit frames: Buffer, from: Size, to: Size, folder: Folder) {
  for at in from..to {
    name = frames.slots[at]
    if folder.retains(name) { frames.push(name) }
  }
}
