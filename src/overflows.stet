// Finds stack overflows: long runs of one cycle, among names that haven't been folded yet.
import ./cycles { Folder }
import ./meaning
import ./reports { Frame }
import ./rows { Buffer, load, margin, mask_of, width }
import ./rules { RunSize, longest_cycle }

type Length = Int where 1 <= it <= longest_cycle

// A run whose cycle has `length` frames begins at the slot `start`.
type Run { start: Size, length: Length }

// If the names in `slots[from..to]` are an overflow, appends its signature and returns true.
pub simd fn append_overflow(
  edit frames: Buffer,
  from: Size,
  to: Size,
  size: RunSize,
  folder: Folder,
) -> Bool {
  Run { start, length } = first_run(frames.slots, from, to, size, folder) else return false
  var end = start + size
  while end < to and frames.slots[end] == frames.slots[end - length] { end += 1 }

  turn = lowest_turn(frames.slots, start, length)
  append_retained(edit frames, from, start, folder)
  for at in turn..turn + length { frames.push(frames.slots[at]) }
  append_retained(edit frames, end, to, folder)
  true
}

// It checks each candidate from its end, so that a miss nearly always rules out most of its frames
// as starts too. The work is linear, however many runs fall just short.
inline fn first_run(slots: [Frame], from: Size, to: Size, size: RunSize, folder: Folder) -> Run? {
  var start = from
  while start + size <= to {
    end = start + size
    var next = end
    for length in 1..folder.rules.cycle_limit + 1 {
      earliest = periodic_from(slots, start, end, length)
      if earliest > start {
        next = min(next, earliest)
      } else if folder.retains_any(slots[end - length..end]) {
        next = min(next, end - length + 1)
      } else {
        return Run { start, length }
      }
    }

    start = next
  }

  none
}

// Going back from `to`, returns where the frames stop repeating a cycle of this length. If that's
// before `from`, it may return any slot up to `from`.
inline fn periodic_from(slots: [Frame], from: Size, to: Size, length: Length) -> Size {
  var end = to
  loop {
    row = load(slots, end - width)
    turn_before = load(slots, end - width - length)
    alike = mask_of(k => row[k] != turn_before[k]).leading_zeros()
    end -= alike
    if alike < width or end - length <= from { return end - length }
  }
}

// A run has two whole turns, so each way to begin one is there as it stands.
inline fn lowest_turn(slots: [Frame], start: Size, length: Length) -> Size {
  var lowest = start
  for at in start + 1..start + length {
    if slots[at..at + length] < slots[lowest..lowest + length] { lowest = at }
  }

  lowest
}

inline fn append_retained(edit frames: Buffer, from: Size, to: Size, folder: Folder) {
  for at in from..to {
    name = frames.slots[at]
    if folder.retains(name) { frames.push(name) }
  }
}
