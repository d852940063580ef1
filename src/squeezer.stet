// Squeezes stacks a row of frames at a time. It gives the same signatures as plain.stet.
import ./lookup { Lookup }
import ./plain
import ./reports { Frame }
import ./rows { Buffer, Mask, Row, first_lanes, load, margin, mask_of, row_of, store, width }
import ./rules { CycleLimit, Rules }

pub type Squeezer { lookup: Lookup, cycle_limit: CycleLimit }

pub fn Squeezer.new(rules: Rules) -> Squeezer {
  Squeezer { lookup: Lookup(rules), cycle_limit: rules.cycle_limit }
}

// Appends the stack's signature to `out`. `scratch` is only there so that it can be reused.
pub simd fn Squeezer.squeeze(self, stack: Buffer, edit scratch: Buffer, edit out: Buffer) {
  @remove_ignored(stack, edit scratch)
  if scratch.end == margin { out.extend(stack.frames()) } else { @fold_cycles(scratch, edit out) }
}

// Fills `survivors` with the names of the frames that aren't ignored.
inline fn Squeezer.remove_ignored(self, stack: Buffer, edit survivors: Buffer) {
  survivors.clear()
  survivors.make_room(stack.end - margin)
  var end: Size = margin
  for at in margin..stack.end by width {
    treated = @lookup.treat(load(stack.slots, at))
    kept = mask_of(k => treated.fates[k] != lookup.ignored) & first_lanes(stack.end - at)
    store(edit survivors.slots, end, rows.compact(treated.names, kept))
    end += kept.count_ones()
  }

  survivors.end = end
}

// Copies a row to `out`, and keeps it up to the first frame that completes a repeat. Most rows have
// no frame that even occurs nearby, and are kept whole.
inline fn Squeezer.fold_cycles(self, names: Buffer, edit out: Buffer) {
  out.make_room(names.end - margin)
  start = out.end
  var at: Size = margin, end = start
  while at < names.end {
    store(edit out.slots, end, load(names.slots, at))
    var suspects = seen_nearby(out.slots, end) & first_lanes(names.end - at)
    var taken = min(width, names.end - at), length = 0
    while suspects != 0 {
      through = suspects.trailing_zeros() + 1
      length = @repeat_length(out.slots, start, end + through)
      if length > 0 {
        taken = through
        break
      }

      suspects &= suspects - 1
    }

    at += taken
    end += taken - length

    // Each further turn of the same cycle would be dropped too, so it needn't be copied.
    while length > 0
        and at + length <= names.end
        and are_equal(load(names.slots, at), load(out.slots, end - length), length) {
      at += length
    }
  }

  out.end = end
}

// Selects each frame of the row at `at` that equals one of the eight before it.
inline fn seen_nearby(slots: [Frame], at: Size) -> Mask {
  near = slots[at - width..at + width]
  var matches = [u32(0); width]
  for distance in 1..=width {
    for k in 0..width {
      matches[k] |= if near[width + k] == near[width + k - distance] { u32.max_value() } else { 0 }
    }
  }

  mask_of(k => matches[k] != 0)
}

// Returns the length of the shortest repeat that may be dropped from the end of
// `slots[start..end]`, or 0 if there's none.
inline fn Squeezer.repeat_length(self, slots: [Frame], start: Size, end: Size) -> Int {
  longest = min(@cycle_limit, (end - start) / 2)
  last = slots[end - 1]
  before = load(slots, end - 1 - width)

  // The highest lane is the nearest, and stands for a length of 1.
  var lengths = mask_of(k => before[k] == last) & ~first_lanes(width - longest)
  while lengths != 0 {
    lane = 31 - lengths.leading_zeros()
    length = width - lane
    repeat = load(slots, end - length)
    if are_equal(repeat, load(slots, end - 2 * length), length) {
      // A longer repeat would hold the same retained frame.
      return if @retains_any(repeat, length) { 0 } else { length }
    }

    lengths ^= u32(1) << lane
  }

  0
}

// A name has the same fate as the frames that it stands for.
inline fn Squeezer.retains_any(self, names: Row, count: Size) -> Bool {
  fates = @lookup.treat(names).fates
  (mask_of(k => fates[k] == lookup.retained) & first_lanes(count)) != 0
}

inline fn are_equal(a: Row, b: Row, count: Size) -> Bool {
  (mask_of(k => a[k] != b[k]) & first_lanes(count)) == 0
}
