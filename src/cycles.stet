// Finds and folds recursion, by comparing each row of frames with the frames just before it.
part proofs/cycles

import ./meaning { ends_in_repeat, folded, is_folded }
import ./reports { Frame }
import ./retain_filter { RetainFilter }
import ./rows {
  Buffer, Mask, Row, first_lanes, load, margin, mask_of, row_of, shifted, store, width,
}
import ./rules { CycleLimit, Rules, longest_cycle }

pub type Folder { pub readonly cycle_limit: CycleLimit, pub readonly retained: RetainFilter }
  claim @cycle_limit == @retained.rules.cycle_limit

pub spec fn Folder.rules(self) -> Rules { @retained.rules }

pub fn Folder.new(rules: Rules) -> Folder {
  claim result.rules() == rules

  Folder { cycle_limit: rules.cycle_limit, retained: RetainFilter(rules) }
}

// A code for each run of one to four frames that ends in a row. Equal runs have equal codes, and
// others seldom do.
type Codes = [Row; 4]

const no_codes: Codes = [[0; width]; 4]

inline fn codes_of(before: Codes, row: Row) -> Codes {
  claim if are_codes(before) {
    result[0] == row and are_codes(result) and follow(before, result)
  }

  twos = joined(shifted(before[0], row, 1), row, 13)
  earlier_twos = shifted(before[1], twos, 2)
  [row, twos, joined(shifted(before[0], row, 2), twos, 26), joined(earlier_twos, twos, 26)]
}

inline fn joined(firsts: Row, seconds: Row, bits: Int) -> Row {
  claim every k in 0..width { result[k] == join(firsts[k], seconds[k], bits) }

  row_of(k => firsts[k].rotate_left(bits) ^ seconds[k])
}

// Selects each frame of a row at which a repeat may end. Of a longer cycle than four frames, it
// only looks at the last four.
inline fn suspects_in(before: Codes, codes: Codes) -> Mask {
  claim every k in 0..width {
    every length in 1..9 {
      if are_codes_alike(before, codes, k, length) { has_bit(result, k) }
    }
  }

  var suspects: Mask = 0
  for length in 1..=longest_cycle {
    run = min(length, 4) - 1
    earlier = shifted(before[run], codes[run], length)
    suspects |= mask_of(k => codes[run][k] == earlier[k])
  }

  suspects
}

// Sets a bit of `suspects` for each slot at which a repeat may end.
pub simd fn find_suspects(frames: Buffer, edit suspects: List<u8>) {
  claim covers_repeats(suspects, frames.slots, frames.end)

  suspects.grow_to(frames.end / 8 + 16, 0)
  var before = no_codes
  for at in margin..frames.end by width {
    // A repeat may reach back into the last row, so its codes are carried over.
    invariant describes(before, frames.slots, margin, at)

    codes = codes_of(before, load(frames.slots, at))
    mask = suspects_in(before, codes)
    proof repeats_are_suspects(frames.slots, margin, at, before, codes, mask)
    store_suspects(edit suspects, at, mask)
    before = codes
  }
}

inline fn store_suspects(edit suspects: [u8], at: Size, mask: Mask) {
  proved require at % 8 == 0
  claim every slot in 0..at + width {
    is_suspect(suspects, slot)
      == if slot < at { is_suspect(old suspects, slot) } else { has_bit(mask, slot - at) }
  }

  suspects.store_le16(at / 8, mask)
}

// Each slot before `end` at which a repeat ends is a suspect, wherever its stack begins.
pub spec fn covers_repeats(suspects: [u8], slots: [Frame], end: Int) -> Bool {
  every slot in margin..end {
    if may_end_repeat(slots, margin, slot) { is_suspect(suspects, slot) }
  }
}

// Whether a repeat may end in `start..end`. A stack that's too long for one load is always suspect.
pub inline fn has_suspect(suspects: [u8], start: Size, end: Size) -> Bool {
  claim result or has_no_suspect(suspects, start, end)

  proof bits_of_word(suspects, start / 8)
  size = end - start
  word = suspects.load_le64(start / 8)
  bits = (word >> (start % 8)) & ((u64(1) << min(size, 56)) - 1)
  prove every slot in start..min(end, start + 56) {
    is_suspect(suspects, slot) == has_bit(word, start % 8 + (slot - start))
  }

  (size > 56) | (bits != 0)
}

// Appends the frames in `slots[from..to]` without their repeats. It copies a row, and keeps that up
// to the first frame that completes a repeat.
pub simd fn Folder.append_folded(self, edit frames: Buffer, from: Size, to: Size) {
  proved require margin <= from <= to <= frames.end <= frames.slots.size
  claim old frames.end <= frames.end <= frames.slots.size
  claim frames.slots[old frames.end..frames.end] == folded((old frames.slots)[from..to], @rules())
  claim every i in 0..old frames.end { frames.slots[i] == (old frames.slots)[i] }

  spec given = frames.slots
  frames.make_room(to - from)
  edit slots = frames.slots[..]
  start = frames.end
  var at = from, end = start, before = no_codes
  while at < to {
    invariant every i in 0..start { slots[i] == given[i] }
    invariant at == to or describes(before, slots, start, end)

    // What has been written is the folded form of what has been read.
    invariant slots[start..end] == folded(given[from..at], @rules())

    row = load(slots, at)
    store(edit slots, end, row)
    codes = codes_of(before, row)
    suspects = suspects_in(before, codes)
    proof repeats_are_suspects(slots, start, end, before, codes, suspects)
    (taken, length) = @first_repeat(slots, start, end, suspects, min(width, to - at))
    proof copied_row(given, from, at, slots, start, end, taken, @rules())
    proof if length > 0 {
      nothing_before_repeat(given[from..at], slots, start, end, end + taken, @rules())
    }

    at += taken
    end += taken - length
    if length == 0 {
      before = codes
    } else {
      before = codes_of(no_codes, load(slots, end - width))
      turns = further_turns(slots, at, to, end, length)
      proof dropped_turns(given, from, at, turns, slots, start, end, length, @rules())
      at += turns
    }
  }

  frames.end = end
}

// Of the `count` frames from `end` on, returns how many it takes to complete a repeat, and that
// repeat's length. If none does, it's all of them and 0.
inline fn Folder.first_repeat(
  self,
  slots: [Frame],
  start: Size,
  end: Size,
  suspects: Mask,
  count: Size,
) -> (Size, Int) {
  proved require start <= end and 1 <= count <= width and end + count <= slots.size
  proved require every k in 0..width {
    if may_end_repeat(slots, start, end + k) { has_bit(suspects, k) }
  }

  claim 1 <= result.0 <= count and (result.0 == count or result.1 > 0)
  claim result.1 == meaning.repeat_length(slots[start..end + result.0], @rules())
  claim has_no_repeat(slots, start, end, end + result.0 - 1, @rules())

  var left = suspects & first_lanes(count)
  spec var passed = 0
  while left != 0 {
    invariant 0 <= passed <= count and has_no_repeat(slots, start, end, end + passed, @rules())
    invariant every k in 0..width {
      has_bit(left, k) == (passed <= k < count and has_bit(suspects, k))
    }

    taken = left.trailing_zeros() + 1
    proof no_repeat_without_suspect(slots, start, end + passed, end + taken - 1, @rules())
    length = @repeat_length(slots, start, end + taken)
    if length > 0 { return (taken, length) }
    left &= left - 1
    spec passed = taken
  }

  proof no_repeat_without_suspect(slots, start, end + passed, end + count, @rules())
  (count, 0)
}

// Each further turn of the cycle that ends at `end` would be dropped too. Returns how many frames
// from `at` on make up such turns.
inline fn further_turns(slots: [Frame], at: Size, to: Size, end: Size, length: Int) -> Size {
  proved require 1 <= length <= longest_cycle and at <= to
  claim at + result <= to and result % length == 0
  claim result == 0 or are_turns(slots, at, at + result, end, length)

  if at + length > to or not are_equal(slots, at, end - length, length) { return 0 }

  var next = at + length
  loop {
    // The frames up to `next` go on round the cycle, though the last turn may be partial.
    invariant next <= to and are_turns(slots, at, next, end, length)

    row = load(slots, next)
    turn_before = load(slots, next - length)
    alike = rows.leading_lanes(mask_of(k => row[k] == turn_before[k]), to - next)
    prove every i in next..next + alike { slots[i] == slots[i - length] }
    next += alike
    if alike < width { return (next - at).round_down(length) }
  }
}

// Returns the length of the shortest repeat that may be dropped from the end of
// `slots[start..end]`, or 0 if there's none.
inline fn Folder.repeat_length(self, slots: [Frame], start: Size, end: Size) -> Int {
  proved require start < end <= slots.size
  claim result == meaning.repeat_length(slots[start..end], @rules())

  longest = min(@cycle_limit, (end - start) / 2)
  last = slots[end - 1]
  before = load(slots, end - 1 - width)

  // The highest lane is the nearest, and stands for a length of 1.
  matches = mask_of(k => before[k] == last)
  var lengths = matches & ~first_lanes(width - longest)
  spec shortest = meaning.repeat_length(slots[start..end], @rules())
  proof last_lanes(matches, longest)
  while lengths != 0 {
    invariant shortest == 0 or has_bit(lengths, width - shortest)
    invariant every k in 0..width - longest { not has_bit(lengths, k) }

    length = lengths.leading_zeros() + 1
    proof highest_bit(lengths)
    proof repeat_in_slots(slots, start, end, length, @rules())
    if are_equal(slots, end - length, end - 2 * length, length) {
      // A longer repeat would hold the same retained frame.
      return if @retained.has_any(slots[end - length..end]) { 0 } else { length }
    }

    lengths ^= u16(1) << (width - length)
  }

  0
}

inline fn are_equal(slots: [Frame], a: Size, b: Size, count: Size) -> Bool {
  proved require count <= width
  claim a + count <= slots.size and b + count <= slots.size
  claim result == (slots[a..a + count] == slots[b..b + count])

  first = load(slots, a)
  second = load(slots, b)
  differences = mask_of(k => first[k] != second[k])
  (differences & first_lanes(count)) == 0
}
