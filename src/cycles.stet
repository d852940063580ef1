// Finds and folds recursion, by comparing each row of frames with the frames just before it.
import ./reports { Frame }
import ./rows {
  Buffer, Mask, Row, first_lanes, load, margin, mask_of, row_of, shifted, store, width,
}
import ./rules { CycleLimit, Rules, longest_cycle }

const filter_size = 1 << 12

// `may_retain` is indexed by the low bits of a frame, and rules out nearly all that aren't
// retained.
pub type Folder { pub readonly rules: Rules, may_retain: [Bool; filter_size] }

pub fn Folder.new(rules: Rules) -> Folder {
  var may_retain = [false; filter_size]
  for at, span in rules.spans {
    if span.fate is not :retained { continue }
    start = Int(rules.starts[at])
    for frame in start..min(rules.end_of_span(at), start + filter_size) {
      may_retain[frame % filter_size] = true
    }
  }

  Folder { rules, may_retain }
}

// A code for each run of one to four frames that ends in a row. Equal runs have equal codes, and
// others seldom do.
type Codes = [Row; 4]

const no_codes: Codes = [[0; width]; 4]

inline fn codes_of(before: Codes, row: Row) -> Codes {
  twos = joined(shifted(before[0], row, 1), row, 13)
  earlier_twos = shifted(before[1], twos, 2)
  [row, twos, joined(shifted(before[0], row, 2), twos, 26), joined(earlier_twos, twos, 26)]
}

inline fn joined(firsts: Row, seconds: Row, bits: Int) -> Row {
  row_of(k => firsts[k].rotate_left(bits) ^ seconds[k])
}

// Selects each frame of a row at which a repeat may end. Of a longer cycle than four frames, it
// only looks at the last four.
inline fn suspects_in(before: Codes, codes: Codes) -> Mask {
  var suspects: Mask = 0
  for length in 1..=longest_cycle {
    run = min(length, 4) - 1
    earlier = shifted(before[run], codes[run], length)
    suspects |= mask_of(k => codes[run][k] == earlier[k])
  }

  suspects
}

// Sets a bit of `suspects` for each slot at which a repeat may end.
pub simd fn mark_suspects(frames: Buffer, edit suspects: List<u8>) {
  suspects.grow_to(frames.end / 8 + 16, 0)
  var before = no_codes
  for at in margin..frames.end by width {
    codes = codes_of(before, load(frames.slots, at))
    suspects.store_le16(at / 8, suspects_in(before, codes))
    before = codes
  }
}

// Whether a repeat may end in `start..end`. A stack that's too long for one load is always suspect.
pub inline fn has_suspect(suspects: [u8], start: Size, end: Size) -> Bool {
  size = end - start
  bits = suspects.load_le64(start / 8) >> (start % 8)
  (size > 56) | ((bits & ((u64(1) << min(size, 56)) - 1)) != 0)
}

// Appends the frames in `slots[from..to]` without their repeats. It copies a row, and keeps that up
// to the first frame that completes a repeat.
pub simd fn Folder.append_folded(self, edit frames: Buffer, from: Size, to: Size) {
  frames.make_room(to - from)
  edit slots = frames.slots[..]
  start = frames.end
  var at = from, end = start, before = no_codes
  while at < to {
    row = load(slots, at)
    store(edit slots, end, row)
    codes = codes_of(before, row)
    var suspects = suspects_in(before, codes) & first_lanes(to - at)
    var taken = min(width, to - at), length = 0
    while suspects != 0 {
      through = suspects.trailing_zeros() + 1
      length = @repeat_length(slots, start, end + through)
      if length > 0 {
        taken = through
        break
      }

      suspects &= suspects - 1
    }

    at += taken
    end += taken - length
    if length == 0 {
      before = codes
    } else {
      before = codes_of(no_codes, load(slots, end - width))
      at += further_turns(slots, at, to, end, length)
    }
  }

  frames.end = end
}

// Each further turn of the cycle that ends at `end` would be dropped too. Returns how many frames
// from `at` on make up such turns.
inline fn further_turns(slots: [Frame], at: Size, to: Size, end: Size, length: Int) -> Size {
  if at + length > to or not are_equal(slots, at, end - length, length) { return 0 }

  var next = at + length
  loop {
    row = load(slots, next)
    turn_before = load(slots, next - length)
    alike = (~(mask_of(k => row[k] == turn_before[k]) & first_lanes(to - next))).trailing_zeros()
    next += alike
    if alike < width { return (next - at).round_down(length) }
  }
}

// Returns the length of the shortest repeat that may be dropped from the end of
// `slots[start..end]`, or 0 if there's none.
inline fn Folder.repeat_length(self, slots: [Frame], start: Size, end: Size) -> Int {
  longest = min(@rules.cycle_limit, (end - start) / 2)
  last = slots[end - 1]
  before = load(slots, end - 1 - width)

  // The highest lane is the nearest, and stands for a length of 1.
  var lengths = mask_of(k => before[k] == last) & ~first_lanes(width - longest)
  while lengths != 0 {
    length = lengths.leading_zeros() + 1
    if are_equal(slots, end - length, end - 2 * length, length) {
      // A longer repeat would hold the same retained frame.
      return if @retains_any(slots[end - length..end]) { 0 } else { length }
    }

    lengths ^= u16(1) << (width - length)
  }

  0
}

// A name has the same fate as the frames that it stands for.
inline fn Folder.retains_any(self, names: [Frame]) -> Bool {
  names.any(name => @may_retain[name % filter_size] and @rules.treat(name).fate is :retained)
}

inline fn are_equal(slots: [Frame], a: Size, b: Size, count: Size) -> Bool {
  first = load(slots, a)
  second = load(slots, b)
  (mask_of(k => first[k] != second[k]) & first_lanes(count)) == 0
}
