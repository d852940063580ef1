// Why no repeat escapes the suspects, and why folding a row at a time is folding a frame at a time.
part of cycles

// ## Codes

spec fn join(first: u32, second: u32, bits: Int) -> u32 {
  opaque
  first.rotate_left(bits) ^ second
}

// Lane k has the codes of the runs that end there.
spec fn has_codes(before: Row, codes: Codes, k: Int) -> Bool {
  require 0 <= k < width

  twos = join(rows.lane_of(before, codes[0], k - 1), codes[0][k], 13)
  earlier_twos =
    join(rows.lane_of(before, codes[0], k - 3), rows.lane_of(before, codes[0], k - 2), 13)
  codes[1][k] == twos
    and codes[2][k] == join(rows.lane_of(before, codes[0], k - 2), twos, 26)
    and codes[3][k] == join(earlier_twos, twos, 26)
}

// The next row looks back at no more than half of this one.
spec fn are_codes(codes: Codes) -> Bool {
  every k in 8..16 { has_codes([0; width], codes, k) }
}

spec fn follow(before: Codes, codes: Codes) -> Bool {
  every k in 0..16 { has_codes(before[0], codes, k) }
}

spec fn are_codes_alike(before: Codes, codes: Codes, k: Int, length: Int) -> Bool {
  require 0 <= k < width, 1 <= length <= 8

  run = min(length, 4) - 1
  codes[run][k] == rows.lane_of(before[run], codes[run], k - length)
}

// These are the codes of the row that ends at `end`, apart from any slots before `start`.
spec fn describes(codes: Codes, slots: [Frame], start: Int, end: Int) -> Bool {
  are_codes(codes) and every k in 0..width {
    end - width + k < start or slots.get(end - width + k) == codes[0][k]
  }
}

spec fn is_repeat(slots: [Frame], start: Int, end: Int, length: Int) -> Bool {
  0 <= start <= end - 2 * length
    and end <= slots.size
    and every i in end - length..end { slots[i] == slots[i - length] }
}

// The same as `meaning.ends_in_repeat`, but for any rules.
spec fn may_end_repeat(slots: [Frame], start: Int, slot: Int) -> Bool {
  opaque
  any length in 1..9 { is_repeat(slots, start, slot + 1, length) }
}

proof fn repeats_are_suspects(
  slots: [Frame],
  start: Int,
  at: Int,
  before: Codes,
  codes: Codes,
  mask: Mask,
) {
  require describes(before, slots, start, at), follow(before, codes)
  require 0 <= at, at + width <= slots.size, every k in 0..width { codes[0][k] == slots[at + k] }
  require every k in 0..width {
    every length in 1..9 {
      if are_codes_alike(before, codes, k, length) { has_bit(mask, k) }
    }
  }

  claim every slot in at..at + width {
    if may_end_repeat(slots, start, slot) { has_bit(mask, slot - at) }
  } by {
    prove every length in 1..9 {
      if is_repeat(slots, start, slot + 1, length) { has_bit(mask, slot - at) }
    } by {
      repeat_has_like_codes(slots, start, at, before, codes, slot - at, length)
    }
  }
}

proof fn repeat_has_like_codes(
  slots: [Frame],
  start: Int,
  at: Int,
  before: Codes,
  codes: Codes,
  k: Int,
  length: Int,
) {
  require describes(before, slots, start, at), follow(before, codes)
  require 0 <= at, at + width <= slots.size, every i in 0..width { codes[0][i] == slots[at + i] }
  require 0 <= k < width, 1 <= length <= 8, is_repeat(slots, start, at + k + 1, length)
  claim are_codes_alike(before, codes, k, length)

  prove every i in k - length + 1..k + 1 {
    rows.lane_of(before[0], codes[0], i) == rows.lane_of(before[0], codes[0], i - length)
  }

  prove has_codes(before[0], codes, k)
}

// ## Bits

spec fn is_suspect(suspects: [u8], slot: Int) -> Bool {
  slot >= 0 and suspects.get(slot / 8) is some(byte) and has_bit(byte, slot % 8)
}

pub spec fn has_no_suspect(suspects: [u8], start: Int, end: Int) -> Bool {
  every slot in start..end { not is_suspect(suspects, slot) }
}

proof fn bits_of_word(suspects: [u8], at: Size) {
  claim at + 8 > suspects.size or every k in 0..64 {
    has_bit(suspects.load_le64(at), k) == has_bit(suspects[at + k / 8], k % 8)
  }
}

proof fn highest_bit(mask: Mask) {
  require mask != 0

  spec highest = 15 - mask.leading_zeros()
  claim highest >= 0 and has_bit(mask, highest) by bits
  claim every k in 0..16 {
    (k <= highest or not has_bit(mask, k))
      and has_bit(mask ^ (u16(1) << highest), k) == (k < highest and has_bit(mask, k))
  } by bits
}

proof fn last_lanes(mask: Mask, count: Int) {
  require 0 <= count <= 8
  claim every k in 0..16 {
    has_bit(mask & ~first_lanes(width - count), k) == (k >= width - count and has_bit(mask, k))
  } by bits
}

// ## Folding

proof fn repeat_in_slots(slots: [Frame], start: Int, end: Int, length: Int, rules: Rules) {
  require 0 <= start <= end <= slots.size
  claim ends_in_repeat(slots[start..end], length, rules)
    == (1 <= length <= rules.cycle_limit
      and is_repeat(slots, start, end, length)
      and every i in end - length..end { rules.fate_of(slots[i]) is not :retained })
  claim if 1 <= length and start <= end - 2 * length {
    is_repeat(slots, start, end, length)
      == (slots[end - length..end] == slots[end - 2 * length..end - length])
  }
}

// No repeat that may be dropped ends with a slot in `from..to`.
spec fn has_no_repeat(slots: [Frame], start: Int, from: Int, to: Int, rules: Rules) -> Bool {
  0 <= start <= from
    and to <= slots.size
    and every end in from + 1..to + 1 { meaning.repeat_length(slots[start..end], rules) == 0 }
}

proof fn no_repeat_without_suspect(slots: [Frame], start: Int, from: Int, to: Int, rules: Rules) {
  require 0 <= start <= from,
    to <= slots.size,
    every slot in from..to { not may_end_repeat(slots, start, slot) }
  claim every end in from + 1..to + 1 { meaning.repeat_length(slots[start..end], rules) == 0 } by {
    repeat_in_slots(slots, start, end, meaning.repeat_length(slots[start..end], rules), rules)
  }
}

// The names up to `at` fold to `slots[start..end]`. The next `count` have been copied after those,
// and only the last of them may complete a repeat.
proof fn copied_row(
  names: [Frame],
  from: Int,
  at: Int,
  slots: [Frame],
  start: Int,
  end: Int,
  count: Int,
  rules: Rules,
) {
  require 0 <= from <= at,
    1 <= count,
    at + count <= names.size,
    0 <= start <= end,
    end + count <= slots.size
  require slots[start..end] == folded(names[from..at], rules),
    slots[end..end + count] == names[at..at + count]
  require has_no_repeat(slots, start, end, end + count - 1, rules)
  decreases count

  spec length = meaning.repeat_length(slots[start..end + count], rules)
  claim folded(names[from..at + count], rules) == slots[start..end + count - length]

  if count > 1 {
    copied_row(names, from, at, slots, start, end, count - 1, rules)
  }
}

proof fn nothing_before_repeat(
  names: [Frame],
  slots: [Frame],
  start: Int,
  end: Int,
  last: Int,
  rules: Rules,
) {
  require 0 <= start <= end < last <= slots.size, slots[start..end] == folded(names, rules)
  require has_no_repeat(slots, start, end, last - 1, rules)
  claim has_no_repeat(slots, start, start, last - 1, rules)

  meaning.nothing_is_left(names, rules)
  prove every i in start..end + 1 { meaning.repeat_length(slots[start..i], rules) == 0 } by {
    prove slots[start..i] == folded(names, rules)[..i - start]
  }
}

// `slots[at..next]` goes round and round the cycle that ends at `end`.
spec fn are_turns(slots: [Frame], at: Int, next: Int, end: Int, length: Int) -> Bool {
  0 <= at
    and 1 <= length <= end <= slots.size
    and at + length <= next <= slots.size
    and slots[at..at + length] == slots[end - length..end]
    and every i in at + length..next { slots[i] == slots[i - length] }
}

// A repeat has just been dropped from `slots[end..]`, and `count` more names would each remake it.
proof fn dropped_turns(
  names: [Frame],
  from: Int,
  at: Int,
  count: Int,
  slots: [Frame],
  start: Int,
  end: Int,
  length: Int,
  rules: Rules,
) {
  require 0 <= from <= at,
    0 <= count,
    at + count <= start <= names.size,
    start <= end,
    1 <= length <= 8,
    end + length <= slots.size
  require every i in 0..start { slots[i] == names[i] }
  require slots[start..end] == folded(names[from..at], rules)
  require length == meaning.repeat_length(slots[start..end + length], rules),
    has_no_repeat(slots, start, end, end + length - 1, rules)
  require count % length == 0, count == 0 or are_turns(slots, at, at + count, end, length)
  decreases count
  claim slots[start..end] == folded(names[from..at + count], rules)

  if count > 0 {
    repeat_in_slots(slots, start, end + length, length, rules)
    copied_row(names, from, at, slots, start, end, length, rules)

    dropped_turns(names, from, at + length, count - length, slots, start, end, length, rules)
  }
}

// So a stack without a suspect is already folded.
pub proof fn no_suspect_means_folded(
  suspects: [u8],
  slots: [Frame],
  limit: Int,
  start: Int,
  end: Int,
  rules: Rules,
) {
  require margin <= start < end <= limit <= slots.size,
    covers_repeats(suspects, slots, limit),
    has_no_suspect(suspects, start, end)
  claim folded(slots[start..end], rules) == slots[start..end]

  no_repeat_without_suspect(slots, start, start, end, rules)
  copied_row(slots, start, start, slots, start, start, end - start, rules)
}
