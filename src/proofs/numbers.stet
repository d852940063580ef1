// Why the lanes of a block give the numbers that are written there, until one is in doubt.
part of numbers

// ## One lane's bytes

spec fn byte_of(weights: u32, k: Int) -> u8 {
  require 0 <= k < 4

  u8.wrap(weights >> (8 * k))
}

spec fn product(bytes: Block, lane: Int, weights: u32, k: Int) -> Int {
  require 0 <= lane < width, 0 <= k < 4

  bytes[4 * lane + k] * i8.wrap(byte_of(weights, k))
}

spec fn weighted_sum(bytes: Block, lane: Int, weights: u32) -> u32 {
  opaque

  require 0 <= lane < width

  u32.wrap(
    product(bytes, lane, weights, 0)
      + product(bytes, lane, weights, 1)
      + product(bytes, lane, weights, 2)
      + product(bytes, lane, weights, 3)
  )
}

spec fn paired_sum(bytes: Block, lane: Int, weights: u32) -> u32 {
  opaque

  require 0 <= lane < width

  high = product(bytes, lane, weights, 0) + product(bytes, lane, weights, 1)
  low = product(bytes, lane, weights, 2) + product(bytes, lane, weights, 3)
  u32.wrap(max(min(high, 32_767), -32_768) * 100 + max(min(low, 32_767), -32_768))
}

spec fn short_sum(a: u32, b: u32, c: u32) -> u32 {
  opaque
  c +% u32.wrap(halves(a, b, 0) +% halves(a, b, 16))
}

spec fn is_digit(byte: u8) -> Bool { '0' <= byte <= '9' }

// The value of the digits that end with this byte, given that of those before it.
spec fn then(value: Int, byte: u8) -> Int {
  if is_digit(byte) { 10 * value + (byte - '0') } else { 0 }
}

spec fn is_lane(bytes: Block, lane: Int, pattern: u32, head: u32, tail: u32) -> Bool {
  opaque

  require 0 <= lane < width

  (a, b, c, d) = (bytes[4 * lane], bytes[4 * lane + 1], bytes[4 * lane + 2], bytes[4 * lane + 3])
  pattern == Int(is_digit(a)) + 2 * Int(is_digit(b)) + 4 * Int(is_digit(c)) + 8 * Int(is_digit(d))
    and tail == then(then(then(then(0, a), b), c), d)
    and (pattern == all_digits or head == up_to_separator(0, a, b, c))
}

// The value of the digits before a lane's first separator.
spec fn up_to_separator(value: Int, a: u8, b: u8, c: u8) -> Int {
  if not is_digit(a) { return value }
  if not is_digit(b) { return then(value, a) }
  if not is_digit(c) { then(then(value, a), b) } else { then(then(then(value, a), b), c) }
}

proof fn lane_by_weights(
  bytes: Block,
  digits: Block,
  flags: Block,
  lane: Int,
  pattern: u32,
  head: u32,
  tail: u32,
) {
  require 0 <= lane < width
  require every k in 0..block {
    digits[k] == bytes[k] -% '0' and flags[k] == Int(digits[k] < 10)
  }

  require pattern == weighted_sum(flags, lane, 0x0804_0201)
  require head == weighted_sum(digits, lane, head_weights[pattern & 15])
  require tail == paired_sum(digits, lane, tail_weights[pattern & 15])
  claim is_lane(bytes, lane, pattern, head, tail)

  unfold weighted_sum(flags, lane, 0x0804_0201)
  prove pattern
    == flags[4 * lane] + 2 * flags[4 * lane + 1] + 4 * flags[4 * lane + 2] + 8 * flags[4 * lane + 3]
  prove pattern < 16
  unfold weighted_sum(digits, lane, head_weights[pattern & 15])
  unfold paired_sum(digits, lane, tail_weights[pattern & 15])
  unfold is_lane(bytes, lane, pattern, head, tail)
  prove is_lane(bytes, lane, pattern, head, tail) by { cases pattern }
}

// ## From lane to lane

// One lane of a Carry. Lane -1 is the last of the block before.
spec data Running { pattern: u32, tail: u32, up_to_8: u32, up_to_12: u32 }

spec fn running_at(before: Carry, carry: Carry, k: Int) -> Running {
  Running {
    pattern: lane_of(before.patterns, carry.patterns, k),
    tail: lane_of(before.tails, carry.tails, k),
    up_to_8: lane_of(before.up_to_8, carry.up_to_8, k),
    up_to_12: lane_of(before.up_to_12, carry.up_to_12, k),
  }
}

spec fn is_step(
  earlier: Running,
  lane: Running,
  head: u32,
  value: u32,
  is_end: Bool,
  is_doubt: Bool,
) -> Bool {
  scale: u32 = if lane.pattern == all_digits { 10_000 } else { 0 }
  lane.up_to_8 == short_sum(earlier.tail, scale, lane.tail)
    and lane.up_to_12 == earlier.up_to_8 *% scale +% lane.tail
    and value == earlier.up_to_12 *% head_scales[lane.pattern & 15] +% head
    and is_end == (((lane.pattern & 1) | (earlier.pattern & 8)) != 0 and lane.pattern != all_digits)
    and is_doubt == (earlier.up_to_12 >= limits[lane.pattern & 15])
}

pub spec fn are_steps(before: Carry, bytes: Block, after: Carry, found: BlockNumbers) -> Bool {
  heads = lanes_of(bytes).heads
  every k in 0..width {
    is_lane(bytes, k, after.patterns[k], heads[k], after.tails[k])
      and is_step(
        running_at(before, after, k - 1),
        running_at(before, after, k),
        heads[k],
        found.values[k],
        has_bit(found.ends, k),
        has_bit(found.doubts, k),
      )
  }
}

// The lane ends at `end`.
spec fn Running.is_at(self, text: [u8], end: Int) -> Bool {
  value = value_before(text, end)
  (@pattern & 8 != 0) == is_digit_at(text, end - 1)
    and @tail == value % 10_000
    and @up_to_8 == value % 100_000_000
    and (value > u32.max_value() or @up_to_12 == value)
}

// The block that it came from ends at `end`.
pub spec fn Carry.is_at(self, text: [u8], end: Int) -> Bool {
  running_at(self, self, -1).is_at(text, end)
}

pub spec fn is_block_at(bytes: Block, text: [u8], at: Int) -> Bool {
  0 <= at and at + block <= text.size and every k in 0..block { bytes[k] == text[at + k] }
}

proof fn lane_follows(
  text: [u8],
  from: Int,
  at: Int,
  bytes: Block,
  k: Int,
  earlier: Running,
  lane: Running,
  head: u32,
  value: u32,
  is_end: Bool,
  is_doubt: Bool,
) {
  require 0 <= k < width, from <= at, is_block_at(bytes, text, at - 4 * k), earlier.is_at(text, at)
  require is_lane(bytes, k, lane.pattern, head, lane.tail),
    is_step(earlier, lane, head, value, is_end, is_doubt)

  spec is_sure = not is_doubt and value_before(text, at) <= u32.max_value()
  claim lane.is_at(text, at + 4)
  claim if is_sure { value_before(text, at + 4) <= u32.max_value() }
  claim every size in 1..5 {
    if is_sure and (size == 4 or not is_digit_at(text, at + size - 1)) {
      numbers_in(text, from, at + size)
        == numbers_in(text, from, at) + if is_end { [Int(value)] } else { [] }
    }
  }

  (a, b, c, d) = (text[at], text[at + 1], text[at + 2], text[at + 3])
  prove a == bytes[4 * k]
    and b == bytes[4 * k + 1]
    and c == bytes[4 * k + 2]
    and d == bytes[4 * k + 3]
  so_far = value_before(text, at)
  prove lane.tail < 10_000 and lane.pattern < 16
  prove value_before(text, at + 4)
    == lane.tail + if lane.pattern == all_digits { 10_000 * so_far } else { 0 }
  prove lane.is_at(text, at + 4)
  if is_sure {
    prove value_before(text, at + 4) <= u32.max_value()
    prove lane.pattern == all_digits or value == up_to_separator(so_far, a, b, c)

    prove is_end == ((is_digit(a) or is_digit_at(text, at - 1)) and lane.pattern != all_digits)

    unfold numbers_in(text, from, at + 4) 4
  }
}

// If none of the lanes that hold the first `size` bytes is in doubt, they have those bytes'
// numbers.
pub proof fn block_follows(
  text: [u8],
  at: Int,
  bytes: Block,
  before: Carry,
  after: Carry,
  found: BlockNumbers,
  size: Int,
) {
  require is_block_at(bytes, text, at),
    before.is_at(text, at),
    are_steps(before, bytes, after, found)
  require 0 <= size <= block, size % 4 == 0 or not is_digit_at(text, at + size - 1)
  require value_before(text, at) <= u32.max_value()
  decreases size

  spec lanes = (size + 3) / 4
  claim running_at(before, after, lanes - 1).is_at(text, at + 4 * lanes)
  claim if every k in 0..lanes { not has_bit(found.doubts, k) } {
    value_before(text, at + 4 * lanes) <= u32.max_value()
      and are_selected(numbers_in(text, at, at + size), found, lanes)
  }

  rows.counts_by_lane(found.ends)
  if size > 0 {
    k = lanes - 1
    block_follows(text, at, bytes, before, after, found, 4 * k)
    lane_follows(
      text,
      at,
      at + 4 * k,
      bytes,
      k,
      running_at(before, after, k - 1),
      running_at(before, after, k),
      lanes_of(bytes).heads[k],
      found.values[k],
      has_bit(found.ends, k),
      has_bit(found.doubts, k),
    )
  }
}

// They're the values of those of the first few lanes in which a number ends.
pub spec fn are_selected(numbers: [Int], found: BlockNumbers, lanes: Int) -> Bool {
  0 <= lanes <= width
    and numbers.size == count_before(found.ends, lanes)
    and every at, number in numbers {
      any k in 0..lanes {
        has_bit(found.ends, k) and count_before(found.ends, k) == at and found.values[k] == number
      }
    }
}

pub proof fn numbers_join(text: [u8], from: Int, middle: Int, to: Int) {
  require from <= middle <= to
  decreases to - middle
  claim numbers_in(text, from, to) == numbers_in(text, from, middle) + numbers_in(text, middle, to)

  if middle < to { numbers_join(text, from, middle, to - 1) }
}

// ## A block that's in doubt

proof fn no_ends(text: [u8], from: Int, first: Int, to: Int) {
  require from <= first <= to, every at in first..to { not ends_number(text, at) }
  decreases to - first
  claim numbers_in(text, from, to) == numbers_in(text, from, first)

  if first < to { no_ends(text, from, first, to - 1) }
}

proof fn lowest_end(ends: u64) {
  require ends != 0

  spec lowest = ends.trailing_zeros()
  claim lowest < 64 and has_bit(ends, lowest)
  claim every k in 0..64 { k >= lowest or not has_bit(ends, k) }
  claim every k in 0..64 {
    has_bit(masks.clear_first_set_bit(ends), k) == (k > lowest and has_bit(ends, k))
  }
}

spec fn byte_at(word: u64, k: Int) -> u8 {
  require 0 <= k < 8

  u8.wrap(word >> (8 * k))
}

spec fn decimal_of(digits: u64) -> Int {
  byte_at(digits, 0) * 10_000_000
    + byte_at(digits, 1) * 1_000_000
    + byte_at(digits, 2) * 100_000
    + byte_at(digits, 3) * 10_000
    + byte_at(digits, 4) * 1000
    + byte_at(digits, 5) * 100
    + byte_at(digits, 6) * 10
    + byte_at(digits, 7)
}

spec fn are_last_digits(word: u64, value: Int, count: Int) -> Bool {
  first = then(
    then(then(then(0, byte_at(word, 0)), byte_at(word, 1)), byte_at(word, 2)),
    byte_at(word, 3),
  )
  value == then(
    then(then(then(first, byte_at(word, 4)), byte_at(word, 5)), byte_at(word, 6)),
    byte_at(word, 7),
  ) and (count >= 8) == every k in 0..8 { is_digit(byte_at(word, k)) }
}

proof fn value_by_word(text: [u8], end: Int, value: Int, count: Int) {
  require 8 <= end <= text.size, are_last_digits(text.load_le64(end - 8), value, count)
  claim value_before(text, end)
    == value + if count >= 8 { value_before(text, end - 8) * 100_000_000 } else { 0 }

  prove every k in 0..8 { byte_at(text.load_le64(end - 8), k) == text[end - 8 + k] }
}
