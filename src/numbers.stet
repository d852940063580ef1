// Turns a block of digits and separators into numbers, without a step for each number.
//
// A block is cut into sixteen lanes of four bytes. A lane's *head* is the digits that it begins
// with, and its *tail* those that it ends with. A number is the tail of one lane, then any lanes
// that are all digits, and then the head of the lane in which it ends:
//
//     |7 42|9496|729 |   is   (42 * 10,000 + 9496) * 1,000 + 729
part proofs/numbers

import masks
import ./reports { Frame }
import ./rows { Mask, Row, count_before, lane_of, mask_of, row_of, shifted, width }

pub const block = 4 * width

pub type Block = [u8; block]

pub spec fn is_digit_at(text: [u8], at: Int) -> Bool { text.get(at) is some('0'..='9') }

// The value of all the digits that come just before `end`, however large, or 0 if there are none.
pub spec fn value_before(text: [u8], end: Int) -> Int {
  opaque

  decreases end
  claim result >= 0

  if is_digit_at(text, end - 1) {
    10 * value_before(text, end - 1) + (text[end - 1] - '0')
  } else {
    0
  }
}

spec fn ends_number(text: [u8], at: Int) -> Bool {
  is_digit_at(text, at - 1) and not is_digit_at(text, at)
}

// The numbers that a byte of `text[from..to]` ends, by being the first after their digits.
pub spec fn numbers_in(text: [u8], from: Int, to: Int) -> [Int] {
  opaque

  decreases to - from

  if to <= from { return [] }
  numbers_in(text, from, to - 1)
    + if ends_number(text, to - 1) { [value_before(text, to - 1)] } else { [] }
}

pub spec fn holds(slots: [Frame], first: Int, end: Int, numbers: [Int]) -> Bool {
  0 <= first
    and end == first + numbers.size
    and end <= slots.size
    and every slot in first..end { slots[slot] == numbers[slot - first] }
}

// The tables are indexed by a lane's *pattern*, in which bit i is set if byte i is a digit.
const all_digits = 0b1111

const head_weights: Row =
  row_of(pattern => [u32(0), 0x01, 0x010a, 0x01_0a64, 0][head_size(pattern)])

const head_scales: Row = row_of(pattern => u32(10.pow(head_size(pattern))))

const tail_weights: Row =
  row_of(pattern => 0x010a_010a & ~u32(Int(u32.max_value()) >> (8 * tail_size(pattern))))

// A lane is in doubt if the digits before it come to this much, as the number may then overflow.
// One that holds a whole number after a separator is always in doubt, since that number is missed.
const limits: Row = row_of(pattern => {
  inner_digits = Int(pattern).count_ones() - head_size(pattern) - tail_size(pattern)
  if inner_digits > 0 { 0 } else { u32.max_value() / head_scales[pattern] }
})

fn head_size(pattern: Int) -> Int { (~u8(pattern)).trailing_zeros() }

fn tail_size(pattern: Int) -> Int { (~u8(pattern << 4)).leading_zeros() }

// `ends` selects the lanes in which a number ends, and `values` has those numbers. From the first
// lane in `doubts` on, they can't be trusted.
pub data BlockNumbers { values: Row, ends: Mask, doubts: Mask }

// What a block needs from the one before it. For each lane, `up_to_8` is the value of the digits
// that end with it, as far as two lanes hold them, and `up_to_12` looks at three.
pub data Carry {
  patterns: Row = [0; width],
  tails: Row = [0; width],
  up_to_8: Row = [0; width],
  up_to_12: Row = [0; width],
}

pub inline fn Carry.advance(edit self, bytes: Block) -> BlockNumbers {
  claim are_steps(old self, bytes, self, result)

  Lanes { patterns, heads, tails } = lanes_of(bytes)

  // These wrap only in or after a lane that's in doubt.
  scales = row_of(k => if patterns[k] == all_digits { 10_000 } else { 0 })
  up_to_8 = short_multiply_add(shifted(@tails, tails, 1), scales, tails)
  up_to_12 = multiply_add(shifted(@up_to_8, up_to_8, 1), scales, tails)
  before = shifted(@up_to_12, up_to_12, 1)
  values = multiply_add(before, row_of(k => head_scales[patterns[k] & 15]), heads)

  earlier = shifted(@patterns, patterns, 1)
  self = Carry { patterns, tails, up_to_8, up_to_12 }
  BlockNumbers {
    values,
    ends: mask_of(k => (((patterns[k] & 1) | (earlier[k] & 8)) != 0) & (patterns[k] != all_digits)),
    doubts: mask_of(k => before[k] >= limits[patterns[k] & 15]),
  }
}

type Lanes { patterns: Row, heads: Row, tails: Row }

inline fn lanes_of(bytes: Block) -> Lanes {
  claim every k in 0..width {
    is_lane(bytes, k, result.patterns[k], result.heads[k], result.tails[k])
  }

  var digits = [u8(0); block], flags = [u8(0); block]
  for k in 0..block { digits[k] = bytes[k] -% '0' }
  for k in 0..block {
    flags[k] = if digits[k] < 10 { 1 } else { 0 }
  }

  patterns = weighted_sums(flags, [0x0804_0201; width])
  heads = weighted_sums(digits, row_of(k => head_weights[patterns[k] & 15]))
  tails = four_digits(digits, row_of(k => tail_weights[patterns[k] & 15]))
  prove every k in 0..width { is_lane(bytes, k, patterns[k], heads[k], tails[k]) } by {
    lane_by_weights(bytes, digits, flags, k, patterns[k], heads[k], tails[k])
  }

  Lanes { patterns, heads, tails }
}

inline fn multiply_add(a: Row, b: Row, c: Row) -> Row { row_of(k => a[k] *% b[k] +% c[k]) }

// The same for factors below 2^15, in one instruction, which multiplies both halves of each lane.
inline fn short_multiply_add(a: Row, b: Row, c: Row) -> Row {
  claim every k in 0..width { result[k] == short_sum(a[k], b[k], c[k]) }

  row_of(k => c[k] +% u32.wrap(halves(a[k], b[k], 0) +% halves(a[k], b[k], 16)))
}

inline fn halves(a: u32, b: u32, shift: Int) -> i32 {
  i32(i16.wrap(a >> shift)) * i32(i16.wrap(b >> shift))
}

inline fn bytes_of(row: Row) -> Block {
  claim every k in 0..width {
    result[4 * k] == byte_of(row[k], 0)
      and result[4 * k + 1] == byte_of(row[k], 1)
      and result[4 * k + 2] == byte_of(row[k], 2)
      and result[4 * k + 3] == byte_of(row[k], 3)
  }

  var bytes = [u8(0); block]
  for k in 0..block { bytes[k] = u8.wrap(row[k / 4] >> (8 * (k % 4))) }
  bytes
}

// Multiplies each byte by its weight, which is below 128, and adds up each lane.
inline fn weighted_sums(bytes: Block, weights: Row) -> Row {
  claim every k in 0..width { result[k] == weighted_sum(bytes, k, weights[k]) }

  by = bytes_of(weights)
  row_of(
    k => u32.wrap(
      i32(bytes[4 * k]) * i32(i8.wrap(by[4 * k]))
        + i32(bytes[4 * k + 1]) * i32(i8.wrap(by[4 * k + 1]))
        + i32(bytes[4 * k + 2]) * i32(i8.wrap(by[4 * k + 2]))
        + i32(bytes[4 * k + 3]) * i32(i8.wrap(by[4 * k + 3]))
    )
  )
}

// Adds up each pair of bytes by its weights, and reads a lane's two pairs as a number in base 100.
// No pair comes near the clamp, which is how the instruction for this is spelled.
inline fn four_digits(digits: Block, weights: Row) -> Row {
  claim every k in 0..width { result[k] == paired_sum(digits, k, weights[k]) }

  by = bytes_of(weights)
  var pairs = [i16(0); 2 * width]
  for k in 0..2 * width {
    sum = i32(digits[2 * k]) * i32(i8.wrap(by[2 * k]))
      + i32(digits[2 * k + 1]) * i32(i8.wrap(by[2 * k + 1]))
    pairs[k] = i16(sum.clamp(-32_768, 32_767))
  }

  row_of(k => u32.wrap(i32(pairs[2 * k]) * 100 + i32(pairs[2 * k + 1])))
}

// Serves a block that's in doubt. It stores the numbers that a byte of `text[at..at + size]` ends,
// from `slots[first]` on, and returns where they end. It returns none if it can't read one.
pub inline fn read_singly(
  text: [u8],
  at: Size,
  size: Int,
  edit slots: [Frame],
  first: Size,
) -> Size? {
  require 1 <= size <= block
  proved require first <= slots.size
  claim every i in 0..first { slots[i] == (old slots)[i] }
  claim if result is some(end) {
    holds(slots, first, end, numbers_in(text, at, at + size))
      and (size < block or value_before(text, at + block) <= u32.max_value())
  }

  var ends = ends_in(text, at, size), end = first
  spec var passed = 0
  while ends != 0 {
    invariant 0 <= passed <= size and holds(slots, first, end, numbers_in(text, at, at + passed))
    invariant every k in 0..64 {
      has_bit(ends, k) == (passed <= k < size and ends_number(text, at + k))
    }

    spec next = ends.trailing_zeros()
    proof lowest_end(ends)
    proof no_ends(text, at, at + passed, at + next)
    slots[end] = try number_before(text, at + ends.trailing_zeros())
    end += 1
    ends = masks.clear_first_set_bit(ends)
    spec passed = next + 1
  }

  proof no_ends(text, at, at + passed, at + size)

  // A number that goes on in the next block may have overflowed already.
  if size == block { _ = try number_before(text, at + block) }
  end
}

// Selects each of the first `size` bytes from `at` on that ends a number.
inline fn ends_in(text: [u8], at: Size, size: Int) -> u64 {
  require 1 <= size <= block
  claim every k in 0..64 {
    has_bit(result, k) == (k < size and ends_number(text, at + k))
  }

  window = text[at..at + block]
  digits = masks.bitmask_x64(k => window[k].is_digit())
  follows_digit = at > 0 and text[at - 1].is_digit()
  ~digits & ((digits <<% 1) | u64(Int(follows_digit))) & (u64.max_value() >> (block - size))
}

// Returns none if the number is too large, has 16 digits or is too near the start of the text.
inline fn number_before(text: [u8], end: Size) -> Frame? {
  claim if result is some(number) { number == value_before(text, end) }

  if end < 16 { return none }
  (low, low_size) = last_digits(text.load_le64(end - 8))
  proof value_by_word(text, end, low, low_size)
  if low_size < 8 { return low }
  (high, high_size) = last_digits(text.load_le64(end - 16))
  proof value_by_word(text, end - 8, high, high_size)
  if high_size < 8 { u32.of(u64(high) * 100_000_000 + low) } else { none }
}

// Returns the value of the digits that end these eight bytes, and how many there are.
inline fn last_digits(word: u64) -> (u32, Int) {
  claim are_last_digits(word, result.0, result.1)

  (digits, count) = only_last_digits(word)
  (eight_digits(digits), count)
}

// Each of those digits becomes its value, and the bytes before them 0.
inline fn only_last_digits(word: u64) -> (u64, Int) {
  claim 0 <= result.1 <= 8 by bits
  claim every k in 0..8 {
    if k >= 8 - result.1 {
      '0' <= byte_at(word, k) <= '9' and byte_at(result.0, k) == byte_at(word, k) - '0'
    } else {
      byte_at(result.0, k) == 0 and (k < 7 - result.1 or not ('0' <= byte_at(word, k) <= '9'))
    }
  } by bits

  offsets = word ^ 0x3030_3030_3030_3030
  others =
    (((offsets & 0x7f7f_7f7f_7f7f_7f7f) + 0x7676_7676_7676_7676) | offsets) & 0x8080_8080_8080_8080
  zeros = (others | 1).leading_zeros()
  (offsets & 0x0f0f_0f0f_0f0f_0f0f & ~(u64(0x7fff_ffff_ffff_ffff) >> zeros), (zeros + 1) / 8)
}

inline fn eight_digits(digits: u64) -> u32 {
  proved require every k in 0..8 { byte_at(digits, k) <= 9 }
  claim result == decimal_of(digits)

  pairs = ((digits *% (10 * 0x100 + 1)) >> 8) & 0x00ff_00ff_00ff_00ff
  fours = ((pairs *% (100 * 0x1_0000 + 1)) >> 16) & 0x0000_ffff_0000_ffff
  u32((fours *% (10_000 * 0x1_0000_0000 + 1)) >> 32)
}
