// Reads lines of reports 64 bytes at a time. Whatever is unusual, which includes every mistake, is
// left to `reports.parse_stack`.
import masks
import ./reports
import ./rows { Buffer }

const block = 64

// A block, and room to load eight bytes from any place in it.
const window_size = block + 8

const max_frame_digits = 10

// Reads the line in the first `line_size` bytes of `text` into `stack`, and returns whether it's a
// report. The rest of `text` only lets whole blocks be loaded, and doesn't change the result.
pub fn read_stack(text: [u8], line_size: Size, edit stack: Buffer) -> Bool {
  require line_size <= text.size

  line = text[..line_size]
  if line.first() is some(first) and first != '#' and not first.is_space() {
    start = if line.find(':') is some(colon) { colon + 1 } else { 0 }
    end = if line.ends_with("\r") { line_size - 1 } else { line_size }
    if scan_frames(text, start, end, edit stack) { return true }
  }

  frames = reports.parse_stack(line) else return false
  stack.clear()
  stack.extend(frames)
  true
}

// Returns false if `text[start..end]` has anything but plain function numbers and separators, or is
// too near the end of `text`.
simd fn scan_frames(text: [u8], start: Size, end: Size, edit stack: Buffer) -> Bool {
  if end + window_size > text.size { return false }

  stack.clear()
  stack.make_room((end - start + 1) / 2)
  edit slots = stack.slots[..]
  var at = start, filled: Size = rows.margin
  while at < end {
    window = text[at..at + window_size]
    inside = u64.max_value() >> (block - min(end - at, block))
    digits = masks.bitmask_x64(k => window[k].is_digit()) & inside
    separators =
      masks.bitmask_x64(k => (window[k] == ' ') | (window[k] == ',') | (window[k] == '\t'))
    if (inside & ~(digits | separators)) != 0 { return false }

    var firsts = digits & ~(digits <<% 1), afters = ~digits & (digits <<% 1)
    while afters != 0 {
      first = firsts.trailing_zeros()
      size = afters.trailing_zeros() - first
      var number: u64 = 0
      if size <= 8 {
        number = up_to_eight_digits(window, first, size)
      } else {
        if size > max_frame_digits { return false }
        high = up_to_eight_digits(window, first, size - 8)
        number = high * 100_000_000 + up_to_eight_digits(window, first + size - 8, 8)
        if number > u32.max_value() { return false }
      }

      slots[filled] = u32(number)
      filled += 1
      firsts = masks.clear_first_set_bit(firsts)
      afters = masks.clear_first_set_bit(afters)
    }

    // If a number reaches the end of this block, the next block begins with it.
    step = firsts.trailing_zeros()
    if step == 0 { return false }
    at += step
  }

  stack.end = filled
  true
}

// Shifts out what follows the digits, and then adds neighbors in pairs, in fours and in eights.
inline fn up_to_eight_digits(window: [u8], at: Size, size: Int) -> u32 {
  digits = (window.load_le64(at) <<% (64 - 8 * size)) & 0x0f0f_0f0f_0f0f_0f0f
  pairs = ((digits *% (10 * 0x100 + 1)) >> 8) & 0x00ff_00ff_00ff_00ff
  fours = ((pairs *% (100 * 0x1_0000 + 1)) >> 16) & 0x0000_ffff_0000_ffff
  u32((fours *% (10_000 * 0x1_0000_0000 + 1)) >> 32)
}
