// Reads lines of reports 64 bytes at a time. Whatever is unusual, which includes every mistake, is
// left to `reports.parse_stack`.
import masks
import ./numbers { Carry, block }
import ./reports { BadLine, Frame }
import ./rows { first_lanes }
import ./strips { Cursor, Report, Strip }

// How many bytes have to follow the last line, so that whole blocks can be loaded. What they hold
// doesn't change the result.
pub const padding = block

// Replaces the strip with the next reports, and moves the cursor past them. Apart from its padding,
// `text` is whole lines that each end in LF.
pub fn read_strip(text: [u8], edit cursor: Cursor, edit strip: Strip) {
  claim strip.is_valid()

  end = text.size - padding
  strip.clear()
  while cursor.at < end and not strip.is_full() {
    invariant strip.is_valid()

    strip.frames.make_room((end - cursor.at) / 2)
    if scan_lines(text, edit cursor, edit strip) { return }

    line = text[cursor.at..].cut('\n').0
    stack = reports.parse_stack(line) catch e {
      fail BadLine { line: cursor.line, problem: e.problem() }
    }

    if stack is some(frames) { strip.add(frames, cursor) }
    cursor = Cursor { at: cursor.at + line.size + 1, line: cursor.line + 1 }
  }
}

// Adds reports until the strip is full or the text ends. Returns false if it stopped at an unusual
// line instead.
simd fn scan_lines(text: [u8], edit cursor: Cursor, edit strip: Strip) -> Bool {
  proved require strip.is_valid()
  claim strip.is_valid()

  var at = cursor.at, line = cursor.line
  while at < text.size - padding and not strip.is_full() {
    invariant strip.is_valid()

    if text[at] <= ' ' or text[at] == '#' { break }
    start = start_of_frames(text, at)
    (stop, end) = scan_frames(text, start, edit strip.frames.slots, strip.frames.end) else break

    var next = stop + 1
    if text[stop] != '\n' {
      if text[stop] != '\r' or text[next] != '\n' { break }
      next += 1
    }

    strip.frames.end = end
    strip.reports.push(Report { end, cursor: Cursor { at, line } })
    at = next
    line += 1
  }

  cursor = Cursor { at, line }
  at >= text.size - padding or strip.is_full()
}

// Skips the name of the report at `at`, if it has one.
inline fn start_of_frames(text: [u8], at: Size) -> Size {
  var from = at
  loop {
    part = text[from..from + 32]
    colons = masks.bitmask_x32(k => part[k] == ':')
    line_ends = masks.bitmask_x32(k => part[k] == '\n')
    if colons.trailing_zeros() < line_ends.trailing_zeros() {
      return from + colons.trailing_zeros() + 1
    }

    if line_ends != 0 { return at }
    from += 32
  }
}

// Has each separator at the index of its low four bits.
const separators: [u8; 16] = [' ', 0, 0, 0, 0, 0, 0, 0, 0, '\t', 0, 0, ',', 0, 0, 0]

// Stores numbers from `slots[first]` on, until it comes to a byte that's neither a digit nor a
// separator. Returns where that byte is and where the numbers end, or none if one is too long.
inline fn scan_frames(text: [u8], start: Size, edit slots: [Frame], first: Size) -> (Size, Size)? {
  claim if result is some((_, end)) { first <= end <= slots.size }

  var at = start, end = first, carry = Carry {}
  loop {
    window = text[at..at + block]
    var bytes = [u8(0); block], if_separator = [u8(0); block]
    for k in 0..block { bytes[k] = window[k] }
    for k in 0..block { if_separator[k] = separators[bytes[k] & 15] }
    stops = masks.bitmask_x64(k => (bytes[k] -% '0' >= 10) & (bytes[k] != if_separator[k]))
    found = carry.advance(bytes)
    rows.store_selected(edit slots, end, found.values, found.ends)
    if stops == 0 {
      end = if found.doubts == 0 {
        end + found.ends.count_ones()
      } else {
        try numbers.read_singly(text, at, block, edit slots, end)
      }

      at += block
      continue
    }

    size = stops.trailing_zeros() + 1
    inside = first_lanes(size.ceil_div(4))
    end = if (found.doubts & inside) == 0 {
      end + (found.ends & inside).count_ones()
    } else {
      try numbers.read_singly(text, at, size, edit slots, end)
    }

    return (at + size - 1, end)
  }
}
