// Reads lines of reports 64 bytes at a time. Whatever is unusual, which includes every mistake, is
// left to `reports.parse_stack`.
part proofs/scanner

import masks
import ./numbers { Carry, BlockNumbers, block, is_digit_at, numbers_in, value_before }
import ./reports { BadLine, Frame }
import ./rows { count_before, first_lanes, width }
import ./strips { Cursor, Report, Strip }

// How many bytes have to follow the last line, so that whole blocks can be loaded. What they hold
// doesn't change the result.
pub const padding = block

pub spec fn is_line_start(text: [u8], at: Int) -> Bool { (text.get(at - 1) else '\n') == '\n' }

pub spec fn line_at(text: [u8], at: Int) -> [u8] { (text.slice(at, text.size) else []).cut('\n').0 }

// Where the reports that begin in `from..to` do.
pub spec fn report_starts(text: [u8], from: Int, to: Int) -> [Int] {
  opaque

  decreases to - from

  if to <= from { return [] }
  is_start = is_line_start(text, to - 1) and reports.is_report(line_at(text, to - 1))
  report_starts(text, from, to - 1) + if is_start { [to - 1] } else { [] }
}

pub spec fn is_padded(text: [u8]) -> Bool {
  text.size >= padding and is_line_start(text, text.size - padding)
}

pub spec fn starts_in(strip: Strip) -> [Int] { strip.reports.map(report => Int(report.cursor.at)) }

// The report's frames are the numbers that are written after its name, or those of the plain
// parser. They never come from a note.
pub spec fn is_read_from(text: [u8], at: Int, stack: [Frame]) -> Bool {
  opaque
  (is_written_at(text, at, stack) or is_parsed_from(line_at(text, at), stack))
    and not reports.holds_note(reports.name_of(line_at(text, at)))
}

spec fn is_written_at(text: [u8], at: Int, stack: [Frame]) -> Bool {
  line = reports.past_marks(line_at(text, at))
  lead = at + line_at(text, at).size - line.size
  start = lead + (line.find(':') else -1) + 1
  stop = lead + line.size - Int(line.last() == '\r')
  are_frames(text, start, stop)
    and numbers.holds(stack, 0, stack.size, numbers_in(text, start, stop + 1))
}

spec fn is_parsed_from(line: [u8], stack: [Frame]) -> Bool {
  line.size <= 1 << 48 and parsed(line) is some(frames) and frames == stack
}

fn parsed(line: [u8]) -> List<Frame>? {
  reports.parse_stack(line) catch _ { none }
}

// Zero bytes are what's left where a part of a file was lost.
pub spec fn has_no_zero(text: [u8], from: Int, to: Int) -> Bool {
  every at in from..to { text.get(at) != 0 }
}

// The strip has each report from `first` up to `next`, once and in order.
pub spec fn has_reports(strip: Strip, text: [u8], first: Int, next: Int) -> Bool {
  strip.is_valid()
    and first <= next
    and is_line_start(text, next)
    and starts_in(strip) == report_starts(text, first, next)
    and every index, report in strip.reports {
      is_read_from(text, report.cursor.at, strip.stack_at(index))
    }
}

// Replaces the strip with the next reports, and moves the cursor past them. Apart from its padding,
// `text` is whole lines that each end in LF.
pub fn read_strip(text: [u8], edit cursor: Cursor, edit strip: Strip) {
  proved require strip.is_valid() and is_line_start(text, cursor.at)
  claim has_reports(strip, text, old cursor.at, cursor.at)
  claim has_no_zero(text, old cursor.at, cursor.at)
  claim if is_padded(text) { cursor.at <= max(old cursor.at, text.size - padding) }

  spec first = cursor.at
  end = text.size - padding
  strip.clear()
  proof unfold report_starts(text, first, first)
  while cursor.at < end and not strip.is_full() {
    invariant has_reports(strip, text, first, cursor.at) and has_no_zero(text, first, cursor.at)
    invariant if is_padded(text) { cursor.at <= max(first, end) }

    spec before = strip
    strip.frames.make_room((end - cursor.at) / 2)
    proof same_reports(before, strip, text, first, cursor.at)
    if scan_lines(text, edit cursor, edit strip, proof_only(first)) { return }

    line = text[cursor.at..].cut('\n').0
    stack = reports.parse_stack(line) catch e {
      problem = match e {
        reports.NotAFrame(word) => word.problem()
        reports.Flaw(flaw) => flaw.problem
      }

      fail BadLine(cursor.line, problem)
    }

    spec earlier = strip
    proof one_more_line(text, first, cursor.at)
    proof unfold is_read_from(text, cursor.at, stack else [])
    if stack is some(frames) { strip.add(frames, cursor) }
    proof if stack is some(frames) { one_more_report(earlier, strip, text, first, cursor.at) }
    cursor = Cursor { at: cursor.at + line.size + 1, line: cursor.line + 1 }
  }
}

// Adds reports until the strip is full or the text ends. Returns false if it stopped at an unusual
// line instead.
simd fn scan_lines(
  text: [u8],
  edit cursor: Cursor,
  edit strip: Strip,
  first: ProofOnly<Int>,
) -> Bool {
  proved require has_reports(strip, text, first, cursor.at)
  claim has_reports(strip, text, first, cursor.at) and (result or cursor.at < text.size - padding)
  claim has_no_zero(text, old cursor.at, cursor.at)
  claim if is_padded(text) { cursor.at <= max(old cursor.at, text.size - padding) }

  var at = cursor.at, line = cursor.line
  while at < text.size - padding and not strip.is_full() {
    invariant has_reports(strip, text, first, at) and has_no_zero(text, cursor.at, at)

    // Blank lines and comments would pass for reports here, so they're left to the plain parser.
    // So is any line that begins with a blank or a control byte, since it may be one of those.
    lead = text.size - reports.without_marks(text[at..]).size
    if text[lead] <= ' ' or (text[lead] == '#' and text[text.skip(lead, "#")] <= ' ') { break }
    start = start_of_frames(text, lead)
    (stop, end) = scan_frames(text, start, edit strip.frames.slots, strip.frames.end) else break

    var next = stop + 1
    if text[stop] != '\n' {
      if text[stop] != '\r' or text[next] != '\n' { break }
      next += 1
    }

    strip.frames.end = end
    strip.reports.push(Report { end, cursor: Cursor { at, line } })
    proof usual_line(text, at, lead, start, stop, next, strip.stack_at(strip.reports.size - 1))
    proof one_more_line(text, first, at)
    at = next
    line += 1
  }

  cursor = Cursor { at, line }
  at >= text.size - padding or strip.is_full()
}

// Skips the name of the report at `at`, if it has one. One with a CR, a zero byte or a note in it
// isn't skipped, so that the line is left to the plain parser.
inline fn start_of_frames(text: [u8], at: Size) -> Size {
  claim result == at or result == at + (line_at(text, at).find(':') else -1) + 1
  claim result == at or text.get(result - 1) == ':'
  claim has_no_zero(text, at, result)
  claim result == at or not reports.holds_note(text[at..result - 1])

  var from = at, may_have_note = false
  loop {
    invariant from >= at
      and every i in at..from { text.get(i) is some(byte) and byte != ':' and byte != '\n' }
    invariant has_no_zero(text, at, from) and (may_have_note or has_no_last_hash(text, at, from))

    // It goes 32 bytes at a time, and loads one more so that it can see what follows the last.
    part = text[from..from + 33]
    colons = masks.bitmask_x32(k => part[k] == ':')
    line_ends = masks.bitmask_x32(k => part[k] == '\n')
    flaws = masks.bitmask_x32(k => (part[k] == '\r') | (part[k] == 0))

    // These are the `#`s that a blank or a control byte follows, so each is the last of its run. A
    // name with a note has one, and few others do, so only those pay for `has_note`.
    last_hashes = masks.bitmask_x32(k => (part[k] == '#') & (part[k + 1] <= ' '))
    may_have_note = may_have_note or last_hashes.trailing_zeros() < colons.trailing_zeros()
    proof first_byte(text, from, colons, ':')
    proof first_byte(text, from, line_ends, '\n')
    if colons.trailing_zeros() < (line_ends | flaws).trailing_zeros() {
      colon = from + colons.trailing_zeros()
      return if may_have_note and reports.has_note(text[at..colon]) { at } else { colon + 1 }
    }

    if (line_ends | flaws) != 0 { return at }
    from += 32
  }
}

spec fn has_no_last_hash(text: [u8], from: Int, to: Int) -> Bool {
  every at in from..to {
    not (text.get(at) == '#' and text.get(at + 1) is some(' ' | '\t'))
  }
}

// Has each separator at the index of its low four bits.
const separators: [u8; 16] = [' ', 0, 0, 0, 0, 0, 0, 0, 0, '\t', 0, 0, ',', 0, 0, 0]

// Stores numbers from `slots[first]` on, until it comes to a byte that's neither a digit nor a
// separator. Returns where that byte is and where the numbers end, or none if one is too long.
inline fn scan_frames(text: [u8], start: Size, edit slots: [Frame], first: Size) -> (Size, Size)? {
  proved require first <= slots.size and not is_digit_at(text, start - 1)
  claim every i in 0..first { slots[i] == (old slots)[i] }
  claim if result is some((stop, end)) {
    are_frames(text, start, stop)
      and numbers.holds(slots, first, end, numbers_in(text, start, stop + 1))
  }

  var at = start, end = first, carry = Carry {}
  loop {
    // A number may go on from the last block, and has fitted so far.
    invariant carry.is_at(text, at) and value_before(text, at) <= u32.max_value()
    invariant at >= start and every i in start..at { is_in_frames(text, i) }
    invariant numbers.holds(slots, first, end, numbers_in(text, start, at))

    window = text[at..at + block]
    var bytes = [u8(0); block]
    for k in 0..block { bytes[k] = window[k] }
    stops = stops_in(bytes)
    spec before = carry
    found = carry.advance(bytes)
    rows.store_selected(edit slots, end, found.values, found.ends)
    proof first_stop(text, at, bytes, stops)
    if stops == 0 {
      proof numbers.block_follows(text, at, bytes, before, carry, found, block)
      proof numbers.numbers_join(text, start, at, at + block)
      end = if found.doubts == 0 {
        end + found.ends.count_ones()
      } else {
        try numbers.read_singly(text, at, block, edit slots, end)
      }

      at += block
      continue
    }

    size = stops.trailing_zeros() + 1
    lanes = size.ceil_div(4)
    proof numbers.block_follows(text, at, bytes, before, carry, found, size)
    proof numbers.numbers_join(text, start, at, at + size)
    proof stored_lanes(slots, end, numbers_in(text, at, at + size), found, lanes)
    end = if (found.doubts & first_lanes(lanes)) == 0 {
      end + count_before(found.ends, lanes)
    } else {
      try numbers.read_singly(text, at, size, edit slots, end)
    }

    return (at + size - 1, end)
  }
}

// Selects the bytes that are neither digits nor separators.
inline fn stops_in(bytes: numbers.Block) -> u64 {
  claim every k in 0..64 { has_bit(result, k) != is_frame_byte(bytes[k]) }

  var if_separator = [u8(0); block]
  for k in 0..block { if_separator[k] = separators[bytes[k] & 15] }
  masks.bitmask_x64(k => (bytes[k] -% '0' >= 10) & (bytes[k] != if_separator[k]))
}

spec fn is_frame_byte(byte: u8) -> Bool { byte is '0'..='9' | ' ' | '\t' | ',' }

spec fn is_in_frames(text: [u8], at: Int) -> Bool {
  text.get(at) is some(byte) and is_frame_byte(byte)
}

// Digits and separators go from `start` just up to `stop`.
spec fn are_frames(text: [u8], start: Int, stop: Int) -> Bool {
  start <= stop < text.size
    and not is_in_frames(text, stop)
    and every at in start..stop { is_in_frames(text, at) }
}
