// Steps in the proof that a strip has each report once, with the numbers that are written on its
// line.
part of scanner

proof fn first_stop(text: [u8], at: Int, bytes: numbers.Block, stops: u64) {
  require numbers.is_block_at(bytes, text, at),
    every k in 0..64 { has_bit(stops, k) != is_frame_byte(bytes[k]) }

  spec first = stops.trailing_zeros()
  claim if stops == 0 { first == 64 } else { first < 64 and not is_in_frames(text, at + first) }
  claim every i in at..at + first { is_in_frames(text, i) }
}

proof fn stored_lanes(slots: [Frame], end: Int, values: [Int], found: BlockNumbers, lanes: Int) {
  require 0 <= end, end + width <= slots.size, 0 <= lanes <= width
  require every k in 0..width {
    if has_bit(found.ends, k) {
      slots.get(end + count_before(found.ends, k)) == found.values[k]
    }
  }

  claim ((found.doubts & first_lanes(lanes)) == 0)
    == every k in 0..lanes { not has_bit(found.doubts, k) }
  claim count_before(found.ends, width) == found.ends.count_ones()
    and found.doubts & first_lanes(width) == found.doubts
  claim if numbers.are_selected(values, found, lanes) {
    numbers.holds(slots, end, end + count_before(found.ends, lanes), values)
  }
}

// ## Lines

proof fn first_byte(text: [u8], from: Int, mask: u32, byte: u8) {
  require 0 <= from,
    from + 32 <= text.size,
    every k in 0..32 { has_bit(mask, k) == (text[from + k] == byte) }

  spec first = mask.trailing_zeros()
  claim if mask == 0 { first == 32 } else { first < 32 and text[from + first] == byte }
  claim every i in from..from + first { text[i] != byte }
}

pub proof fn line_is(text: [u8], at: Int) {
  require 0 <= at <= text.size

  spec end = at + line_at(text, at).size
  claim end <= text.size and line_at(text, at) == text[at..end] and is_line_start(text, end + 1)
  claim every i in at..end { text[i] != '\n' }
}

// The line's byte-order marks end at `lead`.
proof fn marks_end(text: [u8], at: Int, lead: Int) {
  require 0 <= at <= text.size, lead == text.size - reports.past_marks(text[at..]).size
  decreases text.size - at
  claim at <= lead <= text.size and has_no_zero(text, at, lead)
  claim reports.past_marks(line_at(text, at)) == line_at(text, lead)
  claim at + line_at(text, at).size == lead + line_at(text, lead).size

  line_is(text, at)
  if lead > at { marks_end(text, at + 3, lead) }
}

proof fn usual_line(
  text: [u8],
  at: Int,
  lead: Int,
  start: Int,
  stop: Int,
  next: Int,
  stack: [Frame],
) {
  require 0 <= at < text.size, lead == text.size - reports.past_marks(text[at..]).size
  require text.get(text.skip(lead, "#")) is some(byte) and byte > ' ',
    start == lead or start == lead + (line_at(text, lead).find(':') else -1) + 1
  require are_frames(text, start, stop),
    numbers.holds(stack, 0, stack.size, numbers_in(text, start, stop + 1))
  require text.get(next - 1) == '\n', next == stop + 1 or (next == stop + 2 and text[stop] == '\r')
  require has_no_zero(text, lead, start),
    start == lead or not reports.holds_note(text[lead..start - 1])
  claim next == at + line_at(text, at).size + 1
    and reports.is_report(line_at(text, at))
    and is_read_from(text, at, stack)
  claim has_no_zero(text, at, next)

  marks_end(text, at, lead)
  line_is(text, lead)
  prove next == lead + line_at(text, lead).size + 1
  prove reports.name_of(line_at(text, at)) == text[lead..max(lead, start - 1)]
  prove is_written_at(text, at, stack)
}

pub proof fn no_starts(text: [u8], from: Int, first: Int, to: Int) {
  require from <= first <= to, every at in first..to { at < 0 or not is_line_start(text, at) }
  decreases to - first
  claim report_starts(text, from, to) == report_starts(text, from, first)

  if first < to { no_starts(text, from, first, to - 1) }
}

proof fn one_more_line(text: [u8], first: Int, at: Int) {
  require first <= at, 0 <= at <= text.size, is_line_start(text, at)

  spec next = at + line_at(text, at).size + 1
  claim is_line_start(text, next)
    and (not is_padded(text) or at >= text.size - padding or next <= text.size - padding)
  claim report_starts(text, first, next)
    == report_starts(text, first, at) + if reports.is_report(line_at(text, at)) { [at] } else { [] }
}

pub proof fn starts_join(text: [u8], from: Int, middle: Int, to: Int) {
  require from <= middle <= to
  decreases to - middle
  claim report_starts(text, from, to)
    == report_starts(text, from, middle) + report_starts(text, middle, to)

  if middle < to { starts_join(text, from, middle, to - 1) }
}

// Only the spare slots have changed.
proof fn same_reports(before: Strip, after: Strip, text: [u8], first: Int, next: Int) {
  require has_reports(before, text, first, next),
    after.reports == before.reports,
    after.frames.end == before.frames.end
  require after.frames.slots.size >= before.frames.slots.size
  require every i in 0..before.frames.end { after.frames.slots[i] == before.frames.slots[i] }
  claim has_reports(after, text, first, next)
}

proof fn one_more_report(before: Strip, after: Strip, text: [u8], first: Int, at: Int) {
  spec last = before.reports.size
  spec next = at + line_at(text, at).size + 1

  require has_reports(before, text, first, at), after.is_valid(), after.reports.size == last + 1
  require after.reports[..last] == before.reports, after.reports[last].cursor.at == at
  require every index in 0..last { after.stack_at(index) == before.stack_at(index) }
  require is_read_from(text, at, after.stack_at(last)), is_line_start(text, next)
  require report_starts(text, first, next) == report_starts(text, first, at) + [at]

  claim has_reports(after, text, first, next)
}
