// Steps in the proof that a line's frames are the numbers that are written there.
part of scanner

proof fn separators_by_table() {
  claim every byte: u8 {
    (byte -% '0' >= 10 and byte != separators[byte & 15]) != is_frame_byte(byte)
  }
}

proof fn first_stop(text: [u8], at: Int, bytes: numbers.Block, stops: u64) {
  require numbers.is_block_at(bytes, text, at),
    every k in 0..64 { has_bit(stops, k) != is_frame_byte(bytes[k]) }

  spec first = stops.trailing_zeros()
  claim if stops == 0 { first == 64 } else { first < 64 and not is_in_frames(text, at + first) }
  claim every i in at..at + first { is_in_frames(text, i) } by { prove not has_bit(stops, i - at) }
}

proof fn stored_lanes(slots: [Frame], end: Int, values: [Int], found: Found, lanes: Int) {
  require 0 <= end, end + width <= slots.size, 0 <= lanes <= width
  require every k in 0..width {
    if has_bit(found.ends, k) {
      slots.get(end + count_before(found.ends, k)) == found.values[k]
    }
  }

  claim ((found.doubts & first_lanes(lanes)) == 0)
    == every k in 0..lanes { not has_bit(found.doubts, k) }
  claim count_before(found.ends, width) == found.ends.count_ones()
    and found.doubts & first_lanes(width) == found.doubts
  claim if numbers.are_selected(values, found, lanes) {
    numbers.holds(slots, end, end + count_before(found.ends, lanes), values)
  }

  rows.none_selected(found.doubts, lanes)
  rows.counts_by_lane(found.ends)
}
