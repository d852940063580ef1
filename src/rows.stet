// Sixteen frames at a time. In a `simd fn`, each loop here becomes a vector instruction or two.
part proofs/rows

import masks
import ./reports { Frame }

pub const width = 16
const half = width / 2

pub type Row = [u32; width]
pub type Lane = masks.Lane16

// Bit k stands for lane k.
pub type Mask = u16

// For each mask of half a row, the lanes that it selects, in order.
const selected_lanes: List<[u32; half]> = List.filled_by(1 << half, mask => lanes_of(mask))

// The build tests the whole table, so that a proof can rely on it.
const are_lanes_in_order: Bool =
  List.filled_by(half << half, at => at).all(at => is_in_order(u8(at / half), at % half))

fn is_in_order(mask: u8, lane: Int) -> Bool {
  (mask >> lane) & 1 == 0 or selected_lanes[mask][count_before(mask, lane)] == lane
}

fn lanes_of(mask: Int) -> [u32; half] {
  var lanes = [u32(0); half], count = 0
  for lane in 0..half {
    if (mask >> lane) & 1 == 0 { continue }
    lanes[count] = u32(lane)
    count += 1
  }

  lanes
}

pub inline fn row_of(value: fn(Lane) -> u32) -> Row {
  var row = [u32(0); width]
  for k in 0..width { row[k] = value(k) }
  row
}

pub inline fn mask_of(is_set: fn(Lane) -> Bool) -> Mask { masks.bitmask_x16(is_set) }

// Selects the first `count` lanes, or all of them if there are fewer.
pub inline fn first_lanes(count: Size) -> Mask { u16((u32(1) << min(count, width)) - 1) }

// How many of the first `count` lanes are selected.
pub inline fn count_before(mask: Mask, count: Size) -> Size {
  (mask & first_lanes(count)).count_ones()
}

// How many lanes are selected before the first that isn't, up to `limit`.
pub inline fn leading_lanes(mask: Mask, limit: Size) -> Size {
  claim result <= min(limit, width) and every k in 0..width { k >= result or has_bit(mask, k) }

  (~(mask & first_lanes(limit))).trailing_zeros()
}

// Moves `row` up by `distance` lanes, and fills the gap with the last lanes of `before`.
pub inline fn shifted(before: Row, row: Row, distance: Lane) -> Row {
  claim every k in 0..width { result[k] == lane_of(before, row, k - distance) }

  var both = [u32(0); 2 * width]
  for k in 0..width { both[k] = before[k] }
  for k in 0..width { both[width + k] = row[k] }
  row_of(k => both[width + k - distance])
}

// A lane below 0 is one of the last of `before`.
pub spec fn lane_of(before: Row, row: Row, k: Int) -> u32 {
  (if k < 0 { before.get(width + k) } else { row.get(k) }) else 0
}

pub inline fn load(slots: [Frame], at: Size) -> Row {
  claim at + width <= slots.size and every k in 0..width { result[k] == slots[at + k] }

  part = slots[at..at + width]
  row_of(k => part[k])
}

pub inline fn store(edit slots: [Frame], at: Size, row: Row) {
  claim at + width <= slots.size
  claim every i in 0..slots.size {
    slots[i] == if at <= i < at + width { row[i - at] } else { (old slots)[i] }
  }

  edit part = slots[at..at + width]
  for k in 0..width { part[k] = row[k] }
}

// Mask compaction: stores the selected lanes in order. The rest of the row at `at` gets leftovers.
pub inline fn store_selected(edit slots: [Frame], at: Size, row: Row, mask: Mask) {
  claim at + width <= slots.size and every i in 0..at { slots[i] == (old slots)[i] }
  claim every k in 0..width {
    if has_bit(mask, k) { slots[at + count_before(mask, k)] == row[k] }
  }

  proof halves_add_up(mask)
  edit part = slots[at..at + width]
  low = compact_half(row, 0, u8.wrap(mask))
  high = compact_half(row, half, u8(mask >> half))
  low_count = u8.wrap(mask).count_ones()
  for k in 0..half { part[k] = low[k] }
  for k in 0..half { part[low_count + k] = high[k] }
}

inline fn compact_half(row: Row, first: Lane, mask: u8) -> [u32; half] {
  claim every k in 0..half {
    if has_bit(mask, k) { result[count_before(mask, k)] == row[first + k] }
  }

  proof lanes_are_in_order(mask)
  lanes = selected_lanes[mask]
  var source = [u32(0); half], packed = [u32(0); half]
  for k in 0..half { source[k] = row[first + k] }
  for k in 0..half { packed[k] = source[lanes[k] & (half - 1)] }
  packed
}

// Whether `slots[start..end]` has the name. It reads up to a margin past them.
pub inline fn has(slots: [Frame], start: Size, end: Size, name: Frame) -> Bool {
  claim if start <= end <= slots.size { result == slots[start..end].has(name) }

  var at = start
  loop {
    invariant at >= start and every i in start..at { slots.get(i) != name }

    found = matches_from(slots, at, name)
    first = at + found.trailing_zeros()
    at += 3 * width
    if (found != 0) | (at >= end) { return (found != 0) & (first < end) }
  }
}

// Returns the slot after the last in `start..end` that has the name, or `start` if none has. It
// reads up to a margin before them.
pub inline fn after_last(slots: [Frame], start: Size, end: Size, name: Frame) -> Size {
  proved require margin <= start <= end
  claim start <= result <= end and (result == start or slots.get(result - 1) == name)
  claim every i in result..end { slots.get(i) != name }

  var at = end
  loop {
    invariant start <= at <= end and every i in at..end { slots.get(i) != name }

    at -= 3 * width
    found = matches_from(slots, at, name)
    if (found != 0) | (at <= start) { return max(start, at + found.bit_width()) }
  }
}

// Sets a bit for each slot of three rows that holds the name.
inline fn matches_from(slots: [Frame], at: Size, name: Frame) -> u64 {
  claim every k in 0..64 {
    has_bit(result, k) == (k < 3 * width and slots.get(at + k) == name)
  }

  var found: u64 = 0
  for step in 0..3 {
    invariant every k in 0..64 {
      has_bit(found, k) == (k < step * width and slots.get(at + k) == name)
    }

    row = load(slots, at + step * width)
    mask = mask_of(k => row[k] == name)
    found |= u64(mask) << (step * width)
  }

  found
}

// A list of frames with spare slots at both ends, so that whole rows can be read and written at its
// edges. Those slots hold leftovers, which every reader has to mask out. The frames are in
// `slots[margin..end]`, and `Buffer.make_room` keeps another margin after them.
pub data Buffer { slots: List<Frame> = List.filled(2 * margin, 0), end: Size = margin }

pub const margin = 3 * width

// It has the frames that `earlier` had, in the same slots, and maybe more after them.
pub spec fn Buffer.extends(self, earlier: Buffer) -> Bool {
  earlier.end <= min(@end, earlier.slots.size)
    and @end <= @slots.size
    and every i in 0..earlier.end { @slots[i] == earlier.slots[i] }
}

pub fn Buffer.frames(self) -> [Frame] { @slots[margin..@end] }

pub fn Buffer.clear(edit self) { @end = margin }

pub inline fn Buffer.make_room(edit self, more: Size) {
  if @slots.size < @end + more + margin { @slots.grow_to(@end + more + margin, 0) }
}

pub inline fn Buffer.push(edit self, frame: Frame) {
  claim @end == old @end + 1 and @end <= @slots.size and @slots[old @end] == frame
  claim every i in 0..min(old @end, old @slots.size) { @slots[i] == (old @slots)[i] }

  @make_room(1)
  @slots[@end] = frame
  @end += 1
}

pub fn Buffer.extend(edit self, frames: [Frame]) {
  claim @end == old @end + frames.size and @end <= @slots.size and @slots.size >= old @slots.size
  claim @slots[old @end..@end] == frames
  claim every i in 0..min(old @end, old @slots.size) { @slots[i] == (old @slots)[i] }

  @make_room(frames.size)
  @slots[@end..@end + frames.size].copy_from(frames)
  @end += frames.size
}
