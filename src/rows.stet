// Eight frames at a time. In a `simd fn`, each loop here becomes a vector instruction or two.
import ./reports { Frame }

pub const width = 8

pub type Row = [u32; width]
pub type Lane = Int where 0 <= it < width

// Bit k stands for lane k.
pub type Mask = u32 where it < 1 << width

// For each mask, the lanes that it selects, in order.
const selected_lanes: List<Row> = List.filled_by(1 << width, mask => lanes_of(mask))

fn lanes_of(mask: Int) -> Row {
  var lanes = [u32(0); width], count = 0
  for lane in 0..width {
    if (mask >> lane) & 1 == 0 { continue }
    lanes[count] = u32(lane)
    count += 1
  }

  lanes
}

pub inline fn row_of(value: fn(Lane) -> u32) -> Row {
  var row = [u32(0); width]
  for k in 0..width { row[k] = value(k) }
  row
}

pub inline fn mask_of(is_set: fn(Lane) -> Bool) -> Mask {
  var mask: u32 = 0
  for k in 0..width {
    mask |= if is_set(k) { u32(1) << k } else { 0 }
  }

  mask
}

// Selects the first `count` lanes, or all of them if there are fewer.
pub inline fn first_lanes(count: Size) -> Mask { (u32(1) << min(count, width)) - 1 }

// Moves the selected lanes to the front, in order. What follows them means nothing.
pub inline fn compact(row: Row, mask: Mask) -> Row {
  lanes = selected_lanes[mask]
  row_of(k => row[lanes[k] & (width - 1)])
}

// A list of frames with spare slots at both ends, so that whole rows can be read and written at its
// edges. Those slots hold leftovers, which every reader has to mask out. The frames are in
// `slots[margin..end]`, and `Buffer.make_room` keeps another margin after them.
pub data Buffer { slots: List<Frame> = List.filled(2 * margin, 0), end: Size = margin }

pub const margin = 2 * width

pub fn Buffer.frames(self) -> [Frame] { @slots[margin..@end] }

pub fn Buffer.clear(edit self) { @end = margin }

pub inline fn Buffer.make_room(edit self, more: Size) {
  if @slots.size < @end + more + margin { @slots.grow_to(@end + more + margin, 0) }
}

pub fn Buffer.extend(edit self, frames: [Frame]) {
  @make_room(frames.size)
  @slots[@end..@end + frames.size].copy_from(frames)
  @end += frames.size
}

pub inline fn load(slots: [Frame], at: Size) -> Row {
  part = slots[at..at + width]
  row_of(k => part[k])
}

pub inline fn store(edit slots: [Frame], at: Size, row: Row) {
  edit part = slots[at..at + width]
  for k in 0..width { part[k] = row[k] }
}
