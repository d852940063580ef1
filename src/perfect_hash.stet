// Renames some thousands of scattered functions, by a table in which no two of them collide.
//
// One hash of a frame picks a bucket, and another a slot. Each bucket has an offset, which was
// chosen to move all of its functions to free slots.
import hint
import random
import ./reports { Frame }
import ./rows { Row, width }

pub data Renaming { frame: Frame, name: Frame }

// Any u16 is an index of both tables, so that reading them needs no guard. A small set of functions
// only uses the front of each.
const table_size = 1 << 16

pub const max_renamings = table_size * 3 / 4

const attempts = 32
const frames_per_pass = 16 * width

type Hash { multiplier: u32, shift: Int where 16 <= it < 32 }

// An entry has a frame in its low half, and that frame's name in its high half.
pub type Table { bucket_hash: Hash, slot_hash: Hash, offsets: List<u16>, entries: List<u64> }
  claim @offsets.size == table_size and @entries.size == table_size

pub fn Table.name_for(self, frame: Frame) -> Frame {
  name_in(@entries[@slot_hash.of(frame) ^ @offsets[@bucket_hash.of(frame)]], frame)
}

fn name_in(entry: u64, frame: Frame) -> Frame {
  if u32.wrap(entry) == frame { u32(entry >> 32) } else { frame }
}

inline fn Hash.of(self, frame: Frame) -> u16 { u16.wrap((frame *% @multiplier) >> @shift) }

fn Hash.range(self) -> Size { 1 << (32 - @shift) }

fn random_hash(edit rng: random.Rng, at_least: Size) -> Hash {
  bits = (max(at_least, 2) - 1).bit_width()
  Hash { multiplier: u32(2 * rng.below(1 << 31) + 1), shift: 32 - bits }
}

fn Renaming.entry(self) -> u64 {
  claim u32.wrap(result) == @frame and result >> 32 == @name

  u64(@frame) | (u64(@name) << 32)
}

// No frame may be renamed twice. Returns none in the unlikely case that it finds no table.
pub fn build(renamings: [Renaming]) -> Table? {
  require 1 <= renamings.size <= max_renamings
  claim if result is some(table) {
    (every each in renamings { table.name_for(each.frame) == each.name }) and every frame: Frame {
      table.name_for(frame) == frame or any each in renamings { each.frame == frame }
    }
  }

  var rng = random.new(1)
  for _ in 0..attempts {
    bucket_hash = random_hash(edit rng, renamings.size / 2)
    slot_hash = random_hash(edit rng, renamings.size * 4 / 3)
    table = place(renamings, bucket_hash, slot_hash) else continue

    // With this test, a slip in choosing the offsets could cost time, but not give a wrong name.
    if renamings.all(each => table.name_for(each.frame) == each.name) { return table }
  }

  none
}

// The fullest buckets go first, while there's the most room.
fn place(renamings: [Renaming], bucket_hash: Hash, slot_hash: Hash) -> Table? {
  claim if result is some(table) {
    every entry in table.entries { is_listed(entry, renamings) }
  }

  var by_bucket = copy renamings
  by_bucket.sort_by_int(each => Int(bucket_hash.of(each.frame)))
  var buckets = by_bucket.chunks_by(each => bucket_hash.of(each.frame))
  buckets.sort_by_int(bucket => -bucket.size)

  // A free slot repeats a true entry, so it's right even for the frame that it matches.
  var entries = List.filled(table_size, renamings[0].entry())
  var offsets = List.filled(table_size, u16(0)), is_taken = List.filled(slot_hash.range(), false)
  for bucket in buckets {
    invariant every entry in entries { is_listed(entry, renamings) }

    offset = try free_offset(bucket, slot_hash, is_taken)
    offsets[bucket_hash.of(bucket[0].frame)] = offset
    for renaming in bucket {
      slot = slot_hash.of(renaming.frame) ^ offset
      if is_taken[slot] { return none }
      is_taken[slot] = true
      entries[slot] = renaming.entry()
    }
  }

  Table { bucket_hash, slot_hash, offsets, entries }
}

spec fn is_listed(entry: u64, renamings: [Renaming]) -> Bool {
  any each in renamings { each.frame == u32.wrap(entry) }
}

fn free_offset(bucket: [Renaming], slot_hash: Hash, is_taken: [Bool]) -> u16? {
  for offset in 0..is_taken.size {
    if bucket.all(each => not is_taken[slot_hash.of(each.frame) ^ u16(offset)]) {
      return u16(offset)
    }
  }

  none
}

// Each step is a loop of its own, since the processor overlaps short chains of work much better.
pub simd fn Table.rename(self, frames: [Frame], edit names: [Frame]) {
  require names.size == frames.size, frames.size % width == 0
  claim every i in 0..frames.size { names[i] == @name_for(frames[i]) }

  var buckets = [u16(0); frames_per_pass], slots = [u16(0); frames_per_pass]
  var found = [u64(0); frames_per_pass]
  for start in 0..frames.size by frames_per_pass {
    size = min(frames_per_pass, frames.size - start)
    for at in 0..size by width {
      invariant every i in 0..min(at, size) {
        buckets[i] == @bucket_hash.of(frames[start + i])
          and slots[i] == @slot_hash.of(frames[start + i])
      }

      row = rows.load(frames, start + at)
      for k in 0..width { buckets[at + k] = @bucket_hash.of(row[k]) }
      for k in 0..width { slots[at + k] = @slot_hash.of(row[k]) }
    }

    fetch(@offsets, @entries, buckets[..size], slots[..size], edit found[..size])
    prove every i in 0..size {
      name_in(found[i], frames[start + i]) == @name_for(frames[start + i])
    }

    for at in 0..size by width {
      invariant every i in 0..start + min(at, size) { names[i] == @name_for(frames[i]) }

      rows.store(edit names, start + at, renamed(rows.load(frames, start + at), found, at))
    }
  }
}

inline fn renamed(row: Row, found: [u64], at: Size) -> Row {
  claim every k in 0..width { result[k] == name_in(found[at + k], row[k]) }

  var halves = [u32(0); 2 * width]
  for k in 0..2 * width { halves[k] = u32.wrap(found[at + k / 2] >> (32 * (k % 2))) }
  rows.row_of(k => if halves[2 * k] == row[k] { halves[2 * k + 1] } else { row[k] })
}

// This stays scalar code, which is faster than moving the entries into vectors one by one.
fn fetch(offsets: [u16], entries: [u64], buckets: [u16], slots: [u16], edit found: [u64]) {
  require offsets.size == table_size, entries.size == table_size
  require buckets.size == found.size, slots.size == found.size
  claim every i in 0..found.size.round_down(width) {
    found[i] == entries[slots[i] ^ offsets[buckets[i]]]
  }

  hint.no_inline()
  var at: Size = 0
  while at + width <= found.size {
    invariant at % width == 0 and at <= found.size

    for k in 0..width {
      found[at + k] = entries[slots[at + k] ^ offsets[buckets[at + k]]]
    }

    at += width
  }
}
