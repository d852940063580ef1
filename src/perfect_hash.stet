// Renames some thousands of scattered functions, by a table in which no two of them collide.
//
// One hash of a frame picks a bucket, and another a slot. Each bucket has an offset, which was
// chosen to move all of its functions to free slots.
import hint
import random
import ./reports { Frame }
import ./rows { width }

pub data Renaming { frame: Frame, name: Frame }

// Any u16 is an index of both tables, so that reading them needs no guard. A small set of functions
// only uses the front of each.
const table_size = 1 << 16

pub const max_renamings = table_size * 3 / 4

const attempts = 32
const frames_per_pass = 16 * width

type Hash { multiplier: u32, shift: Int where 16 <= it < 32 }

// An entry has a frame in its low half, and that frame's name in its high half.
pub type Table { bucket_hash: Hash, slot_hash: Hash, offsets: List<u16>, entries: List<u64> }

inline fn Hash.of(self, frame: Frame) -> u16 { u16.wrap((frame *% @multiplier) >> @shift) }

fn Hash.range(self) -> Size { 1 << (32 - @shift) }

fn random_hash(edit rng: random.Rng, at_least: Size) -> Hash {
  bits = (max(at_least, 2) - 1).bit_width()
  Hash { multiplier: u32(2 * rng.below(1 << 31) + 1), shift: 32 - bits }
}

fn Renaming.entry(self) -> u64 { u64(@frame) | (u64(@name) << 32) }

// No frame may be renamed twice. Returns none in the unlikely case that it finds no table.
pub fn build(renamings: [Renaming]) -> Table? {
  require 1 <= renamings.size <= max_renamings

  var rng = random.new(1)
  for _ in 0..attempts {
    bucket_hash = random_hash(edit rng, renamings.size / 2)
    slot_hash = random_hash(edit rng, renamings.size * 4 / 3)
    if place(renamings, bucket_hash, slot_hash) is some(table) { return table }
  }

  none
}

// The fullest buckets go first, while there's the most room.
fn place(renamings: [Renaming], bucket_hash: Hash, slot_hash: Hash) -> Table? {
  var by_bucket = copy renamings
  by_bucket.sort_by_int(each => Int(bucket_hash.of(each.frame)))
  var buckets = by_bucket.chunks_by(each => bucket_hash.of(each.frame))
  buckets.sort_by_int(bucket => -bucket.size)

  var offsets = List.filled(table_size, u16(0)), entries = List.filled(table_size, u64(0))
  var is_taken = List.filled(slot_hash.range(), false)

  // A free slot repeats a true entry, so it's right even for the frame that it matches.
  entries[..slot_hash.range()].fill(renamings[0].entry())
  for bucket in buckets {
    offset = try free_offset(bucket, slot_hash, is_taken)
    offsets[bucket_hash.of(bucket[0].frame)] = offset
    for renaming in bucket {
      slot = slot_hash.of(renaming.frame) ^ offset
      if is_taken[slot] { return none }
      is_taken[slot] = true
      entries[slot] = renaming.entry()
    }
  }

  Table { bucket_hash, slot_hash, offsets, entries }
}

fn free_offset(bucket: [Renaming], slot_hash: Hash, is_taken: [Bool]) -> u16? {
  for offset in 0..is_taken.size {
    if bucket.all(each => not is_taken[slot_hash.of(each.frame) ^ u16(offset)]) {
      return u16(offset)
    }
  }

  none
}

// Each step is a loop of its own, since the processor overlaps short chains of work much better.
pub simd fn Table.rename(self, frames: [Frame], edit names: [Frame]) {
  require names.size == frames.size, frames.size % width == 0

  var buckets = [u16(0); frames_per_pass], slots = [u16(0); frames_per_pass]
  var found = [u64(0); frames_per_pass]
  for start in 0..frames.size by frames_per_pass {
    size = min(frames_per_pass, frames.size - start)
    for at in 0..size by width {
      row = rows.load(frames, start + at)
      for k in 0..width { buckets[at + k] = @bucket_hash.of(row[k]) }
      for k in 0..width { slots[at + k] = @slot_hash.of(row[k]) }
    }

    fetch(@offsets, @entries, buckets[..size], slots[..size], edit found[..size])
    for at in 0..size by width {
      row = rows.load(frames, start + at)
      var halves = [u32(0); 2 * width]
      for k in 0..2 * width { halves[k] = u32.wrap(found[at + k / 2] >> (32 * (k % 2))) }
      renamed = rows.row_of(k => if halves[2 * k] == row[k] { halves[2 * k + 1] } else { row[k] })
      rows.store(edit names, start + at, renamed)
    }
  }
}

// This stays scalar code, which is faster than moving the entries into vectors one by one.
fn fetch(offsets: [u16], entries: [u64], buckets: [u16], slots: [u16], edit found: [u64]) {
  require offsets.size == table_size, entries.size == table_size
  require buckets.size == found.size, slots.size == found.size

  hint.no_inline()
  var at: Size = 0
  while at + width <= found.size {
    for k in 0..width {
      found[at + k] = entries[slots[at + k] ^ offsets[buckets[at + k]]]
    }

    at += width
  }
}
