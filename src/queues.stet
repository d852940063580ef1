// Hashes signatures, and collects them until there are enough to look up together.
part proofs/queues

import random
import ./flows { Target }
import ./lines { Lines, Place }
import ./reports { Frame, SpecSignature }
import ./rows { Buffer, Row, load, margin, row_of, store, width }

// Signatures are hashed and copied this many frames at a time. Most fit in one stride, so the loops
// over them are easy to predict.
const stride = 3 * width

// The seed changes no result. A random one keeps an input from being crafted to collide.
pub type Hasher { secrets: [Row; 3], start: u64 }

pub fn Hasher.new(seed: u64) -> Hasher {
  var rng = random.new(seed), secrets = [[u32(0); width]; 3]
  for edit secret in secrets { secret = row_of(_ => u32(rng.below(1 << 32))) }
  Hasher { secrets, start: u64(rng.below(Int.max_value())) }
}

// Hashes the `size` frames from `start` on, and reads up to a stride past them. Within a stride it
// adds up the products of pairs of frames, as UMAC's NH does.
pub inline fn Hasher.hash(self, slots: [Frame], start: Size, size: Size, is_overflow: Bool) -> u32 {
  // Nothing but the signature counts, so its reports all go to one shard and one bucket.
  claim start + size <= slots.size
    and result == @hash_of(SpecSignature { frames: slots[start..start + size], is_overflow })

  spec frames = slots.slice(start, start + size) else []
  var state = @first_state(size, is_overflow), done: Size = 0
  loop {
    invariant start + size > slots.size
      or @hash_from(frames, done, state) == @hash_of(SpecSignature { frames, is_overflow })

    part = slots[start + done..start + done + stride]
    left = u32(min(size - done, stride))
    kept = [kept_row(part, 0, left), kept_row(part, width, left), kept_row(part, 2 * width, left)]
    prove start + size > slots.size
      or every index in 0..3 { kept[index] == padded_row(frames, done + index * width) }
    state = @mixed_in(state, kept)
    done += stride
    if done >= size { return u32.wrap(state) }
  }
}

inline fn Hasher.first_state(self, size: Size, is_overflow: Bool) -> u64 {
  @start +% u64(2 * size + Int(is_overflow))
}

// The row at `first`, with zeros for the frames from `left` on.
inline fn kept_row(part: [Frame], first: Size, left: u32) -> Row {
  claim every k in 0..width {
    result[k] == if first + k < left { part[first + k] } else { 0 }
  }

  row = load(part, first)
  row_of(k => if u32(first + k) < left { row[k] } else { 0 })
}

inline fn Hasher.mixed_in(self, state: u64, kept: [Row; 3]) -> u64 {
  var sums = [u64(0); width / 2]
  for index in 0..3 {
    salted = row_of(k => kept[index][k] +% @secrets[index][k])
    for k in 0..width / 2 {
      sums[k] = sums[k] +% u64(salted[2 * k]) * u64(salted[2 * k + 1])
    }
  }

  var sum: u64 = 0
  for k in 0..width / 2 { sum = sum +% sums[k] }
  mix(state ^ sum, 0xa076_1d64_78bd_642f)
}

pub spec fn Hasher.hash_of(self, signature: SpecSignature) -> u32 {
  opaque
  size = min(signature.frames.size, 1 << 56)
  @hash_from(signature.frames, 0, @first_state(size, signature.is_overflow))
}

inline fn mix(a: u64, b: u64) -> u64 { (a *% b) ^ a.mul_high(b) }

// A report whose signature is the `size` frames from `start` on, in its queue's frames.
pub data Entry {
  hash: u32,
  size: u32,
  start: Size,
  is_overflow: Bool = false,
  place: Place,
  target: Target = Target {},
}

// `lines` has the text of every entry, or of none.
pub type Queue {
  pub readonly entries: List<Entry> = [],
  pub readonly frames: Buffer = Buffer {},
  pub lines: Lines = Lines(),
}
  claim margin <= @frames.end <= @frames.slots.size
  claim every entry in @entries {
    margin <= entry.start
      and entry.start + entry.size <= @frames.end
      and entry.target.kind is not :several
  }

// A report in a queue, as claims see it.
pub spec data Item { place: Int, signature: SpecSignature, hash: u32, target: Target }

pub spec fn Item.untargeted(self) -> Item { Item { ..self, target: Target {} } }

pub spec fn Entry.item(self, slots: [Frame]) -> Item {
  Item {
    place: @place,
    signature: SpecSignature {
      frames: slots.slice(@start, @start + @size) else [],
      is_overflow: @is_overflow,
    },
    hash: @hash,
    target: @target,
  }
}

pub spec fn Queue.items(self) -> [Item] { items_in(@entries, @frames.slots) }

pub spec fn items_in(entries: [Entry], slots: [Frame]) -> [Item] {
  opaque

  claim result.size == entries.size
    and every at, entry in entries { result[at] == entry.item(slots) }

  entries.map(entry => entry.item(slots))
}

pub fn Queue.new() -> Queue {
  claim result.entries.is_empty()

  Queue {}
}

// The memory that its reports take.
pub inline fn Queue.byte_count(self) -> Int {
  40 * @entries.size + 4 * (@frames.end - margin) + @lines.byte_count()
}

pub inline fn Queue.frames_of(self, entry: Entry) -> [Frame] {
  claim result == entry.item(@frames.slots).signature.frames

  @frames.slots[entry.start..entry.start + entry.size]
}

// Adds a report whose signature is in `slots`, where `entry` says.
pub inline fn Queue.push(edit self, slots: [Frame], entry: Entry) {
  proved require entry.target.kind is not :several
  claim @items() == (old self).items() + [entry.item(slots)]

  start = @frames.end
  append(edit @frames, slots, entry.start, entry.size)
  @entries.push(Entry { ..entry, start })
}

// Like `Buffer.extend`, but it copies whole strides.
inline fn append(edit frames: Buffer, slots: [Frame], first: Size, size: Size) {
  claim frames.end == old frames.end + size
    and frames.end <= frames.slots.size
    and first + size <= slots.size
  claim frames.slots[old frames.end..frames.end] == slots[first..first + size]
  claim every i in 0..min(old frames.end, old frames.slots.size) {
    frames.slots[i] == (old frames.slots)[i]
  }

  start = frames.end
  frames.make_room(size)
  var done: Size = 0
  loop {
    invariant every i in start..start + done { frames.slots[i] == slots[first + i - start] }

    copy_stride(
      slots[first + done..first + done + stride],
      edit frames.slots[start + done..start + done + stride],
    )
    done += stride
    if done >= size { break }
  }

  frames.end += size
}

inline fn copy_stride(from: [Frame], edit to: [Frame]) {
  claim every i in 0..stride { to[i] == from[i] }

  for index in 0..3 { store(edit to, index * width, load(from, index * width)) }
}

pub inline fn Queue.set_target(edit self, index: Size, target: Target) {
  proved require target.kind is not :several
  claim index < @entries.size
  claim @items()
    == (old self).items().with_item_at(index, Item { ..(old self).items()[index], target })

  @entries[index].target = target
}

pub fn Queue.clear(edit self) {
  claim @entries.is_empty() and @byte_count() == 0

  @entries.clear()
  @frames.clear()
  @lines.clear()
}
