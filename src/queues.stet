// Hashes signatures, and collects them until there are enough to look up together.
import random
import ./flows { Target }
import ./lines { Lines, Place }
import ./reports { Frame }
import ./rows { Buffer, Row, load, row_of, store, width }

// Signatures are hashed and copied this many frames at a time. Most fit in one stride, so the loops
// over them are easy to predict.
const stride = 3 * width

// The seed changes no result. A random one keeps an input from being crafted to collide.
pub type Hasher { secrets: [Row; 3], start: u64 }

pub fn Hasher.new(seed: u64) -> Hasher {
  var rng = random.new(seed), secrets = [[u32(0); width]; 3]
  for edit secret in secrets { secret = row_of(_ => u32(rng.below(1 << 32))) }
  Hasher { secrets, start: u64(rng.below(Int.max_value())) }
}

// Hashes the `size` frames from `start` on, and reads up to a stride past them. Within a stride it
// adds up the products of pairs of frames, as UMAC's NH does.
pub inline fn Hasher.hash(self, slots: [Frame], start: Size, size: Size) -> u32 {
  var state = @start +% u64(size), done: Size = 0
  loop {
    part = slots[start + done..start + done + stride]
    left = u32(min(size - done, stride))
    var sums = [u64(0); width / 2]
    for index in 0..3 {
      row = load(part, index * width)
      kept = row_of(k => if u32(index * width + k) < left { row[k] } else { 0 })
      salted = row_of(k => kept[k] +% @secrets[index][k])
      for k in 0..width / 2 {
        sums[k] = sums[k] +% u64(salted[2 * k]) * u64(salted[2 * k + 1])
      }
    }

    var sum: u64 = 0
    for k in 0..width / 2 { sum = sum +% sums[k] }
    state = mix(state ^ sum, 0xa076_1d64_78bd_642f)
    done += stride
    if done >= size { return u32.wrap(state) }
  }
}

inline fn mix(a: u64, b: u64) -> u64 { (a *% b) ^ a.mul_high(b) }

// A report whose signature is the `size` frames from `start` on, in its queue's frames.
pub data Entry { hash: u32, size: u32, start: Size, place: Place, target: Target = Target {} }

// `lines` has the text of every entry, or of none.
pub data Queue { entries: List<Entry> = [], frames: Buffer = Buffer {}, lines: Lines = Lines() }

pub inline fn Queue.signature(self, entry: Entry) -> [Frame] {
  @frames.slots[entry.start..entry.start + entry.size]
}

// Adds a report whose signature is in `slots`, where `entry` says.
pub inline fn Queue.push(edit self, slots: [Frame], entry: Entry) {
  start = @frames.end
  @frames.make_room(entry.size)
  var done: Size = 0
  loop {
    from = slots[entry.start + done..entry.start + done + stride]
    edit to = @frames.slots[start + done..start + done + stride]
    for index in 0..3 { store(edit to, index * width, load(from, index * width)) }
    done += stride
    if done >= entry.size { break }
  }

  @frames.end += entry.size
  @entries.push(Entry { ..entry, start })
}

pub fn Queue.clear(edit self) {
  @entries.clear()
  @frames.clear()
  @lines.clear()
}
