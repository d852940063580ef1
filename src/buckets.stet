// Finds the groups that have a given hash. A bucket is one cache line, and is searched by one
// vector comparison. A group whose bucket is full goes in the next one that isn't.
import ./flows { GroupId }

const bucket_size = 8

// A slot's number is its group's id plus one, or 0 if it's free. The free slots come last.
type Bucket { hashes: [u32; bucket_size], numbers: [u32; bucket_size] }

const empty_bucket = Bucket { hashes: [0; bucket_size], numbers: [0; bucket_size] }

// The number of buckets is a power of two, and at least a quarter of the slots are free.
pub type Buckets { all: List<Bucket>, group_count: Size }

pub fn Buckets.new() -> Buckets {
  Buckets { all: List.filled(2, empty_bucket), group_count: 0 }
}

inline fn slots_with(values: [u32; bucket_size], value: u32) -> u32 {
  var mask: u32 = 0
  for k in 0..bucket_size {
    mask |= if values[k] == value { u32(1) << k } else { 0 }
  }

  mask
}

inline fn Buckets.home(self, hash: u32) -> Size { Int(hash) & (@all.size - 1) }

pub inline fn Buckets.prefetch(self, hash: u32) { @all.prefetch(@home(hash)) }

// Returns a group that usually is the one with this hash, if there is one, and otherwise group 0.
// It takes no branch.
pub inline fn Buckets.guess(self, hash: u32) -> GroupId {
  bucket = @all[@home(hash)]
  matches = slots_with(bucket.hashes, hash)
  number = bucket.numbers[matches.trailing_zeros() % bucket_size]
  max(number * u32(Int(matches != 0)), 1) - 1
}

// Returns the first group with this hash that `is_wanted` accepts.
pub inline fn Buckets.find<E>(self, hash: u32, is_wanted: fn(GroupId) -> Bool fails E) -> GroupId?
    fails E {
  var at = @home(hash)
  loop {
    bucket = @all[at]
    free = slots_with(bucket.numbers, 0)
    var matches = slots_with(bucket.hashes, hash) & ~free
    while matches != 0 {
      id = bucket.numbers[matches.trailing_zeros()] - 1
      if is_wanted(id) { return id }
      matches &= matches - 1
    }

    if free != 0 { return none }
    at = (at + 1) & (@all.size - 1)
  }
}

// Returns the new group's id.
pub inline fn Buckets.add(edit self, hash: u32) -> GroupId {
  if 4 * @group_count >= 3 * bucket_size * @all.size { @all = doubled(@all) }
  @group_count += 1
  number = u32.of(@group_count) else panic("there are more groups than a GroupId can number")
  var at = @home(hash)
  loop {
    edit bucket = @all[at]
    free = slots_with(bucket.numbers, 0)
    if free != 0 {
      bucket.hashes[free.trailing_zeros()] = hash
      bucket.numbers[free.trailing_zeros()] = number
      return number - 1
    }

    at = (at + 1) & (@all.size - 1)
  }
}

fn doubled(buckets: [Bucket]) -> List<Bucket> {
  var wider = List.filled(2 * buckets.size, empty_bucket)
  var sizes = List.filled(2 * buckets.size, u8(0))
  last = wider.size - 1
  for bucket in buckets {
    for slot in 0..bucket_size {
      if bucket.numbers[slot] == 0 { break }
      var at = Int(bucket.hashes[slot]) & last
      while sizes[at] >= bucket_size { at = (at + 1) & last }
      wider[at].hashes[sizes[at]] = bucket.hashes[slot]
      wider[at].numbers[sizes[at]] = bucket.numbers[slot]
      sizes[at] += 1
    }
  }

  wider
}
