// Finds the groups that have a given hash. A bucket is one cache line, and is searched by one
// vector comparison. A group whose bucket is full goes in the next one that isn't.
part proofs/buckets

import ./flows { GroupId }

const bucket_size = 8

// A slot's number is its group's id plus one, or 0 if it's free. The free slots come last.
type Bucket { hashes: [u32; bucket_size], numbers: [u32; bucket_size] }

const empty_bucket = Bucket { hashes: [0; bucket_size], numbers: [0; bucket_size] }

// The number of buckets is a power of two, and at least a quarter of the slots are free.
pub type Buckets {
  all: List<Bucket>,
  group_count: Size,
  pub readonly hashes: ProofOnly<List<u32>>,  // Each group's hash, by its id.
}
  claim @group_count == @hashes.size and is_table(@all, @hashes)
  claim every id, hash in @hashes { is_reachable(@all, hash, id + 1) }

pub fn Buckets.new() -> Buckets {
  claim result.hashes.is_empty()

  Buckets { all: List.filled(2, empty_bucket), group_count: 0, hashes: proof_only([]) }
}

inline fn slots_with(values: [u32; bucket_size], value: u32) -> u32 {
  claim result < 256 and every k in 0..8 { has_bit(result, k) == (values[k] == value) }

  var mask: u32 = 0
  for k in 0..bucket_size {
    mask |= if values[k] == value { u32(1) << k } else { 0 }
  }

  mask
}

inline fn home(hash: u32, bucket_count: Size) -> Size { Int(hash) & (bucket_count - 1) }

inline fn following(at: Size, bucket_count: Size) -> Size {
  proved require is_power_of_two(bucket_count) and at < bucket_count
  claim result == if at + 1 == bucket_count { 0 } else { at + 1 } by bits

  (at + 1) & (bucket_count - 1)
}

pub inline fn Buckets.prefetch(self, hash: u32) { @all.prefetch(home(hash, @all.size)) }

// Returns a group that usually is the one with this hash, if there is one, and otherwise group 0.
// It takes no branch.
pub inline fn Buckets.guess(self, hash: u32) -> GroupId {
  bucket = @all[home(hash, @all.size)]
  matches = slots_with(bucket.hashes, hash)
  number = bucket.numbers[matches.trailing_zeros() % bucket_size]
  max(number * u32(Int(matches != 0)), 1) - 1
}

// Returns a group with this hash that `is_wanted` accepts, if there is one.
pub inline fn Buckets.find(self, hash: u32, is_wanted: fn(GroupId) -> Bool) -> GroupId? {
  claim match result {
    some(id) => @hashes.get(id) == hash and is_wanted(id)
    none => every id: GroupId { @hashes.get(id) != hash or not is_wanted(id) }
  }

  var at = home(hash, @all.size)
  loop {
    invariant at < @all.size and every passed, bucket in @all {
      if is_between(home(hash, @all.size), passed, at) {
        every k in 0..8 {
          bucket.numbers[k] == 0 or bucket.hashes[k] != hash or not is_wanted(bucket.numbers[k] - 1)
        }
      }
    }

    bucket = @all[at]
    free = slots_with(bucket.numbers, 0)
    var matches = slots_with(bucket.hashes, hash) & ~free
    while matches != 0 {
      invariant matches < 256 and every k in 0..8 {
        is_match = bucket.numbers[k] != 0 and bucket.hashes[k] == hash
        if has_bit(matches, k) {
          is_match
        } else {
          not is_match or not is_wanted(bucket.numbers[k] - 1)
        }
      }

      id = bucket.numbers[matches.trailing_zeros()] - 1
      if is_wanted(id) { return id }
      matches &= matches - 1
    }

    if free != 0 { return none }
    at = following(at, @all.size)
  }
}

// Returns the new group's id.
pub inline fn Buckets.add(edit self, hash: u32) -> GroupId {
  claim result == old @hashes.size and @hashes == old @hashes + [hash]

  if 4 * @group_count >= 3 * bucket_size * @all.size { @all = doubled(@all, @hashes) }
  number = u32.of(@group_count + 1) else panic("there are more groups than a GroupId can number")
  spec before = @all
  @group_count += 1
  @hashes = proof_only(@hashes + [hash])
  var at = home(hash, @all.size)
  loop {
    // Every bucket on the way here is full, so a search will get this far too.
    invariant @all == before and at < @all.size and is_path(@all, hash, at)

    edit bucket = @all[at]
    free = slots_with(bucket.numbers, 0)
    if free != 0 {
      slot = free.trailing_zeros()
      bucket.hashes[slot] = hash
      bucket.numbers[slot] = number
      proof slot_filled(before, @all, @hashes, at, slot, hash, number)
      return number - 1
    }

    at = following(at, @all.size)
  }
}

fn doubled(buckets: [Bucket], hashes: ProofOnly<List<u32>>) -> List<Bucket> {
  proved require is_table(buckets, hashes)
  claim is_table(result, hashes) and has_moved(buckets, buckets.size, result)

  var wider = List.filled(2 * buckets.size, empty_bucket)
  var sizes = List.filled(2 * buckets.size, u8(0))
  for done, bucket in buckets {
    invariant is_table(wider, hashes)
      and are_sizes(sizes, wider)
      and has_moved(buckets, done, wider)

    for slot in 0..bucket_size {
      invariant is_table(wider, hashes)
        and are_sizes(sizes, wider)
        and has_moved(buckets, done, wider)
      invariant every k in 0..slot { is_reachable(wider, bucket.hashes[k], bucket.numbers[k]) }

      (hash, number) = (bucket.hashes[slot], bucket.numbers[slot])
      if number == 0 { break }
      var at = home(hash, wider.size)
      while sizes[at] >= bucket_size {
        invariant at < wider.size and is_path(wider, hash, at)

        at = following(at, wider.size)
      }

      wider[at].hashes[sizes[at]] = hash
      wider[at].numbers[sizes[at]] = number
      sizes[at] += 1
    }
  }

  wider
}
