// Why a search that stops at the first bucket with a free slot misses no group.
part of buckets

spec fn is_power_of_two(size: Size) -> Bool { size > 0 and size & (size - 1) == 0 }

// Each slot that isn't free has a group and its hash.
spec fn is_table(buckets: [Bucket], hashes: [u32]) -> Bool {
  buckets.size <= 1 << 56
    and is_power_of_two(buckets.size)
    and every bucket in buckets { is_bucket(bucket, hashes) }
}

spec fn is_bucket(bucket: Bucket, hashes: [u32]) -> Bool {
  every k in 0..8 {
    if bucket.numbers[k] != 0 {
      hashes.get(bucket.numbers[k] - 1) == bucket.hashes[k]
        and every earlier in 0..k { bucket.numbers[earlier] != 0 }
    }
  }
}

// Whether a search from `first` passes `bucket` before it comes to `last`.
spec fn is_between(first: Int, bucket: Int, last: Int) -> Bool {
  if first <= last { first <= bucket < last } else { first <= bucket or bucket < last }
}

// A search for this hash gets as far as `last`.
spec fn is_path(buckets: [Bucket], hash: u32, last: Int) -> Bool {
  buckets.size <= 1 << 56 and every at, bucket in buckets {
    if is_between(home(hash, buckets.size), at, last) {
      every k in 0..8 { bucket.numbers[k] != 0 }
    }
  }
}

spec fn is_reachable(buckets: [Bucket], hash: u32, number: Int) -> Bool {
  any at, bucket in buckets { holds(bucket, hash, number) and is_path(buckets, hash, at) }
}

spec fn holds(bucket: Bucket, hash: u32, number: Int) -> Bool {
  any k in 0..8 {
    bucket.hashes[k] == hash and bucket.numbers[k] == number and number != 0
  }
}

// The groups of the first `count` buckets can be found in `wider`.
spec fn has_moved(buckets: [Bucket], count: Int, wider: [Bucket]) -> Bool {
  every at in 0..min(count, buckets.size) {
    every k in 0..8 {
      buckets[at].numbers[k] == 0
        or is_reachable(wider, buckets[at].hashes[k], buckets[at].numbers[k])
    }
  }
}

spec fn are_sizes(sizes: [u8], buckets: [Bucket]) -> Bool {
  sizes.size == buckets.size and every at, bucket in buckets {
    every k in 0..8 { (bucket.numbers[k] != 0) == (k < sizes[at]) }
  }
}

// Filling a bucket's first free slot hides no other group.
proof fn slot_filled(
  before: [Bucket],
  after: [Bucket],
  hashes: [u32],
  at: Int,
  slot: Int,
  hash: u32,
  number: u32,
) {
  require is_table(before, hashes), after.size == before.size, 0 <= at < after.size, 0 <= slot < 8
  require is_path(before, hash, at), hashes.get(number - 1) == hash
  require before[at].numbers[slot] == 0, every k in 0..slot { before[at].numbers[k] != 0 }
  require every other, bucket in after { other == at or bucket == before[other] }
  require every k in 0..8 {
    after[at].hashes[k] == (if k == slot { hash } else { before[at].hashes[k] })
      and after[at].numbers[k] == (if k == slot { number } else { before[at].numbers[k] })
  }

  claim is_table(after, hashes) and is_reachable(after, hash, number)
  claim every other_hash: u32 {
    every other: Int {
      if is_reachable(before, other_hash, other) { is_reachable(after, other_hash, other) }
    }
  } by {
    prove every last, bucket in before {
      if holds(bucket, other_hash, other) and is_path(before, other_hash, last) {
        holds(after[last], other_hash, other) and is_path(after, other_hash, last)
      }
    }
  }
}
