import ./reports { Signature }

// Queues a report as a worker would, but with any hash.
pub fn push_report(
  edit queue: Queue,
  signature: Signature,
  hash: u32,
  place: Place,
  target: Target = Target {},
  has_text: Bool = false,
) {
  var source = Buffer {}
  source.extend(signature.frames)
  (size, is_overflow) = (u32(signature.frames.size), signature.is_overflow)
  queue.push(source.slots, Entry { hash, size, start: margin, is_overflow, place, target })
  if has_text { queue.lines.add(place, "line {place}") }
}

fn hash_of(signature: [Frame], following: Frame, is_overflow: Bool = false) -> u32 {
  Hasher(1).hash(signature + List.filled(stride, following), 0, signature.size, is_overflow)
}

test "every frame, the length and being an overflow count in the hash, and what follows doesn't" {
  var hashes = Set<u32>()
  for size in [0, 1, 2, 15, 16, 17, 47, 48, 49, 100] {
    zeros = List.filled(size, u32(0))
    expect hashes.add(hash_of(zeros, 0))
    expect hashes.add(hash_of(zeros, 0, is_overflow: true))
    expect hash_of(zeros, 9) == hash_of(zeros, 0)
    for at in 0..size {
      expect hashes.add(hash_of(List.filled_by(size, i => u32(Int(i == at))), 0))
    }
  }
}

test "a queue keeps signatures of any length apart" (sizes: List<u8>) {
  var source = Buffer {}, queue = Queue {}
  source.extend(List.filled_by(300, at => u32(at)))
  for at, size in sizes {
    queue.push(source.slots, Entry { hash: 0, size, start: rows.margin + at % 9, place: at })
  }

  expect queue.entries.map(entry => entry.place) == List.filled_by(sizes.size, at => at)
  for at, entry in queue.entries {
    expect queue.frames_of(entry) == source.frames()[at % 9..at % 9 + sizes[at]]
  }
}
