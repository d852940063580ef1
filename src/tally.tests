type SmallFrame = u32 where it < 3
type SmallKey = List<SmallFrame> where it.size <= 2

test "tallies of the parts add up to a plain count of the whole" (
  parts: List<List<SmallKey>>,
  seed: u64,
) {
  max_examples = each(0, 1, 3)
  var whole = Tally(seed, max_examples), lines_by_key = Map<List<Frame>, List<Int>>(), lines = 0
  for part in parts {
    var tally = Tally(seed, max_examples)
    for at, small_key in part {
      key: List<Frame> = small_key.map(frame => u32(frame))
      tally.add(key, Example { line: at + 1, text: "report {lines + at + 1}" })
      lines_by_key.get_or_insert(key, []).push(lines + at + 1)
    }

    whole.absorb(tally, lines)
    lines += part.size
  }

  expect whole.report_count == lines
  expect whole.group_count() == lines_by_key.size
  expected = lines_by_key.entry_list().sorted_by(entry => (-entry.value.size, entry.value[0]))
  for rank, part in whole.listing(expected.size).shown {
    members = expected[rank].value
    expect part.group.signature == expected[rank].key
    expect part.count == members.size
    expect part.examples.map(example => example.line) == members.first_items(max_examples)
    expect part.examples.all(example => example.text == "report {example.line}".bytes)
  }
}

test "keys with the same hash stay apart, as the table wraps around and grows" {
  var tally = Tally(0, 0)
  for _ in 0..2 {
    for size in 0..50 {
      expect tally.add_hashed(u32.max_value(), List.filled(size, u32(7)), 1) == u32(size)
    }
  }

  expect tally.group_count() == 50
  expect tally.listing(50).shown.all(part => part.count == 2)
}

test "every frame and the length count in the hash" {
  var hashes = Set<u32>()
  for size in 0..12 {
    zeros = List.filled(size, u32(0))
    expect hashes.add(hash_frames(1, zeros))
    for at in 0..size {
      expect hashes.add(hash_frames(1, List.filled_by(size, i => u32(Int(i == at)))))
    }
  }
}
