import system { FakeDisk }
import ./printing
import ./queues { Hasher }
import ./reports { BadLine }
import ./results
import ./rules
import ./squeezer { Squeezer }

with Fs, Disk, FileInfo, FileControl = FakeDisk.new()

fn groups_text(text: Str, piece_bytes: Size, shard_count: Int = 2, queue_size: Size = 1) -> Text {
  settings = Settings {
    squeezer: Squeezer(rules.defaults()),
    hasher: Hasher(1),
    max_examples: 2,
    shard_count,
    queue_size,
  }

  io.save("stacks", text)
  printing.groups_text(results.largest_groups(tally(io.reader("stacks"), settings, piece_bytes), 9))
}

test "neither how the work is divided nor the order in which cores do it changes the result" {
  text = "1 2\n\n3\n# 4\nlong name: 1 2\r\n3\n5\n1 2\n5\n1 2\n3"
  expected = groups_text(text, 1000, shard_count: 1)
  expect expected.starts_with("9 reports in 3 groups\n")
  piece_bytes = each(1, 5, 12)
  (shard_count, queue_size) = each((1, 1), (3, 2))
  simulate(only: [], () => {
    expect groups_text(text, piece_bytes, shard_count, queue_size) == expected
  })
}

test "the first bad line is reported, by its number in the whole input" {
  piece_bytes = each(1, 5, 1000)
  simulate(only: [], () => {
    expect groups_text("1\n\n2\n3\n4\nx\n5\ny\n", piece_bytes) fails BadLine { line: 6, .. }
  })
}
