import system { FakeDisk }
import ./printing
import ./queues { Hasher }
import ./reports { BadLine }
import ./results
import ./rules
import ./squeezer { Squeezer }

with Fs, Disk, FileInfo, FileControl = FakeDisk.new()

fn groups_text(
  text: Str,
  is_file: Bool,
  piece_bytes: Size,
  shard_count: Int = 2,
  queue_size: Size = 1,
) -> Text {
  settings = Settings {
    squeezer: Squeezer(rules.defaults()),
    hasher: Hasher(1),
    max_examples: 2,
    shard_count,
    queue_size,
  }

  io.save("stacks", text)
  input: Input = if is_file {
    :file(ReportFile { file: io.open("stacks"), size: text.size, piece_bytes })
  } else {
    :stream(io.reader("stacks"), piece_bytes)
  }

  printing.groups_text(results.largest_groups(tally(input, settings), 9))
}

test "neither how the work is divided nor the order in which cores do it changes the result" {
  text = "1 2\n\n3\n# 4\nlong name: 1 2\r\n3\n5\n1 2\n5\n1 2\n3"
  expected = groups_text(text, false, 1000, shard_count: 1)
  expect expected.starts_with("9 reports in 3 groups\n")
  is_file = each(true, false)
  piece_bytes = each(1, 5, 12)
  (shard_count, queue_size) = each((1, 1), (3, 2))
  simulate(only: [], () => {
    expect groups_text(text, is_file, piece_bytes, shard_count, queue_size) == expected
  })
}

test "the first bad line is reported, by its number in the whole input" {
  is_file = each(true, false)
  piece_bytes = each(1, 5, 1000)
  simulate(only: [], () => {
    expect groups_text("1\n\n2\n3\n4\nx\n5\ny\n", is_file, piece_bytes) fails BadLine {
      line: 6,
      ..,
    }
  })
}

test "a file is read as a stream is, wherever its pieces are cut" {
  set_time_limit(120s)
  long_line = "long: {"1234 ".repeat(300)}"
  text = each("\u{feff}", "\u{feff}1\n\n2", "\n\n1\n", "1\n{long_line}\n1\n{long_line}")
  expected = groups_text(text, false, 1000)
  for piece_bytes in [2, 3, 4, 700, 1509, 4000] {
    if text.size < 100 * piece_bytes { expect groups_text(text, true, piece_bytes) == expected }
  }
}

test "what's added to a file once it's open is left out, and a file that shrinks is an error" {
  io.save("stacks", "1 2\n3 45\n")
  settings = Settings {
    squeezer: Squeezer(rules.defaults()),
    hasher: Hasher(1),
    max_examples: 1,
    shard_count: 1,
  }

  grown = tally(:file(ReportFile { file: io.open("stacks"), size: 7, piece_bytes: 4 }), settings)
  expect results.largest_groups(grown, 9).shown[1].examples[0].text == "3 4"
  expect tally(
    :file(ReportFile { file: io.open("stacks"), size: 12, piece_bytes: 4 }),
    settings,
  ) fails io.Error { reason: :busy, .. }
}
