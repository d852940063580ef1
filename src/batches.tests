import system { FakeDisk }
import ./printing
import ./rules

with Fs, Disk, FileInfo, FileControl = FakeDisk.new()

fn tally_text(text: Str, batch_bytes: Size) -> Tally {
  io.save("stacks", text)
  tally_input(io.reader("stacks"), Settings {
    squeezer: Squeezer(rules.defaults()),
    seed: 1,
    max_examples: 2,
    batch_bytes,
  })
}

test "neither the size of a batch nor the order in which cores finish changes the result" {
  text = "1 2\n\n3\n# 4\nlong name: 1 2\r\n3\n5\n1 2\n5"
  expected = printing.groups_text(tally_text(text, 1000).listing(9))
  expect expected.starts_with("7 reports in 3 groups\n")
  batch_bytes = each(1, 5, 12)
  simulate(only: [], () => {
    expect printing.groups_text(tally_text(text, batch_bytes).listing(9)) == expected
  })
}

test "the first bad line is reported, by its number in the whole input" {
  batch_bytes = each(1, 5, 1000)
  simulate(only: [], () => {
    expect tally_text("1\n\n2\n3\n4\nx\n5\ny\n", batch_bytes) fails BadLine { line: 6, .. }
  })
}
