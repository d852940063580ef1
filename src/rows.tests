test "compaction keeps the selected lanes in order, for every mask" {
  row: Row = [10, 11, 12, 13, 14, 15, 16, 17]
  for mask in 0..256 {
    expected = row[..].filter(value => (mask >> (Int(value) - 10)) & 1 == 1)
    expect compact(row, u32(mask))[..expected.size] == expected
    expect mask_of(k => expected.has(row[k])) == mask
  }
}

test "a buffer has room for a row on either side of its frames" (parts: List<List<Frame>>) {
  var buffer = Buffer {}
  for part in parts { buffer.extend(part) }
  expect buffer.frames() == parts.flatten()
  expect buffer.slots.size >= buffer.end + width
}
