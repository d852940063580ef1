test "compaction keeps the selected lanes in order, for every mask of either half" {
  row = row_of(k => u32(10 + k))
  var slots = List.filled(1 + width, u32(0))
  other_half = each(0, 0b0110_1001, 255)
  for bits in 0..256 {
    for mask in [bits * 256 + other_half, other_half * 256 + bits] {
      expected = row[..].filter(value => (mask >> (Int(value) - 10)) & 1 == 1)
      store_selected(edit slots, 1, row, u16(mask))
      expect slots[1..1 + expected.size] == expected
      expect mask_of(k => expected.has(row[k])) == mask
    }
  }
}

test "a buffer has room for a row on either side of its frames" (parts: List<List<Frame>>) {
  var buffer = Buffer {}
  for part in parts { buffer.extend(part) }
  expect buffer.frames() == parts.flatten()
  expect buffer.slots.size >= buffer.end + width
}
