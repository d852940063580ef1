test "a hashed table renames the functions that it was given, and no others" {
  count = each(1, 2, 3, 100, 5000)
  step = each(u32(2), 1 << 16, 0x9e37_79b2)
  renamings = List.filled_by(count, at => Renaming { frame: u32(at + 1) *% step, name: u32(at) })
  table = build(renamings) else panic("these have a table")

  // The steps are even, so the odd numbers aren't renamed, and neither is 0.
  var frames: List<Frame> = renamings.flat_map(each => [each.frame, each.frame + 1])
  var expected: List<Frame> = renamings.flat_map(each => [each.name, each.frame + 1])
  size = (frames.size + 1).round_up(width)
  frames.grow_to(size, 0)
  expected.grow_to(size, 0)

  var names = List.filled(size, u32(7))
  table.rename(frames, edit names)
  expect names == expected
}
