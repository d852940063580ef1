test "every group is found by its hash, as buckets overflow, wrap around and grow" (seed: u32) {
  distinct = each(1, 5, 300)
  hashes = List.filled_by(150, id => ~(u32(id % distinct) *% seed))
  var buckets = Buckets()
  for id, hash in hashes { expect buckets.add(hash) == id }
  for id, hash in hashes {
    expect buckets.find(hash, found => found == id) == u32(id)
    expect buckets.find(hash, found => hashes[found] != hash) is none
    guess = buckets.guess(hash)
    expect hashes[guess] == hash or guess == 0
  }
}

test "a free slot doesn't match a hash of 0" {
  expect Buckets().find(0, _ => true) is none
  expect Buckets().guess(0) == 0
}
