// What the store holds, and what a search that finds nothing has shown.
part of groups

spec fn Store.has_key(self, key: Int) -> Bool {
  width <= key < @frames.size and key + 1 + @frames[key] <= @frames.size
}

spec fn Store.at(self, key: Int) -> [Frame] {
  size = @frames.get(key) else return []
  @frames.slice(key + 1, key + 1 + size) else []
}

spec fn Groups.lacks(self, signature: [Frame], hash: u32) -> Bool {
  every id, group in @all {
    if @is_faithful and @buckets.hashes[id] == hash { group.signature != signature }
  }
}

proof fn last_lanes_clear(mask: rows.Mask, count: Int) {
  require 0 <= count <= 16
  claim every k in 0..16 {
    u32(mask) >> (16 - count) != 0 or k < 16 - count or not has_bit(mask, k)
  } by bits
}
