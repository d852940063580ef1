// What the store holds, and what a search that finds nothing has shown.
part of groups

spec fn Store.has_key(self, key: Int) -> Bool {
  width <= key < @frames.size and key + header_size + @frames[key] <= @frames.size
}

spec fn Store.at(self, key: Int) -> SpecSignature {
  start = key + header_size
  SpecSignature {
    frames: @frames.slice(start, start + (@frames.get(key) else 0)) else [],
    is_overflow: @frames.get(key + 1) == 1,
  }
}

spec fn Groups.lacks(self, signature: SpecSignature, hash: u32) -> Bool {
  every id, group in @all {
    if @is_faithful and @buckets.hashes[id] == hash { group.signature != signature }
  }
}

proof fn last_lanes_clear(mask: rows.Mask, count: Int) {
  require 0 <= count <= 16
  claim every k in 0..16 {
    u32(mask) >> (16 - count) != 0 or k < 16 - count or not has_bit(mask, k)
  } by bits
}
