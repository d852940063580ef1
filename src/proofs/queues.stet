// The hash, worked out from a signature alone.
part of queues

spec fn Hasher.hash_from(self, frames: [Frame], done: Int, state: u64) -> u32 {
  opaque

  decreases frames.size - done

  next = @mixed_in(state, padded_stride(frames, done))
  if done + stride >= frames.size {
    u32.wrap(next)
  } else {
    @hash_from(frames, done + stride, next)
  }
}

spec fn padded_stride(frames: [Frame], first: Int) -> [Row; 3] {
  [
    padded_row(frames, first),
    padded_row(frames, first + width),
    padded_row(frames, first + 2 * width),
  ]
}

spec fn padded_row(frames: [Frame], first: Int) -> Row {
  opaque

  claim every k in 0..width { result[k] == (frames.get(first + k) else 0) }

  row_of(k => frames.get(first + k) else 0)
}
