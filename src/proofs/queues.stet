// The hash, worked out from a signature alone.
part of queues

spec fn Hasher.hash_from(self, signature: [Frame], done: Int, state: u64) -> u32 {
  opaque

  decreases signature.size - done

  next = @mixed_in(state, padded_stride(signature, done))
  if done + stride >= signature.size {
    u32.wrap(next)
  } else {
    @hash_from(signature, done + stride, next)
  }
}

spec fn padded_stride(signature: [Frame], first: Int) -> [Row; 3] {
  [
    padded_row(signature, first),
    padded_row(signature, first + width),
    padded_row(signature, first + 2 * width),
  ]
}

spec fn padded_row(signature: [Frame], first: Int) -> Row {
  opaque

  claim every k in 0..width { result[k] == (signature.get(first + k) else 0) }

  row_of(k => signature.get(first + k) else 0)
}
