// Facts about masks.
part of rows

proof fn lanes_are_in_order(mask: u8) {
  claim every k in 0..half {
    if has_bit(mask, k) {
      count_before(mask, k) < half and selected_lanes[mask][count_before(mask, k)] == k
    }
  } by {
    prove are_lanes_in_order
    prove is_in_order(u8((mask * half + k) / half), (mask * half + k) % half)
  }
}

proof fn halves_add_up(mask: Mask) {
  spec (low, high) = (u8.wrap(mask), u8(mask >> half))
  claim every k in 0..8 {
    has_bit(mask, k) == has_bit(low, k)
      and count_before(mask, k) == count_before(low, k)
      and (not has_bit(low, k) or count_before(low, k) < low.count_ones())
  } by bits

  claim every k in 8..16 {
    has_bit(mask, k) == has_bit(high, k - 8)
      and count_before(mask, k) == low.count_ones() + count_before(high, k - 8)
  } by bits
}

pub proof fn counts_by_lane(mask: Mask) {
  claim count_before(mask, 0) == 0 and count_before(mask, width) == mask.count_ones()
  claim every k in 0..16 {
    count_before(mask, k + 1) == count_before(mask, k) + Int(has_bit(mask, k))
  } by bits
}
