// Pages come in groups of 64, so that one word can be a mask with a bit for each of a group's
// pages.
//
// A page is in group `page >> group_shift`, and has bit `page & (group_size - 1)` there.

pub const group_shift = 6
pub const group_size = 1 << group_shift

// A position in a mask.
pub type Bit = Int where 0 <= it < group_size

pub fn has_bit(mask: u64, bit: Bit) -> Bool { ((mask >> bit) & 1) == 1 }

pub fn with_bit(mask: u64, bit: Bit) -> u64 {
  claim every other in 0..group_size {
    has_bit(result, other) == (other == bit or has_bit(mask, other))
  }

  mask | (u64(1) << bit)
}

pub fn without_bits(mask: u64, first: Int, end: Int) -> u64 {
  claim every bit in 0..group_size {
    has_bit(result, bit) == (has_bit(mask, bit) and not first <= bit < end)
  }

  mask & (bits_below(first) | ~bits_below(end))
}

// The mask of the bits that are less than `limit`.
fn bits_below(limit: Int) -> u64 {
  if limit <= 0 { 0 } else if limit >= group_size { u64.max_value() } else { (u64(1) << limit) - 1 }
}

pub fn first_bit_from(mask: u64, from: Bit) -> Bit? {
  claim if result is some(bit) { from <= bit and has_bit(mask, bit) }
  claim every other in 0..group_size {
    if from <= other < (result else group_size) { not has_bit(mask, other) }
  }

  later = mask & ~bits_below(from)
  if later == 0 { none } else { later.trailing_zeros() }
}

// The first bit from `from` on that's not set, or else the group's end.
pub fn first_gap_from(mask: u64, from: Bit) -> Int {
  claim from <= result <= group_size and (result > from or not has_bit(mask, from))
  claim every bit in 0..group_size {
    if from <= bit < result { has_bit(mask, bit) }
  }

  (~mask & ~bits_below(from)).trailing_zeros()
}
