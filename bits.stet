part proofs/bits

// Visits the number of each bit that's set, lowest first.
pub inline fn each_bit(bits: u64, visit: fn(Int)) {
  var rest = bits
  while rest != 0 {
    invariant every k in 0..64 {
      has_bit(rest, k) == (has_bit(bits, k) and k >= rest.trailing_zeros())
    }

    proof lowest_bit(rest)
    visit(rest.trailing_zeros())
    rest &= rest - 1
  }
}
