// Visits the number of each bit that's set, lowest first.
pub inline fn each_bit(bits: u64, visit: fn(Int)) {
  var rest = bits
  while rest != 0 {
    invariant every k in 0..64 {
      has_bit(rest, k) == (has_bit(bits, k) and k >= rest.trailing_zeros())
    }

    proof lowest_bit(rest)
    visit(rest.trailing_zeros())
    rest &= rest - 1
  }
}

proof fn lowest_bit(bits: u64) {
  require bits != 0
  claim bits.trailing_zeros() < 64 and has_bit(bits, bits.trailing_zeros())
  claim every k in 0..64 {
    if k < bits.trailing_zeros() { not has_bit(bits, k) }
  }

  claim every k in 0..64 {
    has_bit(bits & (bits - 1), k) == (has_bit(bits, k) and k != bits.trailing_zeros())
  }
}
