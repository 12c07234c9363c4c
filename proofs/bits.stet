// The lemma for visiting each bit.
part of bits

proof fn lowest_bit(bits: u64) {
  require bits != 0
  claim bits.trailing_zeros() < 64 and has_bit(bits, bits.trailing_zeros())
  claim every k in 0..64 {
    if k < bits.trailing_zeros() { not has_bit(bits, k) }
  }

  claim every k in 0..64 {
    has_bit(bits & (bits - 1), k) == (has_bit(bits, k) and k != bits.trailing_zeros())
  }
}
