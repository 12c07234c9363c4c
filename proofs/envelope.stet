// The lemma that a recording's length and checksum show damage.
part of envelope

pub proof fn damage_is_noticed(saved: [u8], other: [u8]) {
  require is_wrapped(saved), is_damaged_copy(other, saved)
  claim not is_wrapped(other)

  end = saved.size - checksum_size
  prove every at in 0..saved.size {
    if other.size == saved.size
        and other[at] != saved[at]
        and other == saved.with_item_at(at, other[at]) {
      not is_wrapped(other)
    }
  } by {
    if at < end { crc.crc32_shows_change(0, saved[..end], at, other[at]) }
  }
}
