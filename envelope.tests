fn sample() -> List<u8> { wrap("a body") }

// As a release with that format would have written it.
fn in_format(format: u32) -> List<u8> {
  var saved = sample()
  saved.store_le32(format_at, format)
  saved.truncate(saved.size - checksum_size)
  saved.put_le32(crc.crc32(0, saved))
  saved
}

test "a body comes back as it was" (body: List<u8>) { expect unwrap(wrap(body)) == body }

test "other bytes aren't a recording" {
  expect unwrap(each("", "hello", "a text that's longer than any header")) fails :not_a_recording
}

test "a later format is told from one that never was" {
  expect unwrap(in_format(1)) == "a body".bytes
  expect unwrap(in_format(2)) fails :later_format(2)
  expect unwrap(in_format(0)) fails :damaged
}

test "a recording that's cut short after its signature is damaged" {
  expect unwrap(sample()[..each(signature.size..sample().size)]) fails :damaged
}

test "a recording with bytes added is damaged" (first: u8, rest: List<u8>) {
  expect unwrap(sample() + [first] + rest) fails :damaged
}

test "a byte that's changed after the signature is damage, even in the format" {
  for at in signature.size..sample().size {
    for flipped in 1..256 {
      var saved = sample()
      saved[at] ^= u8(flipped)
      expect unwrap(saved) fails :damaged
    }
  }
}

expect "{LoadError.not_a_recording}" == "these bytes aren't a recording"
expect "{LoadError.later_format(2)}" == "the recording is in format 2, which needs a later release"
expect "{LoadError.damaged}" == "the recording is damaged, or holds another type of value"
