// What surrounds a recording, to say what it is, which format it has, and that it's all there.
//
//     signature (8 bytes), format (4), size of the body (8), body, CRC-32 of all that (4)
//
// Numbers have their lowest byte first. A later format may change the body but nothing else, which
// is how a release can tell a format that it doesn't know from damage.
part proofs/envelope

import crc

pub type LoadError = not_a_recording | later_format(Int) | damaged

pub LoadError is Shown {
  fn text(self) -> Text {
    match self {
      :not_a_recording => "these bytes aren't a recording"
      :later_format(number) => "the recording is in format {number}, which needs a later release"
      :damaged => "the recording is damaged, or holds another type of value"
    }
  }
}

const signature: [u8; 8] = ['V', 'e', 'r', 'A', 'r', 'r', 'a', 'y']
const current_format = 1

const format_at = 8
const size_at = 12
const header_size = 20
const checksum_size = 4

pub fn wrap(body: [u8]) -> List<u8> {
  claim is_wrapped(result) and body_of(result) == body

  var out = List<u8>()
  out.reserve_exact(header_size + body.size + checksum_size)
  out.extend(signature)
  out.put_le32(current_format)
  out.put_le64(u64(body.size))
  out.extend(body)
  out.put_le32(crc.crc32(0, out))
  out
}

// Returns the body.
pub fn unwrap(saved: [u8]) -> [u8] fails LoadError {
  claim succeeds == is_wrapped(saved)
  claim if succeeds { result == body_of(saved) }

  if not saved.starts_with(signature) { fail :not_a_recording }

  end = saved.size - checksum_size
  if end < header_size or saved.load_le64(size_at) != u64(end - header_size) { fail :damaged }
  if saved.load_le32(end) != crc.crc32(0, saved[..end]) { fail :damaged }

  format = Int(saved.load_le32(format_at))
  if format > current_format { fail :later_format(format) }
  if format < current_format { fail :damaged }
  saved[header_size..end]
}

// The claims above are written in terms of these definitions.

pub spec fn is_wrapped(saved: [u8]) -> Bool {
  end = saved.size - checksum_size
  end >= header_size
    and saved[..format_at] == signature
    and little_endian(saved[format_at..size_at]) == current_format
    and little_endian(saved[size_at..header_size]) == end - header_size
    and little_endian(saved[end..]) == crc.crc32_of(0, saved[..end])
}

pub spec fn body_of(saved: [u8]) -> [u8] {
  if is_wrapped(saved) { saved[header_size..saved.size - checksum_size] } else { [] }
}

// The bytes have been cut short, added to, or changed in one place.
pub spec fn is_damaged_copy(other: [u8], saved: [u8]) -> Bool {
  if other.size != saved.size {
    return other.is_prefix_of(saved) or saved.is_prefix_of(other)
  }

  any at in 0..saved.size {
    other[at] != saved[at] and other == saved.with_item_at(at, other[at])
  }
}
