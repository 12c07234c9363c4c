// The type in which a store keeps its positions, versions and log indexes.
import ./commits { Version }

internal trait Word {
  // The highest position, version or index that it can hold.
  highest() -> Int
    claim result >= 0

  from_int(number: Int) -> Self
    proved require -2 - Self.highest() <= number <= Self.highest()
    claim result.int() == number

  int(self) -> Int

  // A position and a version together, which say whose a past entry is and when it began.
  type Label: Plain

  label(position: Size, since: Version) -> Self.Label
    proved require position <= Self.highest() and since <= Self.highest()
    claim Self.position_in(result) == position and Self.since_in(result) == since

  position_in(label: Self.Label) -> Size
  since_in(label: Self.Label) -> Version
}

// With these, a cell of Ints is half a cache line, and a slot of the log is a quarter.
pub type Narrow { number: i32 }

// A narrow label is two numbers of 28 bits, which leaves a byte to say that a slot is empty.
const label_bits = 28

// Every number that a narrow store holds is below this.
pub const narrow_limit = 1 << label_bits

pub Narrow is Word {
  fn highest() -> Int { narrow_limit - 1 }
  fn from_int(number: Int) -> Narrow { Narrow { number: i32(number) } }
  fn int(self) -> Int { @number }

  fn label(position: Size, since: Version) -> [u8; 7] {
    if not (position < narrow_limit and since < narrow_limit) { panic("a store that's too narrow") }

    // These are the pieces that the array is then copied in. Any others would stall the processor.
    both = position + since * narrow_limit
    var bytes = [u8(0); 7]
    bytes.store_le32(0, u32.wrap(both))
    bytes.store_le16(4, u16.wrap(both >> 32))
    bytes[6] = u8(both >> 48)
    bytes
  }

  fn position_in(label: [u8; 7]) -> Size { Int(label.load_le32(0)) % narrow_limit }
  fn since_in(label: [u8; 7]) -> Version { Int(label.load_le32(3)) >> (32 - label_bits) }
}

pub type Wide { number: Int }

pub Wide is Word {
  fn highest() -> Int { Int.max_value() }
  fn from_int(number: Int) -> Wide { Wide { number } }
  fn int(self) -> Int { @number }
  fn label(position: Size, since: Version) -> (Size, Version) { (position, since) }
  fn position_in(label: (Size, Version)) -> Size { label.0 }
  fn since_in(label: (Size, Version)) -> Version { label.1 }
}
