// The type in which a store keeps its positions, versions and log indexes.

pub trait Word {
  from_int(number: Int) -> Self
  int(self) -> Int
}

// With these, a cell of Ints is half a cache line.
pub type Narrow { number: i32 }

// Every number that a narrow store holds is below this, and above minus this.
pub const narrow_limit = (1 << 31) - 2

pub Narrow is Word {
  fn from_int(number: Int) -> Narrow { Narrow { number: i32(number) } }
  fn int(self) -> Int { @number }
}

pub type Wide { number: Int }

pub Wide is Word {
  fn from_int(number: Int) -> Wide { Wide { number } }
  fn int(self) -> Int { @number }
}
