// Builds the arrays that tests start from.
import versioned_array { VersionedArray }

// Version 1 has these values.
pub fn committed(values: [Text]) -> VersionedArray<Text> {
  var array = VersionedArray<Text>.new()
  for value in values { array.push(value) }
  _ = array.commit()
  array
}

// Version 1 is ["a"], version 2 is ["b"], and so on.
pub fn one_cell(values: [Text]) -> VersionedArray<Text> {
  var array = committed([values[0]])
  for value in values[1..] {
    array.set(0, value)
    _ = array.commit()
  }

  array
}

// A call that any array accepts. A `set`'s position wraps around, and a cutoff is counted back from
// the latest version.
pub type Step<Value: Owned> =
  | set(u8, Value)
  | push(Value)
  | pop
  | commit
  | commit_and_pin
  | prune
  | prune_before(u8)

// `stored` turns the step's value into the one that the array is given.
pub fn take_step<T: Owned + Equal + Copy, Value: Owned>(
  edit array: VersionedArray<T>,
  step: Step<Value>,
  stored: fn(Value) -> T,
) {
  match step {
    :set(pick, value) => if array.size > 0 { array.set(Int(pick) % array.size, stored(value)) }
    :push(value) => array.push(stored(value))
    :pop => _ = array.pop()
    :commit => _ = array.commit()
    :commit_and_pin => array.pin(array.commit())
    :prune => _ = array.prune()
    :prune_before(age) => _ = array.prune_before(array.latest - age)
  }
}

pub fn array_after<T: Owned + Equal + Copy>(steps: [Step<T>]) -> VersionedArray<T> {
  var array = VersionedArray<T>.new()
  for step in steps { take_step(edit array, step, value => value) }
  array
}
