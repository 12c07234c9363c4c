// Builds the arrays that tests start from.
import versioned_array { VersionedArray }

// Version 1 has these values.
pub fn committed(values: [Text]) -> VersionedArray<Text> {
  var array = VersionedArray<Text>.new()
  for value in values { array.push(value) }
  _ = array.commit()
  array
}

// Version 1 is ["a"], version 2 is ["b"], and so on.
pub fn one_cell(values: [Text]) -> VersionedArray<Text> {
  var array = committed([values[0]])
  for value in values[1..] {
    array.set(0, value)
    _ = array.commit()
  }

  array
}
