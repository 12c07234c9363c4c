// Stores values whose `==` holds for two that differ, or fails for one and itself.
import versioned_array { VersionedArray }

test "== decides what counts as a change" {
  var array = VersionedArray<F64>.new()
  array.push(0.0)
  array.push(0.0 / 0.0)
  _ = array.commit()
  array.set(0, -0.0)
  array.set(1, 0.0 / 0.0)
  _ = array.commit()
  expect array.to_list()[0].bits() == 0
  expect array.diff(1, 2) == [1]
}

test "a NaN that was left alone isn't listed as different" {
  var array = VersionedArray<F64>.new()
  array.push(0.0 / 0.0)
  first = array.commit()
  second = array.commit()
  expect array.diff(first, second).is_empty()
}

// The size of the array decides which way a diff is worked out.
test "a NaN in both versions is listed just if it was written in between" {
  var array = VersionedArray<F64>.new()
  for _ in 0..each(2, 64, 640) { array.push(0.0 / 0.0) }
  array.pin(array.commit())
  for number in 0..each(1, 20) {
    array.set(1, F64(number))
    _ = array.commit()
  }

  array.set(1, 0.0 / 0.0)
  last = array.commit()
  array.set(0, 0.0 / 0.0)
  if each(false, true) { array.prune() }
  expect array.diff(1, last) == [1] and array.diff(last, last).is_empty()
}

test "a Map that only differs in its order isn't a change" {
  var array = VersionedArray<Map<Text, Int>>.new()
  array.push(Map.of_pairs([("a", 1), ("b", 2)]))
  _ = array.commit()
  array.set(0, Map.of_pairs([("b", 2), ("a", 1)]))
  expect array.to_list()[0].keys() == ["a", "b"]
}

// README.md suggests this type.
type Reading { number: F64 }

Reading is Equal {
  fn equals(self, other: Reading) -> Bool { @number.bits() == other.number.bits() }
}

test "a type's own == can make -0.0 a change, and let a NaN be changed back" {
  var array = VersionedArray<Reading>.new()
  nan = Reading { number: 0.0 / 0.0 }
  array.push(Reading { number: 0.0 })
  array.push(nan)
  _ = array.commit()
  array.set(0, Reading { number: -0.0 })
  array.set(1, Reading { number: 1.0 })
  _ = array.commit()
  array.set(1, nan)
  _ = array.commit()
  expect array.at(3).to_list()[0].number.bits() == 1 << 63
  expect array.diff(1, 3) == [0]
}

test "a Reading can't tell one NaN from another" {
  var array = VersionedArray<Reading>.new()
  array.push(Reading { number: F64.from_bits(0x7ff8_0000_0000_0001) })
  _ = array.commit()
  array.set(0, Reading { number: F64.from_bits(0x7ff8_0000_0000_0002) })
  _ = array.commit()
  expect array.diff(1, 2).is_empty() and array.history(0).size == 1
}

type Name { text: Text }

Name is Equal {
  fn equals(self, other: Name) -> Bool { @text.equals_no_case_ascii(other.text) }
}

test "a write that's == to the committed value brings that one back" {
  var array = VersionedArray<Name>.new()
  array.push(Name { text: "Ann" })
  _ = array.commit()
  array.set(0, Name { text: "Bob" })
  array.set(0, Name { text: "ANN" })
  expect array.to_list().map(name => name.text) == ["Ann"]
  expect array.commit() == 2
  expect array.diff(1, 2).is_empty() and array.history(0).size == 1
}
