// Writes and commits, and then reads the present, the versions and the histories.
import versioned_array { Entry, OutOfRange, VersionedArray }
import ./helpers { committed }

test "a new array is empty, and is version 0" {
  array = VersionedArray<Text>.new()
  expect array.size == 0 and array.latest == 0 and array.at(0).size == 0
}

test "each version keeps its values and its length" {
  var array = committed(["a", "b"])
  array.set(0, "c")
  expect array.pop() == "b"
  expect array.commit() == 2
  array.push("d")
  array.push("e")

  expect array.at(1).to_list() == ["a", "b"]
  expect array.at(2).to_list() == ["c"]
  expect array.at(2).get(1) is none
  expect array.to_list() == ["c", "d", "e"]
}

test "a commit with no changes is still a new version" {
  var array = committed(["a"])
  expect array.commit() == 2
  expect array.at(2).to_list() == ["a"]
}

test "a position that's out of range can't be read or set" {
  var array = committed(["a", "b"])
  _ = array.pop()
  position = each(Int.min_value(), -1, 1, 2, Int.max_value())
  expect array.get(position) is none
  expect array.set(position, "c") fails OutOfRange { size: 1, .. }
  expect array.to_list() == ["a"]
}

test "popping an empty array returns none" {
  var array = committed([])
  expect array.pop() is none and array.size == 0
}

test "a version that hasn't been committed can't be read" {
  var array = committed(["a"])
  array.set(0, "b")
  expect array.at(each(Int.min_value(), -1, 2, Int.max_value())) fails :not_committed(_)
}

test "a value that's itself none is still a value" {
  var array = VersionedArray<Int?>.new()
  array.push(none)
  version = array.commit()
  array.set(0, 7)
  expect array.at(version).to_list() == [none]
  expect array.pop() == some(some(7))
}

test "a history shows each change, and has a gap where the cell was popped" {
  var array = committed(["a"])
  _ = array.commit()
  array.set(0, "b")
  _ = array.commit()
  _ = array.pop()
  _ = array.commit()
  array.push("b")
  _ = array.commit()

  expect array.history(0) == [
    Entry { value: "a", since: 1, until: 3 },
    Entry { value: "b", since: 3, until: 4 },
    Entry { value: "b", since: 5, until: none },
  ]
}

test "a history leaves out what hasn't been committed" {
  var array = committed(["a"])
  array.set(0, "b")
  array.push("c")
  expect array.history(0) == [Entry { value: "a", since: 1, until: none }]
  expect array.history(each(-1, 1, 2)).is_empty()
}
