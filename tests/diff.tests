// Lists the positions that differ between two versions.
import ./helpers { committed }

test "a cell that's changed and changed back isn't listed as different" {
  var array = committed(["a", "b", "c"])
  array.set(0, "x")
  array.set(1, "y")
  _ = array.pop()
  _ = array.commit()
  array.set(0, "a")
  array.push("c")
  _ = array.commit()

  expect array.diff(1, 2) == [0, 1, 2]
  expect array.diff(1, 3) == [1] and array.diff(3, 1) == [1]
}

test "a diff lists the positions that only one version has" {
  array = committed(["a", "b"])
  expect array.diff(0, 1) == [0, 1] and array.diff(1, 0) == [0, 1]
  expect array.diff(1, 1).is_empty()
}

// The size of the array decides which way a diff is worked out.
test "a cell that's popped and pushed back in another version isn't listed as different" {
  var array = committed(List.filled(each(2, 64, 640), "a"))
  array.pin(1)
  array.set(0, "b")
  _ = array.pop()
  _ = array.commit()
  array.push("a")
  _ = array.commit()
  expect array.diff(1, 3) == [0] and array.diff(2, 3) == [array.size - 1]

  array.prune()
  expect array.diff(1, 3) == [0]
}

test "a change and a change back aren't listed once the entry between them is pruned" {
  var array = committed(List.filled(each(2, 64, 640), "a"))
  array.pin(1)
  for value in ["b", "c", "d", "e", "f", "g", "h", "i", "a"].last_items(each(2, 9)) {
    array.set(1, value)
    _ = array.commit()
  }

  array.prune()
  expect array.diff(1, array.latest).is_empty()
}

test "a diff needs both versions to be committed" {
  array = committed(["a"])
  expect array.diff(1, 2) fails :not_committed(2)
  expect array.diff(2, 1) fails :not_committed(2)
}
