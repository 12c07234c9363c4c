import ./recording { Draft, SavedEntry, SavedVersion, Write }
import ./tests/against_plain { any_small_shape, expect_same_as_plain }
import ./tests/helpers { committed, one_cell }

test "a new array is empty, and is version 0" {
  array = VersionedArray<Text>.new()
  expect array.size == 0 and array.latest == 0 and array.at(0).size == 0
}

test "each version keeps its values and its length" {
  var array = committed(["a", "b"])
  array.set(0, "c")
  expect array.pop() == "b"
  expect array.commit() == 2
  array.push("d")
  array.push("e")

  expect array.at(1).to_list() == ["a", "b"]
  expect array.at(2).to_list() == ["c"]
  expect array.at(2).get(1) is none
  expect array.to_list() == ["c", "d", "e"]
}

test "a commit with no changes is still a new version" {
  var array = committed(["a"])
  expect array.commit() == 2
  expect array.at(2).to_list() == ["a"]
}

test "a position that's out of range can't be read or set" {
  var array = committed(["a", "b"])
  _ = array.pop()
  position = each(Int.min_value(), -1, 1, 2, Int.max_value())
  expect array.get(position) is none
  expect array.set(position, "c") fails OutOfRange { size: 1, .. }
  expect array.to_list() == ["a"]
}

test "popping an empty array returns none" {
  var array = committed([])
  expect array.pop() is none and array.size == 0
}

test "a version that hasn't been committed can't be read" {
  var array = committed(["a"])
  array.set(0, "b")
  expect array.at(each(Int.min_value(), -1, 2, Int.max_value())) fails :not_committed(_)
}

test "a value that's itself none is still a value" {
  var array = VersionedArray<Int?>.new()
  array.push(none)
  version = array.commit()
  array.set(0, 7)
  expect array.at(version).to_list() == [none]
  expect array.pop() == some(some(7))
}

test "a cell that's changed and changed back isn't listed as different" {
  var array = committed(["a", "b", "c"])
  array.set(0, "x")
  array.set(1, "y")
  _ = array.pop()
  _ = array.commit()
  array.set(0, "a")
  array.push("c")
  _ = array.commit()

  expect array.diff(1, 2) == [0, 1, 2]
  expect array.diff(1, 3) == [1] and array.diff(3, 1) == [1]
}

test "a diff lists the positions that only one version has" {
  array = committed(["a", "b"])
  expect array.diff(0, 1) == [0, 1] and array.diff(1, 0) == [0, 1]
  expect array.diff(1, 1).is_empty()
}

// The size of the array decides which way a diff is worked out.
test "a cell that's popped and pushed back in another version isn't listed as different" {
  var array = committed(List.filled(each(2, 64, 640), "a"))
  array.pin(1)
  array.set(0, "b")
  _ = array.pop()
  _ = array.commit()
  array.push("a")
  _ = array.commit()
  expect array.diff(1, 3) == [0] and array.diff(2, 3) == [array.size - 1]

  array.prune()
  expect array.diff(1, 3) == [0]
}

test "a change and a change back aren't listed once the entry between them is pruned" {
  var array = committed(List.filled(each(2, 64, 640), "a"))
  array.pin(1)
  for value in ["b", "c", "d", "e", "f", "g", "h", "i", "a"].last_items(each(2, 9)) {
    array.set(1, value)
    _ = array.commit()
  }

  array.prune()
  expect array.diff(1, array.latest).is_empty()
}

test "a diff needs both versions to be committed" {
  array = committed(["a"])
  expect array.diff(1, 2) fails :not_committed(2)
  expect array.diff(2, 1) fails :not_committed(2)
}

test "a NaN that was left alone isn't listed as different" {
  var array = VersionedArray<F64>.new()
  array.push(0.0 / 0.0)
  first = array.commit()
  second = array.commit()
  expect array.diff(first, second).is_empty()
}

test "== decides what counts as a change" {
  var array = VersionedArray<F64>.new()
  array.push(0.0)
  array.push(0.0 / 0.0)
  _ = array.commit()
  array.set(0, -0.0)
  array.set(1, 0.0 / 0.0)
  _ = array.commit()
  expect array.to_list()[0].bits() == 0
  expect array.diff(1, 2) == [1]
}

// The size of the array decides which way a diff is worked out.
test "a NaN in both versions is listed just if it was written in between" {
  var array = VersionedArray<F64>.new()
  for _ in 0..each(2, 64, 640) { array.push(0.0 / 0.0) }
  array.pin(array.commit())
  for number in 0..each(1, 20) {
    array.set(1, F64(number))
    _ = array.commit()
  }

  array.set(1, 0.0 / 0.0)
  last = array.commit()
  array.set(0, 0.0 / 0.0)
  if each(false, true) { array.prune() }
  expect array.diff(1, last) == [1] and array.diff(last, last).is_empty()
}

test "a Map that only differs in its order isn't a change" {
  var array = VersionedArray<Map<Text, Int>>.new()
  array.push(Map.of_pairs([("a", 1), ("b", 2)]))
  _ = array.commit()
  array.set(0, Map.of_pairs([("b", 2), ("a", 1)]))
  expect array.to_list()[0].keys() == ["a", "b"]
}

// README.md suggests this type.
type Reading { number: F64 }

Reading is Equal {
  fn equals(self, other: Reading) -> Bool { @number.bits() == other.number.bits() }
}

test "a type's own == can make -0.0 a change, and let a NaN be changed back" {
  var array = VersionedArray<Reading>.new()
  nan = Reading { number: 0.0 / 0.0 }
  array.push(Reading { number: 0.0 })
  array.push(nan)
  _ = array.commit()
  array.set(0, Reading { number: -0.0 })
  array.set(1, Reading { number: 1.0 })
  _ = array.commit()
  array.set(1, nan)
  _ = array.commit()
  expect array.at(3).to_list()[0].number.bits() == 1 << 63
  expect array.diff(1, 3) == [0]
}

test "a history shows each change, and has a gap where the cell was popped" {
  var array = committed(["a"])
  _ = array.commit()
  array.set(0, "b")
  _ = array.commit()
  _ = array.pop()
  _ = array.commit()
  array.push("b")
  _ = array.commit()

  expect array.history(0) == [
    Entry { value: "a", since: 1, until: 3 },
    Entry { value: "b", since: 3, until: 4 },
    Entry { value: "b", since: 5, until: none },
  ]
}

test "a history leaves out what hasn't been committed" {
  var array = committed(["a"])
  array.set(0, "b")
  array.push("c")
  expect array.history(0) == [Entry { value: "a", since: 1, until: none }]
  expect array.history(each(-1, 1, 2)).is_empty()
}

test "an emptied array takes no room once its pinned past is pruned" {
  var array = committed(["a", "b"])
  array.pin(1)
  while array.pop() is not none {}
  _ = array.commit()
  array.prune()
  array.unpin(1)
  array.prune()
  expect array.store.room() == 0 and array.commits.room() == 1
}

test "writes that cancel out take no room" {
  var array = committed(["a", "b"])
  room = array.store.room()
  for _ in 0..10 {
    array.set(0, "x")
    _ = array.pop()
    array.set(0, "a")
    array.push("b")
  }

  _ = array.commit()
  expect array.store.room() == room
}

test "an array that's pruned as it's written doesn't keep growing" {
  var array = committed(["a", "b", "c"])
  array.pin(1)
  for round in 0..50 {
    array.set(0, "{round}")
    _ = array.commit()
    array.prune()
    expect array.store.room() <= 10
  }

  expect array.at(1).to_list() == ["a", "b", "c"]
}

test "an array that's given a cutoff as it's written doesn't keep growing" {
  var array = committed(["a", "b", "c"])
  array.pin(1)
  for round in 0..500 {
    array.set(0, "{round}")
    array.prune_before(array.commit() - 9)

    // That's 3 cells, 10 past entries and their holes, and twice the 11 versions.
    expect array.store.room() <= 3 + 10 + 33 and array.commits.room() <= 22
  }

  expect array.at(1).to_list() == ["a", "b", "c"]
}

test "widening an array changes none of its answers" (seed: Int, when: u8) {
  set_time_limit(480s)
  expect_same_as_plain(any_small_shape(seed), seed, (edit array) => {
    if array.latest == when % 50 { array.store.widen() }
  })
}

test "a recording has the readable versions and their pins, and no pruned entry" {
  var array = one_cell(["a", "b", "c"])
  array.pin(1)
  array.pin(1)
  array.prune()
  expect array.record().versions
    == [SavedVersion { number: 1, size: 1, pins: 2 }, SavedVersion { number: 3, size: 1, pins: 0 }]

  expect array.record().entries == [
    SavedEntry { position: 0, since: 1, until: 2, value: "a" },
    SavedEntry { position: 0, since: 3, until: 4, value: "c" },
  ]
}

test "a recording keeps the uncommitted writes apart from the entries" {
  var array = committed(["a", "b", "c"])
  entries = array.record().entries
  array.set(1, "x")
  _ = array.pop()
  sets: List<Write<Text>> = [Write { position: 1, value: "x" }]
  expect array.record().draft == Draft { pops: 1, sets, pushes: [] }
  expect array.record().entries == entries

  array.push("c")
  array.push("d")
  expect array.record().draft == Draft { pops: 0, sets, pushes: ["d"] }
  expect array.record().entries == entries
}

expect "{OutOfRange { position: 3, size: 2 }}" == "position 3 is outside an array of size 2"
expect "{VersionError.not_committed(9)}" == "version 9 hasn't been committed"
expect "{VersionError.pruned(9)}" == "version 9 has been pruned"
expect "{NotPinned { version: 9 }}" == "version 9 isn't pinned"
