// Looks inside an array, at its store and its recording, and checks the words of its errors. The
// tests of what its calls answer are in tests/.
import ./recording { Draft, SavedEntry, SavedVersion, Write }
import ./tests/against_plain { any_small_shape, expect_same_as_plain }
import ./tests/helpers { committed, one_cell }

test "an emptied array takes no room once its pinned past is pruned" {
  var array = committed(["a", "b"])
  array.pin(1)
  while array.pop() is not none {}
  _ = array.commit()
  array.prune()
  array.unpin(1)
  array.prune()
  expect array.store.footprint() == 0 and array.commits.footprint() == 1
}

test "writes that cancel out take no room" {
  var array = committed(["a", "b"])
  footprint = array.store.footprint()
  for _ in 0..10 {
    array.set(0, "x")
    _ = array.pop()
    array.set(0, "a")
    array.push("b")
  }

  _ = array.commit()
  expect array.store.footprint() == footprint
}

test "an array that's pruned as it's written doesn't keep growing" {
  var array = committed(["a", "b", "c"])
  array.pin(1)
  for round in 0..50 {
    array.set(0, "{round}")
    _ = array.commit()
    array.prune()
    expect array.store.footprint() <= 10
  }

  expect array.at(1).to_list() == ["a", "b", "c"]
}

test "an array that's given a cutoff as it's written doesn't keep growing" {
  var array = committed(["a", "b", "c"])
  array.pin(1)
  for round in 0..500 {
    array.set(0, "{round}")
    array.prune_before(array.commit() - 9)

    // That's 3 cells, 10 past entries and their holes, and twice the 11 versions.
    expect array.store.footprint() <= 3 + 10 + 33 and array.commits.footprint() <= 22
  }

  expect array.at(1).to_list() == ["a", "b", "c"]
}

test "widening an array changes none of its answers" (seed: Int, when: u8) {
  set_time_limit(480s)
  expect_same_as_plain(any_small_shape(seed), seed, (edit array) => {
    if array.latest == when % 50 { array.store.widen() }
  })
}

test "a recording has the readable versions and their pins, and no pruned entry" {
  var array = one_cell(["a", "b", "c"])
  array.pin(1)
  array.pin(1)
  array.prune()
  expect array.record().versions
    == [SavedVersion { number: 1, size: 1, pins: 2 }, SavedVersion { number: 3, size: 1, pins: 0 }]

  expect array.record().entries == [
    SavedEntry { position: 0, since: 1, until: 2, value: "a" },
    SavedEntry { position: 0, since: 3, until: 4, value: "c" },
  ]
}

test "a recording keeps the uncommitted writes apart from the entries" {
  var array = committed(["a", "b", "c"])
  entries = array.record().entries
  array.set(1, "x")
  _ = array.pop()
  sets: List<Write<Text>> = [Write { position: 1, value: "x" }]
  expect array.record().draft == Draft { pops: 1, sets, pushes: [] }
  expect array.record().entries == entries

  array.push("c")
  array.push("d")
  expect array.record().draft == Draft { pops: 0, sets, pushes: ["d"] }
  expect array.record().entries == entries
}

expect "{OutOfRange { position: 3, size: 2 }}" == "position 3 is outside an array of size 2"
expect "{VersionError.not_committed(9)}" == "version 9 hasn't been committed"
expect "{VersionError.pruned(9)}" == "version 9 has been pruned"
expect "{NotPinned { version: 9 }}" == "version 9 isn't pinned"
