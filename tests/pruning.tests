// Pins versions, and drops them with `prune` and `prune_before`.
import versioned_array { Entry, NotPinned, VersionedArray }
import ./helpers { committed, one_cell }

test "a prune keeps only what the pinned versions and the present see" {
  var array = one_cell(["a", "b", "c", "a"])
  array.pin(1)
  expect array.prune() == 2
  expect array.versions() == [1, 4]
  expect array.history(0)
    == [Entry { value: "a", since: 1, until: 2 }, Entry { value: "a", since: 4, until: none }]

  expect array.diff(1, 4).is_empty()
  expect array.prune() == 0
}

test "a pruned version is refused, even if its entries are still there" {
  var array = one_cell(["a", "a"])
  expect array.prune() == 0
  expect array.at(1) fails :pruned(1)
  expect array.diff(2, 1) fails :pruned(1)
  expect array.pin(1) fails :pruned(1)
  expect array.pin(3) fails :not_committed(3)
}

test "a prune keeps both the latest commit and what's been written since" {
  var array = one_cell(["a", "b"])
  array.set(0, "c")
  array.push("d")
  expect array.prune() == 1
  expect array.at(2).to_list() == ["b"] and array.to_list() == ["c", "d"]
}

test "one reader's unpin doesn't release a version that another has pinned" {
  var array = one_cell(["a", "b"])
  array.pin(1)
  array.pin(1)
  array.unpin(1)
  array.prune()
  expect array.at(1).get(0) == "a"

  array.unpin(1)
  expect array.unpin(1) fails NotPinned { version: 1 }
  expect array.at(1).get(0) == "a"
  array.prune()
  expect array.at(1) fails :pruned(1)
}

test "a pinned version keeps its length when the array is emptied" {
  var array = committed(["a", "b"])
  array.pin(1)
  while array.pop() is not none {}
  _ = array.commit()
  expect array.prune() == 0
  expect array.at(1).size == 2 and array.at(1).to_list() == ["a", "b"]

  array.unpin(1)
  expect array.prune() == 2
}

// Versions 1 to 4 are [10, 20], [11, 20], [12, 20, 30] and [12, 21, 30].
fn four_versions() -> VersionedArray<Int> {
  var array = VersionedArray<Int>.new()
  array.push(10)
  array.push(20)
  _ = array.commit()
  array.set(0, 11)
  _ = array.commit()
  array.set(0, 12)
  array.push(30)
  _ = array.commit()
  array.set(1, 21)
  _ = array.commit()
  array
}

test "the versions before the cutoff are dropped, and the rest are left as they are" {
  var array = four_versions()
  expect array.prune_before(3) == 2
  expect array.versions() == [3, 4]
  expect array.at(each(0, 1, 2)) fails :pruned(_)
  expect array.at(3).to_list() == [12, 20, 30] and array.diff(3, 4) == [1]
  expect array.history(1)
    == [Entry { value: 20, since: 1, until: 4 }, Entry { value: 21, since: 4, until: none }]
}

test "a cutoff may be pruned or negative, but not after the latest version" {
  var array = four_versions()
  array.prune_before(3)
  for cutoff in [3, 2, 0, -599, Int.min_value()] { expect array.prune_before(cutoff) == 0 }
  expect array.prune_before(5) fails :not_committed(5)
  expect array.prune_before(Int.max_value()) fails :not_committed(_)
  expect array.versions() == [3, 4]

  expect array.prune_before(4) == 1
  expect array.versions() == [4]
}

test "a cutoff of 0 or less leaves even version 0" {
  var array = four_versions()
  expect array.prune_before(each(0, -599)) == 0
  expect array.versions() == [0, 1, 2, 3, 4]
}

test "a cutoff leaves the uncommitted writes" {
  var array = VersionedArray<Int>.new()
  for value in 1..=3 { array.push(value) }
  _ = array.commit()
  _ = array.pop()
  _ = array.commit()
  array.set(0, 9)
  _ = array.pop()

  expect array.prune_before(2) == 1
  expect array.to_list() == [9] and array.at(2).to_list() == [1, 2]
  expect array.history(2).is_empty()
  expect array.commit() == 3
  expect array.diff(2, 3) == [0, 1]
}

test "what a cutoff removed isn't saved" {
  var array = VersionedArray<Text>.new()
  array.push("apple")
  _ = array.commit()
  for fruit in ["banana", "cherry"] {
    array.set(0, fruit)
    _ = array.commit()
  }

  expect array.prune_before(2) == 1
  saved = array.save()
  expect not saved.contains("apple")

  var loaded = VersionedArray<Text>.load(saved)
  expect loaded.versions() == [2, 3] and loaded.at(2).to_list() == ["banana"]
  expect loaded.prune() == 1
  expect loaded.versions() == [3]
}

test "a viewer keeps its last 600 versions" {
  set_time_limit(120s)
  var array = VersionedArray<Int>.new(), removed = 0
  for _ in 0..100_000 { array.push(0) }
  _ = array.commit()
  for n in 1..=50_000 {
    array.set(n, n)
    removed += array.prune_before(array.commit() - 599)
  }

  expect removed == 49_401
  expect array.versions() == List.filled_by(600, offset => 49_402 + offset)
  expect array.diff(49_402, 50_001) == List.filled_by(599, offset => 49_402 + offset)
}

test "a pinned version outlasts the cutoff, until it's unpinned" {
  var array = four_versions()
  array.pin(1)
  expect array.prune_before(4) == 1
  expect array.versions() == [1, 4] and array.at(1).to_list() == [10, 20]

  array.unpin(1)
  expect array.prune_before(1) == 0 and array.versions() == [1, 4]
  expect array.prune_before(each(2, 4)) == 2 and array.versions() == [4]
}

test "a cutoff among pruned versions leaves the unpinned ones after it" {
  var array = four_versions()
  for version in [1, 3] { array.pin(version) }
  array.prune()
  for version in [1, 3] { array.unpin(version) }

  expect array.prune_before(2) == 1
  expect array.versions() == [3, 4] and array.at(3).to_list() == [12, 20, 30]
}

// The one cell holds n in version n. A cutoff has left the latest, 8, and the pinned 2, 4 and 6.
fn pinned_behind_a_cutoff() -> VersionedArray<Int> {
  var array = VersionedArray<Int>.new()
  array.push(0)
  for n in 1..=8 {
    array.set(0, n)
    _ = array.commit()
  }

  for version in [2, 4, 6] { array.pin(version) }
  expect array.prune_before(8) == 4 and array.versions() == [2, 4, 6, 8]
  array
}

test "if neither of a diff's versions can be read, the error is about the first" {
  array = pinned_behind_a_cutoff()
  expect array.diff(3, 9) fails :pruned(3)
  expect array.diff(9, 3) fails :not_committed(9)
}

test "each unpinned version waits for a cutoff past it, and a pinned one between them stays" {
  var array = pinned_behind_a_cutoff()
  for version in [6, 2] { array.unpin(version) }

  expect array.prune_before(5) == 1 and array.versions() == [4, 6, 8]
  expect array.prune_before(6) == 0
  expect array.prune_before(7) == 1 and array.versions() == [4, 8]
  expect array.at(4).to_list() == [4]
}

test "a version that was unpinned before a save can be pinned again, or else is dropped" {
  var array = pinned_behind_a_cutoff()
  for version in [2, 4] { array.unpin(version) }

  var loaded = VersionedArray<Int>.load(array.save())
  expect loaded.versions() == [2, 4, 6, 8]
  loaded.pin(2)
  expect loaded.prune_before(8) == 1 and loaded.versions() == [2, 6, 8]
}

test "pruning a copy leaves the original as it was" {
  original = pinned_behind_a_cutoff()
  var copied = copy original
  copied.unpin(4)
  copied.set(0, 9)
  expect copied.commit() == 9
  expect copied.prune() == 2 and copied.versions() == [2, 6, 9]
  expect original.versions() == [2, 4, 6, 8] and original.is_pinned(4)
  expect original.to_list() == [8]
}
