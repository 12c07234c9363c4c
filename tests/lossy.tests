// Loads values that come back without a field that their `==` compared.
import bytes { Anywhere, Bytes }
import versioned_array { Entry, VersionedArray }

data FlashingUnit is Bytes { x: Int, flash: Bool }

data UpgradedUnit { x: Int }

UpgradedUnit is Bytes {
  is_saved = true
  version = 2

  fn upgrade(take old: FlashingUnit) -> UpgradedUnit {
    _ = old.flash
    UpgradedUnit { x: old.x }
  }
}

data TrimmedUnit { x: Int }

TrimmedUnit is Bytes {
  is_saved = true
  removed = ["flash"]
}

// `at_one` and `at_two` are the next release's units with x 1 and x 2.
fn expect_flash_is_dropped<Unit: Owned + Equal + Copy + Bytes<Anywhere>>(
  at_one: Unit,
  at_two: Unit,
) {
  var array = VersionedArray<FlashingUnit>.new()
  array.push(FlashingUnit { x: 1, flash: false })
  _ = array.commit()
  for x in [1, 2] {
    array.set(0, FlashingUnit { x, flash: true })
    _ = array.commit()
  }

  var loaded = VersionedArray<Unit>.load(array.save())
  expect loaded.versions() == [0, 1, 2, 3]
  expect loaded.at(1).to_list() == [at_one] and loaded.at(2).to_list() == [at_one]
  expect loaded.at(3).to_list() == [at_two]
  expect loaded.diff(1, 2).is_empty() and loaded.diff(2, 3) == [0]
  expect loaded.history(0)
    == [Entry { value: at_one, since: 1, until: 3 }, Entry { value: at_two, since: 3, until: none }]
  expect loaded.prune_before(2) == 0
  expect loaded.prune_before(3) == 1
}

test "a change that an upgrade loses is no change" {
  expect_flash_is_dropped(UpgradedUnit { x: 1 }, UpgradedUnit { x: 2 })
}

test "a change to a field that's been removed is no change" {
  expect_flash_is_dropped(TrimmedUnit { x: 1 }, TrimmedUnit { x: 2 })
}

data Hit { x: Int, count: Int = 0 }

Hit is Bytes { skip count }

fn one_hit() -> VersionedArray<Hit> {
  var array = VersionedArray<Hit>.new()
  array.push(Hit { x: 1 })
  _ = array.commit()
  array
}

test "a run of changes that the saved form loses is one entry, and so is a write after it" {
  var array = one_hit()
  array.set(0, Hit { x: 1, count: 1 })
  array.pin(array.commit())
  array.set(0, Hit { x: 1, count: 2 })
  _ = array.commit()
  array.set(0, Hit { x: 1, count: 3 })

  var loaded = VersionedArray<Hit>.load(array.save())
  expect array.history(0).size == 3
  expect loaded.versions() == [0, 1, 2, 3] and loaded.is_pinned(2)
  expect loaded.history(0) == [Entry { value: Hit { x: 1 }, since: 1, until: none }]
  expect loaded.commit() == 4
  expect loaded.history(0) == [Entry { value: Hit { x: 1 }, since: 1, until: none }]
  expect loaded.prune() == 0
  expect loaded.versions() == [2, 4]
}

const either_side_of_a_gap: List<Entry<Hit>> = [
  Entry { value: Hit { x: 1 }, since: 1, until: 2 },
  Entry { value: Hit { x: 1 }, since: 3, until: none },
]

test "entries with a pop between them stay apart" {
  var array = one_hit()
  _ = array.pop()
  _ = array.commit()
  array.push(Hit { x: 1, count: 1 })
  _ = array.commit()

  loaded = VersionedArray<Hit>.load(array.save())
  expect loaded.history(0) == either_side_of_a_gap
  expect loaded.at(2).size == 0 and loaded.diff(1, 3).is_empty()
}

test "entries with a pruned one between them stay apart" {
  var array = one_hit()
  array.pin(1)
  array.set(0, Hit { x: 5 })
  _ = array.commit()
  array.set(0, Hit { x: 1, count: 1 })
  array.pin(array.commit())
  array.set(0, Hit { x: 1, count: 2 })
  _ = array.commit()
  expect array.prune() == 1

  loaded = VersionedArray<Hit>.load(array.save())
  expect loaded.versions() == [1, 3, 4] and loaded.history(0) == either_side_of_a_gap
}
