// Loads values that come back without a field that their `==` compared.
import bytes { Anywhere, Bytes }
import random
import versioned_array { Entry, VersionedArray }
import ./helpers { Step, array_after }

data FlashingUnit is Bytes { x: Int, flash: Bool }

data UpgradedUnit { x: Int }

UpgradedUnit is Bytes {
  is_saved = true
  version = 2

  fn upgrade(take old: FlashingUnit) -> UpgradedUnit {
    _ = old.flash
    UpgradedUnit { x: old.x }
  }
}

data TrimmedUnit { x: Int }

TrimmedUnit is Bytes {
  is_saved = true
  removed = ["flash"]
}

// `at_one` and `at_two` are the next release's units with x 1 and x 2.
fn expect_flash_is_dropped<Unit: Owned + Equal + Copy + Bytes<Anywhere>>(
  at_one: Unit,
  at_two: Unit,
) {
  var array = VersionedArray<FlashingUnit>.new()
  array.push(FlashingUnit { x: 1, flash: false })
  _ = array.commit()
  for x in [1, 2] {
    array.set(0, FlashingUnit { x, flash: true })
    _ = array.commit()
  }

  var loaded = VersionedArray<Unit>.load(array.save())
  expect loaded.versions() == [0, 1, 2, 3]
  expect loaded.at(1).to_list() == [at_one] and loaded.at(2).to_list() == [at_one]
  expect loaded.at(3).to_list() == [at_two]
  expect loaded.diff(1, 2).is_empty() and loaded.diff(2, 3) == [0]
  expect loaded.history(0)
    == [Entry { value: at_one, since: 1, until: 3 }, Entry { value: at_two, since: 3, until: none }]
  expect loaded.prune_before(2) == 0
  expect loaded.prune_before(3) == 1
}

test "a change that an upgrade loses is no change" {
  expect_flash_is_dropped(UpgradedUnit { x: 1 }, UpgradedUnit { x: 2 })
}

test "a change to a field that's been removed is no change" {
  expect_flash_is_dropped(TrimmedUnit { x: 1 }, TrimmedUnit { x: 2 })
}

data Hit { x: Int, count: Int = 0 }

Hit is Bytes { skip count }

fn one_hit() -> VersionedArray<Hit> {
  var array = VersionedArray<Hit>.new()
  array.push(Hit { x: 1 })
  _ = array.commit()
  array
}

test "a run of changes that the saved form loses is one entry, and so is a write after it" {
  var array = one_hit()
  array.set(0, Hit { x: 1, count: 1 })
  array.pin(array.commit())
  array.set(0, Hit { x: 1, count: 2 })
  _ = array.commit()
  array.set(0, Hit { x: 1, count: 3 })

  var loaded = VersionedArray<Hit>.load(array.save())
  expect array.history(0).size == 3
  expect loaded.versions() == [0, 1, 2, 3] and loaded.is_pinned(2)
  expect loaded.history(0) == [Entry { value: Hit { x: 1 }, since: 1, until: none }]
  expect loaded.commit() == 4
  expect loaded.history(0) == [Entry { value: Hit { x: 1 }, since: 1, until: none }]
  expect loaded.prune() == 0
  expect loaded.versions() == [2, 4]
}

test "a value that's popped and pushed back with only a lost change is no change" {
  var array = one_hit()
  _ = array.pop()
  array.push(Hit { x: 1, count: 1 })
  array.push(Hit { x: 2 })

  var loaded = VersionedArray<Hit>.load(array.save())
  expect loaded.commit() == 2
  expect loaded.diff(1, 2) == [1]
  expect loaded.history(0) == [Entry { value: Hit { x: 1 }, since: 1, until: none }]
}

const either_side_of_a_gap: List<Entry<Hit>> = [
  Entry { value: Hit { x: 1 }, since: 1, until: 2 },
  Entry { value: Hit { x: 1 }, since: 3, until: none },
]

test "entries with a pop between them stay apart" {
  var array = one_hit()
  _ = array.pop()
  _ = array.commit()
  array.push(Hit { x: 1, count: 1 })
  _ = array.commit()

  loaded = VersionedArray<Hit>.load(array.save())
  expect loaded.history(0) == either_side_of_a_gap
  expect loaded.at(2).size == 0 and loaded.diff(1, 3).is_empty()
}

test "entries with a pruned one between them stay apart" {
  var array = one_hit()
  array.pin(1)
  array.set(0, Hit { x: 5 })
  _ = array.commit()
  array.set(0, Hit { x: 1, count: 1 })
  array.pin(array.commit())
  array.set(0, Hit { x: 1, count: 2 })
  _ = array.commit()
  expect array.prune() == 1

  loaded = VersionedArray<Hit>.load(array.save())
  expect loaded.versions() == [1, 3, 4] and loaded.history(0) == either_side_of_a_gap
}

// Its `==` allows a difference of 1, so it isn't transitive.
type Rough { x: Int, count: Int = 0 }

Rough is Bytes { skip count }

Rough is Equal {
  fn equals(self, other: Rough) -> Bool { (@x - other.x).abs() <= 1 and @count == other.count }
}

test "a value is compared with the one that its run has kept, so a slow drift isn't lost" {
  var array = VersionedArray<Rough>.new()
  array.push(Rough { x: 0 })
  for count, x in [0, 1, -1, 0, 1, 2, 3, 4] {
    array.set(0, Rough { x, count })
    _ = array.commit()
  }

  history = VersionedArray<Rough>.load(array.save()).history(0)
  expect history.map(entry => (entry.value.x, Int(entry.since))) == [(0, 1), (2, 6), (4, 8)]
}

data Scratch { count: Int = 0 }

Scratch is Bytes { skip count }

test "a saved form may lose everything" {
  var array = VersionedArray<Scratch>.new()
  for count in 1..=3 {
    array.push(Scratch { count })
    array.set(0, Scratch { count })
    if count < 3 { _ = array.commit() }
  }

  loaded = VersionedArray<Scratch>.load(array.save())
  expect loaded.size == 3 and loaded.at(1).size == 1 and loaded.at(2).size == 2
  expect loaded.history(0) == [Entry { value: Scratch {}, since: 1, until: none }]
}

// `==` compares x and the flash, and the saved form has x and the label. So the label shows which
// of two equal values was kept.
type Mark { x: Bool, flash: Bool = false, label: u8 }

Mark is Bytes { skip flash }

Mark is Equal {
  fn equals(self, other: Mark) -> Bool { @x == other.x and @flash == other.flash }
}

fn Mark.as_it_comes_back(self) -> Mark { Mark { ..self, flash: false } }

fn history_as_it_comes_back(saved: [Entry<Mark>]) -> List<Entry<Mark>> {
  var entries = List<Entry<Mark>>()
  for entry in saved {
    value = entry.value.as_it_comes_back()
    if edit entries.last() is some(last) and last.until == entry.since and last.value == value {
      last.until = entry.until
    } else {
      entries.push(Entry { ..entry, value })
    }
  }

  entries
}

fn expect_loaded_from(loaded: VersionedArray<Mark>, array: VersionedArray<Mark>) {
  expect loaded.versions() == array.versions()
  expect loaded.to_list() == array.to_list().map(mark => mark.as_it_comes_back())
  latest = loaded.at(loaded.latest).to_list()
  var longest = 0
  for version in array.versions() {
    marks = array.at(version).to_list().map(mark => mark.as_it_comes_back())
    expect loaded.at(version).to_list() == marks
    expect loaded.is_pinned(version) == array.is_pinned(version)
    positions = List.filled_by(max(marks.size, latest.size), position => position)
    expect loaded.diff(version, loaded.latest)
      == positions.filter(at => marks.get(at) != latest.get(at))
    longest = max(longest, marks.size)
  }

  for position in 0..=longest {
    (found, expected) =
      (loaded.history(position), history_as_it_comes_back(array.history(position)))
    expect found == expected
    expect found.map(entry => entry.value.label) == expected.map(entry => entry.value.label)
  }
}

fn expect_it_loads(steps: [Step<Mark>]) {
  var array = array_after(steps)
  var loaded = VersionedArray<Mark>.load(array.save())
  expect_loaded_from(loaded, array)

  // This shows which uncommitted writes were kept.
  expect loaded.commit() == array.commit()
  expect_loaded_from(loaded, array)
}

test "any array loads as its values come back, and stores only changes" (steps: List<Step<Mark>>) {
  expect_it_loads(steps)
}

// Generated lists are mostly too short to give several cells a run of lost changes.
test "an array with a long past loads as its values come back, and stores only changes" {
  var rng = random.new(each(0..100))
  expect_it_loads(List.filled_by(150, step => {
    mark = Mark { x: rng.chance(0.3), flash: rng.chance(0.5), label: u8(step) }
    match rng.below(20) {
      0..=7 => :set(u8(rng.below(4)), mark)
      8..=10 => :push(mark)
      11..=12 => :pop
      13..=16 => :commit
      17..=18 => :commit_and_pin
      else => :prune_before(u8(rng.below(6)))
    }
  }))
}
