import random

fn version(number: Version, size: Size) -> SavedVersion { SavedVersion { number, size, pins: 0 } }

fn entry(position: Size, since: Version, until: Version, value: Int) -> SavedEntry<Int> {
  SavedEntry { position, since, until, value }
}

// Version 2 is [10, 20], version 5 is [11], and version 6 is [11, 20].
fn sample() -> Recording<Int> {
  Recording {
    versions: [version(2, 2), version(5, 1), version(6, 2)],
    entries: [entry(0, 1, 3, 10), entry(1, 2, 4, 20), entry(0, 4, 7, 11), entry(1, 6, 7, 20)],
    draft: Draft { pops: 1, sets: [Write { position: 0, value: 12 }], pushes: [30] },
  }
}

fn allows(change: fn(edit Recording<Int>)) -> Bool {
  var saved = sample()
  change(edit saved)
  saved.check_well_formed()
}

expect sample().check_well_formed()

test "the versions are in order, and there's at least one" {
  expect not allows((edit saved) => saved.versions.swap(0, 1))
  expect not allows((edit saved) => saved.versions.insert(0, version(2, 2)))
  expect not allows((edit saved) => saved.versions.clear())
}

test "a cell's entries can't overlap, but may meet whatever their values are" {
  expect not allows((edit saved) => saved.entries[2].since = 2)
  expect allows((edit saved) => saved.entries[2] = entry(0, 3, 7, 11))
  expect allows((edit saved) => saved.entries[2] = entry(0, 3, 7, 10))
  expect allows((edit saved) => saved.entries[2] = entry(0, 4, 7, 10))
}

test "a version has an entry at each position below its size, and at no other" {
  expect not allows((edit saved) => saved.entries[2].since = 6)
  expect not allows((edit saved) => saved.entries[0].since = 3)
  expect not allows((edit saved) => saved.entries[3].since = 5)
  expect not allows((edit saved) => saved.versions[1].size = each(0, 2))
}

test "version 0 is empty" {
  expect not allows((edit saved) => saved.entries[0].since = 0)
}

test "an entry that no version sees would have been pruned" {
  expect not allows((edit saved) => saved.entries.insert(1, entry(0, 3, 4, 99)))
}

test "the uncommitted writes are in range" {
  expect not allows((edit saved) => saved.draft.pops = each(2, 3))
  expect not allows((edit saved) => saved.draft.sets[0].position = 1)
}

test "no position is set twice" {
  expect not allows((edit saved) => saved.draft.sets.push(Write { position: 0, value: 13 }))
}

test "huge numbers are refused, and no room is made for them" {
  expect not allows((edit saved) => saved.versions[each(0..3)].size = 1 << 48)
  expect not allows((edit saved) => saved.entries[each(0..4)].position = 1 << 48)
  expect not allows((edit saved) => saved.entries[3].until = Int.max_value())
}

test "a count that no program could reach is refused" {
  count = each(highest_count, highest_count + 1, Int.max_value() - 1)
  expect allows((edit saved) => saved.versions[0].pins = count) == (count == highest_count)
  expect allows((edit saved) => {
    saved.versions[2].number = count
    for edit last in saved.entries[2..] { last.until = count + 1 }
  }) == (count == highest_count)
}

// The rules that aren't about values, with no care for speed: each version is tried at each
// position.
fn check_slowly(saved: Recording<Int>) -> Bool {
  (versions, entries) = (saved.versions, saved.entries)
  latest = versions.last() else return false
  for rank, found in versions {
    seen = entries.filter(held => held.since <= found.number < held.until)
    positions = seen.map(held => Int(held.position))
    if positions.sorted() != List.filled_by(found.size, position => position) { return false }
    if found.number == latest.number and not positions.is_sorted() { return false }
    if versions[..rank].any(earlier => earlier.number >= found.number) { return false }
  }

  for index, held in entries {
    if held.since == 0 or held.until > latest.number + 1 { return false }
    if not versions.any(found => held.since <= found.number < held.until) { return false }
    for earlier in entries[..index] {
      if earlier.until > held.until { return false }
      if earlier.position != held.position { continue }
      if earlier.until > held.since { return false }
    }
  }

  true
}

fn has_a_repeat(entries: [SavedEntry<Int>]) -> Bool {
  entries.any(
    a => entries.any(b => a.position == b.position and a.until == b.since and a.value == b.value)
  )
}

fn mutate(edit saved: Recording<Int>, edit rng: random.Rng) {
  (rank, index) = (rng.below(saved.versions.size), rng.below(saved.entries.size))
  (number, size) = (rng.below(9), rng.below(4))
  match rng.below(10) {
    0 => saved.versions[rank].number = number
    1 => saved.versions[rank].size = size
    2 => saved.versions.insert(rank, version(number, size))
    3 => if saved.versions.size > 1 { _ = saved.versions.remove(rank) }
    4 => saved.entries[index].position = size
    5 => saved.entries[index].since = number
    6 => saved.entries[index].until = number
    7 => saved.entries[index].value = size
    8 => saved.entries.insert(index, entry(size, number, number + 1 + rng.below(3), rng.below(3)))
    else => if saved.entries.size > 1 { _ = saved.entries.remove(index) }
  }
}

// Wanders from one possible recording to another, so that the impossible ones are near misses.
test "the quick check agrees with trying every version and position" {
  set_time_limit(120s)
  var rng = random.new(each(0..20))
  var saved = Recording { ..sample(), draft: Draft { pops: 0, sets: [], pushes: [] } }
  for _ in 0..10_000 {
    var next = copy saved
    for _ in 0..=rng.below(3) { mutate(edit next, edit rng) }
    expect next.check_well_formed() == check_slowly(next)
    if not next.check_well_formed() { continue }

    merged = next.merged()
    expect check_slowly(merged) and not has_a_repeat(merged.entries)
    expect (merged == next) == not has_a_repeat(next.entries)
    saved = next
  }
}
