// Loads bytes that have the right length and checksum, but that no array saved.
// It's here, and not in tests/, because it writes them with the package's private modules.
import random
import ./versioned_array { VersionedArray }
import ./encoding
import ./envelope
import ./recording { Draft, Recording, SavedEntry, SavedVersion, highest_count }
import ./tests/helpers { Step, array_after }

fn forged(versions: [SavedVersion], entries: [SavedEntry<Int>]) -> List<u8> {
  draft = Draft<Int> { pops: 0, sets: [], pushes: [] }
  envelope.wrap(encoding.encode(Recording { versions, entries, draft }))
}

test "overlapping entries are damaged" {
  since = each(2, 3)
  saved = forged(
    [SavedVersion { number: 1, size: 1, pins: 0 }, SavedVersion { number: 3, size: 1, pins: 0 }],
    [
      SavedEntry { position: 0, since: 1, until: 3, value: 7 },
      SavedEntry { position: 0, since, until: 4, value: 8 },
    ],
  )

  if since == 2 {
    expect VersionedArray<Int>.load(saved) fails :damaged
  } else {
    expect VersionedArray<Int>.load(saved).to_list() == [8]
  }
}

test "impossible entries are damaged, even if merging their equal values would hide that" {
  versions = [
    SavedVersion { number: 1, size: 1, pins: 0 },
    SavedVersion { number: 3, size: 1, pins: 0 },
  ]

  // The middle entry is one that no version sees, or is empty, or ends before it starts.
  (since, until) = each((2, 3), (2, 2), (3, 2))
  entries = [(1, since), (since, until), (until, 4)].map(held => SavedEntry {
    position: 0,
    since: held.0,
    until: held.1,
    value: 7,
  })

  expect VersionedArray<Int>.load(forged(versions, entries)) fails :damaged
}

test "huge numbers cost nothing, and every call works on the array that they give" {
  latest = each((1 << 28) - 3, (1 << 28) - 2, (1 << 28) - 1, 1 << 28, highest_count)
  saved = forged(
    [SavedVersion { number: latest, size: 1, pins: highest_count }],
    [SavedEntry { position: 0, since: latest, until: latest + 1, value: 7 }],
  )

  var array = VersionedArray<Int>.load(saved)
  expect array.save() == saved

  array.pin(latest)
  for step in 1..=3 {
    array.set(0, step)
    expect array.commit() == latest + step
  }

  expect array.prune() == 2 and array.versions() == [latest, latest + 3]
  expect array.at(latest).to_list() == [7] and array.diff(latest, latest + 3) == [0]
  expect array.history(0).map(entry => Int(entry.since)) == [latest, latest + 3]
}

fn random_step(edit rng: random.Rng) -> Step<Int> {
  match rng.below(12) {
    0..=2 => :set(u8(rng.below(256)), rng.below(3))
    3..=5 => :push(rng.below(3))
    6..=7 => :pop
    8..=9 => :commit
    10 => :commit_and_pin
    else => :prune
  }
}

// The versions, the histories and the diffs all tell the same story.
fn expect_consistent(array: VersionedArray<Int>) {
  for version in array.versions() {
    values = array.at(version).to_list()
    latest = array.at(array.latest).to_list()
    positions = List.filled_by(max(values.size, latest.size), position => position)
    expect array.diff(version, array.latest)
      == positions.filter(position => values.get(position) != latest.get(position))

    for position in 0..=positions.size {
      seen = array.history(position)
        .filter(entry => entry.since <= version < (entry.until else array.latest + 1))
      expect seen.size <= 1 and seen.first()?.value == values.get(position)
    }
  }
}

test "a body that's been tampered with is damaged, or else gives a consistent array" {
  set_time_limit(120s)
  var rng = random.new(each(0..30)), accepted = 0
  saved = array_after(List.filled_by(40, _ => random_step(edit rng))).save()
  for _ in 0..500 {
    var body = copy envelope.unwrap(saved)
    for _ in 0..=rng.below(2) { body[rng.below(body.size)] = u8(rng.below(12)) }
    var array = VersionedArray<Int>.load(envelope.wrap(body)) catch :damaged { continue }
    accepted += 1
    expect_consistent(array)

    for version in array.versions() {
      if array.is_pinned(version) { array.unpin(version) }
    }

    _ = array.commit()
    array.prune()
    expect_consistent(VersionedArray<Int>.load(array.save()))
  }

  expect 0 < accepted < 500
}
