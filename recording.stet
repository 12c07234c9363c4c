// All that an array's calls can tell about it, as plain lists that don't depend on its layout.
//
// A recording is *well formed* if it keeps each of an array's rules that isn't about values, and
// *merged* if a cell's value changes wherever two of its entries meet. Its *past* is its versions
// and entries, without the draft. An array's own recording is both well formed and merged, but its
// values may come back changed. So loading checks the first, and then brings about the second.
part merging, proofs/recording, proofs/merging

import ./commits { Version }

pub data Recording<T: Owned> {
  // The versions that can be read, oldest first, so the last is the latest.
  versions: List<SavedVersion>,
  // The committed entries of all the cells, in the order that they ended. Those that the latest
  // version sees come last, in order of position.
  entries: List<SavedEntry<T>>,
  draft: Draft<T>,
}

pub data SavedVersion { number: Version, size: Size, pins: Int } where pins >= 0

// If the latest version sees the entry, `until` is the number after that.
pub data SavedEntry<T: Owned> { position: Size, since: Version, until: Version, value: T }

// The calls that lead from the latest version to the present: pops, then sets in order of position,
// and then pushes.
pub data Draft<T: Owned> { pops: Size, sets: List<Write<T>>, pushes: List<T> }

pub data Write<T: Owned> { position: Size, value: T }

// No program lives to make this many commits or pins. A recording that claimed nearly 2^63 would
// let the next one stop the program.
pub const highest_count = 1 << 62

// Whether some array could have saved this, whatever its values have come back as. The time and
// memory that this takes follow the lengths of its lists, whatever numbers are in them.
pub fn Recording.check_well_formed(self) -> Bool {
  claim result == @is_well_formed()

  latest = @versions.last() else return false
  has_possible_versions(@versions, @entries.size)
    and has_latest_last(@entries, latest)
    and has_ordered_entries(@entries, longest(@versions))
    and has_whole_versions(@entries, @versions)
    and @draft.fits(latest.size)
}

// How many positions the versions have between them.
pub fn longest(versions: [SavedVersion]) -> Size {
  claim result == longest_of(versions)

  var size: Size = 0
  for version in versions { size = max(size, version.size) }
  size
}

fn has_possible_versions(versions: [SavedVersion], entry_count: Size) -> Bool {
  claim result == (are_ascending(versions) and are_within_limits(versions, entry_count))

  for rank, version in versions {
    if rank > 0 and version.number <= versions[rank - 1].number { return false }
    if version.number > highest_count or version.pins > highest_count { return false }

    // Each position needs an entry, so this limits the tables that are indexed by position.
    if version.size > entry_count { return false }
  }

  true
}

fn has_latest_last<T: Owned>(entries: [SavedEntry<T>], latest: SavedVersion) -> Bool {
  claim result == is_latest_last(entries, latest)

  ended = entries.size - latest.size
  for index, entry in entries {
    if index < ended {
      if entry.until > latest.number { return false }
    } else if entry.until - 1 != latest.number or entry.position != index - ended {
      return false
    }
  }

  true
}

// The entries are in the order that they ended, and each follows the one before it in its cell.
fn has_ordered_entries<T: Owned>(entries: [SavedEntry<T>], position_count: Size) -> Bool {
  claim result
    == (are_ordered(entries) and every entry in entries { entry.position < position_count })

  var newest = List.filled(position_count, -1)
  for index, entry in entries {
    invariant are_ordered(entries[..index]) and are_newest(newest, entries[..index])

    if not (0 < entry.since < entry.until and entry.position < position_count) { return false }
    if index > 0 and entry.until < entries[index - 1].until { return false }
    if entries.get(newest[entry.position]) is some(earlier) and entry.since < earlier.until {
      return false
    }

    newest[entry.position] = index
  }

  true
}

// A version's number and size. There's an empty one before the first and after the last.
type Extent { number: Int, size: Size }

fn extent_at(versions: [SavedVersion], rank: Int) -> Extent {
  if versions.get(rank) is some(version) {
    return Extent { number: version.number, size: version.size }
  }

  Extent { number: if rank < 0 { -1 } else { Int.max_value() }, size: 0 }
}

// Each version sees an entry at just the positions below its size, and each entry is seen.
//
// Trying each position of each version could take far too long. So this goes back through the
// versions, and only looks at what changed between one and the next.
fn has_whole_versions<T: Owned>(entries: [SavedEntry<T>], versions: [SavedVersion]) -> Bool {
  proved require are_ascending(versions) and are_ordered(entries)
  proved require every version in versions { version.number <= highest_count }
  proved require every entry in entries { entry.position < longest_of(versions) }
  claim result == (are_whole(versions, entries) and are_seen(entries, versions))

  proof steps_are_enough(entries, versions)

  // For each position, when the first of its entries from `end` on began.
  var next_since = List.filled(longest(versions), Int.max_value())
  var end = entries.size
  for rank in reverse 0..versions.size + 1 {
    invariant next_since.size == longest_of(versions)
    invariant has_whole_steps_from(entries, versions, rank)
    invariant is_end_at(entries, extent_at(versions, rank - 1).number, end)
    invariant are_next_since(next_since, entries, end)

    (earlier, later) = (extent_at(versions, rank - 1), extent_at(versions, rank))
    start = entries.partition_point(entry => entry.until <= earlier.number)
    ended = entries[start..end]
    proof step_is_checked(entries, earlier, later, start, end, next_since)
    if not is_whole_step(earlier, later, ended, next_since) { return false }

    for index in reverse start..end {
      invariant next_since.size == longest_of(versions)
        and are_next_since(next_since, entries, index)

      next_since[entries[index].position] = entries[index].since
    }

    end = start
  }

  true
}

// `ended` has the entries that ended after one version and by the next.
fn is_whole_step<T: Owned>(
  earlier: Extent,
  later: Extent,
  ended: [SavedEntry<T>],
  next_since: [Int],
) -> Bool {
  proved require later.size <= next_since.size
  claim result == passes_step(earlier, later, ended, next_since)

  // A position that was added has an entry that began in between.
  for position in earlier.size..later.size {
    if not (earlier.number < next_since[position] <= later.number) { return false }
  }

  // The earlier version sees each entry that ended, and the later has another unless it's shorter.
  ended.all(
    entry => entry.since <= earlier.number
      and entry.position < earlier.size
      and (entry.position >= later.size or next_since[entry.position] <= later.number)
  )
}

// No position is set twice, or one long value could be compared with any number of short ones.
fn Draft.fits(self, latest_size: Size) -> Bool {
  claim result == @is_within(latest_size)

  for index, write in @sets {
    if index > 0 and write.position <= @sets[index - 1].position { return false }
    if write.position >= latest_size - @pops { return false }
  }

  @pops <= latest_size
}

// The claims above are written in terms of these definitions.

pub spec fn Recording.is_well_formed_and_merged<T: Owned + Equal>(self) -> Bool {
  @is_well_formed() and are_changes(@entries)
}

// Its past is well formed, its counts aren't too high, and its draft fits the latest version.
pub spec fn Recording.is_well_formed(self) -> Bool {
  past_is_well_formed(@versions, @entries)
    and are_within_limits(@versions, @entries.size)
    and @draft.is_within(last_of(@versions).size)
}

pub spec fn past_is_well_formed_and_merged<T: Owned + Equal>(
  versions: [SavedVersion],
  entries: [SavedEntry<T>],
) -> Bool {
  past_is_well_formed(versions, entries) and are_changes(entries)
}

pub spec fn past_is_well_formed<T: Owned>(
  versions: [SavedVersion],
  entries: [SavedEntry<T>],
) -> Bool {
  versions.size > 0
    and are_ascending(versions)
    and are_ordered(entries)
    and is_latest_last(entries, last_of(versions))
    and are_whole(versions, entries)
    and are_seen(entries, versions)
}

pub spec fn Draft.is_within(self, latest_size: Int) -> Bool {
  @pops <= latest_size
    and (every write in @sets { write.position < latest_size - @pops })
    and every index in 1..@sets.size { @sets[index - 1].position < @sets[index].position }
}

pub spec fn last_of(versions: [SavedVersion]) -> SavedVersion {
  versions.last() else SavedVersion { number: 0, size: 0, pins: 0 }
}

pub spec fn longest_of(versions: [SavedVersion]) -> Size {
  claim every version in versions { version.size <= result }
  claim result == 0 or any version in versions { version.size == result }

  last = versions.last() else return 0
  max(longest_of(versions[..versions.size - 1]), last.size)
}

pub spec fn are_ascending(versions: [SavedVersion]) -> Bool {
  every j in 0..versions.size {
    every i in 0..j { versions[i].number < versions[j].number }
  }
}

pub spec fn are_within_limits(versions: [SavedVersion], entry_count: Int) -> Bool {
  every version in versions {
    version.number <= highest_count
      and version.pins <= highest_count
      and version.size <= entry_count
  }
}

pub spec fn is_latest_last<T: Owned>(entries: [SavedEntry<T>], latest: SavedVersion) -> Bool {
  ended = entries.size - latest.size
  every index, entry in entries {
    if index < ended {
      entry.until <= latest.number
    } else {
      entry.until == latest.number + 1 and entry.position == index - ended
    }
  }
}

pub spec fn are_ordered<T: Owned>(entries: [SavedEntry<T>]) -> Bool {
  (every entry in entries { 0 < entry.since < entry.until }) and every j in 0..entries.size {
    every i in 0..j { entries[i].comes_before(entries[j]) }
  }
}

pub spec fn SavedEntry.comes_before(self, later: SavedEntry<T>) -> Bool {
  @until <= if @position == later.position { later.since } else { later.until }
}

// Wherever two entries of a cell meet, its value changed.
pub spec fn are_changes<T: Owned + Equal>(entries: [SavedEntry<T>]) -> Bool {
  opaque

  every j in 0..entries.size {
    every i in 0..j { entries[j].is_distinct_from(entries[i]) }
  }
}

pub spec fn SavedEntry.is_distinct_from<T: Owned + Equal>(self, earlier: SavedEntry<T>) -> Bool {
  @position != earlier.position or @since != earlier.until or @value != earlier.value
}

pub spec fn SavedEntry.is_at(self, version: Int, position: Int) -> Bool {
  @position == position and @since <= version < @until
}

pub spec fn has_entry<T: Owned>(entries: [SavedEntry<T>], version: Int, position: Int) -> Bool {
  any entry in entries { entry.is_at(version, position) }
}

// Each version sees an entry at just the positions below its size.
pub spec fn are_whole<T: Owned>(versions: [SavedVersion], entries: [SavedEntry<T>]) -> Bool {
  every version in versions {
    (every position in 0..version.size { has_entry(entries, version.number, position) })
      and every entry in entries {
        if entry.since <= version.number < entry.until { entry.position < version.size }
      }
  }
}

pub spec fn are_seen<T: Owned>(entries: [SavedEntry<T>], versions: [SavedVersion]) -> Bool {
  every entry in entries {
    any version in versions { entry.since <= version.number < entry.until }
  }
}

pub spec fn last_set<T: Owned>(sets: [Write<T>], position: Int) -> T? {
  claim position >= 0 or result is none

  last = sets.last() else return none
  if last.position == position {
    some(last.value)
  } else {
    last_set(sets[..sets.size - 1], position)
  }
}
