// All that an array's calls can tell about it, as plain lists that don't depend on its layout.
import ./commits { Version }

pub data Recording<T: Owned> {
  // The versions that can be read, oldest first, so the last is the latest.
  versions: List<SavedVersion>,
  // The committed entries of all the cells, in the order that they ended. Those that the latest
  // version sees come last, in order of position.
  entries: List<SavedEntry<T>>,
  draft: Draft<T>,
}

pub data SavedVersion { number: Version, size: Size, pins: Int } where pins >= 0

// If the latest version sees the entry, `until` is the number after that.
pub data SavedEntry<T: Owned> { position: Size, since: Version, until: Version, value: T }

// The calls that lead from the latest version to the present: pops, then sets, and then pushes.
pub data Draft<T: Owned> { pops: Size, sets: List<Write<T>>, pushes: List<T> }

pub data Write<T: Owned> { position: Size, value: T }

// No program lives to make this many commits or pins. A recording that claimed nearly 2^63 would
// let the next one stop the program.
pub const highest_count = 1 << 62

// Whether the recording keeps all of an array's rules. The time and memory that this takes follow
// the lengths of its lists, whatever numbers are in them.
pub fn Recording.is_possible<T: Owned + Equal>(self) -> Bool {
  latest = @versions.last() else return false
  has_possible_versions(@versions, @entries.size)
    and has_latest_last(@entries, latest)
    and has_ordered_entries(@entries, longest(@versions))
    and has_whole_versions(@entries, @versions)
    and @draft.fits(latest.size)
}

// How many positions the versions have between them.
pub fn longest(versions: [SavedVersion]) -> Size {
  var size: Size = 0
  for version in versions { size = max(size, version.size) }
  size
}

fn has_possible_versions(versions: [SavedVersion], entry_count: Size) -> Bool {
  for row, version in versions {
    if row > 0 and version.number <= versions[row - 1].number { return false }
    if version.number > highest_count or version.pins > highest_count { return false }

    // Each position needs an entry, so this limits the tables that are indexed by position.
    if version.size > entry_count { return false }
  }

  true
}

fn has_latest_last<T: Owned>(entries: [SavedEntry<T>], latest: SavedVersion) -> Bool {
  ended = entries.size - latest.size
  for index, entry in entries {
    if index < ended {
      if entry.until > latest.number { return false }
    } else if entry.until - 1 != latest.number or entry.position != index - ended {
      return false
    }
  }

  true
}

// The entries are in the order that they ended, and each follows the one before it in its cell.
fn has_ordered_entries<T: Owned + Equal>(entries: [SavedEntry<T>], position_count: Size) -> Bool {
  var newest = List.filled(position_count, -1)
  for index, entry in entries {
    if not (0 < entry.since < entry.until and entry.position < position_count) { return false }
    if index > 0 and entry.until < entries[index - 1].until { return false }
    if entries.get(newest[entry.position]) is some(earlier) and not entry.follows(earlier) {
      return false
    }

    newest[entry.position] = index
  }

  true
}

// They don't overlap, and if they meet, the value changed.
fn SavedEntry.follows<T: Owned + Equal>(self, earlier: SavedEntry<T>) -> Bool {
  earlier.until < @since or (earlier.until == @since and @value != earlier.value)
}

// A version's number and size. There's an empty one before the first and after the last.
type Extent { number: Int, size: Size }

fn extent_at(versions: [SavedVersion], row: Int) -> Extent {
  if versions.get(row) is some(version) {
    return Extent { number: version.number, size: version.size }
  }

  Extent { number: if row < 0 { -1 } else { Int.max_value() }, size: 0 }
}

// Each version sees an entry at just the positions below its size, and each entry is seen.
//
// Trying each position of each version could take far too long. So this goes back through the
// versions, and only looks at what changed between one and the next.
fn has_whole_versions<T: Owned>(entries: [SavedEntry<T>], versions: [SavedVersion]) -> Bool {
  // For each position, when the first of its entries from `end` on began.
  var next_since = List.filled(longest(versions), Int.max_value())
  var end = entries.size
  for row in reverse 0..versions.size + 1 {
    (earlier, later) = (extent_at(versions, row - 1), extent_at(versions, row))
    start = entries.partition_point(entry => entry.until <= earlier.number)
    ended = entries[start..end]
    if not is_whole_step(earlier, later, ended, next_since) { return false }

    for entry in ended { next_since[entry.position] = entry.since }
    end = start
  }

  true
}

// `ended` has the entries that ended after one version and by the next.
fn is_whole_step<T: Owned>(
  earlier: Extent,
  later: Extent,
  ended: [SavedEntry<T>],
  next_since: [Int],
) -> Bool {
  // A position that was added has an entry that began in between.
  for position in earlier.size..later.size {
    if not (earlier.number < next_since[position] <= later.number) { return false }
  }

  // The earlier version sees each entry that ended, and the later has another unless it's shorter.
  ended.all(
    entry => entry.since <= earlier.number
      and entry.position < earlier.size
      and (entry.position >= later.size or next_since[entry.position] <= later.number)
  )
}

fn Draft.fits(self, latest_size: Size) -> Bool {
  @pops <= latest_size and @sets.all(write => write.position < latest_size - @pops)
}
