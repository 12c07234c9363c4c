// The terms and lemmas for checking a recording.
part of recording

// For each position, the index of its last entry, or -1.
spec fn are_newest<T: Owned>(newest: [Int], entries: [SavedEntry<T>]) -> Bool {
  (every index, entry in entries {
    entry.position < newest.size and index <= newest[entry.position]
  })
    and every position, index in newest {
      index == -1 or (0 <= index < entries.size and entries[index].position == position)
    }
}

// Just the entries before `end` had ended by this version.
spec fn is_end_at<T: Owned>(entries: [SavedEntry<T>], version: Int, end: Int) -> Bool {
  0 <= end <= entries.size
    and every index, entry in entries { (index < end) == (entry.until <= version) }
}

spec fn are_next_since<T: Owned>(next_since: [Int], entries: [SavedEntry<T>], end: Int) -> Bool {
  0 <= end
    and (every index in end..entries.size {
      entries[index].position < next_since.size
        and next_since[entries[index].position] <= entries[index].since
    })
    and every position, since in next_since {
      since == Int.max_value() or any index in end..entries.size {
        entries[index].position == position and entries[index].since == since
      }
    }
}

spec fn passes_step<T: Owned>(
  earlier: Extent,
  later: Extent,
  ended: [SavedEntry<T>],
  next_since: [Int],
) -> Bool {
  later.size <= next_since.size
    and (every position in earlier.size..later.size {
      earlier.number < next_since[position] <= later.number
    })
    and every entry in ended {
      entry.since <= earlier.number
        and entry.position < earlier.size
        and (entry.position >= later.size or next_since[entry.position] <= later.number)
    }
}

// What a step checks, in terms of the entries alone.
spec fn is_whole_between<T: Owned>(
  entries: [SavedEntry<T>],
  earlier: Extent,
  later: Extent,
) -> Bool {
  opaque

  (every position in earlier.size..later.size { has_entry(entries, later.number, position) })
    and (every entry in entries {
      if entry.since <= earlier.number and later.number < entry.until {
        not (earlier.size <= entry.position < later.size)
      }
    })
    and every entry in entries {
      if earlier.number < entry.until <= later.number {
        entry.since <= earlier.number
          and entry.position < earlier.size
          and (entry.position >= later.size or has_entry(entries, later.number, entry.position))
      }
    }
}

spec fn has_whole_steps_from<T: Owned>(
  entries: [SavedEntry<T>],
  versions: [SavedVersion],
  first: Int,
) -> Bool {
  every rank in max(first, 0)..versions.size + 1 {
    is_whole_between(entries, extent_at(versions, rank - 1), extent_at(versions, rank))
  }
}

proof fn step_is_checked<T: Owned>(
  entries: [SavedEntry<T>],
  earlier: Extent,
  later: Extent,
  start: Int,
  end: Int,
  next_since: [Int],
) {
  require is_end_at(entries, earlier.number, start), is_end_at(entries, later.number, end)
  require are_next_since(next_since, entries, end), later.size <= next_since.size
  require start <= end,
    earlier.number < later.number,
    later.size == 0 or later.number < Int.max_value()
  claim passes_step(earlier, later, entries[start..end], next_since)
    == is_whole_between(entries, earlier, later)
}

proof fn steps_are_enough<T: Owned>(entries: [SavedEntry<T>], versions: [SavedVersion]) {
  require are_ascending(versions), every version in versions { version.number <= highest_count }
  claim has_whole_steps_from(entries, versions, 0)
    == (are_whole(versions, entries) and are_seen(entries, versions))

  if has_whole_steps_from(entries, versions, 0) {
    // By induction on the versions, each has an entry at all of its positions.
    prove every rank, version in versions {
      every position in 0..version.size { has_entry(entries, version.number, position) }
    } by {
      nothing_is_missing(entries, versions, rank, position)  // This is the induction.
    }

    // What's there carries forward from the empty version before the first, as above, and what
    // isn't carries back from the empty one after the last.
    prove every version in versions {
      every entry in entries {
        if entry.since <= version.number < entry.until { entry.position < version.size }
      }
    }

    prove every entry in entries {
      any version in versions { entry.since <= version.number < entry.until }
    } by {
      nothing_is_unseen(entries, versions, 0, entry)
    }
  }
}

proof fn nothing_is_missing<T: Owned>(
  entries: [SavedEntry<T>],
  versions: [SavedVersion],
  rank: Int,
  position: Int,
) {
  require are_ascending(versions), has_whole_steps_from(entries, versions, 0)
  require 0 <= rank < versions.size, 0 <= position < versions[rank].size
  decreases rank
  claim has_entry(entries, versions[rank].number, position)

  if rank > 0 and position < versions[rank - 1].size {
    nothing_is_missing(entries, versions, rank - 1, position)
  }
}

proof fn nothing_is_unseen<T: Owned>(
  entries: [SavedEntry<T>],
  versions: [SavedVersion],
  rank: Int,
  entry: SavedEntry<T>,
) {
  require has_whole_steps_from(entries, versions, 0),
    any other in entries { identical(other, entry) }
  require 0 <= rank <= versions.size, extent_at(versions, rank - 1).number < entry.until
  decreases versions.size - rank
  claim any version in versions { entry.since <= version.number < entry.until }

  if extent_at(versions, rank).number < entry.until {
    nothing_is_unseen(entries, versions, rank + 1, entry)
  }
}

pub proof fn positions_need_entries<T: Owned>(entries: [SavedEntry<T>], version: Int, size: Int) {
  require size >= 0, every position in 0..size { has_entry(entries, version, position) }
  claim size <= entries.count(saved => saved.position < size)

  if size > 0 { positions_need_entries(entries, version, size - 1) }
}
