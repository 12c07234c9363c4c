// The terms and lemmas for merging a recording's entries.
part of recording

// The repeats before `end` have been merged, and the entries that they emptied are still there.
spec fn are_emptied_from<T: Owned + Equal>(
  entries: [SavedEntry<T>],
  saved: [SavedEntry<T>],
  end: Int,
) -> Bool {
  opaque

  claim if result {
    entries.size == saved.size
      and every index, entry in entries { entry.position == saved[index].position }
  }

  0 <= end <= entries.size
    and entries.size == saved.size
    and (every index, entry in entries {
      entry.position == saved[index].position
        and entry.until == saved[index].until
        and 0 < entry.since <= entry.until
    })
    and (every index in end..entries.size { identical(entries[index], saved[index]) })
    and (every j in 0..end {
      every i in 0..j {
        entries[i].is_empty()
          or entries[j].is_empty()
          or (entries[i].comes_before(entries[j]) and entries[j].is_distinct_from(entries[i]))
      }
    })
    and (every piece in saved {
      any run in entries { run.includes(piece) }
    })
    and (every index, run in entries {
      if run.is_empty() {
        any next in index + 1..end { saved[next].position == run.position }
      } else {
        run.is_made_from(saved)
      }
    })
    and (not are_changes(saved) or identical(entries, saved))
}

// `previous` is the index of the cell's entry before the one at `index`, or -1.
proof fn one_more_is_merged<T: Owned + Equal>(
  after: [SavedEntry<T>],
  before: [SavedEntry<T>],
  saved: [SavedEntry<T>],
  previous: Int,
  index: Int,
) {
  require are_ordered(saved),
    are_emptied_from(before, saved, index),
    -1 <= previous < index < saved.size
  require previous == -1 or saved[previous].position == saved[index].position
  require every i in previous + 1..index { saved[i].position != saved[index].position }
  require if previous >= 0 and before[index].repeats(before[previous]) {
    after.size == before.size
      and identical(after[index], SavedEntry { ..before[previous], until: before[index].until })
      and identical(after[previous], SavedEntry { ..before[index], until: before[previous].until })
      and every i, entry in before { i == previous or i == index or identical(after[i], entry) }
  } else {
    identical(after, before)
  }

  claim are_emptied_from(after, saved, index + 1)

  prove previous == -1 or not before[previous].is_empty()
  prove every piece in saved {
    any run in after { run.includes(piece) }
  }
}

proof fn merged_past_is_well_formed<T: Owned + Equal>(
  versions: [SavedVersion],
  saved: [SavedEntry<T>],
  emptied: [SavedEntry<T>],
) {
  require past_is_well_formed(versions, saved), are_within_limits(versions, saved.size)
  require are_emptied_from(emptied, saved, saved.size)

  spec merged = emptied.filter(entry => not entry.is_empty())
  claim past_is_well_formed_and_merged(versions, merged) and are_merged_from(merged, saved)
  claim every version in versions { version.size <= merged.size }
  claim if are_changes(saved) { identical(merged, saved) }

  versions_see_as_before(versions, saved, merged)
  latest_stays_last(last_of(versions), saved, emptied)
  prove every version in versions { version.size <= merged.size } by {
    positions_need_entries(merged, version.number, version.size)
  }
}

proof fn versions_see_as_before<T: Owned + Equal>(
  versions: [SavedVersion],
  saved: [SavedEntry<T>],
  merged: [SavedEntry<T>],
) {
  require are_whole(versions, saved), are_seen(saved, versions), are_merged_from(merged, saved)
  claim are_whole(versions, merged) and are_seen(merged, versions)

  prove every version in versions {
    every run in merged {
      if run.since <= version.number < run.until { has_entry(saved, version.number, run.position) }
    }
  }
}

proof fn latest_stays_last<T: Owned + Equal>(
  latest: SavedVersion,
  saved: [SavedEntry<T>],
  emptied: [SavedEntry<T>],
) {
  require are_ordered(saved), is_latest_last(saved, latest), latest.size <= saved.size
  require are_emptied_from(emptied, saved, saved.size)
  claim is_latest_last(emptied.filter(entry => not entry.is_empty()), latest)

  ended = saved.size - latest.size
  filter_all(emptied[ended..], entry => not entry.is_empty())
  filter_join(emptied[..ended], emptied[ended..], entry => not entry.is_empty())
  prove identical(emptied, emptied[..ended] + emptied[ended..])
}
