// Lemmas about timelines and recordings: a sound timeline gives a well-formed, merged recording,
// and such a recording is rebuilt as a sound timeline.
part of timeline

// A copy of each version, made from the entries that it sees. A dropped one has this width.
pub spec fn copies_of<T: Owned>(
  entries: [SavedEntry<T>],
  by_version: [Commit?],
  width: Int,
) -> List<List<T?>> {
  opaque

  claim are_copies(result, entries, by_version, width)

  if by_version.size == 0 { return [] }
  version = by_version.size - 1
  values = copy_of(entries, version, size_or(by_version[version], width))
  copies_of(entries, by_version[..version], width) + [values]
}

pub spec fn are_copies<T: Owned>(
  copies: [List<T?>],
  entries: [SavedEntry<T>],
  by_version: [Commit?],
  width: Int,
) -> Bool {
  copies.size == by_version.size and every version, values in copies {
    values.size == size_or(by_version[version], width) and is_copy(values, entries, version)
  }
}

spec fn size_or(found: Commit?, width: Int) -> Int {
  if found is some(commit) { commit.size } else { max(width, 0) }
}

spec fn copy_of<T: Owned>(entries: [SavedEntry<T>], version: Int, size: Int) -> List<T?> {
  opaque

  claim result.size == max(size, 0) and is_copy(result, entries, version)

  if size <= 0 { return [] }
  copy_of(entries, version, size - 1) + [value_seen(entries, version, size - 1)]
}

spec fn is_copy<T: Owned>(values: [T?], entries: [SavedEntry<T>], version: Int) -> Bool {
  every position, value in values { identical(value, value_seen(entries, version, position)) }
}

spec fn value_seen<T: Owned>(entries: [SavedEntry<T>], version: Int, position: Int) -> T? {
  opaque

  claim if result is some(value) {
    any saved in entries {
      saved.is_at(version, position) and identical(saved.value, value)
    }
  } else {
    not recording.has_entry(entries, version, position)
  }

  index = try entries.find_where(saved => saved.is_at(version, position))
  some(entries[index].value)
}

pub proof fn rebuilt_is_sound<T: Owned + Equal>(
  line: Timeline<T>,
  versions: [SavedVersion],
  entries: [SavedEntry<T>],
) {
  require recording.past_is_well_formed_and_merged(versions, entries),
    commits.match_versions(line.commits, versions)
  require are_copies(line.copies, entries, line.commits, recording.longest_of(versions))
  require line.current.size == recording.last_of(versions).size
  require entries.size == line.ended.size + line.current.size
  require log.match_entries(line.ended, entries[..line.ended.size])
  require every position, last in line.current {
    last.until is none and line.has_latest_entry(position, entries[line.ended.size + position])
  }

  require every version in 0..line.commits.size {
    if line.at(version) is some(commit) { is_end_at(line.ended, version, commit.log_end) }
  }

  claim line.is_sound() and line.has_past(versions, entries)

  prove every past in line.ended { past.value is not none }

  copies_are_right(line, versions, entries)
  prove every index, saved in entries {
    line.is_run(saved.position, saved.since, saved.until)
      and identical(line.value_at(saved.since, saved.position), some(saved.value))
      and line.is_seen(saved.since, saved.until)
  } by {
    entry_is_a_run(line, entries, index)
  }

  prove every index, past in line.ended { log.matches_entry(past, entries[index]) }
  prove line.has_right_commits()
  prove line.has_true_entries()
  prove line.is_in_order()
  prove every index, saved in entries {
    every version in saved.since..saved.until { line.covers(version, saved.position) }
  } by {
    prove if index < line.ended.size { log.matches_entry(line.ended[index], saved) }
  }

  prove line.has_enough()
}

// The copies have just the values that the entries say.
spec fn Timeline.is_copied_from(self, entries: [SavedEntry<T>]) -> Bool {
  (every saved in entries {
    saved.until <= @copies.size and every version in saved.since..saved.until {
      identical(@value_at(version, saved.position), some(saved.value))
    }
  })
    and every version in 0..@copies.size {
      every position in 0..@copies[version].size {
        @value_at(version, position) is none or recording.has_entry(entries, version, position)
      }
    }
}

proof fn copies_are_right<T: Owned + Equal>(
  line: Timeline<T>,
  versions: [SavedVersion],
  entries: [SavedEntry<T>],
) {
  require recording.past_is_well_formed_and_merged(versions, entries),
    commits.match_versions(line.commits, versions)
  require are_copies(line.copies, entries, line.commits, recording.longest_of(versions))
  claim line.is_copied_from(entries)

  prove every saved in entries {
    every version in saved.since..saved.until {
      identical(line.value_at(version, saved.position), some(saved.value))
    }
  } by {
    prove identical(value_seen(entries, version, saved.position), some(saved.value))
  }
}

proof fn entry_is_a_run<T: Owned + Equal>(line: Timeline<T>, entries: [SavedEntry<T>], index: Int) {
  require recording.are_ordered(entries), recording.are_changes(entries)
  require line.is_copied_from(entries), 0 <= index < entries.size

  spec saved = entries[index]
  claim line.is_run(saved.position, saved.since, saved.until)
}

// The saved entries are true, and are all that the readable versions see.
proof fn saved_are_true<T: Owned + Equal>(line: Timeline<T>, entries: [SavedEntry<T>]) {
  require line.is_sound(), line.has_entries(entries)
  claim every saved in entries {
    line.is_run(saved.position, saved.since, saved.until)
      and identical(line.value_at(saved.since, saved.position), some(saved.value))
      and line.is_seen(saved.since, saved.until)
  }

  claim every version in 0..line.copies.size {
    every position in 0..line.copies[version].size {
      line.at(version) is none or recording.has_entry(entries, version, position)
    }
  }
}

proof fn saved_are_ordered<T: Owned + Equal>(line: Timeline<T>, entries: [SavedEntry<T>]) {
  require line.is_sound(), line.has_entries(entries)
  claim recording.are_ordered(entries) and recording.are_changes(entries)

  kept = line.ended.filter(past => past.value is not none)
  prove every j in 0..kept.size {
    every i in 0..j { comes_before(kept[i], kept[j]) }
  }
}

pub proof fn saved_past_is_well_formed<T: Owned + Equal>(
  line: Timeline<T>,
  versions: [SavedVersion],
  entries: [SavedEntry<T>],
) {
  require line.is_sound(), line.has_past(versions, entries)
  claim recording.past_is_well_formed_and_merged(versions, entries)
  claim every version in versions { version.size <= entries.size }
  claim recording.last_of(versions).size == line.current.size

  saved_are_true(line, entries)
  saved_are_ordered(line, entries)
  kept = line.ended.filter(past => past.value is not none)
  prove every past in kept { past.until <= line.latest() }
  prove recording.last_of(versions).size == line.current.size

  prove every version in versions { version.size <= entries.size } by {
    recording.positions_need_entries(entries, version.number, version.size)
  }
}

// Two timelines that are saved alike have the same readable versions and the same histories.
pub proof fn saved_alike<T: Owned + Equal>(
  a: Timeline<T>,
  b: Timeline<T>,
  versions: [SavedVersion],
  entries: [SavedEntry<T>],
) {
  require a.is_sound(), a.has_past(versions, entries)
  require b.is_sound(), b.has_past(versions, entries)
  claim have_same_sizes(a.commits, b.commits) and identical(a.current, b.current)
  claim every position: Int { identical(a.entries_at(position), b.entries_at(position)) }
  claim every version in 0..a.copies.size {
    every position: Int {
      if a.at(version) is not none {
        identical(a.value_at(version, position), b.value_at(version, position))
      }
    }
  }

  kept_by_a = a.ended.filter(past => past.value is not none)
  kept_by_b = b.ended.filter(past => past.value is not none)
  prove every index, past in kept_by_a { identical(past, kept_by_b[index]) }

  // Their logs only differ in their holes, which are in neither's histories.
  prove every position: Int { identical(a.entries_at(position), b.entries_at(position)) } by {
    holes_are_left_out(a.ended, position)
    holes_are_left_out(b.ended, position)  // The same goes for the other log.
  }

  saved_are_true(a, entries)
  saved_are_true(b, entries)
}
