// Lemmas about timelines and recordings: each is sound if the other is.
part of timeline

// A copy of each version, made from the entries that it sees. A dropped one has this width.
pub spec fn copies_of<T: Owned>(
  entries: [SavedEntry<T>],
  rows: [Commit?],
  width: Int,
) -> List<List<T?>> {
  opaque

  claim are_copies(result, entries, rows, width)

  if rows.size == 0 { return [] }
  version = rows.size - 1
  values = copy_of(entries, version, size_or(rows[version], width))
  copies_of(entries, rows[..version], width) + [values]
}

pub spec fn are_copies<T: Owned>(
  copies: [List<T?>],
  entries: [SavedEntry<T>],
  rows: [Commit?],
  width: Int,
) -> Bool {
  copies.size == rows.size and every version, values in copies {
    values.size == size_or(rows[version], width) and is_copy(values, entries, version)
  }
}

spec fn size_or(row: Commit?, width: Int) -> Int {
  if row is some(commit) { commit.size } else { max(width, 0) }
}

spec fn copy_of<T: Owned>(entries: [SavedEntry<T>], version: Int, size: Int) -> List<T?> {
  opaque

  claim result.size == max(size, 0) and is_copy(result, entries, version)

  if size <= 0 { return [] }
  copy_of(entries, version, size - 1) + [value_seen(entries, version, size - 1)]
}

spec fn is_copy<T: Owned>(values: [T?], entries: [SavedEntry<T>], version: Int) -> Bool {
  every position, value in values { identical(value, value_seen(entries, version, position)) }
}

spec fn value_seen<T: Owned>(entries: [SavedEntry<T>], version: Int, position: Int) -> T? {
  opaque

  claim if result is some(value) {
    any saved in entries {
      saved.is_at(version, position) and identical(saved.value, value)
    }
  } else {
    not recording.has_entry(entries, version, position)
  }

  index = try entries.find_where(saved => saved.is_at(version, position))
  some(entries[index].value)
}

pub proof fn restored_is_sound<T: Owned + Equal>(
  line: Timeline<T>,
  versions: [SavedVersion],
  entries: [SavedEntry<T>],
) {
  require recording.is_a_past(versions, entries), commits.are_saved_as(line.commits, versions)
  require are_copies(line.copies, entries, line.commits, recording.longest_of(versions))
  require line.current.size == recording.last_of(versions).size
  require entries.size == line.ended.size + line.current.size
  require log.are_saved_as(line.ended, entries[..line.ended.size])
  require every position, last in line.current {
    last.until is none and line.is_saved_last(position, entries[line.ended.size + position])
  }

  require every version in 0..line.commits.size {
    if line.at(version) is some(commit) { is_end_at(line.ended, version, commit.log_end) }
  }

  claim line.is_sound() and line.is_saved_as(versions, entries)

  prove every past in line.ended { past.value is not none }
  prove identical(line.ended.filter(past => past.value is not none), line.ended)
  prove line.has_entries(entries)

  copies_are_right(line, versions, entries)
  prove every index, saved in entries {
    line.is_run(saved.position, saved.since, saved.until)
      and identical(line.value_at(saved.since, saved.position), some(saved.value))
      and line.is_seen(saved.since, saved.until)
  } by {
    entry_is_a_run(line, entries, index)
  }

  prove every index, past in line.ended { log.is_saved_as(past, entries[index]) }
  prove line.has_shape()
  prove line.has_right_commits()
  prove line.has_true_entries()
  prove line.is_in_order()
  prove every index, saved in entries {
    every version in saved.since..saved.until { line.covers(version, saved.position) }
  } by {
    prove if index < line.ended.size { log.is_saved_as(line.ended[index], saved) }
    prove if index >= line.ended.size { line.is_saved_last(index - line.ended.size, saved) }
  }

  prove line.has_enough()
  prove line.has_no_more()
  unfold line.is_sound()
}

// The copies have just the values that the entries say.
spec fn Timeline.is_copied_from(self, entries: [SavedEntry<T>]) -> Bool {
  (every saved in entries {
    saved.until <= @copies.size and every version in saved.since..saved.until {
      identical(@value_at(version, saved.position), some(saved.value))
    }
  })
    and every version in 0..@copies.size {
      every position in 0..@copies[version].size {
        @value_at(version, position) is none or recording.has_entry(entries, version, position)
      }
    }
}

proof fn copies_are_right<T: Owned + Equal>(
  line: Timeline<T>,
  versions: [SavedVersion],
  entries: [SavedEntry<T>],
) {
  require recording.is_a_past(versions, entries), commits.are_saved_as(line.commits, versions)
  require are_copies(line.copies, entries, line.commits, recording.longest_of(versions))
  claim line.is_copied_from(entries)

  prove every saved in entries {
    saved.position < recording.longest_of(versions) and saved.until <= line.copies.size
  }

  prove every saved in entries {
    every version in saved.since..saved.until {
      identical(line.value_at(version, saved.position), some(saved.value))
    }
  } by {
    prove saved.position < line.copies[version].size
    prove identical(value_seen(entries, version, saved.position), some(saved.value))
  }
}

proof fn entry_is_a_run<T: Owned + Equal>(line: Timeline<T>, entries: [SavedEntry<T>], index: Int) {
  require recording.are_ordered(entries), line.is_copied_from(entries), 0 <= index < entries.size

  spec saved = entries[index]
  claim line.is_run(saved.position, saved.since, saved.until)

  prove every other in entries {
    if other.is_at(saved.since - 1, saved.position) { saved.value != other.value }
  }

  prove every other in entries {
    if other.is_at(saved.until, saved.position) { other.value != saved.value }
  }

  prove line.changes(saved.since, saved.position)
  prove line.changes(saved.until, saved.position)
}

// The saved entries are true, and are all that the readable versions see.
proof fn saved_are_true<T: Owned + Equal>(line: Timeline<T>, entries: [SavedEntry<T>]) {
  require line.is_sound(), line.has_entries(entries)
  claim every saved in entries {
    line.is_run(saved.position, saved.since, saved.until)
      and identical(line.value_at(saved.since, saved.position), some(saved.value))
      and line.is_seen(saved.since, saved.until)
  }

  claim every version in 0..line.copies.size {
    every position in 0..line.copies[version].size {
      line.at(version) is none or recording.has_entry(entries, version, position)
    }
  }

  unfold line.is_sound()
  kept = line.ended.filter(past => past.value is not none)
  prove every past in kept {
    line.is_run(past.position, past.since, past.until)
      and identical(line.value_at(past.since, past.position), past.value)
      and line.is_seen(past.since, past.until)
  }

  prove every index, saved in entries {
    line.is_run(saved.position, saved.since, saved.until)
      and identical(line.value_at(saved.since, saved.position), some(saved.value))
      and line.is_seen(saved.since, saved.until)
  } by {
    if index < kept.size {
      prove log.is_saved_as(kept[index], saved)
    } else {
      prove line.is_saved_last(index - kept.size, saved)
      prove saved.since <= line.latest() and line.at(line.latest()) is not none
    }
  }

  prove every index, past in kept { log.is_saved_as(past, entries[index]) }
  prove every version in 0..line.copies.size {
    every position in 0..line.copies[version].size {
      if line.at(version) is not none { recording.has_entry(entries, version, position) }
    }
  } by {
    prove line.covers(version, position)
    if line.current.get(position) is some(last) and last.since <= version {
      prove entries[kept.size + position].is_at(version, position)
    } else {
      prove any past in line.ended {
        past.position == position and past.since <= version < past.until and past.value is not none
      }

      prove any past in kept {
        past.position == position and past.since <= version < past.until
      }
    }
  }
}

proof fn saved_are_ordered<T: Owned + Equal>(line: Timeline<T>, entries: [SavedEntry<T>]) {
  require line.is_sound(), line.has_entries(entries)
  claim recording.are_ordered(entries)

  saved_are_true(line, entries)
  kept = line.ended.filter(past => past.value is not none)
  prove every j in 0..kept.size {
    every i in 0..j { comes_before(kept[i], kept[j]) }
  } by {
    unfold line.is_sound()
  }

  prove every past in kept {
    past.until <= line.latest()
      and if line.current.get(past.position) is some(last) { past.until <= last.since }
  } by {
    unfold line.is_sound()
  }

  prove every j in 0..entries.size {
    every i in 0..j { entries[i].comes_before(entries[j]) }
  } by {
    (a, b) = (entries[i], entries[j])
    prove if i < kept.size {
      log.is_saved_as(kept[i], a)
    } else {
      line.is_saved_last(i - kept.size, a)
    }

    prove if j < kept.size {
      log.is_saved_as(kept[j], b)
    } else {
      line.is_saved_last(j - kept.size, b)
    }

    prove a.until <= if a.position == b.position { b.since } else { b.until }
    prove identical(line.value_at(a.until - 1, a.position), some(a.value))
  }
}

pub proof fn saved_is_a_past<T: Owned + Equal>(
  line: Timeline<T>,
  versions: [SavedVersion],
  entries: [SavedEntry<T>],
) {
  require line.is_sound(), line.is_saved_as(versions, entries)
  claim recording.is_a_past(versions, entries)
  claim every version in versions { version.size <= entries.size }
  claim recording.last_of(versions).size == line.current.size

  saved_are_true(line, entries)
  saved_are_ordered(line, entries)
  kept = line.ended.filter(past => past.value is not none)
  prove every past in kept { past.until <= line.latest() }
  prove recording.last_of(versions).size == line.current.size
  prove every index, saved in entries {
    if index < kept.size {
      log.is_saved_as(kept[index], saved)
    } else {
      line.is_saved_last(index - kept.size, saved)
    }
  }

  prove recording.is_latest_last(entries, recording.last_of(versions))
  prove recording.are_seen(entries, versions)
  prove every version in versions { line.copies[version.number].size == version.size }
  prove every version in versions {
    every saved in entries {
      if saved.since <= version.number < saved.until { saved.position < version.size }
    }
  } by {
    prove line.value_at(version.number, saved.position) is not none
  }

  prove recording.are_whole(versions, entries)
  prove every version in versions { version.size <= entries.size } by {
    positions_need_entries(entries, version.number, version.size)
  }
}

proof fn positions_need_entries<T: Owned>(entries: [SavedEntry<T>], version: Int, size: Int) {
  require size >= 0, every position in 0..size { recording.has_entry(entries, version, position) }
  claim size <= entries.count(saved => saved.position < size)

  if size > 0 {
    positions_need_entries(entries, version, size - 1)
    prove recording.has_entry(entries, version, size - 1)
    prove entries.count(saved => saved.position == size - 1) >= 1
    prove entries.count(saved => saved.position < size)
      == entries.count(saved => saved.position < size - 1)
        + entries.count(saved => saved.position == size - 1)
  }
}

// Two timelines that are saved alike have the same readable versions and the same histories.
pub proof fn saved_alike<T: Owned + Equal>(
  a: Timeline<T>,
  b: Timeline<T>,
  versions: [SavedVersion],
  entries: [SavedEntry<T>],
) {
  require a.is_sound(), a.is_saved_as(versions, entries)
  require b.is_sound(), b.is_saved_as(versions, entries)
  claim have_same_sizes(a.commits, b.commits) and identical(a.current, b.current)
  claim every position: Int { identical(a.entries_at(position), b.entries_at(position)) }
  claim every version in 0..a.copies.size {
    every position: Int {
      if a.at(version) is not none {
        identical(a.value_at(version, position), b.value_at(version, position))
      }
    }
  }

  prove have_same_sizes(a.commits, b.commits)
  prove a.current.size == b.current.size

  kept_by_a = a.ended.filter(past => past.value is not none)
  kept_by_b = b.ended.filter(past => past.value is not none)
  prove every index, past in kept_by_a { identical(past, kept_by_b[index]) }
  prove identical(kept_by_a, kept_by_b)
  prove every position, last in a.current { identical(last, b.current[position]) } by {
    unfold a.is_sound()
    unfold b.is_sound()
    prove a.is_saved_last(position, entries[kept_by_a.size + position])
    prove b.is_saved_last(position, entries[kept_by_a.size + position])
  }

  prove identical(a.current, b.current)
  prove every position: Int { identical(a.entries_at(position), b.entries_at(position)) } by {
    holes_are_left_out(a.ended, position)
    holes_are_left_out(b.ended, position)
  }

  saved_are_true(a, entries)
  saved_are_true(b, entries)
  prove every saved in entries {
    every version in saved.since..saved.until {
      identical(a.value_at(version, saved.position), b.value_at(version, saved.position))
    }
  }

  prove every version in 0..a.copies.size {
    every position in 0..a.copies[version].size {
      if a.at(version) is not none {
        identical(a.value_at(version, position), b.value_at(version, position))
      }
    }
  } by {
    prove recording.has_entry(entries, version, position)
  }
}
