// Copies a store into a recording, and builds one from a recording.
part of store

internal fn Store.record(self, readable: Commits) -> Recording<T> {
  proved require @is_valid() and readable.by_version == @timeline.commits
  claim readable.has_versions_and_pins(result.versions) and @timeline.has_entries(result.entries)
  claim result.draft.is_within(@timeline.current.size)
  claim every position: Int {
    identical(@present_at(position), @timeline.value_after(result.draft, position))
  }

  latest_size = readable.latest_size()
  Recording {
    versions: readable.saved_versions(),
    entries: @saved_entries(latest_size),
    draft: @saved_draft(latest_size),
  }
}

fn Store.saved_entries(self, latest_size: Size) -> List<SavedEntry<T>> {
  proved require @is_valid() and latest_size == @timeline.current.size
  claim @timeline.has_entries(result)

  var entries = List<SavedEntry<T>>()
  entries.reserve_exact(@log.draft_start - @log.hole_count + latest_size)
  for index, slot in @log.slots {
    invariant index <= @log.draft_start
    invariant log.match_entries(@log.ended[..index].filter(past => past.value is not none), entries)

    until = @log.until(index) else break
    value = slot.value else continue
    entries.push(SavedEntry { position: slot.position(), since: slot.since(), until, value })
  }

  spec ended = entries
  prove log.match_entries(@timeline.ended.filter(past => past.value is not none), ended)
  for position in 0..latest_size {
    invariant entries.size == ended.size + position and identical(entries[..ended.size], ended)
    invariant every done in 0..position {
      @timeline.has_latest_entry(done, entries[ended.size + done])
    }

    entries.push(@latest_entry(position))
  }

  entries
}

// The latest version's entry is still in its cell, unless the draft has moved it to the log.
fn Store.latest_entry(self, position: Size) -> SavedEntry<T> {
  proved require @is_valid() and position < @timeline.current.size
  claim @timeline.has_latest_entry(position, result)

  if @cells.get(position) is some(cell) and cell.since.int() != @draft {
    return SavedEntry { position, since: cell.start(), until: @draft, value: cell.value }
  }

  index = @trail(position).newest()
  SavedEntry { position, since: @log.slots[index].since(), until: @draft, value: @log.value(index) }
}

fn Store.saved_draft(self, latest_size: Size) -> Draft<T> {
  proved require @is_valid() and latest_size == @timeline.current.size
  claim result.is_within(latest_size)
  claim every position: Int {
    identical(@present_at(position), @timeline.value_after(result, position))
  }

  shared = min(latest_size, @size())
  var sets = List<Write<T>>()
  for position, cell in @cells[..shared] {
    invariant every write in sets { write.position < position }
    invariant every index in 1..sets.size { sets[index - 1].position < sets[index].position }
    invariant every other: Int {
      is_set = 0 <= other < position and not @is_unchanged(other)
      identical(recording.last_set(sets, other), if is_set { @present_at(other) } else { none })
    }

    if cell.since.int() == @draft { sets.push(Write { position, value: cell.value }) }
  }

  Draft { pops: latest_size - shared, sets, pushes: @cells[shared..].map(cell => cell.value) }
}

// Returns the store as the latest version left it, and its versions.
internal fn Store.rebuild(
  versions: [SavedVersion],
  take entries: List<SavedEntry<T>>,
) -> (Store<T, W>, Commits) {
  proved require recording.past_is_well_formed_and_merged(versions, entries)
    and recording.are_within_limits(versions, entries.size)
  proved require recording.last_of(versions).number < W.highest() and entries.size <= W.highest()
  claim result.0.is_valid()
    and result.0.fits_layout()
    and result.0.size() == recording.last_of(versions).size
  claim result.1.by_version == result.0.timeline.commits
    and result.1.has_versions_and_pins(versions)
  claim result.0.timeline.has_past(versions, old entries)
  claim every position: Int {
    identical(result.0.present_at(position), result.0.timeline.current.get(position)?.value)
  }

  spec saved = entries
  latest = versions[versions.size - 1]
  position_count = recording.longest(versions)
  prove every found in saved {
    found.position < position_count and found.since <= latest.number
  }

  current = entries.split_off(entries.size - latest.size)
  past = Log<T, W>.rebuild(entries)
  readable = Commits.rebuild(versions, version => past.end_at(version))

  spec line = Timeline {
    copies: timeline.copies_of(saved, readable.by_version, position_count),
    commits: readable.by_version,
    current: current.map(last => Entry { value: last.value, since: last.since, until: none }),
    ended: past.ended,
  }

  proof timeline.rebuilt_is_sound(line, versions, saved)
  var rebuilt = Store {
    cells: rebuild_cells<T, W>(current),
    popped: List.filled(position_count - latest.size, Trail<W>.new()),
    log: past,
    draft: latest.number + 1,
    peak_size: latest.size,
    timeline: proof_only(line),
  }

  prove every cell in rebuilt.cells { cell.since.int() != rebuilt.draft }
  prove rebuilt.unchanged_count() == latest.size
  prove rebuilt.has_valid_draft(-1)
  rebuilt.rebuild_trails()
  prove rebuilt.has_valid_draft(-1)
  prove rebuilt.has_valid_cells()
  (rebuilt, readable)
}

fn rebuild_cells<T: Owned, W: Word + Plain>(take current: List<SavedEntry<T>>) -> List<Cell<T, W>> {
  proved require every last in current { last.since <= W.highest() }
  claim result.size == old current.size
  claim every position, cell in result { cell.holds_entry((old current)[position]) }

  var cells = List<Cell<T, W>>()
  cells.reserve_exact(current.size)
  for position, last in take current {
    invariant cells.size == position
    invariant every done, cell in cells { cell.holds_entry((old current)[done]) }

    cells.push(Cell { since: W.from_int(last.since), trail: Trail.new(), value: last.value })
  }

  cells
}
