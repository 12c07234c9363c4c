// Copies a store into a recording, and builds one from a recording.
part of store

internal fn Store.record(self, readable: Commits) -> Recording<T> {
  proved require @is_valid() and readable.by_version == @timeline.commits

  latest_size = readable.latest_size()
  Recording {
    versions: readable.saved_versions(),
    entries: @saved_entries(latest_size),
    draft: @saved_draft(latest_size),
  }
}

fn Store.saved_entries(self, latest_size: Size) -> List<SavedEntry<T>> {
  proved require @is_valid() and latest_size == @timeline.current.size

  var entries = List<SavedEntry<T>>()
  entries.reserve_exact(@log.draft_start - @log.hole_count + latest_size)
  for index, slot in @log.slots {
    until = @log.until(index) else break
    value = slot.value else continue
    entries.push(SavedEntry { position: slot.position(), since: slot.since(), until, value })
  }

  for position in 0..latest_size { entries.push(@latest_entry(position)) }
  entries
}

// The latest version's entry is still in its cell, unless the draft has moved it to the log.
fn Store.latest_entry(self, position: Size) -> SavedEntry<T> {
  proved require @is_valid() and position < @timeline.current.size

  if @cells.get(position) is some(cell) and cell.since.int() != @draft {
    return SavedEntry { position, since: cell.start(), until: @draft, value: cell.value }
  }

  index = @trail(position).newest()
  SavedEntry { position, since: @log.slots[index].since(), until: @draft, value: @log.value(index) }
}

fn Store.saved_draft(self, latest_size: Size) -> Draft<T> {
  proved require @is_valid() and latest_size == @timeline.current.size

  shared = min(latest_size, @size())
  var sets = List<Write<T>>()
  for position, cell in @cells[..shared] {
    if cell.since.int() == @draft { sets.push(Write { position, value: cell.value }) }
  }

  Draft { pops: latest_size - shared, sets, pushes: @cells[shared..].map(cell => cell.value) }
}

// Returns the store as the latest version left it, and its versions.
internal fn Store.restore(
  versions: [SavedVersion],
  take entries: List<SavedEntry<T>>,
) -> (Store<T, W>, Commits) {
  latest = versions[versions.size - 1]
  current = entries.split_off(entries.size - latest.size)
  past = Log<T, W>.restore(entries)
  readable = Commits.restore(versions, version => past.end_at(version))

  var cells = List<Cell<T, W>>()
  cells.reserve_exact(current.size)
  for last in take current {
    cells.push(Cell { since: W.from_int(last.since), trail: Trail.new(), value: last.value })
  }

  var restored = Store {
    cells,
    popped: List.filled(recording.longest(versions) - latest.size, Trail<W>.new()),
    log: past,
    draft: latest.number + 1,
    peak_size: latest.size,
    timeline: proof_only(Timeline<T>.new()),
  }

  restored.rebuild_trails()
  (restored, readable)
}
