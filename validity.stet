// What's true of a store between calls, and the other terms that its claims use.
part of store

pub spec fn Store.is_valid(self) -> Bool { @has_valid_cells() and @has_valid_past() }

// W can hold each position, the draft's version, and each index that the draft could add.
pub spec fn Store.fits_layout(self) -> Bool {
  @draft <= W.highest()
    and @position_count() <= W.highest() + 1
    and @log.draft_start + @timeline.current.size <= W.highest()
}

spec fn Store.has_valid_past(self) -> Bool {
  @timeline.is_sound() and identical(@timeline.ended, @log.ended)
}

spec fn Store.has_valid_cells(self) -> Bool { @has_valid_cells_but(-1) }

// The cell at `unchecked` has just been written, and may be back at its committed value.
spec fn Store.has_valid_cells_but(self, unchecked: Int) -> Bool {
  @has_valid_trails(@spills, @log.size())
    and @has_valid_draft(unchecked)
    and @can_undo_draft()
    and @adds_up()
}

// Each trail has just its own position's slots before `end`, and a spill of its own.
spec fn Store.has_valid_trails(self, spills: Spills<W>, end: Int) -> Bool {
  0 <= end <= @log.size()
    and (every position in 0..@position_count() {
      found = @trail_at(position)
      found.is_sound(spills) and every index in found.indexes {
        0 <= index < end
          and @log.slots[index].position() == position
          and (index < @log.draft_start or index == found.newest())
      }
    })
    and (every index in 0..end { @trail_at(@log.slots[index].position()).indexes.has(index) })
    and every position in 0..@position_count() {
      every other in 0..@position_count() {
        other == position or not @trail_at(other).shares_spill(@trail_at(position))
      }
    }
}

// A cell has the latest version's entry, or else a new one with another value. An entry that the
// draft has ended is the latest version's too.
spec fn Store.has_valid_draft(self, unchecked: Int) -> Bool {
  current = @timeline.current
  @draft == @timeline.copies.size
    and (every position, cell in @cells {
      if cell.since.int() == @draft {
        position == unchecked or position >= current.size or cell.value != current[position].value
      } else {
        current.get(position) is some(last)
          and cell.since.int() == last.since < @draft
          and identical(cell.value, last.value)
      }
    })
    and every index in @log.draft_start..@log.size() {
      slot = @log.slots[index]
      current.get(slot.position()) is some(last)
        and slot.since() == last.since < @draft
        and identical(slot.value, some(last.value))
        and not @is_unchanged(slot.position())
    }
}

// Each of the latest version's entries is still in its cell, or else is the newest of its trail.
spec fn Store.can_undo_draft(self) -> Bool {
  every position in 0..@timeline.current.size {
    @is_unchanged(position) or @trail_at(position).newest() >= @log.draft_start
  }
}

spec fn Store.is_unchanged(self, position: Int) -> Bool {
  0 <= position < @cells.size and @cells[position].since.int() != @draft
}

// These counts limit the numbers that a trail has to hold.
spec fn Store.adds_up(self) -> Bool {
  @spills.size == @spilled_count()
    and @log.size() - @log.draft_start + @unchanged_count() == @timeline.current.size
}

spec fn Store.spilled_count(self) -> Int {
  @cells.count(cell => cell.trail.has_spilled()) + @popped.count(found => found.has_spilled())
}

spec fn Store.unchanged_count(self) -> Int { @cells.count(cell => cell.since.int() != @draft) }

spec fn Store.trail_at(self, position: Int) -> Trail<W> {
  if 0 <= position < @cells.size {
    @cells[position].trail
  } else if @cells.size <= position < @position_count() {
    @popped[@position_count() - 1 - position]
  } else {
    Trail.new()
  }
}

pub spec fn Store.present_at(self, position: Int) -> T? { @cells.get(position)?.value }

spec fn Cell.entry(self) -> Entry<T> {
  Entry { value: @value, since: max(@since.int(), 0), until: none }
}

spec fn Store.has_same_past(self, before: Store<T, W>) -> Bool {
  identical(@timeline, before.timeline) and identical(@log.ended, before.log.ended)
}

// The cells' values are as they were, apart from the one at this position.
spec fn Store.has_same_values_but(self, before: Store<T, W>, position: Int) -> Bool {
  @cells.size == before.cells.size and every other, cell in @cells {
    other == position or identical(cell.value, before.cells[other].value)
  }
}

pub spec fn Store.has_same_present(self, before: Store<T, W>) -> Bool {
  every position: Int {
    identical(@present_at(position), before.present_at(position))
  }
}

pub spec fn Store.has_same_present_but(self, before: Store<T, W>, position: Int) -> Bool {
  every other: Int {
    other == position or identical(@present_at(other), before.present_at(other))
  }
}

// How many entries hold a value: one in each cell, and one in each slot that isn't a hole.
pub spec fn Store.entry_count(self) -> Int {
  @cells.size + @log.size() - @log.slots.count(slot => slot.is_hole())
}

spec fn Cell.is_widened_as(self, wide: Cell<T, Wide>) -> Bool {
  identical(wide.value, @value)
    and wide.since.int() == @since.int()
    and @trail.is_widened_as(wide.trail)
}

spec fn Cell.holds_entry(self, saved: SavedEntry<T>) -> Bool {
  identical(@value, saved.value) and @since.int() == saved.since
}

spec fn Store.differs_only_in_trails(self, before: Store<T, W>) -> Bool {
  identical(self, Store { ..before, cells: @cells, popped: @popped, spills: @spills })
    and @cells.size == before.cells.size
    and @popped.size == before.popped.size
    and every position, cell in @cells {
      identical(cell, Cell { ..before.cells[position], trail: cell.trail })
    }
}

// Each slot's position has a trail, and a slot of the draft is the last for its position.
spec fn Store.has_traceable_log(self) -> Bool {
  every j, slot in @log.slots {
    slot.position() < @position_count()
      and every i in @log.draft_start..j { @log.slots[i].position() != slot.position() }
  }
}

// The version is readable, and has this position.
pub spec fn Store.can_read(self, version: Int, commit: Commit, position: Int) -> Bool {
  @is_valid() and @timeline.at(version) == commit and 0 <= position < commit.size
}

// The version's value at a position is in this slot, or if that's negative, in the cell.
spec fn Store.is_seen_at(self, version: Int, position: Int, index: Int) -> Bool {
  identical(@value_in(position, index), @timeline.value_at(version, position))
    and @value_in(position, index) is not none
}

spec fn Store.value_in(self, position: Int, index: Int) -> T? {
  if index < 0 { @cells.get(position)?.value } else { (try @log.slots.get(index)).value }
}

// The entries in these slots, leaving out the holes. One that the draft ended has no `until` yet.
spec fn Store.entries_in(self, indexes: [W]) -> List<Entry<T>> {
  last = indexes.last() else return []
  @entries_in(indexes[..indexes.size - 1]) + @entry_in(last.int())
}

spec fn Store.entry_in(self, index: Int) -> List<Entry<T>> {
  if @log.slots.get(index) is some(slot) and slot.value is some(value) {
    [Entry { value, since: slot.since(), until: @log.ended.get(index)?.until }]
  } else {
    []
  }
}

// These are some of one position's slots, in order, and they had all ended by `next_since`.
spec fn Store.is_stretch(self, indexes: [W], next_since: Int) -> Bool {
  (every index in indexes {
    0 <= index.int() < @log.size() and @ends_by(index.int(), next_since)
  })
    and every j in 0..indexes.size {
      every i in 0..j { @is_before(indexes[i].int(), indexes[j].int()) }
    }
}

spec fn Store.is_before(self, index: Int, later: Int) -> Bool {
  0 <= index < later < @log.size() and @ends_by(index, @log.slots[later].since())
}

spec fn Store.ends_by(self, index: Int, version: Int) -> Bool {
  if @log.ended.get(index) is some(past) { past.until <= version } else { @draft <= version }
}
