// Lemmas about a store's trails and log.
part of store

proof fn draft_survives_packing<T: Owned + Equal + Copy, W: Word + Plain>(
  before: Store<T, W>,
  after: Store<T, W>,
) {
  require before.has_valid_cells(), after.log.has_same_draft(before.log)
  require identical(after, Store {
    ..before,
    spills: after.spills,
    log: after.log,
    timeline: after.timeline,
  })

  require identical(after.log.ended, before.log.ended.filter(past => past.value is not none))
  require identical(after.timeline.copies, before.timeline.copies)
  require identical(after.timeline.current, before.timeline.current)
  claim after.has_valid_draft(-1) and after.has_traceable_log()

  prove every slot in before.log.slots { slot.position() < before.position_count() }
  prove before.has_traceable_log()
}

proof fn version_has_trail<T: Owned + Equal + Copy, W: Word + Plain>(
  found: Store<T, W>,
  version: Int,
  commit: Commit,
  position: Int,
) {
  require found.can_read(version, commit, position)
  claim position < found.position_count()

  unfold found.timeline.is_sound()
  prove found.timeline.covers(version, position)
  prove every slot in found.log.slots { slot.position() < found.position_count() }
}

// The first of a position's entries to have ended after a version is the one that it sees.
proof fn first_is_seen<T: Owned + Equal + Copy, W: Word + Plain>(
  found: Store<T, W>,
  version: Int,
  commit: Commit,
  position: Int,
  index: Int,
) {
  require found.can_read(version, commit, position)
  require found.trail_at(position).is_first_from(commit.log_end, index)
  claim found.is_seen_at(version, position, index)

  version_has_trail(found, version, commit, position)
  unfold found.timeline.is_sound()
  prove found.timeline.covers(version, position)

  if index >= 0 {
    prove index < found.log.size() and found.log.slots[index].position() == position
  }
}

proof fn untrailed_has_no_entries<T: Owned + Equal + Copy, W: Word + Plain>(
  found: Store<T, W>,
  position: Int,
) {
  require found.is_valid()
  claim 0 <= position < found.position_count() or found.timeline.entries_at(position).size == 0

  if not (0 <= position < found.position_count()) {
    slots_are_past_entries(found, position, [], found.log.draft_start)
  }
}

// A position's history is what its trail leads to, and then its cell's entry if that's committed.
proof fn trail_leads_to_entries<T: Owned + Equal + Copy, W: Word + Plain>(
  found: Store<T, W>,
  position: Int,
  older: [W],
  recent: [W],
) {
  require found.is_valid(), 0 <= position < found.position_count()
  require trail.are_numbers(older + recent, found.trail_at(position).indexes)

  spec present_since = found.cells.get(position)?.since.int() else found.draft
  spec last = if found.is_unchanged(position) { [found.cells[position].entry()] } else { [] }
  claim found.is_stretch(recent, present_since)
  claim found.is_stretch(
    older,
    if recent.size > 0 { found.log.slots[recent[0].int()].since() } else { present_since },
  )

  claim identical(
    found.timeline.entries_at(position),
    found.entries_in(older) + found.entries_in(recent) + last,
  )

  whole = older + recent
  trail_is_stretch(found, position, whole)
  prove every at, index in older { identical(index, whole[at]) }
  prove every at, index in recent { identical(index, whole[older.size + at]) }
  entries_in_join(found, older, recent)

  newest = found.trail_at(position).newest()
  has_draft = newest >= found.log.draft_start
  committed = whole[..whole.size - Int(has_draft)]
  slots_are_past_entries(found, position, committed, found.log.draft_start)
  unfold found.timeline.is_sound()
  prove if has_draft {
    position < found.timeline.current.size
      and identical(found.entry_in(newest), [found.timeline.current[position]])
  }
}

proof fn trail_is_stretch<T: Owned + Equal + Copy, W: Word + Plain>(
  found: Store<T, W>,
  position: Int,
  indexes: [W],
) {
  require found.is_valid(), 0 <= position < found.position_count()
  require trail.are_numbers(indexes, found.trail_at(position).indexes)
  claim found.is_stretch(indexes, found.cells.get(position)?.since.int() else found.draft)

  unfold found.timeline.is_sound()
  prove every at, index in indexes {
    0 <= index.int() < found.log.size()
      and found.log.slots[index.int()].position() == position
      and (index.int() < found.log.draft_start or at == indexes.size - 1)
  }
}

proof fn entries_in_join<T: Owned + Equal + Copy, W: Word + Plain>(
  found: Store<T, W>,
  a: [W],
  b: [W],
) {
  claim identical(found.entries_in(a + b), found.entries_in(a) + found.entries_in(b))

  if b.size > 0 { entries_in_join(found, a, b[..b.size - 1]) }
}

// If these are all of a position's slots before `end`, in order, they hold its entries that far.
proof fn slots_are_past_entries<T: Owned + Equal + Copy, W: Word + Plain>(
  found: Store<T, W>,
  position: Int,
  indexes: [W],
  end: Int,
) {
  require 0 <= end <= found.log.ended.size
  require every index in indexes {
    0 <= index.int() < end and found.log.ended[index.int()].position == position
  }

  require every j in 0..indexes.size {
    every i in 0..j { indexes[i].int() < indexes[j].int() }
  }

  require every other in 0..end {
    if found.log.ended[other].position == position {
      any index in indexes { index.int() == other }
    }
  }

  decreases end
  claim identical(
    found.entries_in(indexes),
    timeline.past_entries(found.log.ended[..end], position),
  )

  if end > 0 {
    is_last = found.log.ended[end - 1].position == position

    slots_are_past_entries(found, position, indexes[..indexes.size - Int(is_last)], end - 1)
  }
}

// No readable version ends between these two slots, so if none sees the first, none sees the later.
proof fn hole_follows_hole<T: Owned + Equal + Copy, W: Word + Plain>(
  found: Store<T, W>,
  index: Int,
  later: Int,
  end: Int,
) {
  require found.is_valid(),
    found.is_before(index, later),
    index < found.log.draft_start,
    later < end
  require every version in 0..found.timeline.commits.size {
    if found.timeline.at(version) is some(commit) {
      commit.log_end <= index or end <= commit.log_end
    }
  }

  claim found.log.slots[later].is_hole()
}

proof fn holes_add_nothing<T: Owned + Equal + Copy, W: Word + Plain>(
  found: Store<T, W>,
  indexes: [W],
  start: Int,
  stop: Int,
) {
  require 0 <= start <= stop <= indexes.size
  require every at in start..stop { found.entry_in(indexes[at].int()).size == 0 }
  claim identical(found.entries_in(indexes[..stop]), found.entries_in(indexes[..start]))

  if start < stop { holes_add_nothing(found, indexes, start, stop - 1) }
}

proof fn counts_agree<A: Exact, B: Exact>(xs: [A], f: fn(A) -> Bool, ys: [B], g: fn(B) -> Bool) {
  require xs.size == ys.size, every at, x in xs { f(x) == g(ys[at]) }
  claim xs.count(f) == ys.count(g)

  if xs.size > 0 { counts_agree(xs[..xs.size - 1], f, ys[..ys.size - 1], g) }
}
