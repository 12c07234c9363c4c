// Lemmas about a store's queue, trails and log.
part of store

proof fn last_set_is_last<T: Owned>(sets: [QueuedSet<T>], position: Int) {
  claim identical(last_set(sets, position), sets.last_where(set => set.position == position)?.value)

  if sets.size > 0 { last_set_is_last(sets[..sets.size - 1], position) }
}

proof fn draft_survives_packing<T: Owned + Equal + Copy, W: Word + Plain>(
  before: Store<T, W>,
  after: Store<T, W>,
) {
  require before.has_valid_cells(), after.log.has_same_draft(before.log)
  require identical(after, Store {
    ..before,
    spills: after.spills,
    log: after.log,
    timeline: after.timeline,
  })

  require identical(after.log.ended, before.log.ended.filter(past => past.value is not none))
  require identical(after.timeline.copies, before.timeline.copies)
  require identical(after.timeline.current, before.timeline.current)
  claim after.has_valid_draft(-1) and after.has_traceable_log()

  shift = before.log.draft_start - after.log.draft_start
  prove every index in after.log.draft_start..after.log.size() {
    identical(after.log.slots[index], before.log.slots[index + shift])
  }

  prove every index, slot in before.log.slots { slot.position() < before.position_count() }
  prove every past in before.log.ended { past.position < before.position_count() }
  prove every past in after.log.ended { past.position < before.position_count() }
  prove before.has_traceable_log()
}

proof fn version_has_trail<T: Owned + Equal + Copy, W: Word + Plain>(
  found: Store<T, W>,
  version: Int,
  commit: Commit,
  position: Int,
) {
  require found.can_read(version, commit, position)
  claim position < found.position_count()

  unfold found.timeline.is_sound()
  prove found.timeline.covers(version, position)
  prove every index, slot in found.log.slots { slot.position() < found.position_count() }
}

// The first of a position's entries to have ended after a version is the one that it sees.
proof fn first_is_seen<T: Owned + Equal + Copy, W: Word + Plain>(
  found: Store<T, W>,
  version: Int,
  commit: Commit,
  position: Int,
  index: Int,
) {
  require found.can_read(version, commit, position)
  require found.trail_at(position).is_first_from(commit.log_end, index)
  claim found.is_seen_at(version, position, index)

  version_has_trail(found, version, commit, position)
  unfold found.timeline.is_sound()
  prove found.timeline.covers(version, position)
  prove every other in commit.log_end..found.log.size() {
    if found.log.slots[other].position() == position { 0 <= index <= other }
  }

  if index >= 0 {
    prove index < found.log.size() and found.log.slots[index].position() == position
    prove found.log.slots[index].since() <= version
    slot_is_seen(found, version, commit, index)
  } else {
    prove found.timeline.current.get(position) is some(last) and last.since <= version
    prove found.is_unchanged(position)
  }
}

// A version sees each entry that began by then, and ended later.
proof fn slot_is_seen<T: Owned + Equal + Copy, W: Word + Plain>(
  found: Store<T, W>,
  version: Int,
  commit: Commit,
  index: Int,
) {
  require found.is_valid(), found.timeline.at(version) == commit
  require commit.log_end <= index < found.log.size(), found.log.slots[index].since() <= version

  spec slot = found.log.slots[index]
  claim slot.position() < commit.size and found.is_seen_at(version, slot.position(), index)

  unfold found.timeline.is_sound()
  if index < found.log.draft_start {
    past = found.timeline.ended[index]
    prove past.since <= version < past.until and found.timeline.is_seen(past.since, past.until)
  }
}

// Each of a version's values is still in its cell, or else in a slot that the version sees.
proof fn log_has_what_changed<T: Owned + Equal + Copy, W: Word + Plain>(
  found: Store<T, W>,
  version: Int,
  commit: Commit,
) {
  require found.is_valid(), found.timeline.at(version) == commit
  claim every index in commit.log_end..found.log.size() {
    slot = found.log.slots[index]
    if slot.since() <= version {
      slot.position() < commit.size and found.is_seen_at(version, slot.position(), index)
    }
  } by {
    slot_is_seen(found, version, commit, index)
  }

  claim every position in 0..commit.size {
    found.is_seen_at(version, position, -1) or any index in commit.log_end..found.log.size() {
      found.log.slots[index].position() == position and found.log.slots[index].since() <= version
    }
  } by {
    unfold found.timeline.is_sound()
    prove found.timeline.covers(version, position)
    version_has_trail(found, version, commit, position)
    newest = found.trail_at(position).newest()
    prove if newest >= found.log.draft_start {
      newest < found.log.size() and found.log.slots[newest].position() == position
    }
  }
}
