// The entries that have been replaced or popped, from all cells, in the order that they ended.
//
// So an index says when an entry ended: a version can only see those from its `log_end` on.
part proofs/log

import ./bits { each_bit }
import ./commits { Gap, Version }
import ./recording { SavedEntry }
import ./word { Wide, Word }

// A prune drops an entry's value and leaves its slot as a hole, so that the others keep their
// indexes until `pack`. A hole keeps its label, and no readable version is in the range that it was
// held for.
pub type Slot<T: Owned, W: Word + Plain> { pub readonly value: T?, label: W.Label }

pub fn Slot.position(self) -> Size { W.position_in(@label) }

pub fn Slot.since(self) -> Version { W.since_in(@label) }

pub fn Slot.is_hole(self) -> Bool { @value is none }

// A scan of the log picks out slots a block at a time, with no branch on whether each is wanted,
// since that's hard to predict.
const block_size = 64

// How many slots ahead a scan fetches. The processor's own prefetching is too timid.
pub const scan_lead = 256

// Returns a bit for each slot of the block at `start` that passes a test.
inline fn pick<T: Owned, W: Word + Plain>(
  slots: [Slot<T, W>],
  start: Size,
  is_wanted: fn(Slot<T, W>) -> Bool,
) -> u64 {
  proved require start <= slots.size
  claim every offset in 0..block_size {
    has_bit(result, offset) == (start + offset < slots.size and is_wanted(slots[start + offset]))
  }

  var picked: u64 = 0
  for offset, slot in reverse slots[start..].first_items(block_size) {
    invariant every bit in 0..block_size {
      at = start + offset + bit
      has_bit(picked, bit) == (at < min(slots.size, start + block_size) and is_wanted(slots[at]))
    }

    slots.prefetch(start + offset + scan_lead)
    picked = picked <<% 1 | u64(is_wanted(slot))
  }

  picked
}

// The entries from the end of the batch before, up to `end`, were held until this version.
type Batch { version: Version, end: Size }

pub type Log<T: Owned, W: Word + Plain> {
  pub readonly slots: List<Slot<T, W>> = [],
  pub readonly hole_count: Size = 0,
  // The entries from here on were ended by writes that haven't been committed.
  pub readonly draft_start: Size = 0,
  batches: List<Batch> = [],
  // For proofs, the slots before the draft's, each with the version that ended it.
  pub readonly ended: ProofOnly<List<Ended<T>>> = proof_only([]),
}
  claim @draft_start <= @slots.size and stand_for(@slots[..@draft_start], @ended)
  claim every index in @draft_start..@slots.size { not @slots[index].is_hole() }
  claim @hole_count == @slots.count(slot => slot.is_hole())
  claim are_dated(@ended, @batches)

pub fn Log.new() -> Log<T, W> {
  claim result.size() == 0

  Log {}
}

internal fn Log.rebuild(take entries: List<SavedEntry<T>>) -> Log<T, W> {
  proved require every j, entry in entries {
    entry.position <= W.highest()
      and entry.since <= W.highest()
      and every i in 0..j { entries[i].until <= entry.until }
  }

  claim match_entries(result.ended, old entries) and result.draft_start == result.size()

  spec saved = entries
  var rebuilt = Log<T, W>.new(), until: Version = 0
  rebuilt.slots.reserve_exact(entries.size)
  for index, entry in take entries {
    invariant rebuilt.size() == index and (index == 0 or until == saved[index - 1].until)
    invariant every done, past in rebuilt.ended {
      matches_entry(past, saved[done]) and past.until < until
    }

    invariant every done in rebuilt.draft_start..index {
      rebuilt.slots[done].holds(saved[done].position, saved[done].since, some(saved[done].value))
        and saved[done].until == until
    }

    if entry.until != until { rebuilt.commit(until) }
    until = entry.until
    rebuilt.add(entry.position, entry.since, entry.value)
  }

  rebuilt.commit(until)
  rebuilt
}

pub fn Log.widened(take self) -> Log<T, Wide> {
  claim identical(result.ended, @ended) and result.size() == @size()
  claim result.hole_count == @hole_count
  claim every index, slot in @slots { slot.is_widened_as(result.slots[index]) }

  spec narrow = @slots
  var slots = List<Slot<T, Wide>>()
  for index, slot in take @slots {
    invariant slots.size == index and every i in 0..index { narrow[i].is_widened_as(slots[i]) }

    slots.push(Slot { label: Wide.label(slot.position(), slot.since()), value: slot.value })
  }

  Log {
    slots,
    hole_count: @hole_count,
    draft_start: @draft_start,
    batches: @batches,
    ended: @ended,
  }
}

pub fn Log.size(self) -> Size { @slots.size }

// Returns the value of an entry that's known not to have been pruned.
internal fn Log.value(self, index: Int) -> read T {
  proved require 0 <= index < @size() and not @slots[index].is_hole()

  slot = @slots.get(index) else no_such_entry()
  slot.value else no_such_entry()
}

fn no_such_entry() -> never { panic("an entry that isn't in the log") }

internal inline fn Log.add(edit self, position: Size, since: Version, take value: T) {
  proved require position <= W.highest() and since <= W.highest()
  claim @has_same_past(old self) and @size() == old @size() + 1
  claim every index, slot in old @slots { identical(@slots[index], slot) }
  claim @slots[old @size()].holds(position, since, some(old value))

  @slots.prefetch(@slots.size + block_size)
  @slots.push(Slot { value, label: W.label(position, since) })
}

// Takes back an entry that ended in the draft, and returns its value. The last one moves into its
// place.
internal fn Log.take_back(edit self, index: Int) -> T {
  proved require @draft_start <= index < @size()
  claim identical(some(result), (old @slots)[index].value)
  claim @has_same_past(old self) and @size() == old @size() - 1
  claim every i, slot in @slots {
    identical(slot, (old @slots)[if i == index { @size() } else { i }])
  }

  @slots.swap_remove(index).value else no_such_entry()
}

internal fn Log.commit(edit self, version: Version) {
  proved require every entry in @ended { entry.until < version }
  claim identical(@slots, old @slots) and @draft_start == @size()
  claim every index, entry in old @ended { identical(@ended[index], entry) }
  claim every index in old @draft_start..@size() { @ended[index].until == version }

  if @draft_start < @slots.size { @batches.push(Batch { version, end: @slots.size }) }
  @ended = proof_only(@ended + @slots[@draft_start..].map(slot => slot.ended_by(version)))
  @draft_start = @slots.size
}

// Returns the version that ended the entry at an index, or none if that isn't committed.
pub fn Log.until(self, index: Int) -> Version? {
  claim if 0 <= index < @draft_start { result == @ended[index].until }
  claim if index >= @draft_start { result is none }

  @batches.get(@batches.partition_point(batch => batch.end <= index))?.version
}

// Returns how many entries had ended by a version.
pub fn Log.end_at(self, version: Version) -> Size {
  claim is_end_at(@ended, version, result)

  @batches.get(@batches.partition_point(batch => batch.version <= version) - 1)?.end else 0
}

// Drops the entries of a gap that began after its earlier version.
internal fn Log.prune(edit self, gap: Gap) {
  proved require gap.start <= gap.end <= @draft_start
  claim @has_same_labels(old self) and identical(@ended, without(old @ended, gap))

  @hole_count += drop_later(edit @slots, gap)
  @ended = proof_only(without(@ended, gap))
}

inline fn drop_later<T: Owned, W: Word + Plain>(edit slots: [Slot<T, W>], gap: Gap) -> Size {
  proved require gap.start <= gap.end <= slots.size
  claim has_dropped(slots, old slots, gap, gap.end, result)

  var removed: Size = 0
  for first in gap.start..gap.end by block_size {
    invariant has_dropped(slots, old slots, gap, first, removed)

    dead =
      pick(slots[..gap.end], first, slot => (slot.since() > gap.earlier) & (not slot.is_hole()))
    each_bit(dead, offset => {
      invariant has_dropped(slots, old slots, gap, first + offset, removed)

      slots[first + offset].value = none
      removed += 1
    })
  }

  removed
}

// Closes the holes, which changes the indexes.
pub fn Log.pack(edit self) {
  claim identical(@ended, (old @ended).filter(entry => entry.value is not none))
  claim @has_same_draft(old self)
  claim @hole_count == 0 and @size() == old @size() - old @hole_count

  var batches = List<Batch>(), start: Size = 0, end: Size = 0
  for number, batch in @batches {
    spec kept = @ended[..start].filter(entry => entry.value is not none)

    invariant start == start_of(@batches, number) and start <= @draft_start
    invariant has_packed(@slots, old @slots, start, end)
    invariant kept.size == end and are_dated(kept, batches)

    spec more = @ended[start..batch.end].filter(entry => entry.value is not none)
    proof filter_join(@ended[..start], @ended[start..batch.end], entry => entry.value is not none)
    prove identical(@ended[..batch.end], @ended[..start] + @ended[start..batch.end])
    proof batch_follows(@ended, @batches, number)
    proof filters_agree((old @slots)[..batch.end], @ended[..batch.end])

    new_end = close_holes(edit @slots, start, batch.end, end, proof_only(old @slots))
    proof batch_is_dated(kept, batches, more, batch.version, new_end)
    if end < new_end { batches.push(Batch { version: batch.version, end: new_end }) }
    prove identical(@ended[..batch.end].filter(entry => entry.value is not none), kept + more)
    (start, end) = (batch.end, new_end)
  }

  proof filters_agree((old @slots)[..@draft_start], @ended)
  proof count_join((old @slots)[..start], (old @slots)[start..], slot => slot.is_hole())
  batches.shrink_to_fit()
  @slots.remove_range(end, start)
  @slots.shrink_to_fit()
  (@batches, @draft_start, @hole_count) = (batches, end, 0)
  @ended = proof_only(@ended.filter(entry => entry.value is not none))
}

// Moves the entries from `start` to `stop` down to `first_free`, and returns where they then end.
inline fn close_holes<T: Owned, W: Word + Plain>(
  edit slots: [Slot<T, W>],
  start: Size,
  stop: Size,
  first_free: Size,
  before: ProofOnly<List<Slot<T, W>>>,
) -> Size {
  proved require start <= stop <= slots.size and has_packed(slots, before, start, first_free)
  claim has_packed(slots, before, stop, result)

  var end = first_free
  for first in start..stop by block_size {
    invariant has_packed(slots, before, min(first, stop), end)

    spec var done = first
    each_bit(pick(slots[..stop], first, slot => not slot.is_hole()), offset => {
      invariant first <= done <= min(first + offset, stop) and has_packed(slots, before, done, end)
      invariant every index in done..min(first + offset, stop) { before[index].is_hole() }

      proof skip_holes(before, done, first + offset)
      slots.swap(end, first + offset)
      end += 1
      spec done = first + offset + 1
    })

    proof skip_holes(before, done, min(first + block_size, stop))
  }

  end
}

// The claims above are written in terms of these definitions.

// An entry that a committed version ended. Its value is none once it's been pruned.
pub data Ended<T: Owned> { position: Size, since: Version, until: Version, value: T? }

pub spec fn matches_entry<T: Owned>(past: Ended<T>, saved: SavedEntry<T>) -> Bool {
  past.position == saved.position
    and past.since == saved.since
    and past.until == saved.until
    and identical(past.value, some(saved.value))
}

pub spec fn match_entries<T: Owned>(ended: [Ended<T>], entries: [SavedEntry<T>]) -> Bool {
  ended.size == entries.size and every index, past in ended { matches_entry(past, entries[index]) }
}

spec fn Slot.ended_by(self, until: Version) -> Ended<T> {
  Ended { position: @position(), since: @since(), until, value: @value }
}

pub spec fn Slot.holds(self, position: Int, since: Int, value: T?) -> Bool {
  @position() == position and @since() == since and identical(@value, value)
}

pub spec fn Slot.is_widened_as(self, wide: Slot<T, Wide>) -> Bool {
  wide.holds(@position(), @since(), @value)
}

pub spec fn stand_for<T: Owned, W: Word + Plain>(slots: [Slot<T, W>], ended: [Ended<T>]) -> Bool {
  slots.size == ended.size
    and every index, entry in ended { slots[index].holds(entry.position, entry.since, entry.value) }
}

// The batches give the version that ended each entry, and none of them is empty.
spec fn are_dated<T: Owned>(ended: [Ended<T>], batches: [Batch]) -> Bool {
  start_of(batches, batches.size) == ended.size and every number, batch in batches {
    start = start_of(batches, number)
    start < batch.end <= ended.size and every index, entry in ended {
      (index >= batch.end or entry.until <= batch.version)
        and (index < start or entry.until >= batch.version)
    }
  }
}

spec fn start_of(batches: [Batch], number: Int) -> Int {
  if 0 < number <= batches.size { batches[number - 1].end } else { 0 }
}

// Just the entries before `end` had ended by this version.
pub spec fn is_end_at<T: Owned>(ended: [Ended<T>], version: Int, end: Int) -> Bool {
  0 <= end <= ended.size
    and every index, entry in ended { (index < end) == (entry.until <= version) }
}

pub spec fn Log.has_same_past(self, before: Log<T, W>) -> Bool {
  identical(@ended, before.ended) and @hole_count == before.hole_count
}

// At most, some of the entries before the draft's have become holes.
pub spec fn Log.has_same_labels(self, before: Log<T, W>) -> Bool {
  @draft_start == before.draft_start and @size() == before.size() and every index, slot in @slots {
    identical(slot.label, before.slots[index].label)
      and (index < @draft_start or identical(slot, before.slots[index]))
  }
}

pub spec fn Log.has_same_draft(self, before: Log<T, W>) -> Bool {
  identical(@slots[@draft_start..], before.slots[before.draft_start..])
}

// It's for this position, and began by this version.
pub spec fn Slot.is_for(self, position: Int, version: Int) -> Bool {
  @position() == position and @since() <= version
}

pub spec fn drops(gap: Gap, index: Int, since: Int) -> Bool {
  gap.start <= index < gap.end and since > gap.earlier
}

pub spec fn without<T: Owned>(ended: [Ended<T>], gap: Gap) -> List<Ended<T>> {
  opaque

  claim result.size == ended.size
  claim every index, entry in ended {
    identical(
      result[index],
      if drops(gap, index, entry.since) { Ended { ..entry, value: none } } else { entry },
    )
  }

  range_list(0, ended.size).map(index => {
    entry = ended[index]
    if drops(gap, index, entry.since) { Ended { ..entry, value: none } } else { entry }
  })
}

// The gap has been pruned as far as `stop`, which made this many holes.
spec fn has_dropped<T: Owned, W: Word + Plain>(
  slots: [Slot<T, W>],
  before: [Slot<T, W>],
  gap: Gap,
  stop: Int,
  count: Int,
) -> Bool {
  slots.size == before.size
    and count >= 0
    and slots.count(slot => slot.is_hole()) == before.count(slot => slot.is_hole()) + count
    and every index, slot in before {
      is_dropped = index < stop and drops(gap, index, slot.since())
      identical(slots[index], if is_dropped { Slot { ..slot, value: none } } else { slot })
    }
}

// The entries that were before `stop` are now before `end`, and the later slots haven't moved.
spec fn has_packed<T: Owned, W: Word + Plain>(
  slots: [Slot<T, W>],
  before: [Slot<T, W>],
  stop: Int,
  end: Int,
) -> Bool {
  0 <= end <= stop <= slots.size
    and slots.size == before.size
    and identical(slots[..end], before[..stop].filter(slot => not slot.is_hole()))
    and every index in stop..slots.size { identical(slots[index], before[index]) }
}
