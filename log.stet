// The entries that have been replaced or popped, from all cells, in the order that they ended.
//
// So an index says when an entry ended: a version can only see those from its `log_end` on.
import ./bits { each_bit }
import ./commits { Commit, Gap, Version }
import ./word { Wide, Word }

// A prune drops an entry's value and leaves its slot as a hole, so that the others keep their
// indexes until `pack`. A hole keeps its label, and no readable version is in the range that it was
// held for.
pub type Slot<T: Owned, W: Word + Plain> { pub readonly value: T?, label: W.Label }

pub fn Slot.position(self) -> Int { W.position_in(@label) }

pub fn Slot.since(self) -> Int { W.since_in(@label) }

pub fn Slot.is_hole(self) -> Bool { @value is none }

// A scan of the log picks out slots a block at a time, with no branch on whether each is wanted,
// since that's hard to predict.
const block_size = 64

// How many slots ahead a scan fetches. The processor's own prefetching is too timid.
pub const scan_lead = 256

// Returns a bit for each slot of the block at `start` that passes a test.
inline fn pick<T: Owned, W: Word + Plain>(
  slots: [Slot<T, W>],
  start: Size,
  is_wanted: fn(Slot<T, W>) -> Bool,
) -> u64 {
  var picked: u64 = 0
  for offset, slot in reverse slots[start..].first_items(block_size) {
    slots.prefetch(start + offset + scan_lead)
    picked = picked <<% 1 | u64(is_wanted(slot))
  }

  picked
}

// The entries from the end of the batch before, up to `end`, were held until this version.
type Batch { version: Version, end: Size }

pub type Log<T: Owned, W: Word + Plain> {
  pub readonly slots: List<Slot<T, W>> = [],
  pub readonly hole_count: Size = 0,
  // The entries from here on were ended by writes that haven't been committed.
  pub readonly draft_start: Size = 0,
  batches: List<Batch> = [],
}

pub fn Log.new() -> Log<T, W> { Log {} }

pub fn Log.widened(take self) -> Log<T, Wide> {
  var slots = List<Slot<T, Wide>>()
  for slot in take @slots {
    slots.push(Slot { label: Wide.label(slot.position(), slot.since()), value: slot.value })
  }

  Log { slots, hole_count: @hole_count, draft_start: @draft_start, batches: @batches }
}

pub fn Log.size(self) -> Size { @slots.size }

// Returns the value of an entry that's known not to have been pruned.
pub fn Log.value(self, index: Int) -> read T { @slots[index].value else panic("a pruned entry") }

pub inline fn Log.add(edit self, position: Size, since: Int, take value: T) {
  @slots.prefetch(@slots.size + block_size)
  @slots.push(Slot { value, label: W.label(position, since) })
}

// Takes back an entry that ended in the draft, and returns its value. The last one moves into its
// place.
pub fn Log.take_back(edit self, index: Int) -> T {
  require index >= @draft_start

  @slots.swap_remove(index).value else panic("a pruned entry")
}

pub fn Log.commit(edit self, version: Version) {
  if @draft_start < @slots.size { @batches.push(Batch { version, end: @slots.size }) }
  @draft_start = @slots.size
}

// Returns the version that ended the entry at an index, or none if that isn't committed.
pub fn Log.until(self, index: Int) -> Version? {
  @batches.get(@batches.partition_point(batch => batch.end <= index))?.version
}

// Returns how many entries had ended by a version.
pub fn Log.end_at(self, version: Version) -> Size {
  @batches.get(@batches.partition_point(batch => batch.version <= version) - 1)?.end else 0
}

// Visits the position and value of each past entry that a readable version sees.
pub inline fn Log.each_seen(self, version: Version, commit: Commit, visit: fn(Int, T)) {
  for start in commit.log_end..@slots.size by block_size {
    each_bit(pick(@slots, start, slot => slot.since() <= version), offset => {
      visit(@slots[start + offset].position(), @value(start + offset))
    })
  }
}

// Drops the entries of a gap that began after its earlier version, and returns how many there were.
pub fn Log.prune(edit self, gap: Gap) -> Size {
  var removed = 0
  edit slots = @slots[gap.start..gap.end]
  for start in 0..slots.size by block_size {
    dead = pick(slots, start, slot => (slot.since() > gap.earlier) & (not slot.is_hole()))
    each_bit(dead, offset => { slots[start + offset].value = none })
    removed += dead.count_ones()
  }

  @hole_count += removed
  removed
}

// Closes the holes, which changes the indexes.
pub fn Log.pack(edit self) {
  var start = 0, end = 0
  for edit batch in @batches {
    for first in start..batch.end by block_size {
      each_bit(pick(@slots[..batch.end], first, slot => not slot.is_hole()), offset => {
        @slots.swap(end, first + offset)
        end += 1
      })
    }

    start = replace(edit batch.end, end)
  }

  @batches.dedup_by(batch => batch.end)
  @batches.shrink_to_fit()
  @slots.remove_range(end, start)
  @slots.shrink_to_fit()
  (@draft_start, @hole_count) = (end, 0)
}

pub spec fn Log.is_sound(self) -> Bool {
  @draft_start == (@batches.last()?.end else 0)
    and @draft_start <= @slots.size
    and not @slots[@draft_start..].any(slot => slot.is_hole())
    and @hole_count == @slots.count(slot => slot.is_hole())
    and every i in 1..@batches.size {
      @batches[i - 1].version < @batches[i].version and @batches[i - 1].end < @batches[i].end
    }
}
