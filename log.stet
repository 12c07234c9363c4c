// The entries that have been replaced or popped, from all cells, in the order that they ended.
//
// So an index says when an entry ended: a version can only see those from its `log_end` on.
import ./commits { Gap, Version }
import ./word { Wide, Word }

pub data PastEntry<T: Owned, W: Word + Plain> { value: T, position: W, since: W }

fn PastEntry.widened(take self) -> PastEntry<T, Wide> {
  PastEntry {
    position: Wide.from_int(@position.int()),
    since: Wide.from_int(@since.int()),
    value: @value,
  }
}

// The entries from the end of the batch before, up to `end`, were held until this version.
type Batch { version: Version, end: Size }

pub type Log<T: Owned, W: Word + Plain> {
  // A prune drops an entry and leaves a hole, so that the others keep their indexes until `pack`.
  pub readonly entries: List<PastEntry<T, W>?> = [],
  pub readonly hole_count: Size = 0,
  // The entries from here on were ended by writes that haven't been committed.
  pub readonly draft_start: Size = 0,
  batches: List<Batch> = [],
}

pub fn Log.new() -> Log<T, W> { Log {} }

pub fn Log.widened(take self) -> Log<T, Wide> {
  var entries = List<PastEntry<T, Wide>?>()
  for slot in take @entries {
    entries.push(if take slot is some(entry) { entry.widened() } else { none })
  }

  Log { entries, hole_count: @hole_count, draft_start: @draft_start, batches: @batches }
}

pub fn Log.size(self) -> Size { @entries.size }

// Returns an entry that's known not to have been pruned.
pub fn Log.get(self, index: Int) -> read PastEntry<T, W> {
  @entries[index] else panic("a pruned entry")
}

pub fn Log.add(edit self, take entry: PastEntry<T, W>) { @entries.push(entry) }

// Takes back an entry that ended in the draft. The last one moves into its place.
pub fn Log.take_back(edit self, index: Int) -> PastEntry<T, W> {
  require index >= @draft_start

  @entries.swap_remove(index) else panic("a pruned entry")
}

pub fn Log.commit(edit self, version: Version) {
  if @draft_start < @entries.size { @batches.push(Batch { version, end: @entries.size }) }
  @draft_start = @entries.size
}

// Returns the version that ended the entry at an index, or none if that isn't committed.
pub fn Log.until(self, index: Int) -> Version? {
  @batches.get(@batches.partition_point(batch => batch.end <= index))?.version
}

// Returns how many entries had ended by a version.
pub fn Log.end_at(self, version: Version) -> Size {
  @batches.get(@batches.partition_point(batch => batch.version <= version) - 1)?.end else 0
}

// Drops the entries of a gap that began after its earlier version, and returns how many there were.
pub fn Log.prune(edit self, gap: Gap) -> Size {
  var removed = 0
  for edit slot in @entries[gap.start..gap.end] {
    if slot is some(entry) and entry.since.int() > gap.earlier {
      slot = none
      removed += 1
    }
  }

  @hole_count += removed
  removed
}

// Closes the holes, which changes the indexes.
pub fn Log.pack(edit self) {
  var start = 0, end = 0
  for edit batch in @batches {
    end += @entries[start..batch.end].count(slot => slot is not none)
    start = replace(edit batch.end, end)
  }

  @batches.dedup_by(batch => batch.end)
  @batches.shrink_to_fit()
  @entries.retain(slot => slot is not none)
  @entries.shrink_to_fit()
  (@draft_start, @hole_count) = (end, 0)
}

pub spec fn Log.is_sound(self) -> Bool {
  @draft_start == (@batches.last()?.end else 0)
    and @draft_start <= @entries.size
    and @entries[@draft_start..].all(slot => slot is not none)
    and @hole_count == @entries.count(slot => slot is none)
    and every i in 1..@batches.size {
      @batches[i - 1].version < @batches[i].version and @batches[i - 1].end < @batches[i].end
    }
}
