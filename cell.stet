// The history of one position in the array.

// Versions are numbered from 0, in the order that they were committed.
pub type Version = Int where it >= 0

// A value that a cell held, from version `since` up to but not including version `until`. If
// `until` is none, the cell still holds it.
//
// An entry records its own end, and doesn't just last until the next one. So a pop needs no marker
// entry, and removing an entry doesn't make the one before it seem to have lasted longer.
pub data Entry<T: Owned> { value: T, since: Version, until: Version? }

fn Entry.has_ended_by(self, version: Int) -> Bool { @until is some(end) and end <= version }

// The versions have to be sorted.
fn Entry.is_seen_by_any(self, versions: [Int]) -> Bool {
  first = versions.partition_point(version => version < @since)
  first < versions.size and not @has_ended_by(versions[first])
}

// The entries are oldest first, and don't overlap.
pub type Cell<T: Owned + Equal> { entries: List<Entry<T>> }

pub fn Cell.new() -> Cell<T> { Cell { entries: [] } }

pub fn Cell.is_empty(self) -> Bool { @entries.is_empty() }

// Returns what the cell held at a version, or none if it was past the end of the array.
pub fn Cell.get(self, version: Version) -> read T? { @entries[try @find(version)].value }

// Whether two versions read differently.
pub fn Cell.differs(self, first: Version, second: Version) -> Bool {
  match (@find(first), @find(second)) {
    // An entry isn't compared with itself, which could be slow, and would be unequal for a NaN.
    (some(i), some(j)) => i != j and @entries[i].value != @entries[j].value
    (none, none) => false
    else => true
  }
}

// Returns the index of the entry that a version sees.
fn Cell.find(self, version: Version) -> Size? {
  started = @entries.partition_point(entry => entry.since <= version)
  if started == 0 or @entries[started - 1].has_ended_by(version) { none } else { started - 1 }
}

// Returns the entries as they stood before anything was written in version `draft`.
pub fn Cell.history<T: Owned + Equal + Copy>(self, draft: Version) -> List<Entry<T>> {
  var committed = copy self
  committed.revert(draft)
  committed.entries
}

// Makes the cell hold a value, or nothing, from version `draft` on. That's the version that will be
// committed next, so no entry is newer.
pub fn Cell.write(edit self, draft: Version, take value: T?) {
  // Starting again from the last commit means that writes which cancel out leave no entry.
  @revert(draft)
  if edit @entries.last() is some(last) and last.until is none {
    if value is some(written) and written == last.value { return }
    last.until = draft
  }

  if take value is some(written) {
    @entries.push(Entry { value: written, since: draft, until: none })
  }
}

// Undoes whatever has been written in version `draft`.
fn Cell.revert(edit self, draft: Version) {
  if @entries.last() is some(last) and last.since == draft { _ = @entries.pop() }
  if edit @entries.last() is some(last) and last.until == draft { last.until = none }
}

// Removes the entries that none of these versions sees, and returns how many there were. The
// versions have to be sorted.
pub fn Cell.prune(edit self, versions: [Int]) -> Size {
  size_before = @entries.size
  @entries.retain(entry => entry.is_seen_by_any(versions))
  if @entries.size < size_before { @entries.shrink_to_fit() }
  size_before - @entries.size
}
