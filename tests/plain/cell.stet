// The history of one position in the array.

// Versions are numbered from 0, in the order that they were committed.
pub type Version = Int where it >= 0

// A value that a cell held, from version `since` up to but not including version `until`. If
// `until` is none, the cell still holds it.
//
// An entry records its own end, and doesn't just last until the next one. So a pop needs no marker
// entry, and removing an entry doesn't make the one before it seem to have lasted longer.
pub data Entry<T: Owned> { value: T, since: Version, until: Version? }

fn Entry.has_ended_by(self, version: Int) -> Bool { @until is some(end) and end <= version }

// The versions have to be sorted.
fn Entry.is_seen_by_any(self, versions: [Int]) -> Bool {
  claim if versions.is_sorted() { result == versions.any(version => @is_seen_by(version)) }

  first = versions.partition_point(version => version < @since)
  first < versions.size and not @has_ended_by(versions[first])
}

pub type Cell<T: Owned + Equal> { pub readonly entries: List<Entry<T>> }
  // Some version can see each entry.
  claim every entry in @entries { entry.is_seen_by(entry.since) }
  // The entries are oldest first and don't overlap, and each one is a change.
  claim every j in 0..@entries.size {
    every i in 0..j { @entries[j].can_follow(@entries[i]) }
  }

pub fn Cell.new() -> Cell<T> {
  claim result.entries.is_empty()

  Cell { entries: [] }
}

pub fn Cell.is_empty(self) -> Bool { @entries.is_empty() }

// Returns the last version at which an entry starts or ends, or 0 if there are no entries.
fn Cell.last_change(self) -> Version {
  claim every version: Version { @has_nothing_after(version) == (result <= version) }

  if @entries.last() is some(last) { last.until else last.since } else { 0 }
}

// Returns what the cell held at a version, or none if it was past the end of the array.
pub fn Cell.get(self, version: Version) -> read T? {
  claim result == @value_at(version)

  @entries[try @find(version)].value
}

// Whether two versions read differently.
pub fn Cell.differs(self, first: Version, second: Version) -> Bool {
  claim result == (@value_at(first) != @value_at(second))

  match (@find(first), @find(second)) {
    // An entry isn't compared with itself, which could be slow, and would be unequal for a NaN.
    (some(i), some(j)) => i != j and @entries[i].value != @entries[j].value
    (none, none) => false
    else => true
  }
}

// Returns the index of the entry that a version sees.
fn Cell.find(self, version: Version) -> Size? {
  claim if result is some(index) { index < @entries.size }
  claim every index, entry in @entries { entry.is_seen_by(version) == (result == index) }

  started = @entries.partition_point(entry => entry.since <= version)
  if started == 0 or @entries[started - 1].has_ended_by(version) { none } else { started - 1 }
}

// Returns the entries as they stood before anything was written in version `draft`.
pub fn Cell.history<T: Owned + Equal + Copy>(self, draft: Version) -> List<Entry<T>> {
  require @last_change() <= draft

  claim every version in 0..draft { value_in(result, version) == @value_at(version) }
  claim every entry in result { entry.since < draft }

  var committed = copy self
  committed.revert(draft)
  committed.entries
}

// Makes the cell hold a value, or nothing, from version `draft` on. That's the version that will be
// committed next, so no entry is newer.
pub fn Cell.write(edit self, draft: Version, take value: T?) {
  require @last_change() <= draft

  claim @has_nothing_after(draft)
  claim @value_at(draft) == old value
  claim every version: Version {
    if version < draft { @value_at(version) == (old self).value_at(version) }
  }

  // Starting again from the last commit means that writes which cancel out leave no entry.
  @revert(draft)
  if edit @entries.last() is some(last) and last.until is none {
    if value is some(written) and written == last.value { return }
    last.until = draft
  }

  if take value is some(written) {
    @entries.push(Entry { value: written, since: draft, until: none })
  }
}

// Undoes whatever has been written in version `draft`.
fn Cell.revert(edit self, draft: Version) {
  require @last_change() <= draft

  claim @has_nothing_after(draft - 1)
  claim every version: Version {
    if version < draft { @value_at(version) == (old self).value_at(version) }
  }

  if @entries.last() is some(last) and last.since == draft { _ = @entries.pop() }
  if edit @entries.last() is some(last) and last.until == draft { last.until = none }
}

// Removes the entries that none of these versions sees, and returns how many there were. The
// versions have to be sorted.
pub fn Cell.prune(edit self, versions: [Int]) -> Size {
  claim if versions.is_sorted() { @is_pruned_from(old self, versions) }
  claim result == old @entries.size - @entries.size

  size_before = @entries.size
  @entries.retain(entry => entry.is_seen_by_any(versions))
  if @entries.size < size_before { @entries.shrink_to_fit() }
  size_before - @entries.size
}

// The claims above are written in terms of these definitions.

pub spec fn Entry.is_seen_by(self, version: Int) -> Bool {
  @since <= version and if @until is some(end) { version < end } else { true }
}

// The earlier entry has ended, and if this one starts just then, it has another value.
spec fn Entry.can_follow<T: Owned + Equal>(self, earlier: Entry<T>) -> Bool {
  earlier.until is some(end) and (end < @since or (end == @since and earlier.value != @value))
}

pub spec fn value_in<T: Owned>(entries: [Entry<T>], version: Int) -> T? {
  entries.first_where(entry => entry.is_seen_by(version))?.value
}

pub spec fn Cell.value_at(self, version: Int) -> T? { value_in(@entries, version) }

// No entry starts or ends later than this version.
pub spec fn Cell.has_nothing_after(self, version: Int) -> Bool {
  every entry in @entries {
    entry.since <= version and if entry.until is some(end) { end <= version } else { true }
  }
}

// This cell has just those entries of the other that the versions see, and they read it the same.
pub spec fn Cell.is_pruned_from(self, before: Cell<T>, versions: [Int]) -> Bool {
  @entries == before.entries.filter(entry => versions.any(version => entry.is_seen_by(version)))
    and every version in versions { @value_at(version) == before.value_at(version) }
}
