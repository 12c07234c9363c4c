// A plain version of the package, with a list of entries in each cell, and no saving or loading.
// It's slow on large arrays. against_plain.tests compares the package with it, so the two mustn't
// share any code.
//
// Its claims are proved. But `prune_before` has none of its own, so it's only proved to keep the
// type's, such as that a pinned version reads the same. Which versions it drops is only tested.

import ./cell { Cell }

pub type Version = cell.Version

// One item of a cell's history: a `value`, held `since` one version and `until` another, or none.
pub type Entry<T: Owned> = cell.Entry<T>

pub type VersionedArray<T: Owned + Equal + Copy> {
  // There's a cell for each position that any version has, so there may be more than `size`.
  cells: List<Cell<T>>,
  // The versions that can be read.
  commits: Map<Int, Commit>,
  // The present length, which counts pushes and pops that haven't been committed.
  pub readonly size: Size,
  // The version that was committed last.
  pub readonly latest: Version,
}
  claim @commits.has(@latest)
  claim every version, _ in @commits { 0 <= version <= @latest }
  claim every each_cell in @cells { each_cell.has_nothing_after(@latest + 1) }
  // The present and each version have a value at every position below their size, and at no other.
  claim has_size(@cells, @latest + 1, @size)
  claim every version, found in @commits { has_size(@cells, version, found.size) }
  // Only a prune can affect a version that's been committed.
  claim every pub method except [prune, prune_before] {
    every version, _ in old @commits { @reads_same(old self, version) }
  }
  // No call, even a prune, can affect a pinned version.
  claim every pub method {
    every version: Int {
      if (old self).pin_count(version) > 0 { @reads_same(old self, version) }
    }
  }
  // Pins never come or go by themselves.
  claim every pub method except [pin, unpin] {
    every version: Int { @pin_count(version) == (old self).pin_count(version) }
  }
  // A version that's been pruned never becomes readable again.
  claim every pub method {
    every version in 0..=old @latest {
      if (old self).size_at(version) is none { @size_at(version) is none }
    }
  }

type Commit { size: Size, pins: Size = 0 }

// A view of one version. It borrows the array, so to write between two reads, call `at` again.
pub type Snapshot<T: Owned + Equal + Copy> {
  cells: [Cell<T>],
  version: Version,
  pub readonly size: Size,
}
  claim has_size(@cells, @version, @size)

pub data OutOfRange { position: Int, size: Size }

OutOfRange is Shown {
  fn text(self) -> Text { "position {@position} is outside an array of size {@size}" }
}

pub type VersionError = not_committed(Int) | pruned(Int)

VersionError is Shown {
  fn text(self) -> Text {
    match self {
      :not_committed(version) => "version {version} hasn't been committed"
      :pruned(version) => "version {version} has been pruned"
    }
  }
}

pub data NotPinned { version: Int }

NotPinned is Shown {
  fn text(self) -> Text { "version {@version} isn't pinned" }
}

// Returns an empty array, which is already committed as version 0.
pub fn VersionedArray.new() -> VersionedArray<T> {
  claim result.size == 0 and result.latest == 0 and result.size_at(0) == 0
  claim every version: Int { result.pin_count(version) == 0 }

  var commits = Map<Int, Commit>()
  commits[0] = Commit { size: 0 }
  VersionedArray { cells: [], commits, size: 0, latest: 0 }
}

// The version that the next commit will create. Writes go straight into the cells under this
// number, where no committed version can see them.
fn VersionedArray.draft(self) -> Version { @latest + 1 }

// Returns the present value at a position, or none if that's out of range.
pub fn VersionedArray.get(self, position: Int) -> read T? {
  claim result == @present(position)
  claim (result is not none) == (0 <= position < @size)

  (try @cells.get(position)).get(@draft())
}

// Returns a copy of the present values.
pub fn VersionedArray.to_list(self) -> List<T> {
  claim result.size == @size
  claim every position, value in result { @present(position) == some(value) }

  Snapshot { cells: @cells, version: @draft(), size: @size }.to_list()
}

pub fn VersionedArray.set(edit self, position: Int, take value: T) fails OutOfRange {
  claim fails == not (0 <= position < old @size)
  claim if fails { identical(self, old self) } else { @present(position) == some(old value) }
  claim @size == old @size and @changes_only(old self, position)

  if not (0 <= position < @size) { fail OutOfRange { position, size: @size } }
  @cells[position].write(@draft(), value)
}

pub fn VersionedArray.push(edit self, take value: T) {
  claim @size == old @size + 1 and @present(old @size) == some(old value)
  claim @changes_only(old self, old @size)

  if @size == @cells.size { @cells.push(Cell.new()) }
  @cells[@size].write(@draft(), value)
  @size += 1
}

// Removes the last value and returns it, or returns none if the array is empty.
pub fn VersionedArray.pop(edit self) -> T? {
  claim result == (old self).present(old @size - 1)
  claim if old @size == 0 { identical(self, old self) } else { @size == old @size - 1 }
  claim @changes_only(old self, @size)

  value = copy try @get(@size - 1)
  @cells[@size - 1].write(@draft(), none)
  @size -= 1
  value
}

// Makes the present a new version, even if nothing has changed, and returns its number.
pub fn VersionedArray.commit(edit self) -> Version {
  claim result == old @latest + 1 and @latest == result
  claim @size_at(result) == old @size and @size == old @size
  claim every position: Int { @value_at(result, position) == (old self).present(position) }
  claim every position: Int { @present(position) == (old self).present(position) }

  @latest = @draft()
  @commits[@latest] = Commit { size: @size }
  @latest
}

// Returns a view of the array as it stood at a version. Nothing is copied.
pub fn VersionedArray.at(self, version: Int) -> Snapshot<T> fails VersionError {
  claim fails == (@size_at(version) is none)
  claim if succeeds { @size_at(version) == result.size }
  claim if succeeds {
    every position: Int { result.value_at(position) == @value_at(version, position) }
  }

  found = @commits.get(version) else fail @why_missing(version)
  Snapshot { cells: @cells, version, size: found.size }
}

fn VersionedArray.why_missing(self, version: Int) -> VersionError {
  if 0 <= version <= @latest { :pruned(version) } else { :not_committed(version) }
}

// Returns the versions that can be read, oldest first.
pub fn VersionedArray.versions(self) -> List<Int> {
  claim result.is_sorted()
  claim every version: Int { result.has(version) == (@size_at(version) is not none) }

  @commits.keys().sorted()
}

// Returns the positions that read differently in two versions, in increasing order. That includes
// those that only one of them has. The versions may be given in either order.
pub fn VersionedArray.diff(self, first: Int, second: Int) -> List<Int> fails VersionError {
  claim fails == (@size_at(first) is none or @size_at(second) is none)
  claim if succeeds {
    every position: Int {
      result.has(position) == (@value_at(first, position) != @value_at(second, position))
    }
  }

  claim if succeeds {
    every i in 1..result.size { result[i - 1] < result[i] }
  }

  a = @at(first)
  b = @at(second)
  var positions = List<Int>()
  for position in 0..max(a.size, b.size) {
    invariant every done: Int {
      positions.has(done) == (done < position and @value_at(first, done) != @value_at(second, done))
    }

    if @cells[position].differs(a.version, b.version) { positions.push(position) }
  }

  positions
}

// Returns the committed values of one position, oldest first. If an entry ends and none starts at
// that version, the position was popped, or the entry that came next has been pruned.
pub fn VersionedArray.history(self, position: Int) -> List<Entry<T>> {
  claim every version, _ in @commits {
    cell.value_in(result, version) == @value_at(version, position)
  }

  claim every entry in result { entry.since <= @latest }

  if @cells.get(position) is some(found) { found.history(@draft()) } else { [] }
}

// Protects a version from pruning. Pins are counted, so readers that share a version don't have to
// know about each other: it stays pinned until each `pin` has had its `unpin`.
pub fn VersionedArray.pin(edit self, version: Int) fails VersionError {
  claim fails == ((old self).size_at(version) is none)
  claim if fails { identical(self, old self) } else { @repins(old self, version, 1) }

  edit found = @commits.get(version) else fail @why_missing(version)
  found.pins += 1
}

// Takes one pin off a version. It can still be read, and pinned again, until a prune drops it.
pub fn VersionedArray.unpin(edit self, version: Int) fails NotPinned {
  claim fails == ((old self).pin_count(version) == 0)
  claim if fails { identical(self, old self) } else { @repins(old self, version, -1) }

  if not @is_pinned(version) { fail NotPinned { version } }
  @commits[version].pins -= 1
}

pub fn VersionedArray.is_pinned(self, version: Int) -> Bool {
  claim result == (@pin_count(version) > 0)

  @commits.get(version) is some(found) and found.pins > 0
}

// Drops every version but the pinned ones and the latest, and removes the entries that neither they
// nor the present can see. Returns the number of entries that it removed.
pub fn VersionedArray.prune(edit self) -> ignorable Int {
  // Each cell keeps exactly the entries that are needed.
  claim @cells.size <= old @cells.size
  claim every position, before in old @cells {
    @entries_at(position) == before.entries.filter(entry => (old self).needs(entry))
  }

  claim result == entry_count(old @cells) - entry_count(@cells)

  // The pinned versions and the latest read as they did, and the rest are refused.
  claim every version: Int {
    if (old self).keeps(version) {
      @reads_same(old self, version)
    } else {
      @size_at(version) is none
    }
  }

  claim @size == old @size and @latest == old @latest
  claim every position: Int { @present(position) == (old self).present(position) }

  latest = @latest
  @commits.retain((version, found) => found.pins > 0 or version == latest)
  @commits.shrink_to_fit()
  kept = @versions() + [@draft()]
  prove every version: Int {
    kept.has(version) == ((old self).keeps(version) or version == latest + 1)
  }

  prove every entry: Entry<T> {
    (old self).needs(entry) == kept.any(version => entry.is_seen_by(version))
  }

  prove kept.has(latest + 1)
  prove every version, _ in @commits { kept.has(version) }
  prune_cells(edit @cells, kept)
}

// Drops the unpinned versions before a cutoff, and removes the entries that only they could see.
// Returns the number of entries that it removed.
pub fn VersionedArray.prune_before(edit self, cutoff: Int) -> ignorable Int fails VersionError {
  if cutoff > @latest { fail :not_committed(cutoff) }

  @commits.retain((version, found) => found.pins > 0 or version >= cutoff)
  kept = @versions() + [@draft()]
  prove kept.has(@latest + 1)
  prove every version, _ in @commits { kept.has(version) }
  prune_cells(edit @cells, kept)
}

// Removes the entries that none of these versions sees, and then the empty cells at the end.
fn prune_cells<T: Owned + Equal>(edit cells: List<Cell<T>>, versions: [Int]) -> Int {
  require versions.is_sorted()

  claim cells.size <= old cells.size
  claim every position, before in old cells {
    if position < cells.size {
      cells[position].is_pruned_from(before, versions)
    } else {
      before.entries.all(entry => not versions.any(version => entry.is_seen_by(version)))
    }
  }

  claim every version in versions {
    every size: Size {
      if has_size(old cells, version, size) { has_size(cells, version, size) }
    }
  }

  claim result == entry_count(old cells) - entry_count(cells)

  var removed = 0
  for position in 0..cells.size {
    invariant cells.size == old cells.size
    invariant every done in 0..position { cells[done].is_pruned_from((old cells)[done], versions) }
    invariant every rest in position..cells.size { identical(cells[rest], (old cells)[rest]) }
    invariant removed == entry_count(old cells) - entry_count(cells)

    removed += cells[position].prune(versions)
  }

  spec pruned = cells
  while cells.last() is some(last) and last.is_empty() {
    invariant cells.size <= pruned.size and identical(cells, pruned[..cells.size])
    invariant every dropped in cells.size..pruned.size { pruned[dropped].entries.size == 0 }
    invariant entry_count(cells) == entry_count(pruned)

    _ = cells.pop()
  }

  cells.shrink_to_fit()
  prove if cells.size < pruned.size {
    pruned[cells.size].is_pruned_from((old cells)[cells.size], versions)
  }

  removed
}

// Returns the value at a position, or none if that was out of range in this version.
pub fn Snapshot.get(self, position: Int) -> read T? {
  claim result == @value_at(position)
  claim (result is not none) == (0 <= position < @size)

  (try @cells.get(position)).get(@version)
}

// Returns a copy of this version's values.
pub fn Snapshot.to_list(self) -> List<T> {
  claim result.size == @size
  claim every position, value in result { @value_at(position) == some(value) }

  List.filled_by(@size, position => @get(position) else panic("a version has no gaps"))
}

// The claims above are written in terms of these definitions.

// A version's length, or none if it can't be read.
pub spec fn VersionedArray.size_at(self, version: Int) -> Size? { @commits.get(version)?.size }

pub spec fn VersionedArray.value_at(self, version: Int, position: Int) -> T? {
  (try @cells.get(position)).value_at(version)
}

pub spec fn VersionedArray.present(self, position: Int) -> T? { @value_at(@latest + 1, position) }

pub spec fn Snapshot.value_at(self, position: Int) -> T? {
  (try @cells.get(position)).value_at(@version)
}

// A version has the length and the values that it had before.
pub spec fn VersionedArray.reads_same(self, before: VersionedArray<T>, version: Int) -> Bool {
  @size_at(version) == before.size_at(version) and every position: Int {
    @value_at(version, position) == before.value_at(version, position)
  }
}

// No version has been added or dropped, and the present is as before, apart from one position.
pub spec fn VersionedArray.changes_only(self, before: VersionedArray<T>, position: Int) -> Bool {
  @latest == before.latest and identical(@commits, before.commits) and every other: Int {
    other == position or @present(other) == before.present(other)
  }
}

pub spec fn VersionedArray.pin_count(self, version: Int) -> Int {
  @commits.get(version)?.pins else 0
}

// One version's count of pins has changed by this much. The other counts and the present haven't.
pub spec fn VersionedArray.repins(
  self,
  before: VersionedArray<T>,
  version: Int,
  change: Int,
) -> Bool {
  identical(self, VersionedArray { ..before, commits: @commits }) and every other: Int {
    @pin_count(other) == before.pin_count(other) + if other == version { change } else { 0 }
  }
}

pub spec fn VersionedArray.keeps(self, version: Int) -> Bool {
  @pin_count(version) > 0 or version == @latest
}

// A pinned version, the latest commit or the uncommitted present can see this entry.
pub spec fn VersionedArray.needs(self, entry: Entry<T>) -> Bool {
  entry.is_seen_by(@latest + 1)
    or any version, _ in @commits { @keeps(version) and entry.is_seen_by(version) }
}

pub spec fn VersionedArray.entries_at(self, position: Int) -> [Entry<T>] {
  if @cells.get(position) is some(found) { found.entries } else { [] }
}

spec fn has_size<T: Owned + Equal>(cells: [Cell<T>], version: Int, size: Int) -> Bool {
  size <= cells.size and every position, each_cell in cells {
    (each_cell.value_at(version) is not none) == (position < size)
  }
}

spec fn entry_count<T: Owned + Equal>(cells: [Cell<T>]) -> Int {
  cells.sum(each_cell => each_cell.entries.size)
}
