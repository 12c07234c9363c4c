// The versions that can be read, and their pins.

// Versions are numbered from 0, in the order that they were committed.
pub type Version = Int where it >= 0

// How long the array and the log were when a version was committed.
pub data Commit { size: Size, log_end: Size }

pub type Commits {
  // One for each version that can be read, oldest first.
  pub readonly rows: List<Commit>,
  // The versions of the first rows, which were pinned at the last prune.
  survivors: List<Version>,
  // The remaining rows are for this version and each one after it, so they need no search.
  first_recent: Version,
  // Only versions that have a pin are here.
  pins: Map<Int, Size>,
}

// The stretch of the log that ended in between two versions that a prune keeps. Of its entries,
// only those that the earlier version sees are still needed. Before the first version, that's -1.
pub data Gap { earlier: Int, start: Size, end: Size }

// Two readable versions.
pub data Span { earlier_version: Version, later_version: Version, earlier: Commit, later: Commit }

pub fn Span.steps(self) -> Int { @later_version - @earlier_version }

pub fn Span.shared_size(self) -> Size { min(@earlier.size, @later.size) }

pub fn Span.larger_size(self) -> Size { max(@earlier.size, @later.size) }

pub fn Commits.new() -> Commits {
  Commits { rows: [Commit { size: 0, log_end: 0 }], survivors: [], first_recent: 0, pins: Map() }
}

pub fn Commits.add(edit self, commit: Commit) { @rows.push(commit) }

pub inline fn Commits.get(self, version: Int) -> Commit? {
  if version >= @first_recent { return @rows[@survivors.size..].get(version - @first_recent) }
  @survivor(version)
}

fn Commits.survivor(self, version: Int) -> Commit? {
  row = @survivors.partition_point(survivor => survivor < version)
  if @survivors.get(row) is some(found) and found == version { @rows[row] } else { none }
}

fn Commits.version_of(self, row: Size) -> Version {
  @survivors.get(row) else (@first_recent + (row - @survivors.size))
}

pub fn Commits.versions(self) -> List<Int> {
  List.filled_by(@rows.size, row => Int(@version_of(row)))
}

// Returns where the log ended at the first readable version that was committed after this index.
pub fn Commits.next_log_end(self, index: Int) -> Size {
  @rows[@rows.partition_point(commit => commit.log_end <= index)].log_end
}

// Returns a size that no version of the span was below. That's 0 if some may have been pruned.
pub fn Commits.lowest_size(self, span: Span) -> Size {
  if span.earlier_version < @first_recent { return 0 }

  var lowest = span.earlier.size
  recent = @rows[@survivors.size..]
  for commit in recent[span.earlier_version - @first_recent..=span.later_version - @first_recent] {
    lowest = min(lowest, commit.size)
  }

  lowest
}

pub fn Commits.pin_count(self, version: Int) -> Size { @pins.get(version) else 0 }

pub fn Commits.pin(edit self, version: Int) { @pins.get_or_insert(version, 0) += 1 }

pub fn Commits.unpin(edit self, version: Int) {
  if @pins[version] == 1 { _ = @pins.swap_remove(version) } else { @pins[version] -= 1 }
}

// Drops every version but the pinned ones and the latest. Returns the parts of the log that may
// have an entry which only the dropped ones saw, in order.
pub fn Commits.prune(edit self) -> List<Gap> {
  latest = @version_of(@rows.size - 1)
  var rows = List<Commit>(), survivors = List<Version>(), gaps = List<Gap>()
  var gap_start: Size? = none
  for row, commit in @rows {
    version = @version_of(row)
    if version < latest and not @pins.has(version) {
      gap_start = gap_start else commit.log_end
      continue
    }

    if gap_start.take() is some(start) and start < commit.log_end {
      gaps.push(Gap { earlier: survivors.last() else -1, start, end: commit.log_end })
    }

    rows.push(commit)
    if version < latest { survivors.push(version) }
  }

  (@rows, @survivors, @first_recent) = (rows, survivors, latest)
  gaps
}

// Moves each version's end, once the log has been packed.
pub fn Commits.move_log_ends(edit self, log_end_of: fn(Version) -> Size) {
  for row in 0..@rows.size { @rows[row].log_end = log_end_of(@version_of(row)) }
}

pub spec fn Commits.is_sound(self) -> Bool {
  @survivors.size < @rows.size
    and every i, version in @survivors { version < (@survivors.get(i + 1) else @first_recent) }
    and every version, count in @pins { count > 0 and @get(version) is not none }
}
