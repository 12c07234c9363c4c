// The versions that can be read, and their pins.
import ./recording { SavedVersion }
import ./rows as commit_rows { Rows }

// Versions are numbered from 0, in the order that they were committed.
pub type Version = Int where it >= 0

pub type Count = Int where it > 0

// Counts a commit or a pin. This is the one panic that a caller can cause.
pub fn count_up(count: Int) -> Count {
  require count >= 0

  count.checked_add(1) else panic("2^63 commits, or as many pins on one version")
}

// How long the array and the log were when a version was committed.
pub data Commit { size: Size, log_end: Size }

pub type Commits {
  // One for each version that can be read, oldest first.
  pub readonly rows: Rows,
  // The versions of the first rows, which a pin has saved from a prune.
  survivors: List<Version>,
  // The remaining rows are for this version and each one after it, so they need no search.
  first_recent: Version,
  // Only versions that have a pin are here.
  pins: Map<Int, Count>,
  // For proofs, an item for every version that was ever committed, which is none once it's dropped.
  pub readonly by_version: ProofOnly<List<Commit?>>,
} where survivors.size < rows.all().size
  claim @by_version.size == @first_recent + @rows.all().size - @survivors.size
  claim @by_version.size - 1 <= Int.max_value()
  claim every version in @survivors { version < @first_recent }
  claim every j in 0..@survivors.size {
    every i in 0..j { @survivors[i] < @survivors[j] }
  }
  // The rows are those of the versions that haven't been dropped.
  claim every row, version in @survivors { @by_version[version] == some(@rows.all()[row]) }
  claim every version in @first_recent..@by_version.size {
    @by_version[version] == some(@rows.all()[version - @first_recent + @survivors.size])
  }
  claim every version in 0..@first_recent {
    @by_version[version] is none or @survivors.has(version)
  }
  claim every version, _ in @pins { commit_at(@by_version, version) is not none }

// The stretch of the log that ended in between two versions that a prune keeps. Of its entries,
// only those that the earlier version sees are still needed. Before the first version, that's -1.
pub data Gap { earlier: Int, start: Size, end: Size }

// Two readable versions.
pub data Span { earlier_version: Version, later_version: Version, earlier: Commit, later: Commit }

pub fn Span.steps(self) -> Int { @later_version - @earlier_version }

pub fn Span.shared_size(self) -> Size { min(@earlier.size, @later.size) }

pub fn Span.larger_size(self) -> Size { max(@earlier.size, @later.size) }

pub fn Commits.new() -> Commits {
  claim result.by_version == [some(Commit { size: 0, log_end: 0 })]
  claim every version: Int { result.pin_count(version) == 0 }

  first = Commit { size: 0, log_end: 0 }
  Commits {
    rows: Rows.new([first]),
    survivors: [],
    first_recent: 0,
    pins: Map(),
    by_version: proof_only([some(first)]),
  }
}

internal fn Commits.restore(versions: [SavedVersion], log_end_of: fn(Version) -> Size) -> Commits {
  proved require versions.size > 0 and recording.are_ascending(versions)
  claim result.is_saved_as(versions)
  claim every version in 0..result.by_version.size {
    if result.at(version) is some(commit) { commit.log_end == log_end_of(version) }
  }

  // Versions with no gap after them can be found without a search.
  var first = versions.size - 1
  while first > 0 and versions[first - 1].number == versions[first].number - 1 {
    invariant 0 <= first < versions.size
    invariant every row in first..versions.size {
      versions[row].number == versions[first].number + row - first
    }

    first -= 1
  }

  var pins = Map<Int, Count>()
  for row, version in versions {
    invariant every done in versions[..row] { (pins.get(done.number) else 0) == done.pins }
    invariant every number, _ in pins {
      any done in 0..row { versions[done].number == number }
    }

    if version.pins > 0 { pins[version.number] = version.pins }
  }

  rows = versions.map(version => Commit { size: version.size, log_end: log_end_of(version.number) })
  spec by_version = spread(versions, rows)
  prove every number in versions[first].number..by_version.size {
    versions[number - versions[first].number + first].number == number
  }

  survivors = versions[..first].map(version => version.number)
  prove every row in 0..first { survivors[row] == versions[row].number }
  Commits {
    rows: Rows.new(rows),
    survivors,
    first_recent: versions[first].number,
    pins,
    by_version: proof_only(by_version),
  }
}

internal fn Commits.add(edit self, commit: Commit) {
  proved require @latest() < Int.max_value()
  claim @by_version == old @by_version + [some(commit)]
  claim @has_same_pins(old self)

  @rows.push(commit)
  @by_version = proof_only(@by_version + [some(commit)])
}

pub inline fn Commits.get(self, version: Int) -> Commit? {
  claim result == @at(version)

  if version >= @first_recent {
    return @rows.all()[@survivors.size..].get(version - @first_recent)
  }

  @survivor(version)
}

fn Commits.survivor(self, version: Int) -> Commit? {
  claim if version < @first_recent { result == @at(version) }

  row = @survivors.partition_point(survivor => survivor < version)
  if @survivors.get(row) is some(found) and found == version { @rows.all()[row] } else { none }
}

fn Commits.version_of(self, row: Size) -> Version {
  proved require row < @rows.all().size

  @survivors.get(row) else (@first_recent + (row - @survivors.size))
}

pub fn Commits.versions(self) -> List<Int> {
  claim every i in 1..result.size { result[i - 1] < result[i] }
  claim every version: Int { result.has(version) == (@at(version) is not none) }

  versions = List.filled_by(@rows.all().size, row => Int(@version_of(row)))
  prove every version: Int {
    if @at(version) is not none { versions.has(version) }
  } by {
    prove versions[@row_of(version)] == version
  }

  versions
}

pub fn Commits.latest_size(self) -> Size {
  claim @at(@latest())?.size == result

  @rows.all()[@rows.all().size - 1].size
}

pub fn Commits.saved_versions(self) -> List<SavedVersion> {
  claim @is_saved_as(result)

  versions = List.filled_by(@rows.all().size, row => {
    number = @version_of(row)
    SavedVersion { number, size: @rows.all()[row].size, pins: @pin_count(number) }
  })

  versions
}

// Returns where the log ended at the first readable version that was committed after this index.
internal fn Commits.next_log_end(self, index: Int) -> Size {
  proved require are_in_order(@by_version)
  proved require @at(@latest()) is some(last) and index < last.log_end
  claim index < result
  claim every version in 0..@by_version.size {
    if @at(version) is some(commit) { commit.log_end <= index or result <= commit.log_end }
  }

  @rows.all()[@rows.all().partition_point(commit => commit.log_end <= index)].log_end
}

// Returns a size that no version of the span was below. That's 0 if some have been pruned.
pub fn Commits.lowest_size(self, span: Span) -> Size {
  claim result == 0 or every version in span.earlier_version..span.later_version + 1 {
    @at(version) is some(commit) and result <= commit.size
  }

  var lowest = span.earlier.size
  for version in span.earlier_version..=span.later_version {
    commit = @get(version) else return 0
    lowest = min(lowest, commit.size)
  }

  lowest
}

pub fn Commits.pin_count(self, version: Int) -> Int { @pins.get(version) else 0 }

internal fn Commits.pin(edit self, version: Int) {
  proved require @at(version) is not none
  claim @repins(old self, version, 1)

  @pins[version] = count_up(@pin_count(version))
}

internal fn Commits.unpin(edit self, version: Int) {
  proved require @pin_count(version) > 0
  claim @repins(old self, version, -1)

  count = @pin_count(version)
  if count > 1 { @pins[version] = count - 1 } else { _ = @pins.swap_remove(version) }
}

// Drops the versions before the cutoff that aren't pinned. Returns the parts of the log that may
// have an entry which only the dropped ones saw, in order.
internal fn Commits.prune(edit self, cutoff: Int) -> List<Gap> {
  proved require are_in_order(@by_version) and cutoff <= @latest()
  claim @by_version == (old self).kept(cutoff) and @has_same_pins(old self)
  claim every gap in result { gap.is_between(@by_version) }
  claim every version in 0..@by_version.size {
    if (old self).at(version) is some(dropped) and @at(version) is none {
      leave_nothing_out(result, @by_version, version, dropped.log_end)
    }
  }

  spec kept = @kept(cutoff)

  // No version from this one on is dropped, so the loop stops there, or at the latest.
  first_recent: Version = max(cutoff, @first_recent)
  var rows = List<Commit>(), survivors = List<Version>(), gaps = List<Gap>()
  var gap_start: Size? = none, passed: Size = 0
  for row, commit in @rows.all()[..@rows.all().size - 1] {
    spec next = @version_at(row)

    invariant passed == row and rows.size == survivors.size <= passed and next <= first_recent
    invariant every found in survivors { found < next }
    invariant every i, found in survivors { kept[found] == some(rows[i]) }
    invariant every v in 0..next { kept[v] is none or survivors.has(v) }
    invariant if gap_start is some(start) and survivors.size > 0 {
      rows[survivors.size - 1].log_end <= start
    }

    // No gap passes a version that's kept, and each dropped one is in a gap or in the open one.
    invariant every gap in gaps { gap.is_between(kept) }
    invariant every v in 0..next {
      if @at(v) is some(dropped) and kept[v] is none {
        (gap_start is some(start) and start <= dropped.log_end)
          or leave_nothing_out(gaps, kept, v, dropped.log_end)
      }
    }

    invariant if gap_start is some(start) {
      every v in next..kept.size {
        if @at(v) is some(later) { start <= later.log_end }
      }
    }

    version = @version_of(row)
    prove @at(version) == some(commit)
    if version == first_recent { break }

    passed += 1
    if version < cutoff and not @pins.has(version) {
      gap_start = gap_start else commit.log_end
    } else {
      close_gap(edit gaps, survivors, gap_start.take(), commit)
      rows.push(commit)
      survivors.push(version)
    }
  }

  close_gap(edit gaps, survivors, gap_start, @rows.all()[passed])
  @rows.replace_first(passed, rows)
  (@survivors, @first_recent) = (survivors, first_recent)
  @by_version = proof_only(kept)
  gaps
}

// Adds the gap from `gap_start`, if there is one, to the next commit that's kept after `survivors`.
inline fn close_gap(edit gaps: List<Gap>, survivors: [Version], gap_start: Size?, next: Commit) {
  if gap_start is some(start) and start < next.log_end {
    gaps.push(Gap { earlier: survivors.last() else -1, start, end: next.log_end })
  }
}

// Moves each version's end, once the log has been packed.
pub fn Commits.move_log_ends(edit self, log_end_of: fn(Version) -> Size) {
  claim @by_version.size == old @by_version.size and @has_same_pins(old self)
  claim every version, before in old @by_version {
    @by_version[version] == before.map(commit => Commit { ..commit, log_end: log_end_of(version) })
  }

  for row in 0..@rows.all().size {
    version = @version_of(row)
    @rows.all()[row].log_end = log_end_of(version)
    @by_version = proof_only(@by_version.with_item_at(version, some(@rows.all()[row])))
  }
}

// The claims above are written in terms of these definitions.

pub spec fn commit_at(commits: [Commit?], version: Int) -> Commit? {
  if 0 <= version < commits.size { commits[version] } else { none }
}

pub spec fn Commits.at(self, version: Int) -> Commit? { commit_at(@by_version, version) }

pub spec fn Commits.latest(self) -> Int { @by_version.size - 1 }

pub spec fn Commits.keeps(self, cutoff: Int, version: Int) -> Bool {
  @pins.has(version) or version >= cutoff
}

// What's left of `by_version` after a prune.
pub spec fn Commits.kept(self, cutoff: Int) -> List<Commit?> {
  opaque

  claim result.size == @by_version.size
  claim every v in 0..result.size {
    result[v] == if @keeps(cutoff, v) { @by_version[v] } else { none }
  }

  range_list(0, @by_version.size).map(v => if @keeps(cutoff, v) { @at(v) } else { none })
}

pub spec fn Commits.has_same_pins(self, before: Commits) -> Bool { identical(@pins, before.pins) }

// One version's count of pins has changed by this much, and nothing else has.
pub spec fn Commits.repins(self, before: Commits, version: Int, change: Int) -> Bool {
  identical(self, Commits { ..before, pins: @pins }) and every other: Int {
    @pin_count(other) == before.pin_count(other) + if other == version { change } else { 0 }
  }
}

// The same versions can be read, and have the same lengths.
pub spec fn have_same_sizes(commits: [Commit?], others: [Commit?]) -> Bool {
  commits.size == others.size
    and every version, commit in commits { commit?.size == others[version]?.size }
}

// The log was at least as long at each version as at those before it.
pub spec fn are_in_order(commits: [Commit?]) -> Bool {
  every j in 0..commits.size {
    every i in 0..j {
      if commits[i] is some(a) and commits[j] is some(b) { a.log_end <= b.log_end }
    }
  }
}

// The gap's earlier version is one of these, and was committed by its start. Each later one was
// committed at or after its end.
pub spec fn Gap.is_between(self, commits: [Commit?]) -> Bool {
  -1 <= @earlier < commits.size - 1
    and @start <= @end
    and (@earlier == -1 or (commits[@earlier] is some(commit) and commit.log_end <= @start))
    and every v in @earlier + 1..commits.size {
      if commits[v] is some(later) { @end <= later.log_end }
    }
}

// From a dropped version's end to that of a later one that's kept, the log is all in one gap.
pub spec fn leave_nothing_out(gaps: [Gap], kept: [Commit?], version: Int, log_end: Int) -> Bool {
  any v in version + 1..kept.size {
    commit_at(kept, v) is some(later) and is_in_a_gap(gaps, log_end, later.log_end)
  }
}

pub spec fn is_in_a_gap(gaps: [Gap], start: Int, end: Int) -> Bool {
  end <= start or any gap in gaps { gap.start <= start and end <= gap.end }
}

// The version of a row, or for the row after the last, the next to be committed.
spec fn Commits.version_at(self, row: Int) -> Int {
  if 0 <= row < @survivors.size { @survivors[row] } else { @first_recent + row - @survivors.size }
}

spec fn Commits.row_of(self, version: Int) -> Int {
  opaque

  claim if @at(version) is not none {
    0 <= result < @rows.all().size
      and @version_at(result) == version
      and @at(version) == @rows.all()[result]
  }

  @survivors.find_where(found => found == version) else (version - @first_recent + @survivors.size)
}

pub spec fn Commits.is_saved_as(self, versions: [SavedVersion]) -> Bool {
  are_saved_as(@by_version, versions)
    and every version in versions { @pin_count(version.number) == version.pins }
}

// These are just the versions that can be read, in order, with their sizes.
pub spec fn are_saved_as(commits: [Commit?], versions: [SavedVersion]) -> Bool {
  versions.size > 0
    and recording.are_ascending(versions)
    and commits.size == recording.last_of(versions).number + 1
    and (every version in versions { commit_at(commits, version.number)?.size == version.size })
    and every number in 0..commits.size {
      commits[number] is none or any version in versions { version.number == number }
    }
}

// Puts each row at its version's number.
spec fn spread(versions: [SavedVersion], rows: [Commit]) -> List<Commit?> {
  opaque

  claim result.size == recording.last_of(versions).number + 1
  claim if recording.are_ascending(versions) and rows.size == versions.size {
    every row, version in versions { commit_at(result, version.number) == rows[row] }
  }

  claim every number in 0..result.size {
    result[number] is none or any version in versions { version.number == number }
  }

  range_list(0, recording.last_of(versions).number + 1)
    .map(number => rows.get(versions.find_where(version => version.number == number) else -1))
}
