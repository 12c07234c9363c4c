// The versions that can be read, and their pins.
part proofs/commits

import ./recording { SavedVersion }
import ./rows as commit_rows { Rows }

// Versions are numbered from 0, in the order that they were committed.
pub type Version = Int where it >= 0

pub type Count = Int where it > 0

// Counts a commit or a pin. This is the one panic that a caller can cause.
pub fn count_up(count: Int) -> Count {
  require count >= 0

  count.checked_add(1) else panic("2^63 commits, or as many pins on one version")
}

// How long the array and the log were when a version was committed.
pub data Commit { size: Size, log_end: Size }

// A version that can be read. The rows are counted from the oldest, so the survivors come first.
type Row { version: Version, commit: Commit }

// The versions from `first` up to but not including `end`.
type Range { first: Version, end: Version }

fn Range.is_empty(self) -> Bool { @end <= @first }

// The result also has any versions between the two.
fn Range.joined(self, other: Range) -> Range {
  if @is_empty() {
    other
  } else {
    Range { first: min(@first, other.first), end: max(@end, other.end) }
  }
}

pub type Commits {
  // The versions that a pin has saved from a prune, oldest first.
  survivors: Rows<Row>,
  // The commits of `first_recent` and of each version after it, so they need no search.
  recent: Rows<Commit>,
  first_recent: Version,
  // Only versions that have a pin are here.
  pins: Map<Int, Count>,
  // The survivors outside this are all still pinned, so a prune needn't look at them.
  released: Range,
  // For proofs, an item for every version that was ever committed, which is none once it's dropped.
  pub readonly by_version: ProofOnly<List<Commit?>>,
} where recent.size() > 0
  claim @by_version.size == @first_recent + @recent.size()
  claim @by_version.size - 1 <= Int.max_value()
  claim every row in @survivors.all() { row.version < @first_recent }
  claim @released.end <= @first_recent
  claim are_ascending(@survivors.all())
  // The rows are those of the versions that haven't been dropped.
  claim every row in @survivors.all() { @by_version[row.version] == some(row.commit) }
  claim every version in @first_recent..@by_version.size {
    @by_version[version] == some(@recent.all()[version - @first_recent])
  }
  claim every version in 0..@first_recent {
    @by_version[version] is none or has_version(@survivors.all(), version)
  }
  claim every version in 0..@first_recent {
    @by_version[version] is none or @pins.has(version) or @released.has(version)
  }
  claim every version, _ in @pins { commit_at(@by_version, version) is not none }

// The stretch of the log that ended in between two versions that a prune keeps. Of its entries,
// only those that the earlier version sees are still needed. Before the first version, that's -1.
pub data Gap { earlier: Int, start: Size, end: Size }

pub fn Commits.new() -> Commits {
  claim result.by_version == [some(Commit { size: 0, log_end: 0 })]
  claim every version: Int { result.pin_count(version) == 0 }

  first = Commit { size: 0, log_end: 0 }
  Commits {
    survivors: Rows<Row>.new([]),
    recent: Rows<Commit>.new([first]),
    first_recent: 0,
    pins: Map(),
    released: Range { first: 0, end: 0 },
    by_version: proof_only([some(first)]),
  }
}

internal fn Commits.restore(versions: [SavedVersion], log_end_of: fn(Version) -> Size) -> Commits {
  proved require versions.size > 0 and recording.are_ascending(versions)
  claim result.is_saved_as(versions)
  claim every version in 0..result.by_version.size {
    if result.at(version) is some(commit) { commit.log_end == log_end_of(version) }
  }

  // Versions with no gap after them can be found without a search.
  var first = versions.size - 1
  while first > 0 and versions[first - 1].number == versions[first].number - 1 {
    invariant 0 <= first < versions.size
    invariant every row in first..versions.size {
      versions[row].number == versions[first].number + row - first
    }

    first -= 1
  }

  var pins = Map<Int, Count>()
  for row, version in versions {
    invariant every done in versions[..row] { (pins.get(done.number) else 0) == done.pins }
    invariant every number, _ in pins {
      any done in 0..row { versions[done].number == number }
    }

    if version.pins > 0 { pins[version.number] = version.pins }
  }

  rows = versions.map(version => Commit { size: version.size, log_end: log_end_of(version.number) })
  spec by_version = spread(versions, rows)
  prove every number in versions[first].number..by_version.size {
    versions[number - versions[first].number + first].number == number
  }

  survivors = List.filled_by(first, row => Row { version: versions[row].number, commit: rows[row] })
  prove every row in 0..first { survivors[row].version == versions[row].number }
  Commits {
    survivors: Rows.new(survivors),
    recent: Rows<Commit>.new(rows[first..]),
    first_recent: versions[first].number,
    pins,
    released: Range { first: 0, end: versions[first].number },
    by_version: proof_only(by_version),
  }
}

internal fn Commits.add(edit self, commit: Commit) {
  proved require @latest() < Int.max_value()
  claim @by_version == old @by_version + [some(commit)]
  claim @has_same_pins(old self)

  @recent.push(commit)
  @by_version = proof_only(@by_version + [some(commit)])
}

pub inline fn Commits.get(self, version: Int) -> Commit? {
  claim result == @at(version)

  if version >= @first_recent { return @recent.all().get(version - @first_recent) }

  @survivor(version)
}

fn Commits.survivor(self, version: Int) -> Commit? {
  proved require version < @first_recent
  claim result == @at(version)

  row = try @survivors.all().get(@survivors_before(version))
  if row.version == version { row.commit } else { none }
}

inline fn Commits.survivors_before(self, version: Int) -> Size {
  claim result <= @survivors.size()
  claim every index, row in @survivors.all() { (index < result) == (row.version < version) }

  if version >= @first_recent { return @survivors.size() }
  @survivors.all().partition_point(row => row.version < version)
}

fn Commits.row(self, index: Size) -> Row {
  require index < @row_count()
  claim result.version == @version_at(index) and @at(result.version) == result.commit

  if @survivors.all().get(index) is some(row) { return row }
  offset = index - @survivors.size()
  Row { version: @first_recent + offset, commit: @recent.all()[offset] }
}

fn Commits.row_count(self) -> Size { @survivors.size() + @recent.size() }

pub fn Commits.survivor_count(self) -> Size { @survivors.size() }

// How many rows it holds, counting the dropped ones.
pub fn Commits.room(self) -> Int { @survivors.room() + @recent.room() }

pub fn Commits.versions(self) -> List<Int> {
  claim every i in 1..result.size { result[i - 1] < result[i] }
  claim every version: Int { result.has(version) == (@at(version) is not none) }

  List.filled_by(@row_count(), index => Int(@row(index).version))
}

pub fn Commits.latest_size(self) -> Size {
  claim @at(@latest())?.size == result

  @recent.all()[@recent.size() - 1].size
}

pub fn Commits.saved_versions(self) -> List<SavedVersion> {
  claim @is_saved_as(result)

  versions = List.filled_by(@row_count(), index => {
    Row { version, commit } = @row(index)
    SavedVersion { number: version, size: commit.size, pins: @pin_count(version) }
  })

  versions
}

// Returns where the log ended at the first readable version that was committed after this index.
internal fn Commits.next_log_end(self, index: Int) -> Size {
  proved require are_in_order(@by_version)
  proved require @at(@latest()) is some(last) and index < last.log_end
  claim index < result
  claim every version in 0..@by_version.size {
    if @at(version) is some(commit) { commit.log_end <= index or result <= commit.log_end }
  }

  (survivors, recent) = (@survivors.all(), @recent.all())
  if survivors.get(survivors.partition_point(row => row.commit.log_end <= index)) is some(row) {
    return row.commit.log_end
  }

  // It's the latest, unless it's one before that.
  recent[recent[..recent.size - 1].partition_point(commit => commit.log_end <= index)].log_end
}

pub fn Commits.pin_count(self, version: Int) -> Int { @pins.get(version) else 0 }

internal fn Commits.pin(edit self, version: Int) {
  proved require @at(version) is not none
  claim @repins(old self, version, 1)

  @pins[version] = count_up(@pin_count(version))
}

internal fn Commits.unpin(edit self, version: Int) {
  proved require @pin_count(version) > 0
  claim @repins(old self, version, -1)

  count = @pin_count(version)
  if count > 1 {
    @pins[version] = count - 1
  } else {
    _ = @pins.swap_remove(version)
    if 0 <= version < @first_recent {
      @released = @released.joined(Range { first: version, end: version + 1 })
    }
  }
}

// Drops the versions before the cutoff that aren't pinned. Returns the parts of the log that may
// have an entry which only the dropped ones saw, in order.
internal fn Commits.prune(edit self, cutoff: Int) -> List<Gap> {
  proved require are_in_order(@by_version) and cutoff <= @latest()
  claim @by_version == (old self).kept(cutoff) and @has_same_pins(old self)
  claim are_gaps(result, old @by_version, @by_version)

  // The survivors between these two are left alone.
  released = Range { first: @released.first, end: cutoff.clamp(0, @released.end) }
  recent = Range { first: @first_recent, end: max(cutoff, @first_recent) }
  if released.is_empty() { return @drop_unpinned(recent) }

  gaps = @drop_unpinned(released)
  @released.first = released.end
  spec halfway = @by_version
  later_gaps = @drop_unpinned(recent)
  proof gaps_join(gaps, later_gaps, old @by_version, halfway, @by_version, released.end)
  gaps + later_gaps
}

// Drops a range's unpinned versions, and returns their gaps. Its pinned ones are then survivors.
fn Commits.drop_unpinned(edit self, range: Range) -> List<Gap> {
  proved require are_in_order(@by_version)
    and range.first <= @first_recent
    and range.first <= range.end <= @latest()
  claim @by_version == (old self).without(range.first, range.end)
    and @has_same_pins(old self)
    and @released == old @released
  claim @first_recent == max(old @first_recent, range.end)
  claim are_gaps(result, old @by_version, @by_version)
  claim every gap in result { gap.earlier < range.end }

  // The range has the survivors from `first` up to `end`, and then this many recent versions.
  passed = max(range.end - @first_recent, 0)
  if passed >= @recent.size() { panic("a range that has the latest version") }

  first = @survivors_before(range.first)
  end = first + @survivors.all()[first..].partition_point(row => row.version < range.end)
  (pinned, gaps) = @sift(first, end + passed)
  spec kept = @without(range.first, range.end)
  proof none_is_skipped(self, range.first, first)
  proof none_is_skipped(self, range.end, end + passed)
  prove kept == @without(@version_at(first), @version_at(end + passed))
  prove @are_pinned_rows(pinned, range.first, range.end)

  @survivors.replace_range(first, end, pinned)
  @recent.replace_range(0, passed, [])
  @first_recent = max(@first_recent, range.end)
  @by_version = proof_only(kept)
  gaps
}

// Returns the pinned rows from `first` up to `end`, and the gaps that dropping the others leaves.
fn Commits.sift(self, first: Size, end: Size) -> (List<Row>, List<Gap>) {
  spec kept = @without(@version_at(first), @version_at(end))

  require first <= end < @row_count()
  proved require are_in_order(@by_version) and first <= @survivors.size()
  claim @are_pinned_rows(result.0, @version_at(first), @version_at(end))
  claim are_gaps(result.1, @by_version, kept)
  claim every gap in result.1 { gap.earlier < @version_at(end) }

  var pinned = List<Row>(), gaps = List<Gap>(), gap_start: Size? = none
  var earlier: Int = @survivors.all().get(first - 1)?.version else -1
  for index in first..end {
    spec next = @version_at(index)

    invariant @are_pinned_rows(pinned, @version_at(first), next)
    invariant are_gaps_before(gaps, earlier, gap_start, @by_version, kept, next)

    row = @row(index)
    proof rows_are_adjacent(self, index)
    proof gaps_go_on(gaps, earlier, gap_start, @by_version, kept, next, @version_at(index + 1))
    if @pins.has(row.version) {
      close_gap(edit gaps, earlier, gap_start.take(), row.commit)
      pinned.push(row)
      earlier = row.version
    } else {
      gap_start = gap_start else row.commit.log_end
    }
  }

  proof gaps_end(gaps, earlier, gap_start, @by_version, kept, @version_at(end))
  close_gap(edit gaps, earlier, gap_start, @row(end).commit)
  (pinned, gaps)
}

// Adds the gap from `gap_start`, if there is one, to the next commit that's kept after `earlier`.
inline fn close_gap(edit gaps: List<Gap>, earlier: Int, gap_start: Size?, next: Commit) {
  if gap_start is some(start) and start < next.log_end {
    gaps.push(Gap { earlier, start, end: next.log_end })
  }
}

// Moves each version's end, once the log has been packed.
pub fn Commits.move_log_ends(edit self, log_end_of: fn(Version) -> Size) {
  claim @by_version.size == old @by_version.size and @has_same_pins(old self)
  claim every version, before in old @by_version {
    @by_version[version] == before.map(commit => Commit { ..commit, log_end: log_end_of(version) })
  }

  for index in 0..@survivors.size() {
    edit row = @survivors.all()[index]
    row.commit.log_end = log_end_of(row.version)
    @by_version = proof_only(@by_version.with_item_at(row.version, some(row.commit)))
  }

  for offset in 0..@recent.size() {
    version = @row(@survivors.size() + offset).version
    prove version == @first_recent + offset
    @recent.all()[offset].log_end = log_end_of(version)
    @by_version = proof_only(@by_version.with_item_at(version, some(@recent.all()[offset])))
  }
}

// The claims above are written in terms of these definitions.

pub spec fn commit_at(commits: [Commit?], version: Int) -> Commit? {
  if 0 <= version < commits.size { commits[version] } else { none }
}

pub spec fn Commits.at(self, version: Int) -> Commit? { commit_at(@by_version, version) }

pub spec fn Commits.latest(self) -> Int { @by_version.size - 1 }

pub spec fn Commits.keeps(self, cutoff: Int, version: Int) -> Bool {
  @pins.has(version) or version >= cutoff
}

// What's left of `by_version` after a prune.
pub spec fn Commits.kept(self, cutoff: Int) -> List<Commit?> {
  opaque

  claim result.size == @by_version.size
  claim every v in 0..result.size {
    result[v] == if @keeps(cutoff, v) { @by_version[v] } else { none }
  }

  range_list(0, @by_version.size).map(v => if @keeps(cutoff, v) { @at(v) } else { none })
}

pub spec fn Commits.has_same_pins(self, before: Commits) -> Bool { identical(@pins, before.pins) }

// One version's count of pins has changed by this much. The other counts and the rows haven't.
pub spec fn Commits.repins(self, before: Commits, version: Int, change: Int) -> Bool {
  identical(self, Commits { ..before, pins: @pins, released: @released }) and every other: Int {
    @pin_count(other) == before.pin_count(other) + if other == version { change } else { 0 }
  }
}

// The same versions can be read, and have the same lengths.
pub spec fn have_same_sizes(commits: [Commit?], others: [Commit?]) -> Bool {
  commits.size == others.size
    and every version, commit in commits { commit?.size == others[version]?.size }
}

// The log was at least as long at each version as at those before it.
pub spec fn are_in_order(commits: [Commit?]) -> Bool {
  every j in 0..commits.size {
    every i in 0..j {
      if commits[i] is some(a) and commits[j] is some(b) { a.log_end <= b.log_end }
    }
  }
}

// No gap passes a version that's kept, and each dropped one is in a gap.
pub spec fn are_gaps(gaps: [Gap], before: [Commit?], kept: [Commit?]) -> Bool {
  (every gap in gaps { gap.is_between(kept) }) and every version in 0..kept.size {
    if commit_at(before, version) is some(dropped) and kept[version] is none {
      leave_nothing_out(gaps, kept, version, dropped.log_end)
    }
  }
}

// The gap's earlier version is one of these, and was committed by its start. Each later one was
// committed at or after its end.
pub spec fn Gap.is_between(self, commits: [Commit?]) -> Bool {
  -1 <= @earlier < commits.size - 1
    and @start <= @end
    and (@earlier == -1 or (commits[@earlier] is some(commit) and commit.log_end <= @start))
    and every v in @earlier + 1..commits.size {
      if commits[v] is some(later) { @end <= later.log_end }
    }
}

// From a dropped version's end to that of a later one that's kept, the log is all in the gaps.
pub spec fn leave_nothing_out(gaps: [Gap], kept: [Commit?], version: Int, log_end: Int) -> Bool {
  any v in version + 1..kept.size {
    commit_at(kept, v) is some(later)
      and every index in log_end..later.log_end { is_in_a_gap(gaps, index) }
  }
}

pub spec fn is_in_a_gap(gaps: [Gap], index: Int) -> Bool {
  any gap in gaps { gap.start <= index < gap.end }
}

// The version of a row, or for the row after the last, the next to be committed.
spec fn Commits.version_at(self, row: Int) -> Int {
  @survivors.all().get(row)?.version else (@first_recent + row - @survivors.size())
}

spec fn Commits.row_of(self, version: Int) -> Int {
  opaque

  claim if @at(version) is not none {
    0 <= result < @row_count() and @version_at(result) == version
  }

  @survivors.all().find_where(row => row.version == version)
    else (version - @first_recent + @survivors.size())
}

spec fn Range.has(self, version: Int) -> Bool { @first <= version < @end }

spec fn has_version(rows: [Row], version: Int) -> Bool {
  any row in rows { row.version == version }
}

spec fn are_ascending(rows: [Row]) -> Bool {
  every j in 0..rows.size {
    every i in 0..j { rows[i].version < rows[j].version }
  }
}

pub spec fn Commits.is_saved_as(self, versions: [SavedVersion]) -> Bool {
  are_saved_as(@by_version, versions)
    and every version in versions { @pin_count(version.number) == version.pins }
}

// These are just the versions that can be read, in order, with their sizes.
pub spec fn are_saved_as(commits: [Commit?], versions: [SavedVersion]) -> Bool {
  versions.size > 0
    and recording.are_ascending(versions)
    and commits.size == recording.last_of(versions).number + 1
    and (every version in versions { commit_at(commits, version.number)?.size == version.size })
    and every number in 0..commits.size {
      commits[number] is none or any version in versions { version.number == number }
    }
}

// Puts each row at its version's number.
spec fn spread(versions: [SavedVersion], rows: [Commit]) -> List<Commit?> {
  opaque

  claim result.size == recording.last_of(versions).number + 1
  claim if recording.are_ascending(versions) and rows.size == versions.size {
    every row, version in versions { commit_at(result, version.number) == rows[row] }
  }

  claim every number in 0..result.size {
    result[number] is none or any version in versions { version.number == number }
  }

  range_list(0, recording.last_of(versions).number + 1)
    .map(number => rows.get(versions.find_where(version => version.number == number) else -1))
}
