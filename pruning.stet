// Drops the unpinned versions before a cutoff.
//
// A viewer may prune after every commit, with thousands of pinned survivors behind it. So a prune
// only looks where a version can be without a pin: first at the survivors in `to_recheck`, and then
// at the recent versions.
part of commits

// The stretch of the log that ended in between two versions that a prune keeps. Of its entries,
// only those that the earlier version sees are still needed. Before the first version, that's -1.
pub data Gap { earlier: Int, start: Size, end: Size }

// The versions from `since` up to but not including `until`.
type VersionRange { since: Version, until: Version }

fn VersionRange.is_empty(self) -> Bool { @until <= @since }

// The result also has any versions between the two.
fn VersionRange.joined(self, other: VersionRange) -> VersionRange {
  if @is_empty() {
    other
  } else {
    VersionRange { since: min(@since, other.since), until: max(@until, other.until) }
  }
}

// Drops the versions before the cutoff that aren't pinned. Returns the parts of the log that may
// have an entry which only the dropped ones saw, in order.
internal fn Commits.prune(edit self, cutoff: Int) -> List<Gap> {
  proved require are_in_order(@by_version) and cutoff <= @latest()
  claim @by_version == (old self).kept(cutoff) and @has_same_pins(old self)
  claim are_gaps(result, old @by_version, @by_version)

  // Neither range goes past the cutoff. The survivors between them are pinned, and stay.
  older = VersionRange { since: @to_recheck.since, until: cutoff.clamp(0, @to_recheck.until) }
  recent = VersionRange { since: @first_recent, until: max(cutoff, @first_recent) }
  if older.is_empty() { return @drop_unpinned(recent) }

  gaps = @drop_unpinned(older)
  @to_recheck.since = older.until
  spec halfway = @by_version
  later_gaps = @drop_unpinned(recent)
  proof gaps_join(gaps, later_gaps, old @by_version, halfway, @by_version, older.until)
  gaps + later_gaps
}

// Drops a range's unpinned versions, and returns their gaps. Its pinned ones are then survivors.
fn Commits.drop_unpinned(edit self, range: VersionRange) -> List<Gap> {
  proved require are_in_order(@by_version)
    and range.since <= @first_recent
    and range.since <= range.until <= @latest()
  claim @by_version == (old self).without(range.since, range.until)
    and @has_same_pins(old self)
    and @to_recheck == old @to_recheck
  claim @first_recent == max(old @first_recent, range.until)
  claim are_gaps(result, old @by_version, @by_version)
  claim every gap in result { gap.earlier < range.until }

  recent_count = max(range.until - @first_recent, 0)
  if recent_count >= @recent.size() { panic("a range that has the latest version") }

  // The range's ranks are those of some survivors, and then of `recent_count` recent versions.
  first_rank = @survivors_before(range.since)
  survivors_end = first_rank
    + @survivors.all()[first_rank..].partition_point(found => found.version < range.until)
  end_rank = survivors_end + recent_count
  (pinned, gaps) = @sift(first_rank, end_rank)

  spec kept = @without(range.since, range.until)
  proof none_is_skipped(self, range.since, first_rank)
  proof none_is_skipped(self, range.until, end_rank)
  prove kept == @without(@version_at_rank(first_rank), @version_at_rank(end_rank))
  prove @are_pinned_between(pinned, range.since, range.until)

  @survivors.replace_range(first_rank, survivors_end, pinned)
  @recent.replace_range(0, recent_count, [])
  @first_recent = max(@first_recent, range.until)
  @by_version = proof_only(kept)
  gaps
}

// Returns the pinned versions from `first_rank` up to `end_rank`, and the gaps that dropping the
// others leaves.
fn Commits.sift(self, first_rank: Size, end_rank: Size) -> (List<NumberedCommit>, List<Gap>) {
  spec kept = @without(@version_at_rank(first_rank), @version_at_rank(end_rank))

  require first_rank <= end_rank < @readable_count()
  proved require are_in_order(@by_version) and first_rank <= @survivors.size()
  claim @are_pinned_between(result.0, @version_at_rank(first_rank), @version_at_rank(end_rank))
  claim are_gaps(result.1, @by_version, kept)
  claim every gap in result.1 { gap.earlier < @version_at_rank(end_rank) }

  // `earlier` is the last version so far that's kept. A gap opens at the first one that's dropped
  // after it, and closes at the next that's kept.
  var pinned = List<NumberedCommit>(), gaps = List<Gap>(), gap_start: Size? = none
  var earlier: Int = @survivors.all().get(first_rank - 1)?.version else -1
  for rank in first_rank..end_rank {
    spec next = @version_at_rank(rank)

    invariant @are_pinned_between(pinned, @version_at_rank(first_rank), next)
    invariant are_gaps_before(gaps, earlier, gap_start, @by_version, kept, next)

    found = @at_rank(rank)
    proof ranks_are_adjacent(self, rank)
    proof gaps_go_on(gaps, earlier, gap_start, @by_version, kept, next, @version_at_rank(rank + 1))
    if @pins.has(found.version) {
      close_gap(edit gaps, earlier, gap_start.take(), found.commit)
      pinned.push(found)
      earlier = found.version
    } else {
      gap_start = gap_start else found.commit.log_end
    }
  }

  proof gaps_end(gaps, earlier, gap_start, @by_version, kept, @version_at_rank(end_rank))
  close_gap(edit gaps, earlier, gap_start, @at_rank(end_rank).commit)
  (pinned, gaps)
}

// Adds the gap from `gap_start`, if there is one, to the next commit that's kept after `earlier`.
inline fn close_gap(edit gaps: List<Gap>, earlier: Int, gap_start: Size?, next: Commit) {
  if gap_start is some(start) and start < next.log_end {
    gaps.push(Gap { earlier, start, end: next.log_end })
  }
}

// The claims above are written in terms of these definitions.

pub spec fn Commits.keeps(self, cutoff: Int, version: Int) -> Bool {
  @pins.has(version) or version >= cutoff
}

// What's left of `by_version` after a prune.
pub spec fn Commits.kept(self, cutoff: Int) -> List<Commit?> {
  opaque

  claim result.size == @by_version.size
  claim every v in 0..result.size {
    result[v] == if @keeps(cutoff, v) { @by_version[v] } else { none }
  }

  range_list(0, @by_version.size).map(v => if @keeps(cutoff, v) { @at(v) } else { none })
}

// No gap passes a version that's kept, and each dropped one is in a gap.
pub spec fn are_gaps(gaps: [Gap], before: [Commit?], kept: [Commit?]) -> Bool {
  (every gap in gaps { gap.is_between(kept) }) and every version in 0..kept.size {
    if commit_at(before, version) is some(dropped) and kept[version] is none {
      leave_nothing_out(gaps, kept, version, dropped.log_end)
    }
  }
}

// The gap's earlier version is one of these, and was committed by its start. Each later one was
// committed at or after its end.
pub spec fn Gap.is_between(self, commits: [Commit?]) -> Bool {
  -1 <= @earlier < commits.size - 1
    and @start <= @end
    and (@earlier == -1 or (commits[@earlier] is some(commit) and commit.log_end <= @start))
    and every v in @earlier + 1..commits.size {
      if commits[v] is some(later) { @end <= later.log_end }
    }
}

// From a dropped version's end to that of a later one that's kept, the log is all in the gaps.
pub spec fn leave_nothing_out(gaps: [Gap], kept: [Commit?], version: Int, log_end: Int) -> Bool {
  any v in version + 1..kept.size {
    commit_at(kept, v) is some(later)
      and every index in log_end..later.log_end { is_in_a_gap(gaps, index) }
  }
}

pub spec fn is_in_a_gap(gaps: [Gap], index: Int) -> Bool {
  any gap in gaps { gap.start <= index < gap.end }
}

spec fn VersionRange.has(self, version: Int) -> Bool { @since <= version < @until }
