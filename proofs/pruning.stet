// The terms and lemmas for pruning.stet.
part of commits

// What's left of `by_version` once the unpinned versions of a range are dropped.
spec fn Commits.without(self, since: Int, until: Int) -> List<Commit?> {
  opaque

  claim result.size == @by_version.size
  claim every v in 0..result.size {
    result[v] == if since <= v < until and not @pins.has(v) { none } else { @by_version[v] }
  }

  range_list(0, @by_version.size)
    .map(v => if since <= v < until and not @pins.has(v) { none } else { @at(v) })
}

// These are the pinned versions from `since` up to `until`.
spec fn Commits.are_pinned_between(self, pinned: [NumberedCommit], since: Int, until: Int) -> Bool {
  are_ascending(pinned)
    and (every found in pinned {
      since <= found.version < until
        and @pins.has(found.version)
        and @at(found.version) == found.commit
    })
    and every version in since..until { not @pins.has(version) or has_version(pinned, version) }
}

// `earlier` is the last version before `next` that's kept. Each one that's dropped before it is in
// a gap, and those after it are in the gap that's still open.
spec fn are_gaps_before(
  gaps: [Gap],
  earlier: Int,
  gap_start: Size?,
  before: [Commit?],
  kept: [Commit?],
  next: Int,
) -> Bool {
  -1 <= earlier < next <= Int.max_value()
    and (earlier == -1 or commit_at(kept, earlier) is not none)
    and (every gap in gaps { gap.is_between(kept) and gap.earlier < next })
    and (every v in 0..earlier {
      if commit_at(before, v) is some(dropped) and commit_at(kept, v) is none {
        leave_nothing_out(gaps, kept, v, dropped.log_end)
      }
    })
    and (every v in earlier + 1..next { commit_at(kept, v) is none })
    and (every v in earlier + 1..next {
      if commit_at(before, v) is some(dropped) {
        gap_start is some(start) and start <= dropped.log_end
      }
    })
    and (gap_start is none
      or any v in earlier + 1..next { commit_at(before, v)?.log_end == gap_start })
}

spec fn closed(gaps: [Gap], earlier: Int, gap_start: Size?, next: Commit) -> List<Gap> {
  require -1 <= earlier <= Int.max_value()

  if gap_start is some(start) and start < next.log_end {
    gaps + [Gap { earlier, start, end: next.log_end }]
  } else {
    gaps
  }
}

spec fn are_kept_from(kept: [Commit?], before: [Commit?]) -> Bool {
  kept.size == before.size and every v, commit in kept { commit is none or commit == before[v] }
}

// The rank is the lowest that belongs to this version or a later one.
proof fn none_is_skipped(readable: Commits, version: Int, rank: Int) {
  require 0 <= rank < readable.readable_count()
  require every i in 0..readable.readable_count() {
    (i < rank) == (readable.version_at_rank(i) < version)
  }

  claim version <= readable.version_at_rank(rank)
  claim every v in version..readable.version_at_rank(rank) { readable.at(v) is none } by {
    prove if readable.at(v) is not none { readable.rank_of(v) >= rank }
  }
}

proof fn ranks_are_adjacent(readable: Commits, rank: Int) {
  require 0 <= rank < readable.readable_count() - 1

  spec next = readable.version_at_rank(rank + 1)
  claim readable.version_at_rank(rank) < next
  claim every v in readable.version_at_rank(rank) + 1..next { readable.at(v) is none }
}

proof fn gaps_go_on(
  gaps: [Gap],
  earlier: Int,
  gap_start: Size?,
  before: [Commit?],
  kept: [Commit?],
  version: Int,
  next: Int,
) {
  require are_in_order(before), are_kept_from(kept, before), version < next <= Int.max_value()
  require are_gaps_before(gaps, earlier, gap_start, before, kept, version)
  require every v in version + 1..next { commit_at(before, v) is none }
  claim if commit_at(kept, version) is some(commit) {
    are_gaps_before(closed(gaps, earlier, gap_start, commit), version, none, before, kept, next)
  } else if commit_at(before, version) is some(dropped) {
    are_gaps_before(gaps, earlier, gap_start else dropped.log_end, before, kept, next)
  }
}

proof fn gaps_end(
  gaps: [Gap],
  earlier: Int,
  gap_start: Size?,
  before: [Commit?],
  kept: [Commit?],
  version: Int,
) {
  require are_in_order(before), are_kept_from(kept, before), version >= 0
  require are_gaps_before(gaps, earlier, gap_start, before, kept, version)
  require every v in version..kept.size { kept[v] == before[v] }
  claim if commit_at(kept, version) is some(commit) {
    are_gaps(closed(gaps, earlier, gap_start, commit), before, kept)
  }
}

// Some versions are dropped, and then some more from `split` on.
proof fn gaps_join(
  first: [Gap],
  second: [Gap],
  before: [Commit?],
  halfway: [Commit?],
  kept: [Commit?],
  split: Int,
) {
  require are_kept_from(halfway, before), are_kept_from(kept, halfway)
  require are_gaps(first, before, halfway), are_gaps(second, halfway, kept)
  require every gap in first { gap.earlier < split }
  require every v in 0..split { commit_at(kept, v) == commit_at(halfway, v) }
  claim are_gaps(first + second, before, kept)
}
