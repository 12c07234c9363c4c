// What a store has committed, as proofs see it. None of this is built.
//
// A timeline has a full copy of every version, which says what a read ought to return, and the
// entries that the store keeps in their place. Only a commit or a prune changes it.
part proofs/timeline, proofs/rebuilding

import ./commits { Commit, Gap, are_in_order, commit_at, have_same_sizes, leave_nothing_out }
import ./entry { Entry }
import ./log { Ended, drops, is_end_at }
import ./recording { Draft, SavedEntry, SavedVersion, Write }
import ./span as spans { Span }
import ./trail { increase }

pub spec data Timeline<T: Owned + Equal> {
  // The array as it stood at each version, even one that has been dropped. If that was before
  // the array was saved, the copy only has the values that were kept, and is none elsewhere.
  copies: List<List<T?>>,
  // An item for each version, which is none once it's dropped.
  commits: List<Commit?>,
  // The entry that the latest version sees at each position.
  current: List<Entry<T>>,
  // The earlier entries, in the log's order.
  ended: List<Ended<T>>,
}

pub spec fn Timeline.new() -> Timeline<T> {
  claim result.is_sound()

  Timeline { copies: [[]], commits: [some(Commit { size: 0, log_end: 0 })], current: [], ended: [] }
}

pub spec fn Timeline.latest(self) -> Int { @copies.size - 1 }

pub spec fn Timeline.at(self, version: Int) -> Commit? { commit_at(@commits, version) }

pub spec fn Timeline.value_at(self, version: Int, position: Int) -> T? {
  if 0 <= version < @copies.size and 0 <= position < @copies[version].size {
    @copies[version][position]
  } else {
    none
  }
}

// What a position holds once a value is written there. One that's `==` to the latest version's
// isn't a change, so it leaves that one.
pub spec fn Timeline.settle(self, position: Int, value: T) -> T {
  if @current.get(position) is some(last) and value == last.value { last.value } else { value }
}

// The position reads differently from the version before.
pub spec fn Timeline.changes(self, version: Int, position: Int) -> Bool {
  @value_at(version, position) != @value_at(version - 1, position)
}

// The position changed to a value at `since`, and kept it until it changed again at `until`.
pub spec fn Timeline.is_run(self, position: Int, since: Int, until: Int) -> Bool {
  0 < since < until <= @copies.size
    and @value_at(since, position) is not none
    and @changes(since, position)
    and (until == @copies.size or @changes(until, position))
    and every version in since..until {
      identical(@value_at(version, position), @value_at(since, position))
    }
}

// The entry's value, `since` and `until` are just what happened at this position.
pub spec fn Timeline.is_true(self, position: Int, entry: Entry<T>) -> Bool {
  identical(@value_at(entry.since, position), some(entry.value))
    and @is_run(position, entry.since, entry.until else @copies.size)
    and entry.until != @copies.size
}

pub spec fn Timeline.is_seen(self, since: Int, until: Int) -> Bool {
  any version in since..until { @at(version) is not none }
}

// A position's committed entries that haven't been pruned, oldest first.
pub spec fn Timeline.entries_at(self, position: Int) -> List<Entry<T>> {
  past = past_entries(@ended, position)
  if @current.get(position) is some(last) { past + [last] } else { past }
}

pub spec fn past_entries<T: Owned>(ended: [Ended<T>], position: Int) -> List<Entry<T>> {
  last = ended.last() else return []
  past_entries(ended[..ended.size - 1], position) + entries_of(last, position)
}

pub spec fn entries_of<T: Owned>(past: Ended<T>, position: Int) -> List<Entry<T>> {
  if past.position == position and past.value is some(value) {
    [Entry { value, since: past.since, until: past.until }]
  } else {
    []
  }
}

pub spec fn Timeline.has_span(self, span: Span) -> Bool {
  span.earlier_version <= span.later_version
    and @at(span.earlier_version) == span.earlier
    and @at(span.later_version) == span.later
    and span.earlier.log_end <= span.later.log_end
}

pub spec fn Timeline.differs(self, span: Span, position: Int) -> Bool {
  @value_at(span.earlier_version, position) != @value_at(span.later_version, position)
}

// This is the opposite of `differs`, except that both are true of a NaN and itself.
pub spec fn Timeline.agrees(self, span: Span, position: Int) -> Bool {
  not @differs(span, position)
    or identical(@value_at(span.earlier_version, position), @value_at(span.later_version, position))
}

// These are the positions below `end` that differ, in order.
pub spec fn Timeline.is_diff(self, span: Span, positions: [Int], end: Int) -> Bool {
  increase(positions)
    and (every position in positions { position < end and @differs(span, position) })
    and every position in 0..end { positions.has(position) or @agrees(span, position) }
}

// These are the candidates that differ, in order.
pub spec fn Timeline.are_differing(self, span: Span, positions: [Int], candidates: [Int]) -> Bool {
  increase(positions)
    and (every position in positions { candidates.has(position) and @differs(span, position) })
    and every position in candidates { positions.has(position) or @agrees(span, position) }
}

pub spec fn Timeline.is_never_below(self, span: Span, size: Int) -> Bool {
  size == 0 or every version in span.earlier_version..span.later_version + 1 {
    @at(version) is some(commit) and size <= commit.size
  }
}

pub spec fn Timeline.is_sound(self) -> Bool {
  opaque

  claim if result { @has_shape() }
  claim if result {
    every version in 0..@copies.size {
      if @at(version) is some(commit) {
        is_full(@copies[version], commit.size) and commit.log_end <= @ended.size
      }
    }
  }

  claim if result {
    every past in @ended { past.until <= @latest() }
  }

  @has_shape()
    and @has_right_commits()
    and @has_true_entries()
    and @is_in_order()
    and @has_enough()
    and @has_no_more()
}

pub spec fn Timeline.has_shape(self) -> Bool {
  @commits.size == @copies.size
    and @at(@latest()) is some(last)
    and last.size == @current.size
    and last.log_end == @ended.size
}

// Each readable version knows its length, and where the log ended.
pub spec fn Timeline.has_right_commits(self) -> Bool {
  every version in 0..@copies.size {
    if @at(version) is some(commit) {
      is_full(@copies[version], commit.size) and is_end_at(@ended, version, commit.log_end)
    }
  }
}

pub spec fn is_full<T: Owned>(values: [T?], size: Int) -> Bool {
  values.size == size and every value in values { value is not none }
}

pub spec fn Timeline.has_true_entries(self) -> Bool {
  (every position, last in @current { last.until is none and @is_true(position, last) })
    and every past in @ended {
      past.until <= @latest()
        and @is_run(past.position, past.since, past.until)
        and (past.value is none or identical(past.value, @value_at(past.since, past.position)))
    }
}

// The log is in the order that its entries ended, and a position's entries don't overlap.
pub spec fn Timeline.is_in_order(self) -> Bool {
  (every j in 0..@ended.size {
    every i in 0..j { comes_before(@ended[i], @ended[j]) }
  })
    and every past in @ended {
      if @current.get(past.position) is some(last) { past.until <= last.since }
    }
}

pub spec fn comes_before<T: Owned>(first: Ended<T>, second: Ended<T>) -> Bool {
  first.until <= if first.position == second.position { second.since } else { second.until }
}

// Each readable version sees an entry at each of its positions.
pub spec fn Timeline.has_enough(self) -> Bool {
  every version in 0..@copies.size {
    every position in 0..@copies[version].size {
      if @at(version) is not none { @covers(version, position) }
    }
  }
}

pub spec fn Timeline.covers(self, version: Int, position: Int) -> Bool {
  (@current.get(position) is some(last) and last.since <= version) or any past in @ended {
    past.position == position and past.since <= version < past.until
  }
}

// An entry has its value for just as long as a readable version sees it.
pub spec fn Timeline.has_no_more(self) -> Bool {
  every past in @ended { (past.value is not none) == @is_seen(past.since, past.until) }
}

pub spec fn Timeline.next(
  self,
  commit: Commit,
  current: [Entry<T>],
  ended: [Ended<T>],
) -> Timeline<T> {
  Timeline {
    copies: @copies + [current.map(last => some(last.value))],
    commits: @commits + [some(commit)],
    current,
    ended,
  }
}

// It has the other timeline's versions, and then one more.
pub spec fn Timeline.extends(self, before: Timeline<T>, commit: Commit) -> Bool {
  @commits == before.commits + [some(commit)]
    and @copies.size == before.copies.size + 1
    and every version, values in before.copies { identical(@copies[version], values) }
}

// It's the other timeline with one more version. Each position keeps its entry, or else that has
// ended, and any new one has another value.
pub spec fn Timeline.follows(self, before: Timeline<T>) -> Bool {
  draft = before.copies.size
  identical(@copies, before.copies + [@current.map(last => some(last.value))])
    and @commits.size == draft + 1
    and @commits[..draft] == before.commits
    and @has_shape()
    and before.ended.size <= @ended.size
    and (every index, past in before.ended { identical(@ended[index], past) })
    and (every position, last in @current {
      identical(before.current.get(position), some(last))
        or (last.since == draft
          and last.until is none
          and (before.current.get(position) is none
            or last.value != before.current[position].value))
    })
    and (every index in before.ended.size..@ended.size {
      past = @ended[index]
      before.current.get(past.position) is some(last)
        and past.since == last.since
        and past.until == draft
        and identical(past.value, some(last.value))
        and (@current.get(past.position) is none or @current[past.position].since == draft)
        and every other in before.ended.size..index { @ended[other].position != past.position }
    })
    and every position, last in before.current {
      identical(@current.get(position), some(last))
        or any index in before.ended.size..@ended.size { @ended[index].position == position }
    }
}

// It has the other timeline's versions and values, and just those entries that it still sees.
pub spec fn Timeline.is_pruned_from(self, before: Timeline<T>) -> Bool {
  identical(@copies, before.copies)
    and identical(@current, before.current)
    and every position: Int {
      identical(@entries_at(position), before.entries_at(position).filter(found => @sees(found)))
    }
}

// Only the log's indexes have changed.
pub spec fn Timeline.is_packed_from(self, before: Timeline<T>) -> Bool {
  identical(@copies, before.copies)
    and identical(@current, before.current)
    and have_same_sizes(@commits, before.commits)
    and every position: Int {
      identical(@entries_at(position), before.entries_at(position))
    }
}

pub spec fn Timeline.sees(self, found: Entry<T>) -> Bool {
  found.until is none or @is_seen(found.since, found.until else 0)
}

// These are its readable versions, and the entries that haven't been pruned.
pub spec fn Timeline.has_past(self, versions: [SavedVersion], entries: [SavedEntry<T>]) -> Bool {
  commits.match_versions(@commits, versions) and @has_entries(entries)
}

pub spec fn Timeline.has_entries(self, entries: [SavedEntry<T>]) -> Bool {
  kept = @ended.filter(past => past.value is not none)
  entries.size == kept.size + @current.size
    and log.match_entries(kept, entries[..kept.size])
    and every position in 0..@current.size {
      @has_latest_entry(position, entries[kept.size + position])
    }
}

pub spec fn Timeline.has_latest_entry(self, position: Int, saved: SavedEntry<T>) -> Bool {
  @current.get(position) is some(last)
    and saved.position == position
    and saved.since == last.since
    and saved.until == @copies.size
    and identical(saved.value, last.value)
}

// What a position holds once a draft's calls have been made on the latest version.
pub spec fn Timeline.value_after(self, draft: Draft<T>, position: Int) -> T? {
  @value_after_calls(draft.pops, draft.sets, draft.pushes, position)
}

pub spec fn Timeline.value_after_calls(
  self,
  pops: Int,
  sets: [Write<T>],
  pushes: [T],
  position: Int,
) -> T? {
  kept = @current.size - pops
  if position >= kept { return @settle(position, try pushes.get(position - kept)) }
  if recording.last_set(sets, position) is some(value) { return @settle(position, value) }
  @current.get(position)?.value
}
