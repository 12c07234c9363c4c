// Lemmas about timelines: that a commit and a prune keep one sound, and what follows if it is.
part of timeline

pub proof fn commit_is_sound<T: Owned + Equal>(before: Timeline<T>, after: Timeline<T>) {
  require before.is_sound(), after.follows(before)
  claim after.is_sound()

  prove after.has_true_entries()
}

pub proof fn past_is_kept<T: Owned + Equal>(
  after: Timeline<T>,
  before: Timeline<T>,
  added: Commit,
) {
  require after.extends(before, added)
  claim every version in 0..before.copies.size {
    every position: Int {
      identical(after.value_at(version, position), before.value_at(version, position))
    }
  }

  claim every version: Int {
    after.at(version)
      == if version == before.commits.size { some(added) } else { before.at(version) }
  }
}

pub proof fn versions_are_full<T: Owned + Equal>(line: Timeline<T>) {
  require line.is_sound()
  claim every version: Int {
    every position: Int {
      if line.at(version) is some(commit) {
        (line.value_at(version, position) is not none) == (0 <= position < commit.size)
      }
    }
  }
}

pub proof fn commits_are_in_order<T: Owned + Equal>(line: Timeline<T>) {
  require line.is_sound()
  claim are_in_order(line.commits)

  prove every j in 0..line.commits.size {
    every i in 0..j {
      if line.commits[i] is some(a) and line.commits[j] is some(b) { a.log_end <= b.log_end }
    }
  } by {
    prove if line.commits[j] is some(b) and b.log_end < line.ended.size {
      line.ended[b.log_end].until > j
    }
  }
}

// The entries that these gaps drop have lost their values, and the rest are as they were.
pub spec fn are_pruned<T: Owned>(after: [Ended<T>], before: [Ended<T>], gaps: [Gap]) -> Bool {
  after.size == before.size and every index, past in before {
    is_dropped = any gap in gaps { drops(gap, index, past.since) }
    identical(after[index], if is_dropped { Ended { ..past, value: none } } else { past })
  }
}

pub proof fn prune_is_sound<T: Owned + Equal>(
  before: Timeline<T>,
  after: Timeline<T>,
  gaps: [Gap],
) {
  require before.is_sound(), after.has_shape()
  require identical(after.copies, before.copies), identical(after.current, before.current)
  require are_pruned(after.ended, before.ended, gaps)
  require every v in 0..after.commits.size { after.at(v) is none or after.at(v) == before.at(v) }
  require every gap in gaps { gap.is_between(after.commits) }
  require every version in 0..after.commits.size {
    if before.at(version) is some(dropped) and after.at(version) is none {
      leave_nothing_out(gaps, after.commits, version, dropped.log_end)
    }
  }

  claim after.is_sound() and after.is_pruned_from(before)

  unfold before.is_sound()
  prove after.has_right_commits()
  prove after.has_true_entries()
  prove after.is_in_order()
  prove after.has_enough()
  prove every index, past in before.ended {
    if after.is_seen(past.since, past.until) { after.ended[index].value is not none }
  }

  prove every index, past in before.ended {
    if after.ended[index].value is not none { after.is_seen(past.since, past.until) }
  }

  prove every position: Int {
    identical(
      after.entries_at(position),
      before.entries_at(position).filter(found => after.sees(found)),
    )
  } by {
    unseen_are_left_out(after, after.ended, before.ended, position)
  }
}

proof fn unseen_are_left_out<T: Owned + Equal>(
  line: Timeline<T>,
  after: [Ended<T>],
  before: [Ended<T>],
  position: Int,
) {
  require after.size == before.size
  require every index, past in before {
    identical(
      after[index],
      if line.is_seen(past.since, past.until) { past } else { Ended { ..past, value: none } },
    )
  }

  claim identical(
    past_entries(after, position),
    past_entries(before, position).filter(found => line.sees(found)),
  )

  if after.size > 0 {
    unseen_are_left_out(line, after[..after.size - 1], before[..before.size - 1], position)
  }
}

pub proof fn pack_is_sound<T: Owned + Equal>(before: Timeline<T>, after: Timeline<T>) {
  require before.is_sound(), have_same_sizes(after.commits, before.commits)
  require identical(after.copies, before.copies), identical(after.current, before.current)
  require identical(after.ended, before.ended.filter(past => past.value is not none))
  require every version in 0..before.commits.size {
    if after.at(version) is some(commit) { is_end_at(after.ended, version, commit.log_end) }
  }

  claim after.is_sound() and after.is_packed_from(before)

  prove every position: Int {
    identical(after.entries_at(position), before.entries_at(position))
  } by {
    holes_are_left_out(before.ended, position)
  }

  prove after.has_true_entries()
  prove after.is_in_order()
  prove every version: Int { (after.at(version) is none) == (before.at(version) is none) }
  prove every past in after.ended {
    past.value is not none and before.is_seen(past.since, past.until)
  }
}

pub proof fn still_pruned<T: Owned + Equal>(
  before: Timeline<T>,
  pruned: Timeline<T>,
  packed: Timeline<T>,
) {
  require pruned.is_pruned_from(before), packed.is_packed_from(pruned)
  claim packed.is_pruned_from(before)

  prove every version: Int { (packed.at(version) is none) == (pruned.at(version) is none) }
  prove every position: Int {
    identical(
      packed.entries_at(position),
      before.entries_at(position).filter(found => packed.sees(found)),
    )
  } by {
    filter_same(
      before.entries_at(position),
      found => packed.sees(found),
      found => pruned.sees(found),
    )
  }
}

proof fn holes_are_left_out<T: Owned>(ended: [Ended<T>], position: Int) {
  claim identical(
    past_entries(ended.filter(past => past.value is not none), position),
    past_entries(ended, position),
  )

  if ended.size > 0 { holes_are_left_out(ended[..ended.size - 1], position) }
}

// A position's entries are true and in order, and are those that the readable versions see.
pub proof fn entries_are_right<T: Owned + Equal>(line: Timeline<T>, position: Int) {
  require line.is_sound()

  spec entries = line.entries_at(position)
  claim every found in entries { line.is_true(position, found) }
  claim every found in entries {
    any version in 0..line.copies.size {
      line.at(version) is not none and found.is_seen_by(version)
    }
  }

  claim every i in 1..entries.size { entries[i].can_follow(entries[i - 1]) }
  claim every version in 0..line.copies.size {
    if line.at(version) is not none and line.value_at(version, position) is not none {
      any found in entries { found.is_seen_by(version) }
    }
  }

  past_entries_are_ended(line.ended, position)
}

proof fn past_entries_are_ended<T: Owned>(ended: [Ended<T>], position: Int) {
  require every j in 0..ended.size {
    every i in 0..j { comes_before(ended[i], ended[j]) }
  }

  spec entries = past_entries(ended, position)
  claim every found in entries {
    any past in ended { is_same(past, position, found) }
  }

  claim every past in ended {
    if past.position == position and past.value is not none {
      any found in entries { is_same(past, position, found) }
    }
  }

  claim every i in 1..entries.size {
    entries[i - 1].until is some(end) and end <= entries[i].since
  }

  if ended.size > 0 { past_entries_are_ended(ended[..ended.size - 1], position) }
}

spec fn is_same<T: Owned>(past: Ended<T>, position: Int, found: Entry<T>) -> Bool {
  past.position == position
    and past.since == found.since
    and found.until == past.until
    and identical(past.value, some(found.value))
}
