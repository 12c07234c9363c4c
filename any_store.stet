// A store that starts out narrow, and is widened for good just before a number could outgrow that.
// So an array has no limit on its size, its entries or its versions.
import ./commits { Commit, Commits, Version, have_same_sizes }
import ./entry { Entry }
import ./recording { Draft, Recording, SavedEntry, SavedVersion }
import ./span as spans { Span }
import ./store { Store }
import ./timeline { Timeline }
import ./word { Narrow, Wide }

pub type AnyStore<T: Owned + Equal + Copy> = narrow(Store<T, Narrow>) | wide(Store<T, Wide>)

pub fn AnyStore.new() -> AnyStore<T> { :narrow(Store.new()) }

internal fn AnyStore.widen(edit self) {
  proved require match self {
    :narrow(found) => found.is_valid()
    :wide(_) => @is_valid()
  }

  claim self is :wide(_)
  claim @is_valid()
    and identical(@timeline(), (old self).timeline())
    and @size() == (old self).size()
  claim every position: Int {
    identical(@present_at(position), (old self).present_at(position))
  }

  self = match replace(edit self, AnyStore.new()) {
    :narrow(found) => :wide(found.widened())
    :wide(found) => :wide(found)
  }
}

// Only tests pass a `limit`, here and below.
internal fn AnyStore.push(edit self, take value: T, limit: Int = word.narrow_limit) {
  proved require @is_valid() and limit <= word.narrow_limit

  if self is :narrow(found) and found.size() >= limit { @widen() }
  match edit self {
    :narrow(found) => found.push(value)
    :wide(found) => found.push(value)
  }
}

internal fn AnyStore.commit(edit self, limit: Int = word.narrow_limit) -> Commit {
  proved require @is_valid() and limit <= word.narrow_limit

  commit = match edit self {
    :narrow(found) => found.commit()
    :wide(found) => found.commit()
  }

  if self is :narrow(found) and found.highest_in_draft() >= limit { @widen() }
  commit
}

internal fn AnyStore.rebuild(
  versions: [SavedVersion],
  take entries: List<SavedEntry<T>>,
  limit: Int = word.narrow_limit,
) -> (AnyStore<T>, Commits) {
  proved require recording.past_is_well_formed_and_merged(versions, entries)
    and recording.are_within_limits(versions, entries.size)
  proved require limit <= word.narrow_limit
  claim result.0.is_valid() and result.0.size() == recording.last_of(versions).size
  claim result.1.by_version == result.0.timeline().commits
    and result.1.has_versions_and_pins(versions)
  claim result.0.timeline().has_past(versions, old entries)
  claim every position: Int {
    identical(result.0.present_at(position), result.0.timeline().current.get(position)?.value)
  }

  if max(versions[versions.size - 1].number + 1, entries.size) < limit {
    (narrow, readable) = Store<T, Narrow>.rebuild(versions, entries)
    return (:narrow(narrow), readable)
  }

  (wide, readable) = Store<T, Wide>.rebuild(versions, entries)
  (:wide(wide), readable)
}

// Makes a draft's calls on a store that has no uncommitted writes.
internal fn AnyStore.replay(edit self, take draft: Draft<T>) {
  spec line = (old self).timeline()

  proved require @is_valid() and @size() == line.current.size and draft.is_within(@size())
  proved require every position: Int {
    identical(@present_at(position), line.current.get(position)?.value)
  }

  claim @is_valid() and identical(@timeline(), (old self).timeline())
  claim every position: Int {
    identical(@present_at(position), @timeline().value_after(old draft, position))
  }

  Draft { pops, sets, pushes } = take draft
  spec kept = line.current.size - pops
  for done in 0..pops {
    invariant @is_valid() and identical(@timeline(), line) and @size() == line.current.size - done
    invariant every position in 0..@size() {
      identical(@present_at(position), some(line.current[position].value))
    }

    _ = @pop()
  }

  spec all_sets = sets
  for done, write in take sets {
    invariant @is_valid() and identical(@timeline(), line) and @size() == kept
    invariant every position in 0..kept {
      identical(@present_at(position), line.value_after_calls(pops, all_sets[..done], [], position))
    }

    @set(write.position, write.value)
  }

  spec all_pushes = pushes
  for done, value in take pushes {
    invariant @is_valid() and identical(@timeline(), line) and @size() == kept + done
    invariant every position in 0..kept + done {
      identical(@present_at(position), line.value_after_calls(pops, all_sets, all_pushes, position))
    }

    @push(value)
  }
}

// A wide store goes to `search`, which gives the same answer. `Store.value_at` is inlined into each
// of a user's reads, and few arrays grow wide enough to be worth a second copy of it there.
internal inline fn AnyStore.value_at(
  self,
  version: ProofOnly<Int>,
  commit: Commit,
  position: Size,
) -> read T {
  proved require @is_valid() and @timeline().at(version) == commit and 0 <= position < commit.size

  match self {
    :narrow(found) => found.value_at(version, commit, position)
    :wide(found) => found.search(version, commit, position)
  }
}

// The rest just pass the call on.

pub fn AnyStore.size(self) -> Size {
  match self {
    :narrow(found) => found.size()
    :wide(found) => found.size()
  }
}

pub fn AnyStore.latest(self) -> Version {
  match self {
    :narrow(found) => found.latest()
    :wide(found) => found.latest()
  }
}

pub fn AnyStore.present(self, position: Int) -> read T? {
  match self {
    :narrow(found) => found.present(position)
    :wide(found) => found.present(position)
  }
}

pub fn AnyStore.present_values(self) -> List<T> {
  match self {
    :narrow(found) => found.present_values()
    :wide(found) => found.present_values()
  }
}

internal fn AnyStore.set(edit self, position: Size, take value: T) {
  proved require @is_valid() and position < @size()

  match edit self {
    :narrow(found) => found.set(position, value)
    :wide(found) => found.set(position, value)
  }
}

internal fn AnyStore.pop(edit self) -> T? {
  proved require @is_valid()

  match edit self {
    :narrow(found) => found.pop()
    :wide(found) => found.pop()
  }
}

internal fn AnyStore.values_at(self, version: Version, commit: Commit) -> List<T> {
  proved require @is_valid() and @timeline().at(version) == commit

  match self {
    :narrow(found) => found.values_at(version, commit)
    :wide(found) => found.values_at(version, commit)
  }
}

internal fn AnyStore.diff(self, readable: Commits, span: Span) -> List<Int> {
  proved require @is_valid()
    and readable.by_version == @timeline().commits
    and @timeline().has_span(span)

  match self {
    :narrow(found) => found.diff(readable, span)
    :wide(found) => found.diff(readable, span)
  }
}

internal fn AnyStore.history(self, readable: Commits, position: Int) -> List<Entry<T>> {
  proved require @is_valid() and readable.by_version == @timeline().commits

  match self {
    :narrow(found) => found.history(readable, position)
    :wide(found) => found.history(readable, position)
  }
}

internal fn AnyStore.prune(edit self, edit readable: Commits, cutoff: Int) -> Int {
  proved require @is_valid() and readable.by_version == @timeline().commits
  proved require cutoff <= readable.latest()
  claim @is_valid() and readable.by_version == @timeline().commits and @size() == (old self).size()
  claim readable.has_same_pins(old readable)
    and have_same_sizes(readable.by_version, (old readable).kept(cutoff))
  claim @timeline().is_pruned_from((old self).timeline())
  claim every position: Int {
    identical(@present_at(position), (old self).present_at(position))
  }

  claim result == (old self).entry_count() - @entry_count()

  match edit self {
    :narrow(found) => found.prune(edit readable, cutoff)
    :wide(found) => found.prune(edit readable, cutoff)
  }
}

internal fn AnyStore.record(self, readable: Commits) -> Recording<T> {
  proved require @is_valid() and readable.by_version == @timeline().commits

  match self {
    :narrow(found) => found.record(readable)
    :wide(found) => found.record(readable)
  }
}

pub fn AnyStore.footprint(self) -> Int {
  match self {
    :narrow(found) => found.footprint()
    :wide(found) => found.footprint()
  }
}

pub spec fn AnyStore.is_valid(self) -> Bool {
  match self {
    :narrow(found) => found.is_valid() and found.fits_layout()
    :wide(found) => found.is_valid() and found.fits_layout()
  }
}

pub spec fn AnyStore.timeline(self) -> Timeline<T> {
  match self {
    :narrow(found) => found.timeline
    :wide(found) => found.timeline
  }
}

pub spec fn AnyStore.present_at(self, position: Int) -> T? {
  match self {
    :narrow(found) => found.present_at(position)
    :wide(found) => found.present_at(position)
  }
}

pub spec fn AnyStore.entry_count(self) -> Int {
  match self {
    :narrow(found) => found.entry_count()
    :wide(found) => found.entry_count()
  }
}
