// An array that can be read as it stood at any committed version, while writing carries on.
//
// Each cell stores only the versions at which it changed, so reading the past is a binary search of
// one cell. Values that are `==` count as the same, so writing one over the other isn't a change.

pub module

part proofs/versioned_array

// Don't add a `must` line to this module or those it imports, or a `proved require` to a `pub`
// function. Either would have each user's release prove the claims again, for its own T, even if
// their program has no claims. test/release_without_claim.sh checks that.

import bytes { Anywhere, Bytes }
import ./any_store { AnyStore }
import ./commits { Commit, Commits }
import ./encoding
import ./entry as entries
import ./envelope
import ./recording { Recording }
import ./span as spans { Span }
import ./timeline { Timeline }

pub type Version = commits.Version

// One item of a cell's history: a `value`, held `since` one version and `until` another, or none.
pub type Entry<T: Owned> = entries.Entry<T>

pub type VersionedArray<T: Owned + Equal + Copy> {
  store: AnyStore<T>,
  commits: Commits,
  // The present length, which counts pushes and pops that haven't been committed.
  pub readonly size: Size,
  // The version that was committed last.
  pub readonly latest: Version,
}
  claim @store.is_valid() and @store.size() == @size
  claim @timeline().commits == @commits.by_version and @timeline().latest() == @latest
  // The latest version can always be read, and so can each one that's pinned.
  claim every version: Int {
    if @keeps(version) { @size_at(version) is not none }
  }
  claim every version: Int {
    if @size_at(version) is not none { 0 <= version <= @latest }
  }
  // The present and each version have a value at every position below their size, and at no other.
  claim every position: Int { (@present(position) is not none) == (0 <= position < @size) }
  claim every version: Int {
    every position: Int {
      if @size_at(version) is some(size) {
        (@value_at(version, position) is not none) == (0 <= position < size)
      }
    }
  }
  // No call, even a prune, can affect a pinned version.
  claim every pub method {
    every version: Int {
      if (old self).pin_count(version) > 0 { @reads_same(old self, version) }
    }
  }
  // Only the two kinds of prune can drop a version.
  claim every pub method except [prune, prune_before] { @has_same_past(old self) }
  // No call rewrites the copy of a version, even a pruned one. A history is judged by those too.
  claim every pub method {
    every version in 0..=old @latest {
      every position: Int {
        identical(@value_at(version, position), (old self).value_at(version, position))
      }
    }
  }
  // A version that's been pruned never becomes readable again.
  claim every pub method {
    every version in 0..=old @latest {
      if (old self).size_at(version) is none { @size_at(version) is none }
    }
  }
  // Only a commit adds a version, and only a commit or a prune changes a cell's history.
  claim every pub method except [commit] { @latest == old @latest }
  claim every pub method except [commit, prune, prune_before] {
    every position: Int {
      identical(@entries_at(position), (old self).entries_at(position))
    }
  }
  // Pins never come or go by themselves.
  claim every pub method except [pin, unpin] {
    every version: Int { @pin_count(version) == (old self).pin_count(version) }
  }

// A view of one version. It borrows the array, so to write between two reads, call `at` again.
pub type Snapshot<T: Owned + Equal + Copy> {
  store: read AnyStore<T>,
  version: Version,
  log_end: Size,
  pub readonly size: Size,
}
  claim @store.is_valid()
  claim @store.timeline().at(@version) == Commit { size: @size, log_end: @log_end }

pub data OutOfRange { position: Int, size: Size }

OutOfRange is Shown {
  fn text(self) -> Text { "position {@position} is outside an array of size {@size}" }
}

pub type VersionError = not_committed(Int) | pruned(Int)

VersionError is Shown {
  fn text(self) -> Text {
    match self {
      :not_committed(version) => "version {version} hasn't been committed"
      :pruned(version) => "version {version} has been pruned"
    }
  }
}

pub data NotPinned { version: Int }

NotPinned is Shown {
  fn text(self) -> Text { "version {@version} isn't pinned" }
}

// Why `load` refused some bytes: `:not_a_recording`, `:later_format(number)` or `:damaged`.
pub type LoadError = envelope.LoadError

// Returns an empty array, which is already committed as version 0.
pub fn VersionedArray.new() -> VersionedArray<T> {
  claim result.size == 0 and result.latest == 0 and result.size_at(0) == 0
  claim every version: Int { result.pin_count(version) == 0 }

  VersionedArray { store: AnyStore.new(), commits: Commits.new(), size: 0, latest: 0 }
}

// Returns the present value at a position, or none if that's out of range.
pub fn VersionedArray.get(self, position: Int) -> read T? {
  claim identical(result, @present(position))
  claim (result is not none) == (0 <= position < @size)

  @store.present(position)
}

// Returns a copy of the present values.
pub fn VersionedArray.to_list(self) -> List<T> {
  claim result.size == @size
  claim every position, value in result { identical(@present(position), some(value)) }

  @store.present_values()
}

pub fn VersionedArray.set(edit self, position: Int, take value: T) fails OutOfRange {
  claim fails == not (0 <= position < old @size)
  claim if fails error {
    error == OutOfRange { position, size: @size } and identical(self, old self)
  }

  claim @size == old @size
  claim if succeeds { @holds(position, old value) }
  claim @changes_only(old self, position)

  if not (0 <= position < @size) { fail OutOfRange { position, size: @size } }
  @store.set(position, value)
}

pub fn VersionedArray.push(edit self, take value: T) {
  claim @size == old @size + 1
  claim @holds(old @size, old value)
  claim @changes_only(old self, old @size)

  @store.push(value)
  @size = @store.size()
}

// Removes the last value and returns it, or returns none if the array is empty.
pub fn VersionedArray.pop(edit self) -> T? {
  claim identical(result, (old self).present(old @size - 1))
  claim if old @size == 0 { identical(self, old self) } else { @size == old @size - 1 }
  claim @changes_only(old self, @size)

  value = try @store.pop()
  @size = @store.size()
  value
}

// Makes the present a new version, even if nothing has changed, and returns its number.
pub fn VersionedArray.commit(edit self) -> Version {
  claim result == old @latest + 1 and @latest == result
  claim @size == old @size
  claim @size_at(result) == old @size
  claim every position: Int {
    identical(@value_at(result, position), (old self).present(position))
  }

  claim every position: Int { identical(@present(position), (old self).present(position)) }

  added = @store.commit()
  @commits.add(added)

  // These two spare a user's release a long search.
  proof timeline.past_is_kept(@store.timeline(), (old self).timeline(), added)
  proof timeline.versions_are_full(@store.timeline())
  @latest = @store.latest()
  @latest
}

// Returns a view of the array as it stood at a version. Nothing is copied.
pub inline fn VersionedArray.at(self, version: Int) -> Snapshot<T> fails VersionError {
  claim fails == (@size_at(version) is none)
  claim if fails error { @refusal(version) == error }
  claim if succeeds { @size_at(version) == result.size }
  claim if succeeds {
    every position: Int {
      identical(result.value_at(position), @value_at(version, position))
    }
  }

  found = @commits.get(version) else fail @why_missing(version)
  Snapshot { store: @store, version, log_end: found.log_end, size: found.size }
}

// Returns the versions that can be read, oldest first.
pub fn VersionedArray.versions(self) -> List<Int> {
  claim every i in 1..result.size { result[i - 1] < result[i] }
  claim every version: Int { result.has(version) == (@size_at(version) is not none) }

  @commits.versions()
}

// Returns the positions that read differently in two versions, in increasing order. That includes
// those that only one of them has. The versions may be given in either order.
pub fn VersionedArray.diff(self, first: Int, second: Int) -> List<Int> fails VersionError {
  claim fails == (@size_at(first) is none or @size_at(second) is none)
  claim if fails error { (@refusal(first) else @refusal(second)) == error }
  claim if succeeds {
    every position: Int {
      a = @value_at(first, position)
      b = @value_at(second, position)

      // This only leaves open a position that has a NaN in both.
      if result.has(position) { a != b } else { a == b or identical(a, b) }
    }
  }

  claim if succeeds {
    every i in 1..result.size { result[i - 1] < result[i] }
  }

  a = @commits.get(first) else fail @why_missing(first)
  b = @commits.get(second) else fail @why_missing(second)
  (earlier, later) = if first <= second { (a, b) } else { (b, a) }
  proof timeline.commits_are_in_order(@timeline())
  span = Span {
    earlier_version: min(first, second),
    later_version: max(first, second),
    earlier,
    later,
  }

  @store.diff(@commits, span)
}

// Returns the committed values of one position, oldest first. If an entry ends and none starts at
// that version, the position was popped, or the entry that came next has been pruned.
pub fn VersionedArray.history(self, position: Int) -> List<Entry<T>> {
  claim identical(result, @entries_at(position))

  // Each entry says just what happened, and a readable version sees it. None is there twice.
  claim every entry in result { @is_true(position, entry) }
  claim every entry in result {
    any version in 0..@latest + 1 { @size_at(version) is not none and entry.is_seen_by(version) }
  }

  claim every i in 1..result.size { result[i].can_follow(result[i - 1]) }

  // None is left out.
  claim every version in 0..=@latest {
    if @size_at(version) is not none {
      identical(value_in(result, version), @value_at(version, position))
    }
  }

  claim every entry in result { entry.since <= @latest }

  proof timeline.entries_are_right(@timeline(), position)
  @store.history(@commits, position)
}

// Protects a version from `prune` and `prune_before`. Pins are counted, so readers that share a
// version don't have to know about each other: it stays pinned until each `pin` has had its
// `unpin`.
pub fn VersionedArray.pin(edit self, version: Int) fails VersionError {
  claim fails == ((old self).size_at(version) is none)
  claim if fails error { @refusal(version) == error }
  claim if fails { identical(self, old self) } else { @repins(old self, version, 1) }

  if @commits.get(version) is none { fail @why_missing(version) }
  @commits.pin(version)
}

// Takes one pin off a version. It can still be read, and pinned again, until a prune drops it.
pub fn VersionedArray.unpin(edit self, version: Int) fails NotPinned {
  claim fails == ((old self).pin_count(version) == 0)
  claim if fails error { error.version == version }
  claim if fails { identical(self, old self) } else { @repins(old self, version, -1) }

  if not @is_pinned(version) { fail NotPinned { version } }
  @commits.unpin(version)
}

pub fn VersionedArray.is_pinned(self, version: Int) -> Bool {
  claim result == (@pin_count(version) > 0)

  @commits.pin_count(version) > 0
}

// Drops every version but the pinned ones and the latest, and removes the entries that neither they
// nor the present can see. Returns the number of entries that it removed.
pub fn VersionedArray.prune(edit self) -> ignorable Int {
  // Each cell keeps exactly the entries that are needed.
  claim every position: Int {
    before = (old self).entries_at(position)
    identical(@entries_at(position), before.filter(entry => (old self).needs(entry)))
  }

  claim result == (old self).store.entry_count() - @store.entry_count()

  // The pinned versions and the latest read as they did, and the rest are refused.
  claim every version: Int {
    if (old self).keeps(version) {
      @reads_same(old self, version)
    } else {
      @size_at(version) is none
    }
  }

  claim @size == old @size and @latest == old @latest
  claim every position: Int { identical(@present(position), (old self).present(position)) }

  removed = @store.prune(edit @commits, @latest)
  proof timeline.versions_are_full(@store.timeline())
  proof prune_keeps_what_is_seen(old self, self)
  removed
}

// Drops the versions before a cutoff, apart from the pinned ones, and removes the entries that only
// they could see. Returns the number of entries that it removed. The cutoff may be a version that's
// been pruned, or negative, but can't be after the latest.
pub fn VersionedArray.prune_before(edit self, cutoff: Int) -> ignorable Int fails VersionError {
  claim fails == (cutoff > old @latest)
  claim if fails error {
    error == :not_committed(cutoff) and identical(self, old self)
  }

  // The pinned versions and those from the cutoff on are as they were, and the rest are refused.
  claim every version: Int {
    if version >= cutoff or (old self).pin_count(version) > 0 {
      @reads_same(old self, version)
    } else if succeeds {
      @size_at(version) is none
    }
  }

  // Each cell keeps exactly the entries that can still be seen.
  claim if succeeds {
    every position: Int {
      before = (old self).entries_at(position)
      identical(@entries_at(position), before.filter(entry => @sees(entry)))
    }
  }

  claim if succeeds {
    result == (old self).store.entry_count() - @store.entry_count()
  }

  claim @size == old @size
  claim every position: Int { identical(@present(position), (old self).present(position)) }

  if cutoff > @latest { fail :not_committed(cutoff) }
  removed = @store.prune(edit @commits, cutoff)
  proof timeline.versions_are_full(@store.timeline())
  proof prune_keeps_what_is_seen(old self, self)
  removed
}

// Returns the whole array as bytes, with its pins, histories and uncommitted writes. It only fails
// if T contains itself, and a value is nested too deeply to be saved.
pub fn VersionedArray.save<T: Owned + Equal + Copy + Bytes<Anywhere>>(self) -> List<u8>
    fails TooDeep {
  claim if succeeds { envelope.is_wrapped(result) }

  body = encoding.encode(@record())
  envelope.wrap(body)
}

// Returns a new array that answers every call as the one that was saved would have. If a value
// comes back `==` to the one that it replaced, as after an upgrade, that's no longer a change.
pub fn VersionedArray.load<T: Owned + Equal + Copy + Bytes<Anywhere>>(
  saved: [u8],
) -> VersionedArray<T> fails LoadError {
  claim if succeeds { envelope.is_wrapped(saved) }

  found = encoding.decode<T>(envelope.unwrap(saved)) else fail :damaged
  VersionedArray<T>.from_recording(found) else fail :damaged
}

// Returns the value at a position, or none if that was out of range in this version.
pub inline fn Snapshot.get(self, position: Int) -> read T? {
  claim identical(result, @value_at(position))
  claim (result is not none) == (0 <= position < @size)

  if not (0 <= position < @size) { return none }
  @store.value_at(proof_only(@version), Commit { size: @size, log_end: @log_end }, position)
}

// Returns a copy of this version's values.
pub fn Snapshot.to_list(self) -> List<T> {
  claim result.size == @size
  claim every position, value in result { identical(@value_at(position), some(value)) }

  @store.values_at(@version, Commit { size: @size, log_end: @log_end })
}

// Those are all the calls that users can make. These are their helpers.

fn VersionedArray.why_missing(self, version: Int) -> VersionError {
  if 0 <= version <= @latest { :pruned(version) } else { :not_committed(version) }
}

internal fn VersionedArray.record(self) -> Recording<T> {
  claim @is_saved_as(result)
  claim if @has_reachable_counts() { result.is_well_formed_and_merged() }

  saved = @store.record(@commits)
  proof timeline.saved_past_is_well_formed(@timeline(), saved.versions, saved.entries)
  saved
}

// The steps of loading that follow the bytes: check the recording, merge it and rebuild the array.
internal fn VersionedArray.from_recording(take saved: Recording<T>) -> VersionedArray<T>? {
  claim (result is not none) == (old saved).is_well_formed()
  claim if result is some(array) { array.is_saved_as((old saved).merged()) }
  claim if result is some(array) and (old saved).is_well_formed_and_merged() {
    array.is_saved_as(old saved)
  }

  if not saved.check_well_formed() { return none }
  VersionedArray<T>.rebuild(saved.merged())
}

// Like each `rebuild` that it leads to, this neither checks nor merges.
fn VersionedArray.rebuild(take saved: Recording<T>) -> VersionedArray<T> {
  proved require saved.is_well_formed_and_merged()
  claim result.is_saved_as(old saved)

  Recording { versions, entries: saved_entries, draft } = take saved
  var (store, readable) = AnyStore<T>.rebuild(versions, saved_entries)
  store.replay(draft)
  proof timeline.versions_are_full(store.timeline())
  VersionedArray { size: store.size(), latest: store.latest(), store, commits: readable }
}

// The claims above are written in terms of these definitions.

// A version's length, or none if it can't be read.
pub spec fn VersionedArray.size_at(self, version: Int) -> Size? { @commits.at(version)?.size }

// Why a version can't be read, or none if it can.
pub spec fn VersionedArray.refusal(self, version: Int) -> VersionError? {
  if version < 0 or version >= @timeline().copies.size { return :not_committed(version) }
  if @size_at(version) is none { :pruned(version) } else { none }
}

// What a position held when a version was committed. This is read from a full copy of that version,
// which `commit` adds for proofs to use.
pub spec fn VersionedArray.value_at(self, version: Int, position: Int) -> T? {
  @timeline().value_at(version, position)
}

pub spec fn VersionedArray.present(self, position: Int) -> T? { @store.present_at(position) }

pub spec fn Snapshot.value_at(self, position: Int) -> T? {
  @store.timeline().value_at(@version, position)
}

// A version has the length and the values that it had before.
pub spec fn VersionedArray.reads_same(self, before: VersionedArray<T>, version: Int) -> Bool {
  @size_at(version) == before.size_at(version) and every position: Int {
    identical(@value_at(version, position), before.value_at(version, position))
  }
}

// The present has this value, or one that's `==` to it. (A NaN is the first and not the second.)
spec fn VersionedArray.holds(self, position: Int, value: T) -> Bool {
  identical(@present(position), some(value)) or @present(position) == some(value)
}

// Each version that could be read reads the same, and each that had been pruned is still refused.
spec fn VersionedArray.has_same_past(self, before: VersionedArray<T>) -> Bool {
  every version in 0..=before.latest {
    if before.size_at(version) is none {
      @size_at(version) is none
    } else {
      @reads_same(before, version)
    }
  }
}

// No version has been added or dropped, and the present is as before, apart from one position.
pub spec fn VersionedArray.changes_only(self, before: VersionedArray<T>, position: Int) -> Bool {
  @latest == before.latest and identical(@commits, before.commits) and every other: Int {
    other == position or identical(@present(other), before.present(other))
  }
}

pub spec fn VersionedArray.pin_count(self, version: Int) -> Int { @commits.pin_count(version) }

// One version's count of pins has changed by this much. The other counts and the present haven't.
pub spec fn VersionedArray.repins(
  self,
  before: VersionedArray<T>,
  version: Int,
  change: Int,
) -> Bool {
  identical(self, VersionedArray { ..before, commits: @commits }) and every other: Int {
    @pin_count(other) == before.pin_count(other) + if other == version { change } else { 0 }
  }
}

pub spec fn VersionedArray.keeps(self, version: Int) -> Bool {
  @pin_count(version) > 0 or version == @latest
}

// A pinned version or the latest can see this entry. The present sees no other that's committed.
pub spec fn VersionedArray.needs(self, entry: Entry<T>) -> Bool {
  any version in 0..@latest + 1 { @keeps(version) and entry.is_seen_by(version) }
}

// A version that can be read sees this entry.
pub spec fn VersionedArray.sees(self, entry: Entry<T>) -> Bool {
  any version in 0..@latest + 1 { @size_at(version) is not none and entry.is_seen_by(version) }
}

// The committed entries that are stored for a position, oldest first.
pub spec fn VersionedArray.entries_at(self, position: Int) -> [Entry<T>] {
  @timeline().entries_at(position)
}

// The position changed to the entry's value at `since`, and held it until it changed at `until`, or
// if that's none, still holds it in the latest version.
pub spec fn VersionedArray.is_true(self, position: Int, entry: Entry<T>) -> Bool {
  end = entry.until else (@latest + 1)
  entry.since < end
    and @changed_at(entry.since, position)
    and (entry.until is none or (end <= @latest and @changed_at(end, position)))
    and every version in entry.since..end {
      identical(@value_at(version, position), some(entry.value))
    }
}

pub spec fn VersionedArray.changed_at(self, version: Int, position: Int) -> Bool {
  @value_at(version, position) != @value_at(version - 1, position)
}

pub spec fn VersionedArray.has_reachable_counts(self) -> Bool {
  @latest <= recording.highest_count
    and every version: Int { @pin_count(version) <= recording.highest_count }
}

// The arrays have the same versions, pins, histories and present.
pub spec fn VersionedArray.answers_as(self, other: VersionedArray<T>) -> Bool {
  @size == other.size
    and @latest == other.latest
    and (every version: Int {
      @pin_count(version) == other.pin_count(version)
        and @size_at(version) == other.size_at(version)
        and (@size_at(version) is none or @reads_same(other, version))
    })
    and every position: Int {
      identical(@present(position), other.present(position))
        and identical(@entries_at(position), other.entries_at(position))
    }
}

// The recording has the array's readable versions, pins, entries and present.
internal spec fn VersionedArray.is_saved_as(self, saved: Recording<T>) -> Bool {
  @commits.has_versions_and_pins(saved.versions)
    and @timeline().has_entries(saved.entries)
    and every position: Int {
      identical(@present(position), @timeline().value_after(saved.draft, position))
    }
}

spec fn VersionedArray.timeline(self) -> Timeline<T> { @store.timeline() }

spec fn value_in<T: Owned>(entries: [Entry<T>], version: Int) -> T? {
  entries.first_where(entry => entry.is_seen_by(version))?.value
}
