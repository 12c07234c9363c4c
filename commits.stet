// The versions that can be read, and how to find each one's commit.
//
// A *survivor* is a version that a pin has saved from a prune, and a *recent* one is one that no
// prune has passed yet. A readable version's *rank* is how many readable ones are older than it, so
// the survivors have the lowest.
part pins, pruning, saved_versions, proofs/pruning

import ./recording { SavedVersion }
import ./sliding_list { SlidingList }

// Versions are numbered from 0, in the order that they were committed.
pub type Version = Int where it >= 0

pub type Count = Int where it > 0

// Counts a commit or a pin. This is the one panic that a caller can cause.
pub fn count_up(count: Int) -> Count {
  require count >= 0

  count.checked_add(1) else panic("2^63 commits, or as many pins on one version")
}

// How long the array and the log were when a version was committed.
pub data Commit { size: Size, log_end: Size }

type NumberedCommit { version: Version, commit: Commit }

pub type Commits {
  // These are oldest first. One that loses its pin stays until a prune drops it.
  survivors: SlidingList<NumberedCommit>,
  // The commits of `first_recent` and of each version after it, so they need no search.
  recent: SlidingList<Commit>,
  first_recent: Version,
  // Only versions that have a pin are here.
  pins: Map<Int, Count>,
  // The survivors that a prune has to look at again, because they may have no pin. It has each one
  // that's lost its last, and may have pinned ones too. `unpin` widens it, and a prune takes off
  // the part before its cutoff.
  to_recheck: VersionRange,
  // For proofs, an item for every version that was ever committed, which is none once it's dropped.
  pub readonly by_version: ProofOnly<List<Commit?>>,
} where recent.size() > 0
  claim @by_version.size == @first_recent + @recent.size()
  claim @by_version.size - 1 <= Int.max_value()
  claim every survivor in @survivors.all() { survivor.version < @first_recent }
  claim @to_recheck.until <= @first_recent
  claim are_ascending(@survivors.all())
  // The survivors and the recent versions are those that haven't been dropped.
  claim every survivor in @survivors.all() {
    @by_version[survivor.version] == some(survivor.commit)
  }
  claim every version in @first_recent..@by_version.size {
    @by_version[version] == some(@recent.all()[version - @first_recent])
  }
  claim every version in 0..@first_recent {
    @by_version[version] is none or has_version(@survivors.all(), version)
  }
  claim every version in 0..@first_recent {
    @by_version[version] is none or @pins.has(version) or @to_recheck.has(version)
  }
  claim every version, _ in @pins { commit_at(@by_version, version) is not none }

pub fn Commits.new() -> Commits {
  claim result.by_version == [some(Commit { size: 0, log_end: 0 })]
  claim every version: Int { result.pin_count(version) == 0 }

  first = Commit { size: 0, log_end: 0 }
  Commits {
    survivors: SlidingList<NumberedCommit>.new([]),
    recent: SlidingList<Commit>.new([first]),
    first_recent: 0,
    pins: Map(),
    to_recheck: VersionRange { since: 0, until: 0 },
    by_version: proof_only([some(first)]),
  }
}

internal fn Commits.add(edit self, commit: Commit) {
  proved require @latest() < Int.max_value()
  claim @by_version == old @by_version + [some(commit)]
  claim @has_same_pins(old self)

  @recent.push(commit)
  @by_version = proof_only(@by_version + [some(commit)])
}

pub inline fn Commits.get(self, version: Int) -> Commit? {
  claim result == @at(version)

  if version >= @first_recent { return @recent.all().get(version - @first_recent) }

  @survivor(version)
}

fn Commits.survivor(self, version: Int) -> Commit? {
  proved require version < @first_recent
  claim result == @at(version)

  survivor = try @survivors.all().get(@survivors_before(version))
  if survivor.version == version { survivor.commit } else { none }
}

inline fn Commits.survivors_before(self, version: Int) -> Size {
  claim result <= @survivors.size()
  claim every rank, survivor in @survivors.all() { (rank < result) == (survivor.version < version) }

  if version >= @first_recent { return @survivors.size() }
  @survivors.all().partition_point(survivor => survivor.version < version)
}

fn Commits.at_rank(self, rank: Size) -> NumberedCommit {
  require rank < @readable_count()
  claim result.version == @version_at_rank(rank) and @at(result.version) == result.commit

  if @survivors.all().get(rank) is some(survivor) { return survivor }
  offset = rank - @survivors.size()
  NumberedCommit { version: @first_recent + offset, commit: @recent.all()[offset] }
}

fn Commits.readable_count(self) -> Size { @survivors.size() + @recent.size() }

pub fn Commits.survivor_count(self) -> Size { @survivors.size() }

// How many commits it holds, counting the dropped ones. Only tests use this.
pub fn Commits.footprint(self) -> Int { @survivors.footprint() + @recent.footprint() }

pub fn Commits.versions(self) -> List<Int> {
  claim every i in 1..result.size { result[i - 1] < result[i] }
  claim every version: Int { result.has(version) == (@at(version) is not none) }

  List.filled_by(@readable_count(), rank => Int(@at_rank(rank).version))
}

pub fn Commits.latest_size(self) -> Size {
  claim @at(@latest())?.size == result

  @recent.all()[@recent.size() - 1].size
}

// Returns where the log ended at the first readable version that was committed after this index.
internal fn Commits.next_log_end(self, index: Int) -> Size {
  proved require are_in_order(@by_version)
  proved require @at(@latest()) is some(last) and index < last.log_end
  claim index < result
  claim every version in 0..@by_version.size {
    if @at(version) is some(commit) { commit.log_end <= index or result <= commit.log_end }
  }

  (survivors, recent) = (@survivors.all(), @recent.all())
  rank = survivors.partition_point(survivor => survivor.commit.log_end <= index)
  if survivors.get(rank) is some(survivor) { return survivor.commit.log_end }

  // It's the latest, unless it's one before that.
  recent[recent[..recent.size - 1].partition_point(commit => commit.log_end <= index)].log_end
}

// Moves each version's end, once the log has been packed.
pub fn Commits.move_log_ends(edit self, log_end_of: fn(Version) -> Size) {
  claim @by_version.size == old @by_version.size and @has_same_pins(old self)
  claim every version, before in old @by_version {
    @by_version[version] == before.map(commit => Commit { ..commit, log_end: log_end_of(version) })
  }

  for rank in 0..@survivors.size() {
    edit survivor = @survivors.all()[rank]
    survivor.commit.log_end = log_end_of(survivor.version)
    @by_version = proof_only(@by_version.with_item_at(survivor.version, some(survivor.commit)))
  }

  for offset in 0..@recent.size() {
    version = @at_rank(@survivors.size() + offset).version
    prove version == @first_recent + offset
    @recent.all()[offset].log_end = log_end_of(version)
    @by_version = proof_only(@by_version.with_item_at(version, some(@recent.all()[offset])))
  }
}

// The claims above are written in terms of these definitions.

pub spec fn commit_at(commits: [Commit?], version: Int) -> Commit? {
  if 0 <= version < commits.size { commits[version] } else { none }
}

pub spec fn Commits.at(self, version: Int) -> Commit? { commit_at(@by_version, version) }

pub spec fn Commits.latest(self) -> Int { @by_version.size - 1 }

// The same versions can be read, and have the same lengths.
pub spec fn have_same_sizes(commits: [Commit?], others: [Commit?]) -> Bool {
  commits.size == others.size
    and every version, commit in commits { commit?.size == others[version]?.size }
}

// The log was at least as long at each version as at those before it.
pub spec fn are_in_order(commits: [Commit?]) -> Bool {
  every j in 0..commits.size {
    every i in 0..j {
      if commits[i] is some(a) and commits[j] is some(b) { a.log_end <= b.log_end }
    }
  }
}

// The version that has a rank, or for the rank after the last, the next to be committed.
spec fn Commits.version_at_rank(self, rank: Int) -> Int {
  @survivors.all().get(rank)?.version else (@first_recent + rank - @survivors.size())
}

spec fn Commits.rank_of(self, version: Int) -> Int {
  opaque

  claim if @at(version) is not none {
    0 <= result < @readable_count() and @version_at_rank(result) == version
  }

  @survivors.all().find_where(survivor => survivor.version == version)
    else (version - @first_recent + @survivors.size())
}

spec fn has_version(numbered: [NumberedCommit], version: Int) -> Bool {
  any found in numbered { found.version == version }
}

spec fn are_ascending(numbered: [NumberedCommit]) -> Bool {
  every j in 0..numbered.size {
    every i in 0..j { numbered[i].version < numbered[j].version }
  }
}
