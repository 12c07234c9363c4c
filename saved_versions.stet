// Copies the readable versions and their pins into a recording, and rebuilds them from one.
part of commits

pub fn Commits.saved_versions(self) -> List<SavedVersion> {
  claim @has_versions_and_pins(result)

  versions = List.filled_by(@readable_count(), rank => {
    NumberedCommit { version, commit } = @at_rank(rank)
    SavedVersion { number: version, size: commit.size, pins: @pin_count(version) }
  })

  versions
}

internal fn Commits.rebuild(versions: [SavedVersion], log_end_of: fn(Version) -> Size) -> Commits {
  proved require versions.size > 0 and recording.are_ascending(versions)
  claim result.has_versions_and_pins(versions)
  claim every version in 0..result.by_version.size {
    if result.at(version) is some(commit) { commit.log_end == log_end_of(version) }
  }

  // Versions with no gap after them can be found without a search, so they count as recent.
  // This looks for the rank of the first.
  var recent_rank = versions.size - 1
  while recent_rank > 0 and versions[recent_rank - 1].number == versions[recent_rank].number - 1 {
    invariant 0 <= recent_rank < versions.size
    invariant every rank in recent_rank..versions.size {
      versions[rank].number == versions[recent_rank].number + rank - recent_rank
    }

    recent_rank -= 1
  }

  var pins = Map<Int, Count>()
  for rank, version in versions {
    invariant every done in versions[..rank] { (pins.get(done.number) else 0) == done.pins }
    invariant every number, _ in pins {
      any done in 0..rank { versions[done].number == number }
    }

    if version.pins > 0 { pins[version.number] = version.pins }
  }

  by_rank =
    versions.map(version => Commit { size: version.size, log_end: log_end_of(version.number) })
  spec by_version = spread(versions, by_rank)
  prove every number in versions[recent_rank].number..by_version.size {
    versions[number - versions[recent_rank].number + recent_rank].number == number
  }

  survivors = List.filled_by(recent_rank, rank => NumberedCommit {
    version: versions[rank].number,
    commit: by_rank[rank],
  })

  prove every rank in 0..recent_rank { survivors[rank].version == versions[rank].number }
  Commits {
    survivors: SlidingList.new(survivors),
    recent: SlidingList<Commit>.new(by_rank[recent_rank..]),
    first_recent: versions[recent_rank].number,
    pins,
    // A survivor may have lost its last pin before the save, and a recording doesn't have this
    // range. Taking in every survivor is always safe, and later prunes only pay for it once.
    to_recheck: VersionRange { since: 0, until: versions[recent_rank].number },
    by_version: proof_only(by_version),
  }
}

// The claims above are written in terms of these definitions.

pub spec fn Commits.has_versions_and_pins(self, versions: [SavedVersion]) -> Bool {
  match_versions(@by_version, versions)
    and every version in versions { @pin_count(version.number) == version.pins }
}

// These are just the versions that can be read, in order, with their sizes.
pub spec fn match_versions(commits: [Commit?], versions: [SavedVersion]) -> Bool {
  versions.size > 0
    and recording.are_ascending(versions)
    and commits.size == recording.last_of(versions).number + 1
    and (every version in versions { commit_at(commits, version.number)?.size == version.size })
    and every number in 0..commits.size {
      commits[number] is none or any version in versions { version.number == number }
    }
}

// Puts each commit at its version's number.
spec fn spread(versions: [SavedVersion], by_rank: [Commit]) -> List<Commit?> {
  opaque

  claim result.size == recording.last_of(versions).number + 1
  claim if recording.are_ascending(versions) and by_rank.size == versions.size {
    every rank, version in versions { commit_at(result, version.number) == by_rank[rank] }
  }

  claim every number in 0..result.size {
    result[number] is none or any version in versions { version.number == number }
  }

  range_list(0, recording.last_of(versions).number + 1)
    .map(number => by_rank.get(versions.find_where(version => version.number == number) else -1))
}
