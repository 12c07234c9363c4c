// Lemmas about whole arrays.
part of versioned_array

// A prune keeps the entries that a readable version sees. If it has left only the pinned versions
// and the latest, those are the entries that were needed.
proof fn prune_keeps_what_is_seen<T: Owned + Equal + Copy>(
  before: VersionedArray<T>,
  after: VersionedArray<T>,
) {
  require after.timeline().is_pruned_from(before.timeline())
  claim every position: Int {
    identical(
      after.entries_at(position),
      before.entries_at(position).filter(entry => after.sees(entry)),
    )
  } by {
    found = before.entries_at(position)
    timeline.entries_are_right(before.timeline(), position)
    prove every entry in found {
      0 <= entry.since <= before.latest and (entry.until else 0) <= before.latest
    }

    prove every entry in found { after.timeline().sees(entry) == after.sees(entry) }
    filter_same(found, entry => after.timeline().sees(entry), entry => after.sees(entry))
  }

  spec is_whole_prune = every version: Int {
    (after.size_at(version) is not none) == before.keeps(version)
  }

  claim every position: Int {
    if is_whole_prune {
      identical(
        after.entries_at(position),
        before.entries_at(position).filter(entry => before.needs(entry)),
      )
    }
  } by {
    if is_whole_prune {
      filter_same(
        before.entries_at(position),
        entry => after.sees(entry),
        entry => before.needs(entry),
      )
    }
  }
}

// Two arrays that have the same recording give the same answers.
internal proof fn recording_says_all<T: Owned + Equal + Copy>(
  a: VersionedArray<T>,
  b: VersionedArray<T>,
  saved: Recording<T>,
) {
  require a.is_saved_as(saved), b.is_saved_as(saved)
  claim a.answers_as(b)

  timeline.saved_alike(a.timeline(), b.timeline(), saved.versions, saved.entries)
  prove every position: Int { identical(a.present(position), b.present(position)) }
  prove a.size == b.size
}
