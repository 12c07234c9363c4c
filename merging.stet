// Merges the entries of a recording that no longer stand for a change.
//
// An upgrade or a skipped field can make a value come back equal to the one that it replaced.
part of recording

// Returns the recording with each run of equal values as one entry, which has the first of them.
internal fn Recording.merged<T: Owned + Equal>(take self) -> Recording<T> {
  proved require @is_well_formed()
  claim result.is_well_formed_and_merged() and are_merged_from(result.entries, old @entries)
  claim identical(result, Recording { ..old self, entries: result.entries })
  claim if (old self).is_well_formed_and_merged() { identical(result, old self) }

  empty_repeats(edit @entries)
  proof merged_past_is_well_formed(@versions, old @entries, @entries)
  @entries.retain(entry => not entry.is_empty())
  self
}

fn SavedEntry.is_empty(self) -> Bool { @since == @until }

// An entry that repeats another takes over its start and its value, and leaves it empty. So they
// all stay in the order that they ended, and no value is copied.
fn empty_repeats<T: Owned + Equal>(edit entries: [SavedEntry<T>]) {
  proved require are_ordered(entries)
  claim are_emptied_from(entries, old entries, entries.size)

  // For each position, the index of its last entry so far, or -1.
  var newest = List<Int>()
  for index in 0..entries.size {
    invariant are_newest(newest, (old entries)[..index])
    invariant are_emptied_from(entries, old entries, index)

    position = entries[index].position
    newest.grow_to(position + 1, -1)
    previous = replace(edit newest[position], index)
    spec before = entries
    if entries[..index].get(previous) is some(earlier) and entries[index].repeats(earlier) {
      entries.edit_two(previous, index, (emptied, run) => {
        swap(edit emptied.since, edit run.since)
        swap(edit emptied.value, edit run.value)
      })
    }

    proof one_more_is_merged(entries, before, old entries, previous, index)
  }
}

fn SavedEntry.repeats<T: Owned + Equal>(self, earlier: SavedEntry<T>) -> Bool {
  @since == earlier.until and @value == earlier.value
}

// The claims above are written in terms of these definitions.

// Each saved entry is part of a merged one, and the merged ones are made of nothing else.
pub spec fn are_merged_from<T: Owned + Equal>(
  merged: [SavedEntry<T>],
  saved: [SavedEntry<T>],
) -> Bool {
  (every piece in saved {
    any run in merged { run.includes(piece) }
  }) and every run in merged { run.is_made_from(saved) }
}

// Each version that sees the piece sees this entry, which has its value or an equal one.
pub spec fn SavedEntry.includes<T: Owned + Equal>(self, piece: SavedEntry<T>) -> Bool {
  @position == piece.position
    and @since <= piece.since
    and piece.until <= @until
    and (identical(piece.value, @value) or piece.value == @value)
}

// It begins with a saved entry, whose value it has, and doesn't bridge a gap.
pub spec fn SavedEntry.is_made_from(self, saved: [SavedEntry<T>]) -> Bool {
  (any first in saved {
    first.position == @position
      and first.since == @since
      and first.until <= @until
      and identical(first.value, @value)
  }) and every version in @since..@until { has_entry(saved, version, @position) }
}
