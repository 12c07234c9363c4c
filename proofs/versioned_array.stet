// Lemmas about whole arrays.
part of versioned_array

internal proof fn recording_says_all<T: Owned + Equal + Copy>(
  a: VersionedArray<T>,
  b: VersionedArray<T>,
  saved: Recording<T>,
) {
  require a.is_saved_as(saved), b.is_saved_as(saved)
  claim a.answers_as(b)

  timeline.saved_alike(a.timeline(), b.timeline(), saved.versions, saved.entries)
  prove every position: Int { identical(a.present(position), b.present(position)) }
  prove a.size == b.size
}
