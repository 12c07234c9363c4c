import ./commits { Version }

// A value that a cell held, from version `since` up to but not including version `until`. If
// `until` is none, the cell still holds it.
pub data Entry<T: Owned> { value: T, since: Version, until: Version? }

pub spec fn Entry.is_seen_by(self, version: Int) -> Bool {
  @since <= version and if @until is some(end) { version < end } else { true }
}

// The earlier entry has ended, and if this one starts just then, it has another value.
pub spec fn Entry.can_follow<T: Owned + Equal>(self, earlier: Entry<T>) -> Bool {
  earlier.until is some(end) and (end < @since or (end == @since and @value != earlier.value))
}
