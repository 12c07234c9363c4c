// A store that starts out narrow, and is widened for good just before a number could outgrow that.
// So an array has no limit on its size, its entries or its versions.
import ./commits { Commit, Commits, Span, Version }
import ./entry { Entry }
import ./store { Store }
import ./word { Narrow, Wide }

pub type AnyStore<T: Owned + Equal + Copy> = narrow(Store<T, Narrow>) | wide(Store<T, Wide>)

pub fn AnyStore.new() -> AnyStore<T> { :narrow(Store.new()) }

pub fn AnyStore.widen(edit self) {
  self = match replace(edit self, AnyStore.new()) {
    :narrow(found) => :wide(found.widened())
    :wide(found) => :wide(found)
  }
}

// Only tests pass a `limit`, here and below.
pub fn AnyStore.push(edit self, take value: T, limit: Int = word.narrow_limit) {
  if self is :narrow(found) and found.size() >= limit { @widen() }
  match edit self {
    :narrow(found) => found.push(value)
    :wide(found) => found.push(value)
  }
}

pub fn AnyStore.commit(edit self, limit: Int = word.narrow_limit) -> Commit {
  commit = match edit self {
    :narrow(found) => found.commit()
    :wide(found) => found.commit()
  }

  if self is :narrow(found) and found.highest_in_draft() >= limit { @widen() }
  commit
}

// The rest just pass the call on.

pub fn AnyStore.present(self, position: Int) -> read T? {
  match self {
    :narrow(found) => found.present(position)
    :wide(found) => found.present(position)
  }
}

pub fn AnyStore.present_values(self) -> List<T> {
  match self {
    :narrow(found) => found.present_values()
    :wide(found) => found.present_values()
  }
}

pub fn AnyStore.set(edit self, position: Size, take value: T) {
  match edit self {
    :narrow(found) => found.set(position, value)
    :wide(found) => found.set(position, value)
  }
}

pub fn AnyStore.pop(edit self) -> T? {
  match edit self {
    :narrow(found) => found.pop()
    :wide(found) => found.pop()
  }
}

pub inline fn AnyStore.value_at(
  self,
  version: ProofOnly<Int>,
  commit: Commit,
  position: Int,
) -> read T {
  match self {
    :narrow(found) => found.value_at(version, commit, position)
    :wide(found) => found.search(version, commit, position)
  }
}

pub fn AnyStore.values_at(self, version: Version, commit: Commit) -> List<T> {
  match self {
    :narrow(found) => found.values_at(version, commit)
    :wide(found) => found.values_at(version, commit)
  }
}

pub fn AnyStore.diff(self, readable: Commits, span: Span) -> List<Int> {
  match self {
    :narrow(found) => found.diff(readable, span)
    :wide(found) => found.diff(readable, span)
  }
}

pub fn AnyStore.history(self, readable: Commits, position: Int) -> List<Entry<T>> {
  match self {
    :narrow(found) => found.history(readable, position)
    :wide(found) => found.history(readable, position)
  }
}

pub fn AnyStore.prune(edit self, edit readable: Commits) -> Int {
  match edit self {
    :narrow(found) => found.prune(edit readable)
    :wide(found) => found.prune(edit readable)
  }
}

pub fn AnyStore.room(self) -> Int {
  match self {
    :narrow(found) => found.room()
    :wide(found) => found.room()
  }
}

pub spec fn AnyStore.entries_at(self, position: Int) -> List<Entry<T>> {
  match self {
    :narrow(found) => found.entries_at(position)
    :wide(found) => found.entries_at(position)
  }
}

pub spec fn AnyStore.entry_count(self) -> Int {
  match self {
    :narrow(found) => found.entry_count()
    :wide(found) => found.entry_count()
  }
}

pub spec fn AnyStore.log_end_at(self, version: Version) -> Size {
  match self {
    :narrow(found) => found.log_end_at(version)
    :wide(found) => found.log_end_at(version)
  }
}

pub spec fn AnyStore.has_size(self, version: Int, size: Int) -> Bool {
  match self {
    :narrow(found) => found.has_size(version, size)
    :wide(found) => found.has_size(version, size)
  }
}

pub spec fn AnyStore.agrees_with(self, readable: Commits, size: Int, latest: Int) -> Bool {
  match self {
    :narrow(found) => found.agrees_with(readable, size, latest)
    :wide(found) => found.agrees_with(readable, size, latest)
  }
}

pub spec fn AnyStore.is_sound(self) -> Bool {
  match self {
    :narrow(found) => found.is_sound()
    :wide(found) => found.is_sound()
  }
}
