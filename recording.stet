// All that an array's calls can tell about it, as plain lists that don't depend on its layout.
import ./commits { Version }

pub data Recording<T: Owned> {
  // The versions that can be read, oldest first, so the last is the latest.
  versions: List<SavedVersion>,
  // The committed entries of all the cells, in the order that they ended. Those that the latest
  // version sees come last, in order of position.
  entries: List<SavedEntry<T>>,
  draft: Draft<T>,
}

pub data SavedVersion { number: Version, size: Size, pins: Int } where pins >= 0

// If the latest version sees the entry, `until` is the number after that.
pub data SavedEntry<T: Owned> { position: Size, since: Version, until: Version, value: T }

// The calls that lead from the latest version to the present: pops, then sets, and then pushes.
pub data Draft<T: Owned> { pops: Size, sets: List<Write<T>>, pushes: List<T> }

pub data Write<T: Owned> { position: Size, value: T }
