// Laws about several calls. This file is only here for its claims, and users can't import it.
import ./versioned_array { VersionedArray }

pub type Change = set(Int, Text) | push(Text) | pop | commit | pin(Int) | unpin(Int) | prune

// A report pins a version, and reads it again after others have done anything but unpin it. It
// finds the same length and the same value.
pub fn read_again_later(
  edit array: VersionedArray<Text>,
  version: Int,
  position: Int,
  changes: [Change],
) -> Bool {
  claim if (old array).size_at(version) is not none { succeeds and result }

  array.pin(version)
  size = array.at(version).size
  value = copy array.at(version).get(position)

  spec pinned = array
  for change in changes {
    invariant array.pin_count(version) > 0 and array.reads_same(pinned, version)

    match change {
      :set(target, written) => array.set(target, written) catch _ {}
      :push(written) => array.push(written)
      :pop => _ = array.pop()
      :commit => _ = array.commit()
      :pin(other) => array.pin(other) catch _ {}
      :unpin(other) => if other != version {
        array.unpin(other) catch _ {}
      }
      :prune => _ = array.prune()
    }
  }

  array.at(version).size == size and array.at(version).get(position) == value
}

// A cell is changed in one version and changed back in the next, and the diff across them is empty.
pub fn change_and_change_back(
  edit array: VersionedArray<Text>,
  position: Int,
  detour: Str,
) -> Bool {
  claim if 0 <= position < old array.size { succeeds and result }

  original = copy array.get(position) else return false
  first = array.commit()
  spec start = array
  array.set(position, detour)
  _ = array.commit()
  array.set(position, original)
  prove every other: Int { array.present(other) == start.present(other) }
  second = array.commit()
  prove array.reads_same(start, first)
  prove every other: Int {
    array.value_at(second, other) == array.value_at(first, other)
  }

  positions = array.diff(first, second)
  prove if positions.first() is some(other) {
    array.value_at(second, other) != array.value_at(first, other)
  }

  positions.is_empty()
}

// A generic claim is only proved for the types that it's used with, so this makes every call.
fn make_every_call<T: Owned + Equal + Copy>(value: T, position: Int, version: Int) {
  var array = VersionedArray<T>.new()
  array.push(value)
  array.set(position, value)
  _ = (array.pop(), array.commit(), array.prune())
  array.pin(version)
  array.unpin(version)
  _ = (array.get(position), array.to_list(), array.versions(), array.is_pinned(version))
  _ = (array.at(version).get(position), array.at(version).to_list())
  _ = (array.diff(version, array.latest), array.history(position))
}

pub fn make_every_call_with_each_type(
  number: Int,
  text: Text,
  float: F64,
  position: Int,
  version: Int,
) {
  make_every_call(number, position, version)
  make_every_call(text, position, version)
  make_every_call(float, position, version)
}
