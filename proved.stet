// Laws about several calls, and that no call can panic. This file is only here for its claims, and
// users can't import it.

// This covers each module that's imported from here. It isn't in those, or users would have to
// prove it too.
must only panic explicitly

import bytes { Anywhere, Bytes }
import ./commits
import ./envelope
import ./versioned_array { VersionedArray }

pub type Change =
  | set(Int, Text)
  | push(Text)
  | pop
  | commit
  | pin(Int)
  | unpin(Int)
  | prune
  | prune_before(Int)

// A report pins a version, and reads it again after others have done anything but unpin it. It
// finds the same length and the same value.
pub fn read_again_later(
  edit array: VersionedArray<Text>,
  version: Int,
  position: Int,
  changes: [Change],
) -> Bool {
  claim if (old array).size_at(version) is not none { succeeds and result }

  array.pin(version)
  size = array.at(version).size
  value = copy array.at(version).get(position)

  spec pinned = array
  for change in changes {
    invariant array.pin_count(version) > 0 and array.reads_same(pinned, version)

    match change {
      :set(target, written) => array.set(target, written) catch _ {}
      :push(written) => array.push(written)
      :pop => _ = array.pop()
      :commit => _ = array.commit()
      :pin(other) => array.pin(other) catch _ {}
      :unpin(other) => if other != version {
        array.unpin(other) catch _ {}
      }
      :prune => _ = array.prune()
      :prune_before(cutoff) => _ = array.prune_before(cutoff) catch _ {}
    }
  }

  array.at(version).size == size and array.at(version).get(position) == value
}

// A cell is changed in one version and changed back in the next, and the diff across them is empty.
pub fn change_and_change_back(
  edit array: VersionedArray<Text>,
  position: Int,
  detour: Str,
) -> Bool {
  claim if 0 <= position < old array.size { succeeds and result }

  original = copy array.get(position) else return false
  first = array.commit()
  array.set(position, detour)
  _ = array.commit()
  array.set(position, original)
  second = array.commit()

  positions = array.diff(first, second)
  prove if positions.first() is some(other) {
    array.value_at(second, other) != array.value_at(first, other)
  }

  positions.is_empty()
}

// An array is made from another's recording, which is all of saving and loading but the bytes. It's
// never refused, and has the same versions, pins, histories and present.
pub fn through_recording<T: Owned + Equal + Copy>(array: VersionedArray<T>) -> VersionedArray<T>? {
  claim if array.has_reachable_counts() { result is some(loaded) and loaded.answers_as(array) }

  saved = array.record()
  spec recorded = saved
  loaded = try VersionedArray<T>.from_recording(saved)
  proof versioned_array.recording_says_all(loaded, array, recorded)
  loaded
}

// An array is saved, and other bytes are loaded. If those are the same but for being cut short,
// added to or changed in one byte, they're refused. Returns the bytes, and whether the others load.
pub fn save_and_load_other(array: VersionedArray<Text>, other: [u8]) -> (List<u8>, Bool) {
  claim if succeeds and envelope.is_damaged_copy(other, result.0) { not result.1 }

  saved = array.save()
  _ = VersionedArray<Text>.load(other) catch _ { return (saved, false) }
  prove if envelope.is_damaged_copy(other, saved) { not envelope.is_wrapped(other) } by {
    envelope.damage_is_noticed(saved, other)
  }

  (saved, true)
}

pub type Call =
  | new
  | set
  | push
  | pop
  | commit
  | pin
  | unpin
  | prune
  | prune_before
  | read_present
  | read_past
  | diff
  | history
  | save
  | load

// No call on any array can panic or run forever, short of 2^63 commits or pins.
// test/every_call_is_proved.sh checks that they're all here.
fn make_call<T: Owned + Equal + Copy + Bytes<Anywhere>>(
  edit array: VersionedArray<T>,
  call: Call,
  a: Int,
  b: Int,
  value: T,
  saved: [u8],
) {
  claim never panics except [commits.count_up]
  claim terminates

  match call {
    :new => array = VersionedArray<T>.new()
    :set => array.set(a, value)
    :push => array.push(value)
    :pop => _ = array.pop()
    :commit => _ = array.commit()
    :pin => array.pin(a)
    :unpin => array.unpin(a)
    :prune => _ = array.prune()
    :prune_before => _ = array.prune_before(a)
    :read_present => _ = (array.get(a), array.to_list(), array.versions(), array.is_pinned(a))
    :read_past => _ = (array.at(a).get(b), array.at(a).to_list())
    :diff => _ = array.diff(a, b)
    :history => _ = array.history(a)
    :save => _ = array.save()
    :load => array = VersionedArray<T>.load(saved)
  }
}

type Name { text: Text }

Name is Bytes

Name is Equal {
  fn equals(self, other: Name) -> Bool { @text.equals_no_case_ascii(other.text) }
}

// A generic claim is only proved for the types that it's used with, and a user's release may have
// to prove it for theirs. So this uses every call with four: one that's plain, one that owns
// memory, one with a value that isn't `==` to itself, and one that has its own `equals`.
pub fn use_each_type(call: Call, a: Int, b: Int, text: Text, float: F64, saved: [u8]) {
  var ints = VersionedArray<Int>.new()
  var texts = VersionedArray<Text>.new()
  var floats = VersionedArray<F64>.new()
  var names = VersionedArray<Name>.new()
  make_call(edit ints, call, a, b, a, saved)
  make_call(edit texts, call, a, b, text, saved)
  make_call(edit floats, call, a, b, float, saved)
  make_call(edit names, call, a, b, Name { text }, saved)
  _ = (through_recording(ints), through_recording(texts))
  _ = (through_recording(floats), through_recording(names))
}
