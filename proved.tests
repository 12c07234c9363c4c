// The laws are proved, and these run them too.

fn after(changes: [Change]) -> VersionedArray<Text> {
  var array = VersionedArray<Text>.new()
  array.push("a")
  _ = array.commit()
  expect read_again_later(edit array, 1, 0, changes)
  array
}

test "a pinned version reads the same later" (first: List<Change>, later: List<Change>, pick: u8) {
  var array = after(first)
  version = array.versions()[Int(pick) % array.versions().size]
  expect read_again_later(edit array, version, Int(pick) % 3, later)
}

test "a change that's undone isn't a difference" (first: List<Change>, detour: Text) {
  var array = after(first)
  array.push("b")
  expect change_and_change_back(edit array, each(0, array.size - 1), detour)
}

test "an array comes back from its recording as it was" (changes: List<Change>) {
  array = after(changes)
  expect through_recording(array)?.save() == array.save()
}

test "only the bytes that were saved are loaded" (changes: List<Change>) {
  array = after(changes)
  expect save_and_load_other(array, array.save()).1
  expect not save_and_load_other(array, array.save() + [0]).1
}
