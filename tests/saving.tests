// Saves arrays and loads them again, through the public calls.
import bytes { Anywhere, Bytes }
import codec
import versioned_array { Entry, NotPinned, VersionedArray }

fn reloaded<T: Owned + Equal + Copy + Bytes<Anywhere>>(
  array: VersionedArray<T>,
) -> VersionedArray<T> {
  VersionedArray<T>.load(array.save())
}

test "a new array is loaded as a new array" {
  var loaded = reloaded(VersionedArray<Int>.new())
  expect loaded.size == 0 and loaded.latest == 0 and loaded.versions() == [0]
  expect loaded.commit() == 1
}

fn with_uncommitted_writes() -> VersionedArray<Int> {
  var array = VersionedArray<Int>.new()
  array.push(10)
  array.push(20)
  _ = array.commit()
  array.pin(1)
  array.pin(1)
  array.set(1, 25)
  array.push(30)
  _ = array.commit()
  array.set(0, 11)
  _ = array.pop()
  array
}

test "a loaded array has the versions, pins and uncommitted writes, and is independent" {
  original = with_uncommitted_writes()
  var loaded = reloaded(original)
  expect loaded.to_list() == [11, 25] and loaded.versions() == [0, 1, 2]
  expect loaded.at(1).to_list() == [10, 20] and loaded.at(2).to_list() == [10, 25, 30]

  loaded.set(0, 10)
  expect loaded.commit() == 3
  expect loaded.diff(2, 3) == [2]
  expect loaded.history(0) == [Entry { value: 10, since: 1, until: none }]
  loaded.unpin(1)
  loaded.unpin(1)
  expect loaded.unpin(1) fails NotPinned { version: 1 }

  expect original.to_list() == [11, 25] and original.latest == 2 and original.is_pinned(1)
}

fn with_a_gap() -> VersionedArray<Text> {
  var array = VersionedArray<Text>.new()
  array.push("apple")
  array.push("kiwi")
  array.pin(array.commit())
  for fruit in ["banana", "apple"] {
    array.set(0, fruit)
    _ = array.commit()
  }

  expect array.prune() == 1
  array
}

test "what was pruned isn't saved, and leaves its gap" {
  saved = with_a_gap().save()
  expect saved.contains("kiwi") and not saved.contains("banana")

  var loaded = VersionedArray<Text>.load(saved)
  expect loaded.versions() == [1, 3]
  expect loaded.at(0) fails :pruned(0)
  expect loaded.at(2) fails :pruned(2)
  expect loaded.at(4) fails :not_committed(4)
  expect loaded.history(0) == [
    Entry { value: "apple", since: 1, until: 2 },
    Entry { value: "apple", since: 3, until: none },
  ]

  expect loaded.diff(1, 3).is_empty()
  loaded.unpin(1)
  expect loaded.prune() == 1
}

test "a NaN that was written is told from one that wasn't, and -0.0 keeps its sign" {
  var array = VersionedArray<F64>.new()
  for number in [0.0 / 0.0, 0.0 / 0.0, -0.0] { array.push(number) }
  _ = array.commit()
  array.set(1, 0.0 / 0.0)

  var loaded = reloaded(array)
  _ = loaded.commit()
  expect loaded.diff(1, 2) == [1]
  expect loaded.at(2).get(2)?.bits() == 1 << 63
}

fn is_refused(saved: [u8]) -> Bool {
  _ = VersionedArray<Int>.load(saved) catch _ { return true }
  false
}

test "a recording that's cut short, added to or changed in one byte is refused" {
  saved = with_uncommitted_writes().save()
  expect not is_refused(saved)
  for size in 0..saved.size { expect is_refused(saved[..size]) }
  expect is_refused(saved + [0])
  for at in 0..saved.size {
    for flipped in 1..256 {
      var changed = copy saved
      changed[at] ^= u8(flipped)
      expect is_refused(changed)
    }
  }
}

test "other bytes aren't a recording, and one of another type is damaged" {
  expect VersionedArray<Int>.load("hello") fails :not_a_recording
  expect VersionedArray<Int>.load(with_a_gap().save()) fails :damaged
}

type Amount = Decimal(2)

test "a recording loads as any type that can read its values, even with other meanings" {
  var array = VersionedArray<Int>.new()
  array.push(150)
  array.push(175)
  amounts = VersionedArray<Amount>.load(array.save()).to_list()
  expect "{amounts}" == "[1.50, 1.75]"
}

test "versions that were pruned take no room" {
  set_time_limit(120s)
  var array = VersionedArray<Int>.new()
  array.push(7)
  for _ in 0..1_000_000 { _ = array.commit() }
  expect array.prune() == 0
  expect array.save().size < 1000

  var loaded = reloaded(array)
  expect loaded.versions() == [1_000_000]
  expect loaded.history(0) == [Entry { value: 7, since: 1, until: none }]
  expect loaded.commit() == 1_000_001
}

test "the size follows the cells plus the versions, and not their product" {
  set_time_limit(120s)
  var array = VersionedArray<Int>.new()
  for _ in 0..100_000 { array.push(0) }
  _ = array.commit()
  for n in 1..=10_000 {
    array.set(n, n)
    _ = array.commit()
  }

  expect array.save().size < 5_000_000

  loaded = reloaded(array)
  for version in 1..=10_001 { expect loaded.at(version).size == 100_000 }
  expect loaded.at(0).size == 0
  expect loaded.at(5000).get(5000) == 0 and loaded.at(5001).get(5000) == 5000
  expect loaded.diff(1, 10_001) == List.filled_by(10_000, before => before + 1)
}

// Never change these bytes. Users have recordings like them.
test "a recording in format 1 still opens" {
  header = "5665724172726179010000002200000000000000"
  body = "0300000001020202030004010102140001030a0102031819020203181e0101000b00"
  checksum = "82446562"
  saved = codec.from_hex(header + body + checksum) else panic("not hex")
  expect with_uncommitted_writes().save() == saved

  var loaded = VersionedArray<Int>.load(saved)
  expect loaded.to_list() == [11, 25] and loaded.versions() == [0, 1, 2]
  expect loaded.at(1).to_list() == [10, 20] and loaded.at(2).to_list() == [10, 25, 30]
  expect loaded.is_pinned(1) and not loaded.is_pinned(2)
}

type Tree = leaf | branch(List<Tree>)

Tree is Bytes

fn tree_of_depth(depth: Int) -> Tree {
  var tree = Tree.leaf
  for _ in 0..depth { tree = :branch([tree]) }
  tree
}

fn can_be_saved(tree: Tree) -> Bool {
  var out = List<u8>()
  bytes.encode_deep_to(tree, edit out) catch _ { return false }
  true
}

test "a value that contains itself can be nested just as deeply as when it's saved alone" {
  var deepest = 0
  while can_be_saved(tree_of_depth(deepest + 1)) { deepest += 1 }

  var array = VersionedArray<Tree>.new()
  array.push(tree_of_depth(deepest))
  _ = array.commit()
  expect reloaded(array).to_list() == [tree_of_depth(deepest)]

  array.push(tree_of_depth(deepest + 1))
  expect array.save() fails TooDeep {}
}

data PriceInDollars is Bytes { dollars: u16 }

data Price { cents: Int }

Price is Bytes {
  is_saved = true
  version = 2

  fn upgrade(take old: PriceInDollars) -> Price { Price { cents: Int(old.dollars) * 100 } }
}

test "a user's records are upgraded as they're loaded" {
  var array = VersionedArray<PriceInDollars>.new()
  array.push(PriceInDollars { dollars: 3 })
  _ = array.commit()
  loaded = VersionedArray<Price>.load(array.save())
  expect reloaded(loaded).at(1).to_list() == [Price { cents: 300 }]
}
