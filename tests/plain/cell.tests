fn written(writes: [(Version, Text?)]) -> Cell<Text> {
  var cell = Cell<Text>.new()
  for (draft, value) in writes { cell.write(draft, value) }
  cell
}

test "a value is seen from the version that wrote it until the one that replaced it" {
  cell = written([(2, "a"), (4, "b"), (5, none), (7, "c")])
  seen = List.filled_by(9, version => cell.get(version) else "-")
  expect seen.join("") == "--aab--cc"
}

test "only the last write in a version is stored" {
  expect written([(1, "a"), (1, "b")]).entries == [Entry { value: "b", since: 1, until: none }]
  expect written([(1, "a"), (1, none)]).entries.is_empty()
}

test "writes that leave a cell as it was store nothing" {
  detour = each<Text?>("a", "b", none)
  cell = written([(1, "a"), (2, detour), (2, "a")])
  expect cell.entries == [Entry { value: "a", since: 1, until: none }]
}

test "a value that comes back in a later version gets a new entry" {
  expect written([(1, "a"), (2, none), (3, "a")]).entries
    == [Entry { value: "a", since: 1, until: 2 }, Entry { value: "a", since: 3, until: none }]
}

test "an entry is kept by its first and last versions, and not by those beside them" {
  version = each(1..=5)
  var cell = written([(2, "a"), (5, none)])
  is_seen = 2 <= version <= 4
  expect cell.prune([version]) == Int(not is_seen)
  expect cell.is_empty() == not is_seen
}
