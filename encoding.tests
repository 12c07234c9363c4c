fn sample() -> Recording<Text> {
  Recording {
    versions: [SavedVersion { number: 300, size: 2, pins: 3 }],
    entries: [SavedEntry { position: 4, since: 5, until: 6, value: "a" }],
    draft: Draft { pops: 7, sets: [Write { position: 8, value: "b" }], pushes: ["c"] },
  }
}

fn numbers(all: [u64]) -> List<u8> {
  var out = List<u8>()
  for number in all { leb128.put(edit out, number) }
  out
}

test "the body is laid out as format 1 says" {
  expect encode(sample()) == [1, 0xac, 2, 2, 3, 1, 4, 5, 6, 65, 'a', 7, 1, 8, 65, 'b', 1, 65, 'c']
}

test "a recording reads back as it was written" (saved: Recording<Text>) {
  expect decode<Text>(encode(saved)) == saved
}

test "a value that's itself none reads back" (saved: Recording<Int?>) {
  expect decode<Int?>(encode(saved)) == saved
}

test "a body has to be whole, with nothing after it" {
  body = encode(sample())
  for size in 0..body.size { expect decode<Text>(body[..size]) is none }
  expect decode<Text>(body + [0]) is none
}

test "values of another type are refused" { expect decode<Int>(encode(sample())) is none }

test "a list that claims more items than there are is refused at once" {
  lists_before = List.filled(each(0, 1, 3, 4), u64(0))
  expect decode<Int>(numbers(lists_before + [1 << 48, 0, 0, 0])) is none
}

test "a number that's too large for its field is refused" {
  expect decode<Int>(numbers([1, (1 << 63) - 1, 0, 0, 0, 0, 0, 0])) is not none
  expect decode<Int>(numbers([1, 1 << 63, 0, 0, 0, 0, 0, 0])) is none
  expect decode<Int>(numbers([1, 0, 1 << 62, 0, 0, 0, 0, 0])) is none
}
