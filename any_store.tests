const limit = 10

test "a store is widened before a position reaches the limit" {
  var found = AnyStore<Int>.new()
  for position in 0..=limit {
    found.push(position, limit)
    expect (found is :wide(_)) == (position == limit)
  }

  expect found.present_values() == List.filled_by(limit + 1, position => position)
}

test "a store is widened before a write's version reaches the limit" {
  var found = AnyStore<Int>.new()
  for version in 1..limit {
    _ = found.commit(limit)
    expect (found is :wide(_)) == (version + 1 == limit)
  }
}

test "a store is widened before a draft could take the log to the limit" {
  var found = AnyStore<Int>.new()
  for _ in 0..3 { found.push(0, limit) }
  for round in 1..=4 {
    log_end = found.commit(limit).log_end
    expect log_end == 3 * (round - 1) and (found is :wide(_)) == (round == 4)
    for position in 0..3 { found.set(position, round) }
  }
}

test "a store is rebuilt wide if its next version or its entries reach the limit" {
  (latest, size) = (each(1, limit - 2, limit - 1), each(0, limit - 1, limit))
  entries =
    List.filled_by(size, position => SavedEntry { position, since: 1, until: latest + 1, value: 7 })
  (found, _) =
    AnyStore<Int>.rebuild([SavedVersion { number: latest, size, pins: 0 }], entries, limit)
  expect (found is :wide(_)) == (latest == limit - 1 or size == limit)
  expect found.latest() == latest and found.present_values() == List.filled(size, 7)
}
