import ./word { Narrow }

// Returns a trail of 0, 10, 20 and so on.
fn tens(count: Int, edit spills: Spills<Narrow>) -> Trail<Narrow> {
  var found = Trail<Narrow>.new()
  for n in 0..count { found.add(edit spills, 10 * n) }
  found
}

test "a trail finds the first index from any start, whether or not it has spilled" {
  count = each(0..15)
  var spills: Spills<Narrow> = [[Narrow.from_int(7)]]
  found = tens(count, edit spills)
  indexes = found.spilled(spills) + found.recent()
  expect indexes.map(index => index.int()) == List.filled_by(count, n => 10 * n)
  expect found.is_empty() == (count == 0)
  for start in 0..=10 * count {
    expect found.first_from(spills, start)
      == if start.round_up(10) < 10 * count { start.round_up(10) } else { -1 }
  }
}

test "removing the newest index undoes adding it" {
  var spills = Spills<Narrow>()
  count = each(0..15)
  var found = tens(count, edit spills)
  found.add(edit spills, 1000)
  expect found.newest() == 1000
  found.remove_newest()
  indexes = found.spilled(spills) + found.recent()
  expect indexes.map(index => index.int()) == List.filled_by(count, n => 10 * n)
}
