// Runs a viewer that keeps 600 versions and pins every tenth, for two hours at 60 ticks a second.
import versioned_array { VersionedArray }
import ./support/checking { check }

const ticks = 432_000

fn is_pruned(array: VersionedArray<Int>, version: Int) -> Bool {
  _ = array.at(version) catch error { return error is :pruned(_) }
  false
}

fn main() {
  start = Clock.monotonic()
  var array = VersionedArray<Int>.new(), removed = 0
  array.push(1)
  _ = array.commit()
  for n in 2..=ticks {
    array.set(0, n)
    version = array.commit()
    if n % 10 == 0 { array.pin(version) }
    removed += array.prune_before(n - 599)
  }

  elapsed = Clock.monotonic() - start
  Console.print("{ticks} ticks: {elapsed.ms()} ms")
  check(removed == 388_260, "count of removed entries")
  check(array.versions().size == 43_740, "count of versions")

  array.unpin(20)
  check(array.prune_before(431_401) == 1, "count of entries that the unpin freed")
  check(array.versions()[..3] == [10, 30, 40] and is_pruned(array, 20), "versions")
  check(array.at(10).to_list() == [10] and array.at(30).to_list() == [30], "pinned values")
  check(elapsed < 10s, "time")
}
