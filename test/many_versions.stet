// Commits more versions than fit in 28 bits, so that the array has to be widened.
import versioned_array { Entry, VersionedArray }
import ./support/checking { check }

const last = (1 << 28) + 1000

fn main() {
  var array = VersionedArray<Int>.new()
  array.push(1)
  array.pin(array.commit())
  for version in 2..=last {
    if version % 1000 == 0 or version >= last - 2000 { array.set(0, version) }
    _ = array.commit()
    if version % 100_000 == 0 { array.prune() }
  }

  for version in last - 2000..=last { check(array.at(version).get(0) == version, "past value") }

  array.prune()
  expected = [
    Entry { value: 1, since: 1, until: 1000 },
    Entry { value: last, since: last, until: none },
  ]
  check(array.history(0) == expected, "history")
  Console.print("{array.latest} versions")
}
