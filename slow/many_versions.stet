// Commits more versions than fit in 31 bits, so that the array has to be widened. It takes a
// minute.
//
//     stet build slow/many_versions.stet -o tmp/many_versions && tmp/many_versions
import versioned_array { Entry, VersionedArray }

const last = (1 << 31) + 1000

fn main() {
  var array = VersionedArray<Int>.new()
  array.push(1)
  array.pin(array.commit())
  for version in 2..=last {
    array.set(0, version)
    _ = array.commit()
    if version % 100_000 == 0 { array.prune() }
  }

  for version in last - 2000..=last {
    if array.at(version).get(0) != version { panic("wrong past value") }
  }

  array.prune()
  expected = [
    Entry { value: 1, since: 1, until: 2 },
    Entry { value: last, since: last, until: none },
  ]
  if array.history(0) != expected { panic("wrong history") }
  Console.print("{array.latest} versions")
}
