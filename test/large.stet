// Runs each call on a million cells and a million versions, checks the answers and prints the
// times. A call that took time in proportion to the whole array or history would never finish.
import versioned_array { VersionedArray }
import ./support/checking { check }

const count = 1_000_000

// Visits each number below `count` once, in an order that defeats the processor's caches.
fn scattered(step: Int) -> Int { step * 611_953 % count }

fn timed<E>(label: Str, work: fn() fails E) fails E {
  start = Clock.monotonic()
  work()
  Console.print("{label}: {(Clock.monotonic() - start).ms()} ms")
}

// Each cell changes once, in a version of its own.
fn many_cells() {
  var array = VersionedArray<Int>.new()
  timed("push every cell", () => for _ in 0..count { array.push(0) })
  array.pin(array.commit())

  timed(
    "set and commit each cell",
    () => for step in 0..count {
      array.set(scattered(step), step + 1)
      _ = array.commit()
    },
  )

  timed(
    "read each cell in the past",
    () => for step in 0..count {
      check(array.at(step + 2).get(scattered(step)) == step + 1, "past value")
    },
  )

  timed("diff", () => check(array.diff(1, array.latest).size == count, "diff"))
  timed("copy a version", () => check(array.at(1).to_list() == List.filled(count, 0), "copy"))
  timed("prune nothing", () => check(array.prune() == 0, "prune with a pin"))

  array.unpin(1)
  timed("prune half", () => check(array.prune() == count, "prune with no pin"))
  timed("pop every cell", () => while array.pop() is not none {})
  _ = array.commit()
  timed("prune everything", () => check(array.prune() == count, "prune of an empty array"))
}

// One cell changes in every version, and holds that version's number.
fn long_history() {
  var array = VersionedArray<Int>.new()
  array.push(0)
  timed(
    "set and commit one cell",
    () => for version in 1..=count {
      array.set(0, version)
      _ = array.commit()
    },
  )

  timed(
    "read one cell at each version",
    () => for step in 0..count {
      version = scattered(step) + 1
      check(array.at(version).get(0) == version, "past value")
    },
  )

  timed("history", () => check(array.history(0).size == count, "history"))
  for version in 2..=count by 2 { array.pin(version) }
  timed("prune between pins", () => check(array.prune() == count / 2, "prune between pins"))
  for version in 2..=count by 2 { check(array.at(version).get(0) == version, "pinned value") }
}

// Each commit changes one cell, and is followed by a cutoff that keeps this many versions.
fn sliding_window(window: Int) {
  var array = VersionedArray<Int>.new(), removed = 0
  for _ in 0..count { array.push(0) }
  array.pin(array.commit())
  timed(
    "commit and keep the last {window} versions",
    () => for step in 0..3 * count {
      array.set(scattered(step), step + 1)
      removed += array.prune_before(array.commit() - (window - 1))
    },
  )

  // Each step ended one entry. The pin keeps a million of those, and the window its own.
  oldest = array.latest - (window - 1)
  check(removed == 2 * count - (window - 1), "count of removed entries")
  check(array.versions().size == window + 1, "versions")
  check(array.diff(oldest, array.latest).size == window - 1, "diff of the window")
  check(array.at(1).to_list() == List.filled(count, 0), "pinned version")
}

fn main() {
  many_cells()
  long_history()
  sliding_window(600)
  sliding_window(count)
}
