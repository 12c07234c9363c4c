// Saves and loads a million cells with four million past entries, checks the answers and prints
// the times.
import bytes { Anywhere, Bytes }
import versioned_array { VersionedArray }
import ./support/checking { check }

const cell_count = 1_000_000
const past_count = 4_000_000

fn round_trip<T: Owned + Equal + Copy + Bytes<Anywhere>>(
  label: Str,
  sets_per_commit: Int,
  value_of: fn(Int) -> T,
) {
  var array = VersionedArray<T>.new()
  for _ in 0..cell_count { array.push(value_of(0)) }
  array.pin(array.commit())
  for step in 1..=past_count {
    // This order defeats the processor's caches.
    array.set(step * 611_953 % cell_count, value_of(step))
    if step % sets_per_commit == 0 { _ = array.commit() }
  }

  start = Clock.monotonic()
  saved = array.save()
  middle = Clock.monotonic()
  var loaded = VersionedArray<T>.load(saved)
  (saving, loading) = (middle - start, Clock.monotonic() - middle)
  Console.print(
    "{label}: {saved.size} bytes, saved in {saving.ms()} ms, loaded in {loading.ms()} ms"
  )

  halfway = array.latest / 2
  check(loaded.versions() == array.versions(), "versions")
  check(loaded.at(halfway).to_list() == array.at(halfway).to_list(), "version")
  check(loaded.diff(halfway, array.latest) == array.diff(halfway, array.latest), "diff")
  for position in 0..cell_count {
    check(loaded.history(position) == array.history(position), "history")
  }

  check(loaded.prune() == past_count - cell_count, "prune")
}

// The size swings between nothing and a million, so cells times versions is far too many to try.
fn long_and_short() {
  var array = VersionedArray<Int>.new()
  for _ in 0..2 {
    for position in 0..cell_count { array.push(position) }
    for _ in 0..1_000_000 { array.pin(array.commit()) }
    while array.pop() is not none {}
    _ = array.commit()
  }

  check(VersionedArray<Int>.load(array.save()).diff(1, array.latest - 1).is_empty(), "diff")
}

fn main() {
  round_trip("Ints in 20,000 versions", 200, step => step)
  round_trip("Ints in 4,000,000 versions", 1, step => step)
  round_trip("Texts in 20,000 versions", 200, step => "the value of step {step}")
  long_and_short()
}
