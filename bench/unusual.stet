// Times uses that bench/main.stet leaves out, so that tuning for that one doesn't slow these.
//
//     stet build bench/unusual.stet -o tmp/unusual && tmp/unusual
import random
import versioned_array { VersionedArray }

fn timed<E>(label: Str, work: fn() -> Int fails E) fails E {
  start = Clock.monotonic()
  answer = work()
  Console.print("{label}: {answer} in {(Clock.monotonic() - start).ms()} ms")
}

fn zeros(size: Int) -> VersionedArray<Int> {
  var array = VersionedArray<Int>.new()
  for _ in 0..size { array.push(0) }
  _ = array.commit()
  array
}

fn tiny_arrays() -> Int {
  var sum = 0
  for round in 1..=200_000 {
    var array = zeros(3)
    array.set(1, round)
    _ = array.commit()
    sum += array.diff(1, 2).size + array.at(1).to_list().size + array.history(1).size
    sum += array.prune()
  }

  sum
}

fn increments(size: Int) -> Int {
  var array = zeros(size), rng = random.new(1)
  for step in 1..=4_000_000 {
    position = rng.below(size)
    array.set(position, (array.get(position) else panic("no cell")) + 1)
    if step % 1000 == 0 { _ = array.commit() }
  }

  array.to_list().sum()
}

fn rewrite_all() -> Int {
  var array = zeros(100_000), sum = 0
  for round in 1..=100 {
    for position in 0..array.size { array.set(position, round) }
    version = array.commit()
    sum += array.diff(version - 1, version).size + array.diff(1, version).size
    sum += array.at(version / 2).to_list().sum()
  }

  sum
}

fn stack() -> Int {
  var array = zeros(0), rng = random.new(1), sum = 0
  for step in 1..=4_000_000 {
    if rng.below(2) == 0 { array.push(step) } else { sum += array.pop() else 0 }
    if step % 10 == 0 { _ = array.commit() }
  }

  sum + array.prune()
}

fn prune_after_each_write(size: Int, writes: Int) -> Int {
  var array = zeros(size), sum = 0
  array.pin(1)
  for step in 1..=writes {
    array.set(0, step)
    _ = array.commit()
    sum += array.prune() + array.history(0).size
  }

  sum
}

fn many_pins() -> Int {
  var array = zeros(1000), rng = random.new(1), sum = 0
  for step in 1..=20_000 {
    for _ in 0..20 { array.set(rng.below(1000), step) }
    array.pin(array.commit())
  }

  for version in 2..1000 {
    array.unpin(version * 17)
    sum += array.prune() + array.diff(2, version * 17 + 1).size
  }

  sum
}

fn long_texts() -> Int {
  var array = VersionedArray<Text>.new(), rng = random.new(1), sum = 0
  for _ in 0..1000 { array.push("") }
  for step in 1..=300 {
    for _ in 0..100 { array.set(rng.below(1000), "{step}".pad_end(5000)) }
    sum += array.at(array.commit() / 2).to_list().sum(text => text.size)
  }

  sum + array.prune()
}

fn main() {
  timed("tiny arrays", tiny_arrays)
  timed("increments of 100 cells", () => increments(100))
  timed("increments of a million cells", () => increments(1_000_000))
  timed("every cell in every version", rewrite_all)
  timed("a stack", stack)
  timed("a prune after each write, 3 cells", () => prune_after_each_write(3, 500_000))
  timed("a prune after each write, 10,000 cells", () => prune_after_each_write(10_000, 20_000))
  timed("20,000 pins", many_pins)
  timed("long texts", long_texts)
}
