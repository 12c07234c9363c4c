// Makes the same calls on the package and on its plain version, and compares every answer.
import bytes { Bytes }
import random
import versioned_array { VersionedArray }
import ./plain/array as plain

// A value that owns memory, and whose `==` can hold for two that differ, or fail for one and
// itself.
pub data Value { number: F64, label: Text }

Value is Bytes

const numbers = [0.0, -0.0, 1.0, 2.0, 3.0, 4.0, 0.0 / 0.0]

fn exactly(value: Value) -> (u64, Text) { (value.number.bits(), value.label) }

fn fields(value: Value, since: Int, until: Int?) -> ((u64, Text), Int, Int?) {
  (exactly(value), since, until)
}

// The chances are out of 100, and apply to each commit.
pub data Shape {
  cells: Int,
  commits: Int,
  writes_per_commit: Int,
  // The most that are pushed or popped in a row.
  longest_run: Int,
  pin_chance: Int,
  prune_chance: Int,
  cutoff_chance: Int = 0,
}

type Pair { fast: VersionedArray<Value>, slow: plain.VersionedArray<Value>, rng: random.Rng }

fn Pair.any_value(edit self) -> Value {
  Value { number: numbers[@rng.below(numbers.size)], label: "label {@rng.below(2)}" }
}

// Half of the positions are among the first three, so that those get long histories.
fn Pair.any_position(edit self) -> Int {
  if @rng.chance(0.5) { @rng.below(3) } else { @rng.below(@slow.size + 3) - 1 }
}

fn Pair.any_version(edit self) -> Int { @rng.choice(@slow.versions()) else panic("no version") }

fn Pair.push(edit self) {
  value = @any_value()
  @fast.push(value)
  @slow.push(value)
}

fn Pair.write(edit self, longest_run: Int) {
  position = @any_position()
  match @rng.below(10) {
    0 => for _ in 0..=@rng.below(longest_run) { @push() }
    1 => for _ in 0..=@rng.below(longest_run) {
      expect @fast.pop().map(exactly) == @slow.pop().map(exactly)
    }
    else => if 0 <= position < @slow.size {
      value = @any_value()
      @fast.set(position, value)
      @slow.set(position, value)
    }
  }

  expect @fast.size == @slow.size
  expect @fast.get(position).map(exactly) == @slow.get(position).map(exactly)
}

fn Pair.change_pins(edit self, pin_chance: Int) {
  if @rng.below(100) < pin_chance {
    version = @any_version()
    @fast.pin(version)
    @slow.pin(version)
  }

  if @rng.below(200) < pin_chance {
    pinned = @slow.versions().filter(version => @slow.is_pinned(version))
    if @rng.choice(pinned) is some(version) {
      @fast.unpin(version)
      @slow.unpin(version)
    }
  }
}

// The cutoff is usually a few versions back, but may be anywhere up to the latest.
fn Pair.prune_before(edit self) {
  cutoff = @slow.latest - @rng.below(if @rng.chance(0.8) { 12 } else { @slow.latest + 3 })
  expect @fast.prune_before(cutoff) == @slow.prune_before(cutoff)
}

fn Pair.expect_same_cell(self, version: Int, position: Int) {
  expect @fast.at(version).get(position).map(exactly)
    == @slow.at(version).get(position).map(exactly)

  expect @fast.history(position).map(entry => fields(entry.value, entry.since, entry.until))
    == @slow.history(position).map(entry => fields(entry.value, entry.since, entry.until))
}

fn Pair.expect_same_versions(edit self) {
  expect @fast.versions() == @slow.versions()
  expect @fast.to_list().map(exactly) == @slow.to_list().map(exactly)

  version = @any_version()
  expect @fast.is_pinned(version) == @slow.is_pinned(version)
  expect @fast.at(version).to_list().map(exactly) == @slow.at(version).to_list().map(exactly)

  nearby = @slow.versions().filter(other => version < other <= version + 2)
  for other in nearby + [@any_version(), @slow.latest] {
    expect @fast.diff(version, other) == @slow.diff(version, other)
  }
}

// `meddle` is called after each batch of writes, and mustn't change any answer.
pub fn expect_same_as_plain(shape: Shape, seed: Int, meddle: fn(edit VersionedArray<Value>)) {
  var pair = Pair {
    fast: VersionedArray<Value>.new(),
    slow: plain.VersionedArray<Value>.new(),
    rng: random.new(seed),
  }

  for _ in 0..shape.cells { pair.push() }

  for _ in 0..shape.commits {
    // Prunes and reads come both before and after the commit, so some see uncommitted writes.
    is_commit_first = pair.rng.chance(0.5)
    for _ in 0..pair.rng.below(shape.writes_per_commit + 1) { pair.write(shape.longest_run) }
    meddle(edit pair.fast)
    if is_commit_first { expect pair.fast.commit() == pair.slow.commit() }

    pair.change_pins(shape.pin_chance)
    if pair.rng.below(100) < shape.prune_chance { expect pair.fast.prune() == pair.slow.prune() }
    if pair.rng.below(100) < shape.cutoff_chance { pair.prune_before() }
    for _ in 0..3 {
      version = pair.any_version()
      position = pair.any_position()
      pair.expect_same_cell(version, position)
    }

    pair.expect_same_versions()
    if not is_commit_first { expect pair.fast.commit() == pair.slow.commit() }
  }

  for position in 0..pair.slow.size + 10 { pair.expect_same_cell(pair.slow.latest, position) }
}

pub fn any_small_shape(seed: Int) -> Shape {
  var rng = random.new(seed)
  Shape {
    cells: [0, 3, 20, 150][rng.below(4)],
    commits: 60,
    writes_per_commit: [1, 4, 25][rng.below(3)],
    longest_run: [1, 6][rng.below(2)],
    pin_chance: [0, 10, 60][rng.below(3)],
    prune_chance: [0, 5, 40][rng.below(3)],
    cutoff_chance: [0, 10, 100][rng.below(3)],
  }
}

test "it agrees with the plain version on small arrays" (seed: Int) {
  set_time_limit(120s)
  expect_same_as_plain(any_small_shape(seed), seed, (edit _) => {})
}

test "saving and loading an array changes none of its answers" (seed: Int, period: u8) {
  set_time_limit(240s)
  expect_same_as_plain(any_small_shape(seed), seed, (edit array) => {
    if array.latest % (Int(period) % 8 + 1) == 0 {
      array = VersionedArray<Value>.load(array.save()) catch problem { panic("{problem}") }
    }
  })
}

test "it agrees with the plain version on a large array" {
  set_time_limit(120s)
  shape = Shape {
    cells: 40_000,
    commits: 12,
    writes_per_commit: each(10, 20_000),
    longest_run: 3,
    pin_chance: 60,
    prune_chance: 25,
    cutoff_chance: each(0, 100),
  }

  expect_same_as_plain(shape, 1, (edit _) => {})
}
