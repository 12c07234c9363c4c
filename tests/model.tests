// Compares the package, through its public calls, with a model that keeps a full copy of every
// version.
import bytes { Bytes }
import random
import versioned_array { Entry, NotPinned, OutOfRange, VersionedArray }

// With so few values, cells are often changed back.
type Color = red | green | blue

Color is Bytes

// These go a little past both ends of what a short run creates.
type Position = Int where -1 <= it <= 4

// Names a version by how far it is behind the latest, so -1 hasn't been committed.
type Age = Int where -1 <= it <= 3

// Unlike the steps in helpers.tests, these may be refused, and the model says when.
type Step =
  | set(Position, Color)
  | push(Color)
  | pop
  | commit
  | pin(Age)
  | unpin(u8)
  | prune
  | prune_before(Age)
  | reload

type Model {
  present: List<Color> = [],
  // This has the pruned versions too.
  versions: List<List<Color>> = [[]],
  readable: List<Int> = [0],
  // A version is here once for each of its pins.
  pins: List<Int> = [],
}

fn Model.latest(self) -> Int { @versions.size - 1 }

fn Model.longest(self) -> Int {
  @versions.map(colors => colors.size).max() else panic("there's a version 0")
}

fn Model.entry_count(self) -> Int {
  List.filled_by(@longest(), position => @history(position).size).sum()
}

// Makes an entry for each run of versions in which a position has the same color, as long as one of
// those versions is readable.
fn Model.history(self, position: Int) -> List<Entry<Color>> {
  var entries = List<Entry<Color>>(), since = 0
  for run in @versions.chunks_by(colors => colors.get(position)) {
    end = since + run.size
    if run[0].get(position) is some(value) and @readable.any(v => since <= v < end) {
      entries.push(Entry { value, since, until: if end < @versions.size { end } else { none } })
    }

    since = end
  }

  entries
}

fn take_step(edit array: VersionedArray<Color>, edit model: Model, step: Step) {
  match step {
    :set(position, color) => if 0 <= position < model.present.size {
      array.set(position, color)
      model.present[position] = color
    } else {
      expect array.set(position, color) fails OutOfRange { .. }
    }
    :push(color) => {
      array.push(color)
      model.present.push(color)
    }
    :pop => expect array.pop() == model.present.pop()
    :commit => {
      expect array.commit() == model.versions.size
      model.versions.push(model.present)
      model.readable.push(model.latest())
    }
    :pin(age) => {
      version = model.latest() - age
      if model.readable.has(version) {
        array.pin(version)
        model.pins.push(version)
      } else if 0 <= version <= model.latest() {
        expect array.pin(version) fails :pruned(_)
      } else {
        expect array.pin(version) fails :not_committed(_)
      }
    }
    :unpin(pick) => {
      version = model.readable[Int(pick) % model.readable.size]
      if model.pins.find(version) is some(index) {
        array.unpin(version)
        model.pins.remove(index)
      } else {
        expect array.unpin(version) fails NotPinned { .. }
      }
    }
    :prune => {
      count_before = model.entry_count()
      model.readable = model.readable.filter(v => model.pins.has(v) or v == model.latest())
      expect array.prune() == count_before - model.entry_count()
    }
    :prune_before(age) => {
      cutoff = model.latest() - age
      if cutoff > model.latest() {
        expect array.prune_before(cutoff) fails :not_committed(_)
      } else {
        count_before = model.entry_count()
        model.readable.retain(v => v >= cutoff or model.pins.has(v))
        expect array.prune_before(cutoff) == count_before - model.entry_count()
      }
    }
    // The model carries on as if nothing had happened.
    :reload => array = VersionedArray<Color>.load(array.save())
  }
}

fn expect_same_reads(array: VersionedArray<Color>, model: Model) {
  expect array.latest == model.latest() and array.versions() == model.readable
  expect array.size == model.present.size and array.to_list() == model.present
  for position in -1..=array.size { expect array.get(position) == model.present.get(position) }

  expect array.at(model.versions.size) fails :not_committed(_)
  for version, colors in model.versions {
    expect array.is_pinned(version) == model.pins.has(version)
    if not model.readable.has(version) {
      expect array.at(version) fails :pruned(_)
      continue
    }

    snapshot = array.at(version)
    expect snapshot.size == colors.size and snapshot.to_list() == colors
    for position in -1..=colors.size { expect snapshot.get(position) == colors.get(position) }
  }
}

fn expect_same_histories(array: VersionedArray<Color>, model: Model) {
  for position in -1..=model.longest() { expect array.history(position) == model.history(position) }
}

fn expect_same_diffs(array: VersionedArray<Color>, model: Model) {
  for first in model.readable {
    for second in model.readable {
      a = model.versions[first]
      b = model.versions[second]
      positions = List.filled_by(max(a.size, b.size), position => position)
      expect array.diff(first, second) == positions.filter(at => a.get(at) != b.get(at))
    }
  }
}

fn expect_agreement(steps: [Step]) {
  var array = VersionedArray<Color>.new(), model = Model {}
  for step in steps {
    take_step(edit array, edit model, step)
    expect_same_reads(array, model)
    expect_same_histories(array, model)
  }

  expect_same_diffs(array, model)
}

test "it agrees with the model" (steps: List<Step>) { expect_agreement(steps) }

fn random_step(edit rng: random.Rng) -> Step {
  color = Color.all[rng.below(3)]
  match rng.below(17) {
    0..=3 => :set(rng.below(4), color)
    4..=5 => :push(color)
    6..=7 => :pop
    8..=11 => :commit
    12..=13 => :pin(rng.below(4))
    14..=15 => :unpin(u8(rng.below(256)))
    else => :prune
  }
}

// Generated lists are mostly too short to give a cell a long history.
test "it agrees with the model over long runs" {
  set_time_limit(120s)
  var rng = random.new(each(0..20))
  expect_agreement(List.filled_by(200, _ => random_step(edit rng)))
}

test "it agrees with the model over long runs, when it's often saved and loaded" {
  set_time_limit(120s)
  var rng = random.new(each(20..40))
  expect_agreement(List.filled_by(250, _ => if rng.chance(0.2) {
    :reload
  } else {
    random_step(edit rng)
  }))
}

test "it agrees with the model over long runs, when a cutoff often drops the old past" {
  set_time_limit(120s)
  var rng = random.new(each(40..60))
  expect_agreement(List.filled_by(250, _ => match rng.below(20) {
    0..=2 => :prune_before(rng.below(5) - 1)
    3 => :reload
    else => random_step(edit rng)
  }))
}
