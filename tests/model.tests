// Compares the package, through its public calls, with a model that keeps a full copy of every
// version.
import random
import versioned_array { Entry, OutOfRange, VersionedArray }

// With so few values, cells are often changed back.
type Color = red | green | blue

// These go a little past both ends of what a short run creates.
type Position = Int where -1 <= it <= 4

type Step = set(Position, Color) | push(Color) | pop | commit

type Model { present: List<Color> = [], versions: List<List<Color>> = [[]] }

// Makes an entry for each run of versions in which a position has the same color.
fn Model.history(self, position: Int) -> List<Entry<Color>> {
  var entries = List<Entry<Color>>(), since = 0
  for run in @versions.chunks_by(colors => colors.get(position)) {
    end = since + run.size
    if run[0].get(position) is some(value) {
      entries.push(Entry { value, since, until: if end < @versions.size { end } else { none } })
    }

    since = end
  }

  entries
}

fn take_step(edit array: VersionedArray<Color>, edit model: Model, step: Step) {
  match step {
    :set(position, color) => if 0 <= position < model.present.size {
      array.set(position, color)
      model.present[position] = color
    } else {
      expect array.set(position, color) fails OutOfRange { .. }
    }
    :push(color) => {
      array.push(color)
      model.present.push(color)
    }
    :pop => expect array.pop() == model.present.pop()
    :commit => {
      expect array.commit() == model.versions.size
      model.versions.push(model.present)
    }
  }
}

fn expect_same_reads(array: VersionedArray<Color>, model: Model) {
  expect array.latest == model.versions.size - 1
  expect array.size == model.present.size and array.to_list() == model.present
  for position in -1..=array.size { expect array.get(position) == model.present.get(position) }

  expect array.at(model.versions.size) fails :not_committed(_)
  for version, colors in model.versions {
    snapshot = array.at(version)
    expect snapshot.size == colors.size and snapshot.to_list() == colors
    for position in -1..=colors.size { expect snapshot.get(position) == colors.get(position) }
  }
}

fn expect_same_histories(array: VersionedArray<Color>, model: Model) {
  longest = model.versions.map(colors => colors.size).max() else panic("there's a version 0")
  for position in -1..=longest { expect array.history(position) == model.history(position) }
}

fn expect_same_diffs(array: VersionedArray<Color>, model: Model) {
  for first, a in model.versions {
    for second, b in model.versions {
      positions = List.filled_by(max(a.size, b.size), position => position)
      expect array.diff(first, second) == positions.filter(at => a.get(at) != b.get(at))
    }
  }
}

fn expect_agreement(steps: [Step]) {
  var array = VersionedArray<Color>.new(), model = Model {}
  for step in steps {
    take_step(edit array, edit model, step)
    expect_same_reads(array, model)
    expect_same_histories(array, model)
  }

  expect_same_diffs(array, model)
}

test "it agrees with the model" (steps: List<Step>) { expect_agreement(steps) }

fn random_step(edit rng: random.Rng) -> Step {
  color = Color.all[rng.below(3)]
  match rng.below(12) {
    0..=3 => :set(rng.below(4), color)
    4..=5 => :push(color)
    6..=7 => :pop
    else => :commit
  }
}

// Generated lists are mostly too short to give a cell a long history.
test "it agrees with the model over long runs" {
  var rng = random.new(each(0..10))
  expect_agreement(List.filled_by(200, _ => random_step(edit rng)))
}
