// Checks how much work a call does when the values are large, or the pins are many. Steps are
// counted, and not timed, so the machine makes no difference.
import runtime
import versioned_array { VersionedArray }
import ./helpers { Step, take_step }

type Row = List<Int>

// Copying a long row, or comparing two, takes a step for each number.
const long = 20_000

// Two long rows only differ at the end, so a comparison has to go through all of them.
fn long_row(last: Int) -> Row { List.filled(long - 1, 0) + [last] }

fn steps_so_far() -> Int {
  runtime.read(:test_steps) else panic("a test counts its steps")
}

fn steps_of<E>(work: fn() fails E) -> Int fails E {
  start = steps_so_far()
  work()
  steps_so_far() - start
}

test "reading a cell that was just set doesn't go through its value" {
  var array = VersionedArray<Row>.new()
  array.push(long_row(1))
  _ = array.commit()
  array.set(0, long_row(each(1, 2)))
  expect steps_of(() => expect array.get(0)?.size == long) < 1000
}

test "copying a version doesn't copy a value that was written later" {
  var array = VersionedArray<Row>.new()
  array.push([])
  version = array.commit()
  array.set(0, long_row(1))
  _ = array.commit()
  expect steps_of(() => expect array.at(version).to_list().size == 1) < 1000
}

// Only a large row is ever long.
type Kind = large | small

fn row_of(kind: Kind, large_size: Size) -> Row {
  if kind is :large { List.filled(large_size, 0) } else { [1] }
}

// Two arrays that only differ in the size of their large rows.
type Twins {
  light: VersionedArray<Row> = VersionedArray<Row>.new(),
  heavy: VersionedArray<Row> = VersionedArray<Row>.new(),
}

// Returns how many times a call goes through a long row.
fn Twins.passes<E>(self, call: fn(VersionedArray<Row>) fails E) -> Int fails E {
  extra = steps_of(() => call(@heavy)) - steps_of(() => call(@light))
  (extra + long / 2) / long
}

fn count_long(rows: [Row]) -> Int { rows.count(row => row.size == long) }

fn Twins.check_present(self) {
  expect @passes(array => _ = array.to_list()) == count_long(@heavy.to_list())
  for position in 0..@heavy.size {
    expect @passes(array => expect array.get(position)?.size != 0) == 0
  }
}

fn Twins.check_version(self, version: Int) {
  rows = @heavy.at(version).to_list()
  expect @passes(array => _ = array.at(version).to_list()) == count_long(rows)
  for position in 0..rows.size {
    expect @passes(array => expect array.at(version).get(position)?.size != 0) == 0
  }
}

fn Twins.check_history(self, position: Int) {
  rows = @heavy.history(position).map(entry => entry.value)
  expect @passes(array => _ = array.history(position)) == count_long(rows)
}

test "a read does no work on a value except to copy one that it returns" (steps: List<Step<Kind>>) {
  set_time_limit(120s)
  var twins = Twins {}
  for step in steps {
    take_step(edit twins.light, step, kind => row_of(kind, 1))
    take_step(edit twins.heavy, step, kind => row_of(kind, long))
    twins.check_present()
  }

  for version in twins.heavy.versions() { twins.check_version(version) }
  for position in 0..steps.count(step => step is :push(_)) { twins.check_history(position) }
}

const keyframe_count = 10_000

// Cutoffs have kept versions 1 to `keyframe_count`, which are now behind any window.
fn with_keyframes(has_changes: Bool) -> VersionedArray<Int> {
  var array = VersionedArray<Int>.new()
  array.push(0)
  for version in 1..=keyframe_count {
    if has_changes { array.set(0, version) }
    array.pin(array.commit())
  }

  for _ in 0..256 { _ = array.commit() }
  array.prune_before(array.latest)
  array
}

type Keyframe = Int where 1 <= it <= keyframe_count

// What a viewer does in a tick, between its commit and its cutoff.
type Action =
  | nothing
  | pin
  | pin_for_a_tick
  | visit(Keyframe)
  | repin(Keyframe)
  | unpin_oldest
  | prune

// Keyframes with no changes have no entries, so they alone don't put off packing the log.
test "a cutoff doesn't go through the pinned versions that earlier ones kept" (
  actions: List<Action>,
  window: u8,
  has_changes: Bool,
) {
  set_time_limit(120s)
  var array = with_keyframes(has_changes), oldest = 1, held: Int? = none
  for action in actions {
    array.set(0, -array.latest)
    latest = array.commit()
    if held.take() is some(version) {
      array.unpin(version)
    } else {
      match action {
        :nothing => {}
        :pin => array.pin(latest)
        :pin_for_a_tick => {
          array.pin(latest - 1)
          held = latest - 1
        }
        :visit(version) => if version >= oldest {
          array.pin(version)
          array.unpin(version)
        }
        :repin(version) => if version >= oldest {
          array.unpin(version)
          array.pin(version)
        }
        :unpin_oldest => {
          array.unpin(oldest)
          oldest += 1
        }
        :prune => expect steps_of(() => _ = array.prune()) < keyframe_count / 2
      }
    }

    expect steps_of(() => _ = array.prune_before(latest - window)) < keyframe_count / 2
  }
}
