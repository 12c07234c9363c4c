// Checks how much work a call does when the values are large. Steps are counted, and not timed, so
// the machine makes no difference.
import runtime
import versioned_array { VersionedArray }

type Row = List<Int>

// Copying a long row, or comparing two, takes a step for each number.
const long = 20_000

// Two long rows only differ at the end, so a comparison has to go through all of them.
fn long_row(last: Int) -> Row { List.filled(long - 1, 0) + [last] }

fn steps_so_far() -> Int {
  runtime.read(:test_steps) else panic("a test counts its steps")
}

fn steps_of<E>(work: fn() fails E) -> Int fails E {
  start = steps_so_far()
  work()
  steps_so_far() - start
}

test "reading a cell that was just set doesn't go through its value" {
  var array = VersionedArray<Row>.new()
  array.push(long_row(1))
  _ = array.commit()
  array.set(0, long_row(each(1, 2)))
  expect steps_of(() => expect array.get(0)?.size == long) < 1000
}

test "copying a version doesn't copy a value that was written later" {
  var array = VersionedArray<Row>.new()
  array.push([])
  version = array.commit()
  array.set(0, long_row(1))
  _ = array.commit()
  expect steps_of(() => expect array.at(version).to_list().size == 1) < 1000
}

// Only a row of this color is ever long.
type Color = long_one | red | blue

type Step = set(u8, Color) | push(Color) | pop | commit | commit_and_pin | prune

fn after(steps: [Step], long_size: Size) -> VersionedArray<Row> {
  var array = VersionedArray<Row>.new()
  for step in steps {
    match step {
      :set(pick, color) => if array.size > 0 {
        array.set(Int(pick) % array.size, row_of(color, long_size))
      }
      :push(color) => array.push(row_of(color, long_size))
      :pop => _ = array.pop()
      :commit => _ = array.commit()
      :commit_and_pin => array.pin(array.commit())
      :prune => _ = array.prune()
    }
  }

  array
}

fn row_of(color: Color, long_size: Size) -> Row {
  List.filled(if color is :long_one { long_size } else { 1 }, Int(color))
}

// Makes a call on two arrays that only differ in the size of their long rows. The extra work has to
// be one copy of each long row that it returns.
fn expect_one_copy<E>(
  small: VersionedArray<Row>,
  large: VersionedArray<Row>,
  call: fn(VersionedArray<Row>) -> Int fails E,
) fails E {
  extra = steps_of(() => _ = call(large)) - steps_of(() => _ = call(small))
  expect (extra + long / 2) / long == call(large)
}

fn count_long(rows: [Row]) -> Int { rows.count(row => row.size == long) }

test "a call copies each value that it returns once, and no other" (steps: List<Step>) {
  set_time_limit(120s)
  (small, large) = (after(steps, 1), after(steps, long))
  expect_one_copy(small, large, array => count_long(array.to_list()))
  for version in large.versions() {
    expect_one_copy(small, large, array => count_long(array.at(version).to_list()))
  }

  for position in 0..steps.count(step => step is :push(_)) {
    expect_one_copy(
      small,
      large,
      array => array.history(position).count(entry => entry.value.size == long),
    )
  }
}
