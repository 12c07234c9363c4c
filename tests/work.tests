// Checks how much work a call does when the values are large. Steps are counted, and not timed, so
// the machine makes no difference.
import runtime
import versioned_array { VersionedArray }

type Row = List<Int>

// Copying a long row, or comparing two, takes a step for each number.
const long = 20_000

// Two long rows only differ at the end, so a comparison has to go through all of them.
fn long_row(last: Int) -> Row { List.filled(long - 1, 0) + [last] }

fn steps_so_far() -> Int {
  runtime.read(:test_steps) else panic("a test counts its steps")
}

fn steps_of<E>(work: fn() fails E) -> Int fails E {
  start = steps_so_far()
  work()
  steps_so_far() - start
}

test "reading a cell that was just set doesn't go through its value" {
  var array = VersionedArray<Row>.new()
  array.push(long_row(1))
  _ = array.commit()
  array.set(0, long_row(each(1, 2)))
  expect steps_of(() => expect array.get(0)?.size == long) < 1000
}

test "copying a version doesn't copy a value that was written later" {
  var array = VersionedArray<Row>.new()
  array.push([])
  version = array.commit()
  array.set(0, long_row(1))
  _ = array.commit()
  expect steps_of(() => expect array.at(version).to_list().size == 1) < 1000
}
