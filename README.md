# versioned_array
An array that can be read as it stood at any committed version, while writing carries on. It suits
replay viewers and long-running reports. Each cell stores only the versions at which it changed, so
a commit copies nothing, and reading the past is a binary search of one cell.

Add it to a Stet project with `stet add PATH_TO_THIS_FOLDER local/versioned_array`.

```stet
import local/versioned_array { VersionedArray }

fn main() {
  var scores = VersionedArray<Int>.new()
  scores.push(10)
  scores.push(20)
  monday = scores.commit()
  scores.pin(monday)  // Without a pin, the prune below would drop this version.

  scores.set(1, 25)
  scores.push(30)
  tuesday = scores.commit()
  scores.prune()

  Console.print("{scores.at(monday).to_list()}")  // [10, 20]
  Console.print("{scores.at(tuesday).to_list()}")  // [10, 25, 30]
  Console.print("{scores.diff(monday, tuesday)}")  // [1, 2]
  scores.unpin(monday)
}
```

demo/main.stet is a longer example, which replays a small game.

## Calls
| Call | What it does |
|-|-|
| `VersionedArray<T>.new()` | Makes an empty array, which is version 0. |
| `size`, `get(position)`, `to_list()` | Read the present, with any uncommitted writes. `get` returns none out of range. |
| `set(position, value)` | Replaces a value, or fails with `OutOfRange`. |
| `push(value)`, `pop()` | Add and remove at the end. `pop` returns the value, or none if the array is empty. |
| `commit()` | Makes the present a new version, and returns its number: 1, 2, 3 and so on. |
| `latest`, `versions()` | Give the last version that was committed, and all those that can be read. |
| `at(version)` | Returns a view with that version's `size`, `get(position)` and `to_list()`. It borrows the array, so keep the version's number between writes, and not the view. |
| `diff(first, second)` | Lists the positions that read differently, in order, with those that only one version has. |
| `history(position)` | Lists a cell's committed entries, oldest first. Each has a `value`, the version that it was held `since`, and the one that it was held `until`, or none if the latest version has it. |
| `pin(version)`, `unpin(version)`, `is_pinned(version)` | Protect a version from pruning. Pins are counted, so each `pin` needs its own `unpin`. An extra one fails with `NotPinned`. |
| `prune()` | Drops every version but the pinned ones and the latest, removes the entries that neither they nor the present can see, and returns how many it removed. Nothing else ever drops a version. |

`at`, `diff` and `pin` fail with `:pruned(version)` or `:not_committed(version)` if a version can't
be read.

A value can be of any type that owns its contents, can be copied and has `==`. That decides what
counts as a change, so writing `-0.0` over a committed `0.0` leaves `0.0`, and writing a NaN is
always a change.

## Speed and memory
A cell holds its present value, and a short sorted list of where its past entries are in one log,
which is in the order that they ended.

- `set`, `push`, `pop` and `commit` take amortized constant time, apart from comparing or copying
  the value. A read of the past searches one cell.
- `diff` looks at the entries that ended between its two versions, and not at every cell.
- `prune` looks at the readable versions, and at the entries that ended between a dropped one and
  the next that's kept. Once in a while it also packs the log, which visits every cell and entry.
- A view's `to_list` goes through the cells and the log, and may copy a changed cell's value twice.
- With Ints, a cell takes 32 bytes and a past entry about 20. At 2^28 cells, entries or versions,
  the array moves to a wider layout, once, which takes nearly twice the room.

bench/main.stet is a load of four million sets on a million Ints, in 21,000 commits, with reads and
reports in between, and then a tenth of that with Texts. It takes about 0.9 s and 128 MB on one core
of a Xeon server. These times for Ints include the caller's own work:

| Call | Time |
|-|-|
| `set`, with its share of the commit | 45 ns |
| A read of the past, at a scattered position or a neighboring one | 80 ns or 25 ns |
| `diff` of consecutive versions, or of ones thousands apart | 3 µs or 5 ms |
| A view's `to_list` | 7 ms |
| `history` | 0.2 µs |
| `prune`, on average | 0.3 ms |

bench/unusual.stet times other uses, such as tiny arrays and long texts.

## What's proved
- `pin` adds one to a version's count of pins, `unpin` takes one off or fails if there's none, and
  no other call changes a count.
- `set` fails exactly when its position is out of range. A `set`, `pin` or `unpin` that fails
  changes nothing.
- `commit` numbers the versions 1, 2, 3 and so on. `push` adds one to `size`, and `set`, `commit`
  and `prune` leave it alone.
- `at`, `diff` and `pin` all refuse the same versions. Which those are is only tested.
- A view's `get` returns a value exactly for the positions below the view's `size`, and its
  `to_list` is that long. That the size and the values are the right ones is only tested.

Each proof is checked for an array of Int or of Text, and covers the calls that return. The internal
indexes and counters that aren't proved safe are checked at run time.

## What's only tested
Everything else, **including the three main rules**: that a version reads as it was committed for as
long as it's pinned, that `prune` removes exactly the entries that nothing can see, and that `diff`
lists exactly the positions that read differently. Each is a `tested claim` in versioned_array.stet.

Those rules are proved for tests/plain, which is the package as it was before it was tuned, and
tests/against_plain.tests compares the two on generated runs. Every call is also compared with a
model that keeps a full copy of each version (tests/model.tests). The scripts in test/ run the
benchmark's load, a million cells and a million versions, and enough versions to need the wider
layout.
