# versioned_array
An array that can be read as it stood at any committed version, while writing carries on. It suits
replay viewers and long-running reports. Each cell stores only the versions at which it changed, so
a commit copies nothing, and reading the past is a binary search of one cell.

Add it to a Stet project with `stet add PATH_TO_THIS_FOLDER local/versioned_array`.

```stet
import local/versioned_array { VersionedArray }

fn main() {
  var scores = VersionedArray<Int>.new()
  scores.push(10)
  scores.push(20)
  monday = scores.commit()
  scores.pin(monday)  // Without a pin, the prune below would drop this version.

  scores.set(1, 25)
  scores.push(30)
  tuesday = scores.commit()
  scores.prune()

  Console.print("{scores.at(monday).to_list()}")  // [10, 20]
  Console.print("{scores.at(tuesday).to_list()}")  // [10, 25, 30]
  Console.print("{scores.diff(monday, tuesday)}")  // [1, 2]
  scores.unpin(monday)
}
```

demo/main.stet is a longer example, which replays a small game.

## Calls
| Call | What it does |
|-|-|
| `VersionedArray<T>.new()` | Makes an empty array, which is version 0. |
| `size`, `get(position)`, `to_list()` | Read the present, with any uncommitted writes. `get` returns none out of range. |
| `set(position, value)` | Replaces a value, or fails with `OutOfRange`. |
| `push(value)`, `pop()` | Add and remove at the end. `pop` returns the value, or none if the array is empty. |
| `commit()` | Makes the present a new version, and returns its number: 1, 2, 3 and so on. |
| `latest`, `versions()` | Give the last version that was committed, and all those that can be read. |
| `at(version)` | Returns a view with that version's `size`, `get(position)` and `to_list()`. It borrows the array, so keep the version's number between writes, and not the view. |
| `diff(first, second)` | Lists the positions that read differently, in order, with those that only one version has. |
| `history(position)` | Lists a cell's committed entries, oldest first. Each has a `value`, the version that it was held `since`, and the one that it was held `until`, or none if the latest version has it. |
| `pin(version)`, `unpin(version)`, `is_pinned(version)` | Protect a version from pruning. Pins are counted, so each `pin` needs its own `unpin`. An extra one fails with `NotPinned`. |
| `prune()` | Drops every version but the pinned ones and the latest, removes the entries that neither they nor the present can see, and returns how many it removed. Nothing else ever drops a version. |

`at`, `diff` and `pin` fail with `:pruned(version)` or `:not_committed(version)` if a version can't
be read.

A value can be of any type that owns its contents, can be copied and has `==`. That decides what
counts as a change, so writing `-0.0` over a committed `0.0` leaves `0.0`, and writing a NaN is
always a change.

`set`, `push`, `pop` and `commit` take amortized constant time, apart from comparing or copying the
value. `get` searches one cell, `diff` searches every cell, and `prune` visits every entry. With a
million Ints, a read of the past takes from 0.1 to 1 microseconds, depending on the length of the
cell's history, and a diff or a prune takes tens of milliseconds.

## What's proved
- A new version reads as the present did when it was committed, including its length, and no call
  but `prune` can affect it.
- A pinned version reads the same after any call, and only `unpin` takes a pin off.
- A version can be read from when it's committed until a prune drops it, and at no other time.
- `prune` removes exactly the entries that no pinned version, the latest commit or the uncommitted
  present can see. It counts them correctly, and leaves the present as it was.
- `diff` lists exactly the positions that read differently, once each and in order. So a cell that
  was changed and changed back isn't listed.
- A cell's entries never overlap, and one that starts just as another ends has a different value.
- `set`, `push` and `pop` change only their own position, and a call that fails changes nothing.
- A history agrees with every readable version, and has no entry that's uncommitted.

Each proof is checked for an array of Int or of Text, and covers the calls that return. The internal
indexes and counters that aren't proved safe are checked at run time.

## What's only tested
Other types of value, which of the two errors a missing version gives, the rest of what `history`
returns, and the running times. Every call is compared with a model that keeps a full copy of each
version (tests/model.tests), and test/large.stet runs a million cells and a million versions.
