# versioned_array
This package gives you an array that you can read as it stood earlier, while writing carries on. It
suits replay viewers and long-running reports. You change the array and *commit*, which gives you a
version number to read it by later. Each cell stores an *entry* only for the versions at which it
changed, so a commit copies nothing. To free memory, you *pin* the versions that you still need, and
*prune* the rest.

## Getting started
Run `stet add PATH_TO_THIS_FOLDER local/versioned_array` in your Stet project. If you have none yet,
`stet new . tool empty` creates one. Put this in src/main.stet, and `stet run src/main.stet` prints
the three lists in its comments.

```stet file=scores.stet
import local/versioned_array { VersionedArray }

fn main() {
  var scores = VersionedArray<Int>.new()
  scores.push(10)
  scores.push(20)
  monday = scores.commit()
  scores.pin(monday)  // Without a pin, the prune below would drop this version.

  scores.set(1, 25)
  scores.push(30)
  tuesday = scores.commit()
  scores.prune()

  Console.print("{scores.at(monday).to_list()}")  // [10, 20]
  Console.print("{scores.at(tuesday).to_list()}")  // [10, 25, 30]
  Console.print("{scores.diff(monday, tuesday)}")  // [1, 2]
  scores.unpin(monday)
}
```

demo/main.stet is a longer example, which replays a small game. Later sections show how to
[keep only the recent past](#keeping-only-the-recent-past) and how to
[save an array](#saving-and-loading).

## Calls
A value can be of any type that owns its contents, can be copied and has `==`.

- `VersionedArray<T>.new()` makes an empty array, which is version 0.
- `set(position, value)` replaces a value, or fails with `OutOfRange`. `push(value)` adds one at the
  end, and `pop()` removes and returns the last, or none if the array is empty.
- `size`, `get(position)` and `to_list()` read the *present*, which has any uncommitted writes.
  `get` returns none if the position is out of range.
- `commit()` makes the present a new version, and returns its number. `latest` is the last such
  number, and `versions()` lists those that can be read.
- `at(version)` returns a view with that version's `size`, `get(position)` and `to_list()`. The view
  borrows the array, so between writes, keep the version's number instead.
- `diff(first, second)` lists the positions that differ, including those that only one version has.
- `history(position)` lists a cell's entries. Each has a `value`, the version that it was held
  `since`, and the one that it was held `until`, or none if the latest version has it.
- `pin(version)` protects a version from pruning, and `is_pinned(version)` says whether it has a
  pin. Each `pin` needs its own `unpin(version)`, and an extra one fails with `NotPinned`.
- `prune()` drops all the unpinned versions before the latest, and `prune_before(cutoff)` only those
  before the cutoff. Both return how many entries they removed.
- `save()` returns the whole array as bytes, called a *recording*, and changes nothing.
  `VersionedArray<T>.load(bytes)` makes a new array from them.

## What's proved
These rules are proved of the code that you run, for arrays of any size, of Int, Text, F64 and a
name that compares without regard to case.

- **A version reads as the array stood when it was committed,** including its length.
- **A pinned version reads the same after any call,** and only `prune` and `prune_before` drop a
  version. A dropped one never comes back.
- **`prune` removes exactly the committed entries that neither a pinned version nor the latest can
  see,** and returns how many it removed. It drops every version but the pinned ones and the
  latest, and leaves the present alone.
- **`prune_before` drops exactly the unpinned versions before its cutoff.** The others and the
  present read as they did. Each cell keeps just the committed entries that a readable version still
  sees, unaltered, and the call returns how many it removed. It fails exactly when the cutoff is
  after the latest version.
- **`diff` lists exactly the positions that read differently,** once each and in order. So a cell
  that was changed and changed back isn't listed, unless it holds a NaN (see [Limits](#limits)).
- `history` lists exactly a cell's committed entries that a readable version sees, oldest first.
  Each starts at a version where the cell changed, and ends at its next change, if there is one.
  The cell stores no other committed entries.
- `at`, `diff` and `pin` fail exactly when a version can't be read: with `:pruned` if it was once
  committed, and otherwise with `:not_committed`. `versions` lists exactly those that can be read.
- `get` and `to_list` give what was last written, or a value that's `==` to it. `set`, `push` and
  `pop` change only their own position, and `set` fails exactly when that's out of range.
- `commit` numbers the versions 1, 2, 3 and so on. `pin` adds one to a version's count of pins,
  `unpin` takes one off or fails if there's none, and no other call changes a count.
- **If `load` returns an array, it keeps all of these rules,** whatever the bytes were. `load`
  checks the recording on every call, and the check is proved to be enough.
- **That check never refuses a recording for its values.** The merging that follows it joins just
  those entries of a cell that meet with equal values, and keeps the first value of each run.
- A recording that's cut short, has bytes added or has one byte changed is refused.
- A call that fails changes nothing. An error about a position or a version names it.
- No call runs forever or panics, short of about 2^63 commits, or as many pins on one version. That
  includes loading any bytes.

The proofs assume the claims of Stet's standard library, and that memory doesn't run out. They don't
cover your own type's `==`, saved form or `upgrade`. For a loaded array, "as it stood" means as its
recording says, and nothing proves that a recording tells the truth.

## What's only tested
- **Arrays of other types are only tested,** though they run the same code.
- **That a saved array loads again, as the same array, is only partly proved.** `save` takes a copy
  of the array, and writes that as bytes. It's proved that the copy passes `load`'s check, short of
  2^62 commits or pins, and gives back the same versions, pins, histories and present. That `save`
  writes it correctly, and `load` reads it back, is only tested. So is the whole trip for values
  that come back changed.
- Tests check the size of a recording, that it has no pruned value, which of its three errors `load`
  gives, and that a loaded array still knows which of its NaNs were written since the last commit.
- If both versions have a NaN at a position, tests check that `diff` lists it if the position was
  written in between, and not otherwise.
- Speed, memory and when a prune frees its room are only tested. So are the words of the errors, and
  that printing one doesn't panic.

The tests also check the proved rules in another way, by comparing every call with a model that
keeps a full copy of each version, and with a plain, slow version of the package.

## Limits
**A value's own `==` decides what counts as a change,** and `a == b` has to mean the same as
`b == a`.

- Writing a value that's `==` to the committed one leaves the committed one. So the array won't
  record `-0.0` over `0.0`, a Map or a Set in another order, or a field that your own `equals`
  ignores.
- Writing a NaN is always a change, as is writing a value that holds one. So `diff` lists a NaN that
  was changed and changed back.

If that matters, store a type with its own `==`. This `Reading` tells `-0.0` from `0.0`, and finds a
NaN equal to itself. It can't tell one NaN from another, since `bits()` is the same for them all.

```stet
type Reading { number: F64 }

Reading is Equal {
  fn equals(self, other: Reading) -> Bool { @number.bits() == other.number.bits() }
}
```

**A very large array can pause once, for seconds.** At 2^28 cells, entries or versions, it moves to
a wider layout, which takes nearly twice the room. One call does all of that work, and can need
gigabytes while it works. With 20 million `u8` cells that all changed in each version, that commit
took 12 s, and memory peaked at 11 GB.

Saving and loading have limits of their own:

- **You have to keep track of a recording's type.** The bytes don't name it, so they load as any
  type that can read their values, even if those then mean something else. The Ints 150 and 175 load
  as the `Decimal(2)` amounts 1.50 and 1.75, with no error or warning.
- **A value that many cells share is saved once for each.** So 100,000 cells that share a
  `Frozen<Text>` of 10 KB save as 1 GB.
- **A recording's checksum only catches accidents.** It isn't a signature, so anyone can write a
  recording of some other possible array.
- **A type that contains itself can be too deep.** `save` fails with `TooDeep` if a value is nested
  too deeply to be saved alone, and never fails otherwise. If such a type is also very large, `load`
  can run out of stack and panic, which `stet check` warns of as `deep-input`.
- **An unusual `==` can make `load` slow.** If it finds one very long value equal to a run of short
  ones, and goes through all of it each time, loading isn't in proportion to the recording's length.

## Keeping only the recent past
A live viewer that lets people rewind ten seconds needs the last 600 versions. If it calls
`prune_before` after every commit, its memory doesn't grow with the length of the match:

```stet file=live_viewer.stet
import local/versioned_array { VersionedArray }

fn main() {
  var heights = VersionedArray<F64>.new()
  heights.push(0.0)
  for tick in 1..=10_000 {
    heights.set(0, F64(tick) / 2.0)
    latest = heights.commit()
    heights.prune_before(latest - 599)
  }

  oldest = heights.latest - 599
  Console.print("{heights.versions().size} versions")  // 600 versions
  Console.print("{oldest}: {heights.at(oldest).to_list()}")  // 9401: [4700.5]
}
```

The cutoff may be a version that's been pruned, and one of 0 or less drops nothing. One after the
latest version fails with `:not_committed(cutoff)`. To keep an older version, such as a keyframe,
pin it. Once it's unpinned, the next cutoff past it drops it.

## Saving and loading
One program records a match, and saves it to a file:

```stet file=recorder.stet
import io
import local/versioned_array { VersionedArray }

fn main() {
  var heights = VersionedArray<F64>.new()
  heights.push(1.5)
  _ = heights.commit()
  heights.set(0, 1.75)
  heights.push(2.5)
  _ = heights.commit()
  io.save("match.recording", heights.save())
}
```

Another replays it:

```stet file=viewer.stet
import io
import local/versioned_array { VersionedArray }

fn main() {
  heights = VersionedArray<F64>.load(io.read("match.recording"))
  for version in heights.versions() {
    Console.print("{version}: {heights.at(version).to_list()}")  // 0: [], 1: [1.5], 2: [1.75, 2.5]
  }
}
```

In each project, `stet needs src/main.stet --fix` lets the program use that file.

These two calls need a type that Stet can save: a number, a Text, a list of those and so on, or your
own type with a line such as `Move is Bytes`. If that line has `is_saved = true` and an `upgrade`,
older values are upgraded as they're loaded.

If its values come back unchanged, the loaded array has the same versions, pins, histories and
uncommitted writes, and carries on just as the saved one would have.

**Each value is loaded as it comes back,** and an upgrade or a skipped field may lose part of it.
If a value is then `==` to the one that it replaced in a commit, that's no longer a change, so the
two entries are merged into one, with the earlier value. So are longer runs, where each value is
compared with the one that the run has kept. Entries with a gap between them, from a pop or a prune,
stay apart. An uncommitted write that comes back `==` to the committed value is dropped. Versions,
lengths and pins are always as they were saved.

`load` can fail with one of three `LoadError`s:

- `:not_a_recording` means that the bytes don't start as a recording does.
- `:later_format(number)` means that they're whole, but need a later release of this package.
- `:damaged` means that they were cut short, added to or changed, describe an impossible array, or
  have a value that can't be read as a `T`.

## Releasing your program
**If your program has a claim of its own, its release proves some of the package's claims again,**
for your value type, even if your claim has nothing to do with the array. Stet then checks the rules
that the array keeps for itself in each call that you make, and a package can't turn that off. A
`must` line whose proof needs the package's claims, such as `must not panic`, does the same. Any
other program is released in a few seconds, with none of those proofs.

They take about 20 s on four cores for a program that pushes, commits and prunes, and about 40 s if
it makes every call. That's for each value type, the first time on each machine. Later releases
reuse them. Commit your own proofs/found/, to save other machines the longest searches.

They pass for numbers, Text, and names that compare without regard to case. But the prover's search
has a limit, so one could fail for another type. If your release is refused over a claim in deps/:

- **To release now,** make each of your own claims a `tested claim`, which is tested and not proved,
  or a `where`, which is checked as the program runs. Take out such a `must` line too. The release
  then proves none of the package's claims.
- Report the type and the message, since the package's proof probably needs one more step.

Your release will say that this package can panic in up to 28 places, or 40 if you save and load.
One is the count of 2^63. The others check the indexes and numbers that the array keeps for itself,
and are proved never to fail for the four types above. They stay so that a program with no claims
needn't repeat those proofs for its own type.

## Speed and memory
- `set`, `push`, `pop` and `commit` take amortized constant time, apart from comparing or copying
  the value. A read of the past is a binary search of one cell.
- `diff` usually looks at the entries that ended between its two versions, and not at every cell.
  That includes pruned ones whose room hasn't been freed yet.
- `prune` looks at the versions that no prune has reached yet, and at the entries that ended between
  a dropped one and the next that's kept. Once in a while it also frees the removed entries' room,
  which visits every cell, entry and readable version.
- `prune_before` does the same, but stops at its cutoff. So its time doesn't depend on how many
  recent versions it keeps.
- Neither goes back over the pinned versions that earlier calls have kept, until some lose their
  last pin. The next call past those looks at the ones from the first of them to the last, and then
  moves the earlier or the later ones, whichever are fewer.
- `get` lends a value, and neither copies nor compares any. `to_list` and `history` copy each value
  that they return once, and no other.
- `save` and `load` visit each cell, entry and readable version that's kept, and need room for
  another copy of them while they work. With Ints, each takes about 10 bytes in the recording.
- With Ints, a cell takes 32 bytes and a past entry about 20.

bench/main.stet makes four million sets on a million Ints, in 21,000 commits, with reads and
reports in between, and then a tenth of that with Texts. It takes about 1.6 s and 130 MB on one core
of a Xeon server. These times for Ints include the caller's own work:

| Call | Time |
|-|-|
| `set`, with its share of the commit | 100 ns |
| A read of the past, at a scattered position or a neighboring one | 100 ns or 30 ns |
| `diff` of consecutive versions, or of ones thousands apart | 3 µs or 6 ms |
| A view's `to_list` | 17 ms |
| `history` | 0.3 µs |
| `prune`, on average | 0.4 ms |

A million Ints with four million past entries take 53 MB, 0.3 s to save and 0.7 s to load. If each
entry has a version of its own, that's 95 MB, 0.6 s and 1.8 s (test/large_recording.stet).

On a million Ints, a `set`, a `commit` and a `prune_before` take 0.25 µs together, on average,
whether they keep 600 versions or a million (test/large.stet). A viewer of one cell that
pins every tenth version takes 0.04 s for two hours at 60 ticks a second (test/keyframes.stet).

## Working on the package
You only need this section if you change the package itself.

A cell holds its present value, and a short sorted list of where its past entries are in one log,
which is in the order that they ended.

- versioned_array.stet has the public calls and their claims. proved.stet has the claims about
  several calls, and `stet prove FILE --list-claims` lists those of either file.
- store.stet, trail.stet and log.stet keep the cells and their entries, and any_store.stet chooses
  the narrow or the wide layout.
- commits.stet keeps the readable versions. Its parts count their pins, prune them and save them.
- Loading goes through envelope.stet and encoding.stet, which describe the format. recording.stet
  then checks the recording, merging.stet merges it, and each type's `rebuild` builds its part.
- timeline.stet and validity.stet say what's true between calls, and proofs/ has the lemmas. None of
  that is built into a program.

A test's place depends on what it needs:

- **tests/ is for tests that only use the public calls,** with a file for each topic, such as
  pruning.tests for both prunes. They share helpers.tests. The two models are model.tests and
  plain/, and work.tests counts the steps that a call takes.
- **The top folder is for tests that need private names.** x.tests sees inside x.stet, and
  forged.tests uses several modules to write bytes that no array saved.
- **test/ is for scripts,** which run a built program on millions of cells or versions, or release
  one as a user would, including the examples above. They share test/support/, and
  `stet test --scripts` runs them.
- **slow/ is for scripts that take minutes,** and bench/ is for timings. You run both by hand.
  bench/unusual.stet times uses such as tiny arrays and long texts.

.ci/run has the checks that a change has to pass. After changing a proof, run
slow/more_releases_with_claim.sh too, since a proof can pass here and fail in a user's release. The
list of calls that can't panic or run forever is kept by hand, in proved.stet, and a script fails if
a public call is missing from it.
