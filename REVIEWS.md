# Reviews

## 2027-01-07, second review, of 5674790
One new bug, in releasing a program that uses the package. No call gave a wrong answer. The code
hasn't changed since the review below, so its bug is still open.

### Bug: with one claim of its own, a user's release proves the package's claims, and can be refused
**Input.** Run `stet new . tool empty`, add the package, and run `stet release` on this. Its only
claim has nothing to do with the array.

```stet fragment
import local/versioned_array { VersionedArray }

type Name { text: Text }
Name is Equal {
  fn equals(self, other: Name) -> Bool { @text.equals_no_case_ascii(other.text) }
}

fn cap(n: Int) -> Int {
  claim result <= 3
  min(n, 3)
}

fn main() {
  var names = VersionedArray<Name>.new()
  names.push(Name { text: "a" })
  _ = names.commit()
  Console.print("{cap(names.prune())}")
}
```

**Right answer.** A release, which prints 0. Rule 10 in NOTES.md is "I can release a program that
stores any type, even floats, without proving the package's claims", and README.md says that "your
release doesn't repeat those proofs for your own type". README.md also invites a type's own `==`,
and this one means the same either way round.

**What it did.** No release was built: "the claim at deps/local.versioned_array/any_store.stet:15
isn't proved", since "the step on log.stet:243 isn't proved" for `Log.pack<Name, Narrow>`.
`stet prove` fails too. It's the same on a second try, with an empty cache, with `prune_before` in
place of `prune`, and with an `equals` that compares `lower_ascii()`. Without the `claim` line, the
program is released in a second.

About 20 other types were released, including Int, F64 and README.md's `Reading`. But with that
claim, those releases also proved the package's claims again, up to 112 of them, and the first
release of each took 22 to 92 s. None of the programs in test/release_floats.sh has a claim.

### Gaps that README.md or NOTES.md names, for the owner to decide
- **A value that many cells share is saved once for each.** 100,000 cells with the same
  `Frozen<Text>` of 10 KB take 13 MB. They save as 1 GB, and saving and loading took 1.9 GB.
  README.md says that those calls need room for "another copy".
- **The move to the wider layout stalls one commit.** With 20 million `u8` cells that all changed in
  each version, commit 14 took 12 s, and those around it took microseconds. The run peaked at 11 GB.
  README.md gives the room that's needed afterward, but not the pause.

### Also noticed
- Under `must only panic explicitly`, a user's `all = a.to_list()` and then `all[0]` is refused as
  unproved, even after a test that `a.size` isn't 0, though `to_list` claims its size. I couldn't
  tell whether that's down to the package or to Stet.

### What I tried
I looked where the review below didn't, from separate programs that added the package.

- **The wider layout.** 2,940 random runs of 500 steps against a new model that keeps full copies,
  with seven value types, bursts of up to 600 writes, copies of the array, and saves and loads. They
  began at version 0, or just short of 2^28, 2^31, 2^32, 2^53 or 2^62. One more array was widened by
  really having 2^28 entries, and was then read, compared, pruned, saved and loaded.
- **A JavaScript build.** 147 of those runs passed, and their recordings had the same checksums as
  the native ones. A viewer's tick took no longer with more cells or a longer window, there or in a
  development build.
- **Upgrades** that change a field's unit, across two accepted releases, of a value by itself and in
  a record, a variant, a Map, a `Frozen`, a list and an optional. The older release refuses the
  newer one's recordings, and `stet check` refuses to narrow a type that the array saves.
- **Sharing.** Fifty tasks pinned, read, wrote and pruned one array. The compiler refuses a view
  that's kept across a write, and an edit through `get`.
- Records nested to either side of the limit on depth, an `==` that isn't the same either way round,
  a false length for values that take no room, and a recording with a million far-apart pins.

I didn't try Wasm, a library built for another language, or an array of 2^28 cells.

## 2027-01-07, of 754128b
One bug, in loading. The array's own calls gave no wrong answer.

### Bug: an upgrade that drops a field makes an intact recording "damaged"
**Input.** One release of a game has this type:

```stet fragment
data Unit { x: Int, flash: Bool }
Unit is Bytes { is_saved = true }
```

It pushes `Unit { x: 1, flash: false }` and commits, sets position 0 to
`Unit { x: 1, flash: true }` and commits, and saves. It can load those bytes. The next release drops
`flash`, passes `stet accept` and `stet release`, and calls `VersionedArray<Unit>.load` on them:

```stet fragment
data UnitV1 { x: Int, flash: Bool }
UnitV1 is Bytes

data Unit { x: Int }
Unit is Bytes {
  is_saved = true
  version = 2
  fn upgrade(take old: UnitV1) -> Unit {
    _ = old.flash
    Unit { x: old.x }
  }
}
```

**Right answer.** An array with versions `[0, 1, 2]`, in which 1 and 2 are both `[Unit { x: 1 }]`.
README.md says that "older values are upgraded as they're loaded", and NOTES.md that a recording
"loads as any type that can read them all". Every value here can be read. README.md does warn of
values that don't come back unchanged from their own saved form, but both of these types do.

**What it did.** `load` failed with `:damaged`: "the recording is damaged, or holds another type of
value". So the new release can't open any of the match. `removed = ["flash"]` in place of the
upgrade does the same. A recording that was saved before the second commit loads, so it depends on
the data: one commit that changed only that field of one cell is enough.

### Gaps that README.md or NOTES.md names, for the owner to decide
- **`save` can succeed with bytes that `load` refuses.** With `Hit is Bytes { skip hits }`, commit
  `Hit { x: 1 }` and then `Hit { x: 1, hits: 1 }`. The save gives no warning, and the same program
  then refuses the whole recording as damaged. A user finds out once the array is gone.
- **Pins that pile up slow every `prune_before`.** A viewer kept 600 versions, and pinned a keyframe
  every so often. Two hours at 60 ticks a second took 1.6 s in all with a pin every 600 ticks, 14 s
  with one every 60, and 111 s with one every 10. Twice the match takes four times as long or more.
- **A recording of another type can load, with other meanings.** The Ints 150 and 175 load as the
  `Decimal(2)`s 1.50 and 1.75, and as the Durations 0.15ms and 0.175ms, with no error.
- **The proof that no bytes stop a program covers three types, and rule 13 doesn't hold for all.**
  With `data Node { board: [Int; 65536]? = none, children: List<Node> = [] }`, a chain 127 deep
  saves as 934 bytes, and loading those ends the program with "The recursion is too deep".
  `stet check` warns of such a type, and a board of 8,192 was fine. Also, 100 KB of forged bytes
  took 789 MB to load as a record with an optional `[Int; 512]`.

### Also noticed
- README.md says that its `Reading` could tell one NaN from another. It can't, since `bits()` gives
  one pattern for them all, so that type is safe to save.
- A `diff` from an old pin to the latest version still pays for entries that a cutoff has removed.
  With a million cells, of which four changed on every tick, it averaged 1.7 ms to list those four.

### What I tried
All of it was from separate programs that added the package, as a user would.

- About 2,000 random runs of 500 steps against a new model that keeps full copies, with every call,
  both prunes, and saves and loads in between. They used 24 types, including optionals, empty
  records, Maps, `Frozen`, `i128` and a variant that contains itself.
- The lowest and highest Ints as versions, cutoffs and positions. NaNs, both zeros and a reordered
  Map. Values that are upgraded inside an optional, a list or a tuple.
- Recordings that were empty, cut short, doubled, of a later format or stored inside another.
- Times for rolling pins, an array that shrinks from a million cells, one busy cell, empty commits,
  and rolling back from an old version. Three small viewers each stayed under 14 MB for 5 million
  ticks.
- Releasing a program that stores optional records with floats and a Map, with and without
  `must only panic explicitly`.

I didn't try the wider layout, or a build for JavaScript.
