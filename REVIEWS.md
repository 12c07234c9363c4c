# Reviews

## 2027-01-07, of 754128b
One bug, in loading. The array's own calls gave no wrong answer.

### Bug: an upgrade that drops a field makes an intact recording "damaged"
**Input.** One release of a game has this type:

```stet fragment
data Unit { x: Int, flash: Bool }
Unit is Bytes { is_saved = true }
```

It pushes `Unit { x: 1, flash: false }` and commits, sets position 0 to
`Unit { x: 1, flash: true }` and commits, and saves. It can load those bytes. The next release drops
`flash`, passes `stet accept` and `stet release`, and calls `VersionedArray<Unit>.load` on them:

```stet fragment
data UnitV1 { x: Int, flash: Bool }
UnitV1 is Bytes

data Unit { x: Int }
Unit is Bytes {
  is_saved = true
  version = 2
  fn upgrade(take old: UnitV1) -> Unit {
    _ = old.flash
    Unit { x: old.x }
  }
}
```

**Right answer.** An array with versions `[0, 1, 2]`, in which 1 and 2 are both `[Unit { x: 1 }]`.
README.md says that "older values are upgraded as they're loaded", and NOTES.md that a recording
"loads as any type that can read them all". Every value here can be read. README.md does warn of
values that don't come back unchanged from their own saved form, but both of these types do.

**What it did.** `load` failed with `:damaged`: "the recording is damaged, or holds another type of
value". So the new release can't open any of the match. `removed = ["flash"]` in place of the
upgrade does the same. A recording that was saved before the second commit loads, so it depends on
the data: one commit that changed only that field of one cell is enough.

### Gaps that README.md or NOTES.md names, for the owner to decide
- **`save` can succeed with bytes that `load` refuses.** With `Hit is Bytes { skip hits }`, commit
  `Hit { x: 1 }` and then `Hit { x: 1, hits: 1 }`. The save gives no warning, and the same program
  then refuses the whole recording as damaged. A user finds out once the array is gone.
- **Pins that pile up slow every `prune_before`.** A viewer kept 600 versions, and pinned a keyframe
  every so often. Two hours at 60 ticks a second took 1.6 s in all with a pin every 600 ticks, 14 s
  with one every 60, and 111 s with one every 10. Twice the match takes four times as long or more.
- **A recording of another type can load, with other meanings.** The Ints 150 and 175 load as the
  `Decimal(2)`s 1.50 and 1.75, and as the Durations 0.15ms and 0.175ms, with no error.
- **The proof that no bytes stop a program covers three types, and rule 13 doesn't hold for all.**
  With `data Node { board: [Int; 65536]? = none, children: List<Node> = [] }`, a chain 127 deep
  saves as 934 bytes, and loading those ends the program with "The recursion is too deep".
  `stet check` warns of such a type, and a board of 8,192 was fine. Also, 100 KB of forged bytes
  took 789 MB to load as a record with an optional `[Int; 512]`.

### Also noticed
- README.md says that its `Reading` could tell one NaN from another. It can't, since `bits()` gives
  one pattern for them all, so that type is safe to save.
- A `diff` from an old pin to the latest version still pays for entries that a cutoff has removed.
  With a million cells, of which four changed on every tick, it averaged 1.7 ms to list those four.

### What I tried
All of it was from separate programs that added the package, as a user would.

- About 2,000 random runs of 500 steps against a new model that keeps full copies, with every call,
  both prunes, and saves and loads in between. They used 24 types, including optionals, empty
  records, Maps, `Frozen`, `i128` and a variant that contains itself.
- The lowest and highest Ints as versions, cutoffs and positions. NaNs, both zeros and a reordered
  Map. Values that are upgraded inside an optional, a list or a tuple.
- Recordings that were empty, cut short, doubled, of a later format or stored inside another.
- Times for rolling pins, an array that shrinks from a million cells, one busy cell, empty commits,
  and rolling back from an old version. Three small viewers each stayed under 14 MB for 5 million
  ticks.
- Releasing a program that stores optional records with floats and a Map, with and without
  `must only panic explicitly`.

I didn't try the wider layout, or a build for JavaScript.
