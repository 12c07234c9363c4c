# Notes

## Open questions about the spec
- **When `load` merges a run, what is each value compared with?** Here it's the value that the run
  has kept, as in a `set`, and not the one saved just before. The answers only differ if a type's
  `==` isn't transitive, as with a tolerance, where the other way would lose a slow drift. The price
  is that rule 13's limit on time doesn't cover an `==` that finds a very long value equal to a run
  of short ones, and goes through all of it each time.

## Rules that must always hold
1. A version reads as the array stood when I committed it, including its length.
2. A version that I've pinned reads the same for as long as it's pinned, whatever is written or
   pruned, and whatever the cutoff.
3. A version that was pruned, or never committed, is refused. I never get a wrong answer from it.
4. `prune` removes exactly the entries that neither a pinned version nor the present can see.
5. A diff lists exactly the positions that read differently, so a cell that was changed and changed
   back isn't listed, unless it holds a NaN.
6. A cell stores only the versions at which it changed.
7. A write changes only the cell that I wrote to, and a call that's refused changes nothing.
8. A history is exactly the cell's committed entries that a readable version sees.
9. No call stops my program, short of running out of memory, or counting 2^63 commits or pins.
10. I can release a program that stores any type, even floats, without proving the package's claims,
    unless it has a claim of its own, or a `must` line that needs them. Its first release then
    proves them again for my type, in about 20 to 40 s, and they pass even for names that compare
    without regard to case. If one fails, I can release by making mine `tested claim`s.
11. A `get`, `to_list` or `history` does no work on a value, except to copy one that it returns.
12. A loaded array answers every call, now and after any further calls, just as the saved one would
    have, if its values come back unchanged from their own saved form.
13. No bytes stop my program, or give me an array that breaks one of these rules. Loading takes time
    and memory roughly in proportion to their length.
14. Saving changes nothing, and leaves no pruned value in the bytes. Their size follows the cells,
    entries and readable versions that are kept.
15. A recording that's cut short, has bytes added, or has any one byte changed is refused.
16. Every later release can open a recording that this one saved.
17. After `prune_before`, the cutoff and every version after it read just as they did, and so does
    the present, with its uncommitted writes.
18. No entry is left that neither a readable version nor the present can see.
19. Only `prune` and `prune_before` drop a version.
20. An intact recording loads whenever each of its values can be read, whatever an upgrade or a
    saved form loses. The loaded array's cells store only the versions at which they changed.
21. A pinned version before the cutoff is kept, with the entries that it sees. The first cutoff past
    it after its last `unpin` drops it, even if the cutoff hasn't moved.

## Other rules
- A value's own `==` decides what's a change. So a NaN that's changed and changed back is listed as
  different, and a write that's `==` to the committed value is dropped.
- `prune` keeps the latest commit and the uncommitted writes. Every other unpinned version is
  refused after it, even if its entries happened to survive.
- `prune_before` drops every unpinned version before its cutoff, and returns how many entries only
  those could see.
- A cutoff may be a pruned version. One of 0 or less drops nothing. One after the latest version is
  refused as not committed.
- `prune_before` doesn't usually visit every cell, or the pinned versions that earlier calls have
  kept, so I can call it after every commit.
- A `set` goes straight into its cell. It's slower than a queued one, which is the price of rule 11.
- A commit with no changes still creates a version.
- If neither of a diff's versions can be read, the error is about the first.
- The history of a position that has no entries, even a negative one, is empty and isn't an error.
- Neither kind of prune alters or merges the entries that it keeps, so their `since` and `until` may
  name versions that can no longer be read.
- Both drop a removed entry's value at once, but the slot that held it (16 bytes for an Int) is
  only freed once such slots outnumber the cells plus three times the remaining past entries, and
  also the versions that a pin has saved.
- Bytes that don't start with the whole of a recording's signature, even empty ones, are not a
  recording. A recording is only of a later format if its length and checksum are right, so one
  whose format number was changed by accident is damaged.
- Each value is loaded as it comes back. If it's then `==` to the one that it replaced in a commit,
  the two entries become one, with the earlier value, and so do longer runs. Entries with a gap
  between them stay apart. An uncommitted write that comes back `==` to the committed value is
  dropped. Versions, lengths and pins are as saved.
- A recording that counts over 2^62 commits, or as many pins on one version, is damaged.
- A recording doesn't name the type of its values. It loads as any type that can read them all,
  even with other meanings, so I have to keep track of the type.
- Saving only fails if a value is nested too deeply to be saved by itself.
