# Notes

## Rules that must always hold
1. A version reads as the array stood when I committed it, including its length.
2. A version that I've pinned is kept, with the entries that it sees, and reads the same for as long
   as it's pinned, whatever is written or pruned, and whatever the cutoff. After its last `unpin`,
   the first cutoff past it drops it, even if the cutoff hasn't moved.
3. A version that was pruned, or never committed, is refused, even if its entries happen to survive.
   I never get a wrong answer from it.
4. No entry is left that neither a readable version nor the present can see, and a prune removes no
   other. So `prune` keeps exactly those that a pinned version, the latest or the present sees.
5. Only `prune` and `prune_before` drop a version. Both leave the latest version and the present as
   they were, with its uncommitted writes. After `prune_before`, the cutoff and every version after
   it also read just as they did.
6. A diff lists exactly the positions that read differently, so a cell that was changed and changed
   back isn't listed, unless it holds a NaN.
7. A cell stores only the versions at which it changed, even in a loaded array.
8. A write changes only the cell that I wrote to, and a call that's refused changes nothing.
9. A history is exactly the cell's committed entries that a readable version sees.
10. A `get`, `to_list` or `history` does no work on a value, except to copy one that it returns.
11. I can release a program that stores any type, even floats, without proving the package's claims,
    unless it has a claim of its own, or a `must` line that needs them. Its first release then
    proves them again for my type, in about 20 to 40 s, and they pass even for names that compare
    without regard to case. If one fails, I can release by making mine `tested claim`s.
12. A loaded array answers every call, now and after any further calls, just as the saved one would
    have, if its values come back unchanged from their own saved form.
13. No call stops my program, even a `load` of any bytes, short of running out of memory, or
    counting 2^63 commits or pins. The exception is a very large type that contains itself, for
    which `load` can run out of stack.
14. No bytes give me an array that breaks one of these rules. Loading takes time and memory roughly
    in proportion to their length. That limit on time doesn't cover an `==` that finds a very long
    value equal to a run of short ones, and goes through all of it each time.
15. Saving changes nothing, and leaves no pruned value in the bytes. Their size follows the cells,
    entries and readable versions that are kept.
16. A recording that's cut short, has bytes added, or has any one byte changed is refused.
17. An intact recording loads whenever each of its values can be read, whatever an upgrade or a
    saved form loses. Every later release can open a recording that this one saved.

## Other rules
- A commit with no changes still creates a version.
- If neither of a diff's versions can be read, the error is about the first.
- The history of a position that has no entries, even a negative one, is empty and isn't an error.
- A `set` goes straight into its cell. It's slower than a queued one, which is the price of rule 10.
- An entry's `since` and `until` may name versions that can no longer be read, since neither kind of
  prune alters or merges the entries that it keeps.
- Both kinds of prune drop a removed entry's value at once, but the slot that held it (16 bytes for
  an Int) is only freed once such slots outnumber the cells plus three times the remaining past
  entries, and also the versions that a pin has saved.
- Bytes that don't start with the whole of a recording's signature, even empty ones, are not a
  recording. A recording is only of a later format if its length and checksum are right, so one
  whose format number was changed by accident is damaged.
- A recording that counts over 2^62 commits, or as many pins on one version, is damaged.
