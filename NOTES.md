# Notes

## Open questions about the spec
- **Should a NaN that's changed and changed back be listed as different?** The spec says that no
  such cell is, but here it is, since a NaN isn't `==` to itself. Counting all such values as the
  same would lose a write to any other field of a record that holds a NaN.
- **May a write be dropped because it's `==` to the committed value?** Here it is, even if a user
  can tell the two apart, as with `-0.0`, or a Map in another order. For both questions, the
  alternative is for `new` to take a function that says when two values are the same.
- **Does "the present" include the latest commit while there are uncommitted writes?** Here it does.
  A prune keeps both the latest commit and what has been written since, so a report can pin the
  latest version at any moment. Read more narrowly, a prune in the middle of a batch of writes would
  destroy the latest version. The two readings agree when nothing is uncommitted.
- **Can an unpinned version be read after a prune, if its entries happened to survive?** Here it
  can't. Whether a version is readable depends only on the pins, and never on the data.

## Rules that must always hold
1. A version reads as the array stood when I committed it, including its length.
2. A version that I've pinned reads the same for as long as it's pinned, whatever is written or
   pruned.
3. A version that was pruned, or never committed, is refused. I never get a wrong answer from it.
4. Pruning removes exactly the entries that neither a pinned version nor the present can see.
5. A diff lists exactly the positions that read differently, so a cell that was changed and changed
   back isn't listed, unless it holds a NaN.
6. A cell stores only the versions at which it changed.
7. A write changes only the cell that I wrote to, and a call that's refused changes nothing.
8. A history is exactly the cell's committed entries that a readable version sees.
9. No call stops my program, short of running out of memory, or counting 2^63 commits or pins.
10. I can release a program that stores any type, even floats, without proving the package's claims.
11. A `get`, `to_list` or `history` does no work on a value, except to copy one that it returns.

## Other rules
- A commit with no changes still creates a version.
- If neither of a diff's versions can be read, the error is about the first.
- The history of a position that has no entries, even a negative one, is empty and isn't an error.
- A prune doesn't alter or merge the entries that it keeps, so their `since` and `until` may name
  versions that can no longer be read.
- A prune drops a removed entry's value at once, but the slot that held it (16 bytes for an Int) is
  only freed once such slots outnumber the cells plus three times the remaining past entries.
