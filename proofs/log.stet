// Lemmas about packing the log.
part of log

proof fn skip_holes<T: Owned, W: Word + Plain>(slots: [Slot<T, W>], start: Int, stop: Int) {
  require 0 <= start <= stop <= slots.size
  require every index in start..stop { slots[index].is_hole() }
  claim identical(
    slots[..stop].filter(slot => not slot.is_hole()),
    slots[..start].filter(slot => not slot.is_hole()),
  )

  if start < stop { skip_holes(slots, start, stop - 1) }
}

proof fn filters_agree<T: Owned, W: Word + Plain>(slots: [Slot<T, W>], ended: [Ended<T>]) {
  require stand_for(slots, ended)
  claim stand_for(
    slots.filter(slot => not slot.is_hole()),
    ended.filter(entry => entry.value is not none),
  )

  if slots.size > 0 {
    filters_agree(slots[..slots.size - 1], ended[..ended.size - 1])
  }
}

// What's left of a batch ended at its version, and what's left of the earlier ones ended by then.
proof fn batch_follows<T: Owned>(ended: [Ended<T>], batches: [Batch], number: Int) {
  require are_dated(ended, batches), 0 <= number < batches.size

  spec start = start_of(batches, number)
  spec batch = batches[number]
  claim every entry in ended[..start].filter(entry => entry.value is not none) {
    entry.until <= batch.version
  }

  claim every entry in ended[start..batch.end].filter(entry => entry.value is not none) {
    entry.until == batch.version
  }
}

proof fn batch_is_dated<T: Owned>(
  ended: [Ended<T>],
  batches: [Batch],
  more: [Ended<T>],
  version: Version,
  end: Size,
) {
  require are_dated(ended, batches), end == ended.size + more.size
  require every entry in ended { entry.until <= version }
  require every entry in more { entry.until == version }
  claim if more.size > 0 { are_dated(ended + more, batches + [Batch { version, end }]) }

  // No batch is empty, so each has an entry that shows its version to be no later.
  prove every batch in batches { batch.version == ended[batch.end - 1].until }
}
