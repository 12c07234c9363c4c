// Lists the positions that differ between two versions.
//
// A position that both have can only differ if one of its entries ended in between, and those
// entries are one stretch of the log.
part of store

pub fn Store.diff(self, readable: Commits, span: Span) -> List<Int> {
  shared = span.shared_size()
  ended = @ended_in(span).size
  var positions = if ended <= shared / 128 {
    @diff_by_sorting(span)
  } else if ended < 8 * shared {
    // Finding the lowest size would be the slow part if most of the commits were empty.
    @diff_by_marking(span, if span.steps() <= ended { readable.lowest_size(span) } else { 0 })
  } else {
    @differing(span, List.filled_by(shared, position => position))
  }

  for position in shared..span.larger_size() { positions.push(position) }
  positions
}

fn Store.ended_in(self, span: Span) -> [Slot<T, W>] {
  @log.slots[span.earlier.log_end..span.later.log_end]
}

// For when few entries ended. Only a position's first can have begun by the earlier version.
fn Store.diff_by_sorting(self, span: Span) -> List<Int> {
  var positions = List<Int>()
  positions.reserve(@ended_in(span).size)
  for slot in @ended_in(span) {
    if slot.since() <= span.earlier_version and slot.position() < span.shared_size() {
      positions.push(slot.position())
    }
  }

  positions.sort()

  // Each entry is a change, so one step needs no comparing.
  if span.steps() > 1 { @differing(span, positions) } else { positions }
}

// For each of 64 positions, whether at least one of its entries ended, and at least two.
type Marks { once: u64 = 0, twice: u64 = 0 }

// For when many entries ended. A position below `never_popped` that had just one was set to another
// value and then left alone, so only the others have to be read.
fn Store.diff_by_marking(self, span: Span, never_popped: Size) -> List<Int> {
  shared = span.shared_size()
  ended = @ended_in(span)
  var marks = List.filled(shared.ceil_div(64), Marks {})
  for index, slot in ended {
    ended.prefetch(index + log.scan_lead)
    position = slot.position()
    if position < shared {
      edit word = marks[position >> 6]
      word.twice |= word.once & bit_for(position)
      word.once |= bit_for(position)
    }
  }

  var doubtful = List<Int>(), count = 0
  for number, edit word in marks {
    count += word.once.count_ones()
    doubts = if number < never_popped >> 6 { word.twice } else { word.once }
    each_bit(doubts, bit => doubtful.push(64 * number + bit))
    word.once ^= doubts
  }

  for position in @differing(span, doubtful) { marks[position >> 6].once |= bit_for(position) }

  var positions = List<Int>()
  positions.reserve_exact(count + span.larger_size() - shared)
  for number, word in marks {
    each_bit(word.once, bit => positions.push(64 * number + bit))
  }

  positions
}

fn bit_for(position: Int) -> u64 { u64(1) << (position & 63) }

const batch_size = 32

// Returns those of the positions that read differently. A read goes from a cell to its spill and on
// to the log, so each step is fetched for a whole batch before any of it is waited for.
fn Store.differing(self, span: Span, positions: [Int]) -> List<Int> {
  var kept = List<Int>(), seen = [(0, 0); batch_size]
  for start in 0..positions.size by batch_size {
    for position in positions[start..].first_items(2 * batch_size).last_items(batch_size) {
      @cells.prefetch(position)
    }

    batch = positions[start..].first_items(batch_size)
    for position in batch { @trail(position).prefetch_search(@spills) }
    for at, position in batch {
      seen[at] = (
        @find(proof_only(span.earlier_version), span.earlier, position),
        @find(proof_only(span.later_version), span.later, position),
      )
      @log.slots.prefetch(seen[at].0)
      @log.slots.prefetch(seen[at].1)
    }

    for at, position in batch {
      (a, b) = seen[at]

      // An entry isn't compared with itself, which could be slow, and would be unequal for a NaN.
      if a != b and @value_of(position, a) != @value_of(position, b) { kept.push(position) }
    }
  }

  kept
}
