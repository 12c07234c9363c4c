// Lists the positions that differ between two versions.
//
// A position that both have can only differ if one of its entries ended in between, and those
// entries are one stretch of the log.
part of store

pub fn Store.diff(self, readable: Commits, span: Span) -> List<Int> {
  shared = span.shared_size()
  ended = span.later.log_end - span.earlier.log_end
  var positions = if ended < shared / 128 {
    @diff_by_sorting(span)
  } else if ended < 4 * shared {
    // Finding the lowest size would be the slow part if most of the commits were empty.
    @diff_by_marking(span, if span.steps() <= ended { readable.lowest_size(span) } else { 0 })
  } else {
    @diff_by_reading(span)
  }

  for position in shared..max(span.earlier.size, span.later.size) { positions.push(position) }
  positions
}

fn Store.differs(self, span: Span, position: Int) -> Bool {
  (a, b) = (@find(span.earlier, position), @find(span.later, position))

  // An entry isn't compared with itself, which could be slow, and would be unequal for a NaN.
  a != b and @value_of(position, a) != @value_of(position, b)
}

fn Store.ended_in(self, span: Span) -> [Slot<T, W>] {
  @log.slots[span.earlier.log_end..span.later.log_end]
}

// For when few entries ended. Only a position's first can have begun by the earlier version.
fn Store.diff_by_sorting(self, span: Span) -> List<Int> {
  var positions = List<Int>()
  positions.reserve(@ended_in(span).size)
  for slot in @ended_in(span) {
    if slot.since() <= span.earlier_version and slot.position() < span.shared_size() {
      positions.push(slot.position())
    }
  }

  positions.sort()

  // Each entry is a change, so one step needs no comparing.
  if span.steps() > 1 { positions.retain(position => @differs(span, position)) }
  positions
}

// For each of 64 positions, whether at least one of its entries ended, and at least two.
type Marks { once: u64 = 0, twice: u64 = 0 }

// For when many entries ended. A position below `never_popped` that had just one was set to another
// value and then left alone, so only the others have to be read.
fn Store.diff_by_marking(self, span: Span, never_popped: Int) -> List<Int> {
  shared = span.shared_size()
  var marks = List.filled(shared.ceil_div(64), Marks {})
  for slot in @ended_in(span) {
    if slot.position() < shared {
      edit word = marks[slot.position() >> 6]
      bit = u64(1) << (slot.position() & 63)
      word.twice |= word.once & bit
      word.once |= bit
    }
  }

  var positions = List<Int>()
  for number, word in marks {
    start = 64 * number
    var differing = word.once
    each_bit(if start + 64 <= never_popped { word.twice } else { word.once }, bit => {
      if not @differs(span, start + bit) { differing &= ~(u64(1) << bit) }
    })

    each_bit(differing, bit => positions.push(start + bit))
  }

  positions
}

// For when the entries that ended outnumber the cells.
fn Store.diff_by_reading(self, span: Span) -> List<Int> {
  var positions = List<Int>()
  for position in 0..span.shared_size() {
    if @differs(span, position) { positions.push(position) }
  }

  positions
}
