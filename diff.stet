// Lists the positions that differ between two versions.
//
// A position that both have can only differ if one of its entries ended in between, and those
// entries are one stretch of the log.
part of store

// The three ways give the same answer, so 128 and 8 only affect the time. They were tuned by hand,
// and are roughly where the next way becomes quicker.
// - Marking goes through a word for every 64 positions, however few entries ended. With at most one
//   entry for every two words, which is 128 positions, the entries are sorted instead.
// - With 8 entries for each position, most have usually had two, and have to be read anyway. So
//   they're all read, with no marking first.
internal fn Store.diff(self, readable: Commits, span: Span) -> List<Int> {
  proved require @can_compare(span) and readable.by_version == @timeline.commits
  claim @timeline.is_diff(span, result, span.larger_size())

  shared = span.shared_size()
  ended = @ended_in(span).size
  var positions = if ended <= shared / 128 {
    @diff_by_sorting(span)
  } else if ended < 8 * shared {
    // Finding the lowest size would be the slow part if most of the commits were empty.
    @diff_by_marking(span, if span.steps() <= ended { span.lowest_size(readable) } else { 0 })
  } else {
    @differing(span, List.filled_by(shared, position => position))
  }

  for position in shared..span.larger_size() {
    invariant @timeline.is_diff(span, positions, position)

    positions.push(position)
  }

  positions
}

fn Store.ended_in(self, span: Span) -> [Slot<T, W>] {
  proved require @can_compare(span)

  @log.slots[span.earlier.log_end..span.later.log_end]
}

// For when few entries ended. Only a position's first can have begun by the earlier version.
fn Store.diff_by_sorting(self, span: Span) -> List<Int> {
  proved require @can_compare(span)
  claim @timeline.is_diff(span, result, span.shared_size())

  ended = @ended_in(span)
  var positions = List<Int>()
  positions.reserve(ended.size)
  proof seen_once(self, span)
  for done, slot in ended {
    invariant every position in positions {
      0 <= position < span.shared_size() and has_seen(ended[..done], span.earlier_version, position)
    }

    invariant every position in 0..span.shared_size() {
      positions.has(position) or not has_seen(ended[..done], span.earlier_version, position)
    }

    invariant every j in 0..positions.size {
      every i in 0..j { positions[i] != positions[j] }
    }

    if slot.since() <= span.earlier_version and slot.position() < span.shared_size() {
      positions.push(slot.position())
    }
  }

  positions.sort()
  prove every position in 0..span.shared_size() {
    positions.has(position) or @timeline.agrees(span, position)
  } by {
    unended_agrees(self, span, position)
  }

  // Each entry is a change, so one step needs no comparing.
  if span.steps() > 1 { return @differing(span, positions) }
  prove every position in positions { @timeline.differs(span, position) } by {
    one_step_differs(self, span, position)
  }

  positions
}

// For each of 64 positions, whether at least one of its entries ended, and at least two.
type Marks { once: u64 = 0, twice: u64 = 0 }

// For when many entries ended. A position below `never_popped` that had just one was set to another
// value and then left alone, so only the others have to be read.
fn Store.diff_by_marking(self, span: Span, never_popped: Size) -> List<Int> {
  proved require @can_compare(span) and @timeline.is_never_below(span, never_popped)
  claim @timeline.is_diff(span, result, span.shared_size())

  shared = span.shared_size()
  var marks = mark(@ended_in(span), shared)
  spec ended = marks
  prove every position in 0..shared {
    is_once(ended, position) or @timeline.agrees(span, position)
  } by {
    unended_agrees(self, span, position)
  }

  prove every position in 0..min(shared, never_popped) {
    if is_once(ended, position) and not is_twice(ended, position) {
      @timeline.differs(span, position)
    }
  } by {
    ended_once_differs(self, span, never_popped, position)
  }

  // At most this many positions differ.
  capacity = marks.sum(word => word.once.count_ones()) + span.larger_size() - shared
  doubtful = take_doubtful(edit marks, never_popped)
  mark_again(edit marks, @differing(span, doubtful))
  marked(marks, capacity)
}

// Marks the positions below `shared` whose entries these are.
inline fn mark<T: Owned, W: Word + Plain>(ended: [Slot<T, W>], shared: Size) -> List<Marks> {
  claim are_marks_of(result, ended, shared)

  var marks = List.filled(shared.ceil_div(64), Marks {})
  for index, slot in ended {
    invariant are_marks_of(marks, ended[..index], shared)

    ended.prefetch(index + log.scan_lead)
    position = slot.position()
    if position < shared {
      edit word = marks[position >> 6]
      word.twice |= word.once & bit_for(position)
      word.once |= bit_for(position)
    }
  }

  marks
}

// Takes the marks off the positions that have to be read, and returns those.
inline fn take_doubtful(edit marks: [Marks], never_popped: Size) -> List<Int> {
  proved require every position in 0..64 * marks.size {
    is_once(marks, position) or not is_twice(marks, position)
  }

  claim marks.size == old marks.size and increase(result)
  claim every position: Int {
    result.has(position) == is_doubtful(old marks, never_popped, position)
  }

  claim every position in 0..64 * marks.size {
    is_once(marks, position) == (is_once(old marks, position) and not result.has(position))
  }

  var doubtful = List<Int>()
  for number, edit word in marks {
    doubts = if number < never_popped >> 6 { word.twice } else { word.once }
    push_bits(edit doubtful, number, doubts)
    word.once ^= doubts
  }

  doubtful
}

inline fn mark_again(edit marks: [Marks], positions: [Int]) {
  proved require every position in positions { 0 <= position < 64 * marks.size }
  claim marks.size == old marks.size
  claim every position in 0..64 * marks.size {
    is_once(marks, position) == (is_once(old marks, position) or positions.has(position))
  }

  for position in positions { marks[position >> 6].once |= bit_for(position) }
}

// Lists the positions that are marked, with room for this many.
inline fn marked(marks: [Marks], capacity: Int) -> List<Int> {
  claim increase(result)
    and every position: Int { result.has(position) == is_once(marks, position) }

  var positions = List<Int>()
  positions.reserve_exact(capacity)
  for number, word in marks { push_bits(edit positions, number, word.once) }

  positions
}

// Adds the position of each bit that's set in a word of marks.
inline fn push_bits(edit positions: List<Int>, number: Size, bits: u64) {
  proved require increase(positions) and every position in positions { position < 64 * number }
  claim increase(positions)
  claim every position: Int {
    positions.has(position)
      == ((old positions).has(position) or has_bit(bits, position - 64 * number))
  }

  each_bit(bits, bit => {
    invariant increase(positions) and every position in positions { position < 64 * number + bit }
    invariant every position: Int {
      offset = position - 64 * number
      positions.has(position)
        == ((old positions).has(position) or (offset < bit and has_bit(bits, offset)))
    }

    positions.push(64 * number + bit)
  })
}

fn bit_for(position: Int) -> u64 { u64(1) << (position & 63) }

const batch_size = 32

// Returns those of the positions that read differently. A read goes from a cell to its spill and on
// to the log, so each step is fetched for a whole batch before any of it is waited for.
fn Store.differing(self, span: Span, positions: [Int]) -> List<Int> {
  proved require @can_compare(span) and increase(positions)
  proved require every position in positions { position < span.shared_size() }
  claim @timeline.are_differing(span, result, positions)

  var kept = List<Int>(), seen = [(0, 0); batch_size]
  for start in 0..positions.size by batch_size {
    invariant @timeline.are_differing(span, kept, positions[..min(start, positions.size)])

    for position in positions[start..].first_items(2 * batch_size).last_items(batch_size) {
      @cells.prefetch(position)
    }

    batch = positions[start..].first_items(batch_size)
    prove every position in batch { position < @position_count() } by {
      version_has_trail(self, span.earlier_version, span.earlier, position)
    }

    for position in batch { @trail(position).prefetch_search(@spills) }
    for at, position in batch {
      invariant every done in 0..at {
        @is_seen_at(span.earlier_version, batch[done], seen[done].0)
          and @is_seen_at(span.later_version, batch[done], seen[done].1)
      }

      seen[at] = (
        @find(proof_only(span.earlier_version), span.earlier, position),
        @find(proof_only(span.later_version), span.later, position),
      )

      @log.slots.prefetch(seen[at].0)
      @log.slots.prefetch(seen[at].1)
    }

    for at, position in batch {
      invariant @timeline.are_differing(span, kept, positions[..start + at])

      (a, b) = seen[at]

      // An entry isn't compared with itself, which could be slow, and would be unequal for a NaN.
      if a != b and @value_of(position, a) != @value_of(position, b) { kept.push(position) }
    }
  }

  kept
}
