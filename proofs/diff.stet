// The terms and lemmas for diff.stet.
part of store

spec fn Store.can_compare(self, span: Span) -> Bool { @is_valid() and @timeline.has_span(span) }

// One of these slots is for the position, and began by this version.
spec fn has_seen<T: Owned, W: Word + Plain>(
  slots: [Slot<T, W>],
  version: Int,
  position: Int,
) -> Bool {
  any slot in slots { slot.is_for(position, version) }
}

spec fn is_once(marks: [Marks], position: Int) -> Bool {
  0 <= position < 64 * marks.size and has_bit(marks[position / 64].once, position % 64)
}

spec fn is_twice(marks: [Marks], position: Int) -> Bool {
  0 <= position < 64 * marks.size and has_bit(marks[position / 64].twice, position % 64)
}

spec fn is_doubtful(marks: [Marks], never_popped: Int, position: Int) -> Bool {
  if position / 64 < never_popped / 64 {
    is_twice(marks, position)
  } else {
    is_once(marks, position)
  }
}

spec fn are_marks_of<T: Owned, W: Word + Plain>(
  marks: [Marks],
  slots: [Slot<T, W>],
  shared: Int,
) -> Bool {
  shared <= 64 * marks.size and every position in 0..64 * marks.size {
    count = if position < shared { count_at(slots, position) } else { 0 }
    is_once(marks, position) == (count >= 1) and is_twice(marks, position) == (count >= 2)
  }
}

spec fn count_at<T: Owned, W: Word + Plain>(slots: [Slot<T, W>], position: Int) -> Int {
  slots.count(slot => slot.position() == position)
}

// The earlier version sees at most one entry for each position.
proof fn seen_once<T: Owned + Equal + Copy, W: Word + Plain>(found: Store<T, W>, span: Span) {
  require found.can_compare(span)

  spec ended = found.ended_in(span)
  claim every j, later in ended {
    every i in 0..j {
      ended[i].position() != later.position() or later.since() > span.earlier_version
    }
  } by {
    unfold found.timeline.is_sound()
    prove every at, slot in ended {
      past = found.timeline.ended[span.earlier.log_end + at]
      slot.position() == past.position
        and slot.since() == past.since
        and past.until > span.earlier_version
    }
  }
}

// If the entry that the earlier version sees didn't end in between, the later one sees it too.
proof fn unended_agrees<T: Owned + Equal + Copy, W: Word + Plain>(
  found: Store<T, W>,
  span: Span,
  position: Int,
) {
  require found.can_compare(span), 0 <= position < span.shared_size()
  claim has_seen(found.ended_in(span), span.earlier_version, position)
    or found.timeline.agrees(span, position)

  unfold found.timeline.is_sound()
  prove found.timeline.covers(span.earlier_version, position)
}

proof fn one_step_differs<T: Owned + Equal + Copy, W: Word + Plain>(
  found: Store<T, W>,
  span: Span,
  position: Int,
) {
  require found.can_compare(span), span.steps() <= 1
  require has_seen(found.ended_in(span), span.earlier_version, position)
  claim found.timeline.differs(span, position)
}

// The one entry that ended is what the earlier version sees, and the later sees the next.
proof fn ended_once_differs<T: Owned + Equal + Copy, W: Word + Plain>(
  found: Store<T, W>,
  span: Span,
  never_popped: Int,
  position: Int,
) {
  require found.can_compare(span), found.timeline.is_never_below(span, never_popped)
  require 0 <= position < never_popped, count_at(found.ended_in(span), position) == 1
  claim found.timeline.differs(span, position)

  line = found.timeline
  slots = found.ended_in(span)
  at = slots.find_where(slot => slot.position() == position) else 0
  index = span.earlier.log_end + at
  counted_once(slots, position, at)
  prove every other in span.earlier.log_end..span.later.log_end {
    (line.ended[other].position == position) == (other == index)
  }

  unfold line.is_sound()
  past = line.ended[index]
  prove span.earlier_version < past.until <= span.later_version
  prove line.covers(span.earlier_version, position) and line.covers(past.until, position)
  prove past.since <= span.earlier_version
  prove identical(
    line.value_at(span.earlier_version, position),
    line.value_at(past.until - 1, position),
  )
}

proof fn counted_once<T: Owned, W: Word + Plain>(slots: [Slot<T, W>], position: Int, at: Int) {
  require count_at(slots, position) == 1, 0 <= at < slots.size, slots[at].position() == position
  claim every other, slot in slots { other == at or slot.position() != position }
}
