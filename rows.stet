// A list of commits whose first items can be dropped without moving all the rest each time.
import ./commits { Commit }

pub type Rows {
  buffer: List<Commit>,
  // The items before this have been dropped.
  start: Size,
} where start <= buffer.size

pub fn Rows.new(take rows: List<Commit>) -> Rows {
  claim result.all() == old rows

  Rows { buffer: rows, start: 0 }
}

pub inline fn Rows.all(self) -> edit [Commit] { @buffer[@start..] }

// How many items it holds, counting the dropped ones.
pub fn Rows.room(self) -> Size { @buffer.size }

pub fn Rows.push(edit self, commit: Commit) {
  claim @all() == (old self).all() + [commit]

  @buffer.push(commit)
}

// Replaces the first `count` items with those that are kept. The later ones are only moved once
// there are no more of them than come before.
pub fn Rows.replace_first(edit self, count: Size, take kept: List<Commit>) {
  require kept.size <= count <= @all().size

  claim @all() == old kept + (old self).all()[count..]

  end = @start + count
  if @buffer.size - end <= end {
    kept.extend(@buffer[end..])
    self = Rows.new(kept)
  } else {
    @start = end - kept.size
    @buffer[@start..end].copy_from(kept)
  }
}
