// A list whose first or last items can be dropped without moving all the rest each time.

pub type Rows<Row: Plain> {
  buffer: List<Row>,
  // The items before this have been dropped.
  start: Size,
} where start <= buffer.size

pub fn Rows.new(take rows: List<Row>) -> Rows<Row> {
  claim identical(result.all(), old rows)

  Rows { buffer: rows, start: 0 }
}

pub inline fn Rows.all(self) -> edit [Row] { @buffer[@start..] }

pub fn Rows.size(self) -> Size { @buffer.size - @start }

// How many items it holds, counting the dropped ones.
pub fn Rows.room(self) -> Size { @buffer.size }

pub fn Rows.push(edit self, row: Row) {
  claim identical(@all(), (old self).all() + [row])

  @buffer.push(row)
}

// Replaces the items from `first` up to `end` with others. If that leaves a gap, it's closed from
// the side that has fewer items. The dropped ones' room is freed once they're as many as the rest.
internal fn Rows.replace_range(edit self, first: Size, end: Size, take others: List<Row>) {
  require first <= end <= @size()
  claim identical(@all(), (old self).all()[..first] + old others + (old self).all()[end..])

  if first + others.size < end and first < @size() - end {
    front = @all()[..first] + others
    @all()[end - front.size..end].copy_from(front)
    @start += end - front.size
  } else {
    @buffer.replace_range(@start + first, @start + end, others)
  }

  if @start >= @size() { self = Rows.new(copy @all()) }
}
