// A list whose first or last items can be dropped without moving all the rest each time.

pub type SlidingList<Item: Plain> {
  buffer: List<Item>,
  // The items before this have been dropped.
  start: Size,
} where start <= buffer.size

pub fn SlidingList.new(take items: List<Item>) -> SlidingList<Item> {
  claim identical(result.all(), old items)

  SlidingList { buffer: items, start: 0 }
}

pub inline fn SlidingList.all(self) -> edit [Item] { @buffer[@start..] }

pub fn SlidingList.size(self) -> Size { @buffer.size - @start }

// How many items it holds, counting the dropped ones. Only tests use this.
pub fn SlidingList.footprint(self) -> Size { @buffer.size }

pub fn SlidingList.push(edit self, item: Item) {
  claim identical(@all(), (old self).all() + [item])

  @buffer.push(item)
}

// Replaces the items from `first` up to `end` with others. If that leaves a gap, it's closed from
// the side that has fewer items. The dropped ones' room is freed once they're as many as the rest.
internal fn SlidingList.replace_range(edit self, first: Size, end: Size, take others: List<Item>) {
  require first <= end <= @size()
  claim identical(@all(), (old self).all()[..first] + old others + (old self).all()[end..])

  if first + others.size < end and first < @size() - end {
    front = @all()[..first] + others
    @all()[end - front.size..end].copy_from(front)
    @start += end - front.size
  } else {
    @buffer.replace_range(@start + first, @start + end, others)
  }

  if @start >= @size() { self = SlidingList.new(copy @all()) }
}
