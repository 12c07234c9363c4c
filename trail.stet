// A cell's short history: where its past entries are in the log, in increasing order.
//
// Most cells have only a few, and those fit in the cell itself, so a read finds the right one in
// the same cache line. A busy cell spills its older ones into a list of their own.
import ./word { Wide, Word }

const slot_count = 5
const unused = -1

// The indexes are at the end of the slots, with the newest last. If the trail has spilled into list
// n, the first slot holds `-2 - n`, and so is below every index, as an unused slot is.
pub type Trail<W: Word + Plain> { slots: [W; slot_count] }

pub type Spills<W: Word + Plain> = List<List<W>>

pub fn Trail.new() -> Trail<W> { Trail { slots: [W.from_int(unused); slot_count] } }

pub fn Trail.widened(self) -> Trail<Wide> {
  var wide = Trail<Wide>.new()
  for at, slot in @slots { wide.slots[at] = Wide.from_int(slot.int()) }
  wide
}

pub fn Trail.has_spilled(self) -> Bool { @slots[0].int() < unused }

fn Trail.spill_number(self) -> Int { -2 - @slots[0].int() }

pub fn Trail.is_empty(self) -> Bool { @newest() == unused and not @has_spilled() }

fn Trail.is_full(self) -> Bool { (@slots[0].int() != unused) & (@slots[1].int() != unused) }

// Returns the last index that was added since the trail was spilled, or a negative number.
pub fn Trail.newest(self) -> Int { @slots[slot_count - 1].int() }

pub inline fn Trail.add(edit self, edit spills: Spills<W>, index: Size) {
  if @is_full() { @spill(edit spills) }
  @slots[0] = if @has_spilled() { @slots[0] } else { @slots[1] }
  for slot in 1..slot_count - 1 { @slots[slot] = @slots[slot + 1] }
  @set_newest(index)
}

pub fn Trail.set_newest(edit self, index: Size) { @slots[slot_count - 1] = W.from_int(index) }

// Undoes the last `add`, but not the one before it, whose index may have been spilled.
pub fn Trail.remove_newest(edit self) {
  for slot in reverse 2..slot_count { @slots[slot] = @slots[slot - 1] }
  @slots[1] = W.from_int(unused)
  if not @has_spilled() { @slots.swap(0, 1) }
}

fn Trail.spill(edit self, edit spills: Spills<W>) {
  if not @has_spilled() {
    spills.push([@slots[0]])
    @slots[0] = W.from_int(-1 - spills.size)
  }

  spills[@spill_number()].extend(@slots[1..])
  @slots[1..].fill(W.from_int(unused))
}

// Fetches the place that the next `add` would spill to. It has no branch, since that would be hard
// to predict.
pub inline fn Trail.prefetch_spill(self, spills: Spills<W>) {
  number = if @is_full() { max(@spill_number(), 0) } else { 0 }
  if spills.get(number) is some(older) { older.prefetch(older.size + 3) }
}

// Fetches what `first_from` would search, or for a long spill, what its first steps would.
pub inline fn Trail.prefetch_search(self, spills: Spills<W>) {
  older = @spilled(spills)
  for at in 0..older.size by max(16, older.size / 16) { older.prefetch(at) }
}

// The whole trail is the spilled indexes followed by the recent ones.
pub fn Trail.spilled(self, spills: Spills<W>) -> [W] {
  if @has_spilled() { spills[@spill_number()] } else { [] }
}

pub fn Trail.recent(self) -> [W] { @slots[@slots.count(slot => slot.int() < 0)..] }

// Returns the first index that's at least `start`, or a negative number if there's none.
pub fn Trail.first_from(self, spills: Spills<W>, start: Size) -> Int {
  if @has_spilled() {
    older = spills[@spill_number()]
    if older.get(older.partition_point(index => index.int() < start)) is some(index) {
      return index.int()
    }
  }

  @first_recent_from(start)
}

// The same, for a trail that hasn't spilled. It has no branches.
pub inline fn Trail.first_recent_from(self, start: Size) -> Int {
  var found = unused
  for index in reverse @slots {
    found = if index.int() >= start { index.int() } else { found }
  }

  found
}

// Its spill exists, and the slots before its indexes are unused.
pub spec fn Trail.is_sound(self, spills: Spills<W>) -> Bool {
  @spill_number() < spills.size
    and @slots.is_sorted_by(slot => slot.int())
    and @slots[1].int() >= unused
}
