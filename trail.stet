// A cell's short history: where its past entries are in the log, in increasing order.
//
// Most cells have only a few, and those fit in the cell itself, so a read finds the right one in
// the same cache line. A busy cell spills its older ones into a list of their own.
part proofs/trail

import ./word { Wide, Word }

const slot_count = 5
const unused = -1

// The indexes are at the end of the slots, with the newest last. If the trail has spilled into list
// n, the first slot holds `-2 - n`, and so is below every index, as an unused slot is.
pub type Trail<W: Word + Plain> {
  slots: [W; slot_count],
  // For proofs, all of its indexes, spilled or not.
  pub readonly indexes: ProofOnly<List<Int>> = proof_only([]),
}

pub type Spills<W: Word + Plain> = List<List<W>>

pub fn Trail.new() -> Trail<W> {
  claim result.is_blank()

  Trail { slots: [W.from_int(unused); slot_count] }
}

pub fn Trail.widened(self) -> Trail<Wide> {
  claim @is_widened_as(result)

  var wide = Trail<Wide> { ..Trail<Wide>.new(), indexes: @indexes }
  for at, slot in @slots { wide.slots[at] = Wide.from_int(slot.int()) }
  wide
}

pub fn widen_spills<W: Word + Plain>(spills: Spills<W>) -> Spills<Wide> {
  claim are_widened_as(spills, result)

  spills.map(indexes => indexes.map(index => Wide.from_int(index.int())))
}

pub fn Trail.has_spilled(self) -> Bool { @slots[0].int() < unused }

// That's -1 if it hasn't spilled.
pub fn Trail.spill_number(self) -> Int { -2 - min(@slots[0].int(), unused) }

pub fn Trail.is_empty(self) -> Bool { @newest() == unused and not @has_spilled() }

fn Trail.is_full(self) -> Bool { (@slots[0].int() != unused) & (@slots[1].int() != unused) }

// Returns the last index that was added since the trail was spilled, or a negative number.
pub fn Trail.newest(self) -> Int { @slots[slot_count - 1].int() }

internal inline fn Trail.add(edit self, edit spills: Spills<W>, index: Size) {
  proved require @is_sound(spills) and index <= W.highest() and @can_spill(spills)
  proved require every other in @indexes { other < index }
  claim @is_sound(spills) and @indexes == old @indexes + [Int(index)] and @newest() == index
  claim @spills_alone(old self, spills, old spills)

  if @is_full() { @spill(edit spills) }
  @slots[0] = if @has_spilled() { @slots[0] } else { @slots[1] }
  for slot in 1..slot_count - 1 { @slots[slot] = @slots[slot + 1] }
  @slots[slot_count - 1] = W.from_int(index)
  @indexes = proof_only(@indexes + [Int(index)])
}

internal fn Trail.set_newest(edit self, index: Size) {
  proved require @newest() >= 0 and @indexes.size > 0 and index <= W.highest()
  proved require every other in @indexes[..@indexes.size - 1] { other < index }
  claim @indexes == (old @indexes).with_item_at(old @indexes.size - 1, index)
  claim @newest() == index and @keeps_spill(old self)

  @slots[slot_count - 1] = W.from_int(index)
  @indexes = proof_only(@indexes.with_item_at(@indexes.size - 1, index))
}

// Undoes the last `add`, but not the one before it, whose index may have been spilled.
internal fn Trail.remove_newest(edit self) {
  proved require @newest() >= 0 and @indexes.size > 0
  claim @indexes == (old @indexes)[..old @indexes.size - 1] and @keeps_spill(old self)

  for slot in reverse 2..slot_count { @slots[slot] = @slots[slot - 1] }
  @slots[1] = W.from_int(unused)
  if not @has_spilled() { @slots.swap(0, 1) }
  @indexes = proof_only(@indexes[..@indexes.size - 1])
}

fn Trail.spill(edit self, edit spills: Spills<W>) {
  proved require @is_sound(spills) and @is_full() and @can_spill(spills)
  claim @is_sound(spills) and @indexes == old @indexes and @has_spilled() and @newest() == unused
  claim @spills_alone(old self, spills, old spills)

  if not @has_spilled() {
    spills.push([@slots[0]])
    @slots[0] = W.from_int(-1 - spills.size)
  }

  spills[@spill_number()].extend(@slots[1..])
  @slots[1..].fill(W.from_int(unused))
}

// Fetches what `first_from` would search, or for a long spill, what its first steps would.
internal inline fn Trail.prefetch_search(self, spills: Spills<W>) {
  proved require @is_sound(spills)

  older = @spilled(spills)
  for at in 0..older.size by max(16, older.size / 16) { older.prefetch(at) }
}

// The whole trail is the spilled indexes followed by the recent ones.
internal fn Trail.spilled(self, spills: Spills<W>) -> [W] {
  proved require @spill_number() < spills.size

  if @has_spilled() { spills[@spill_number()] } else { [] }
}

pub fn Trail.recent(self) -> [W] {
  claim every spills: Spills<W> {
    if @is_sound(spills) { are_numbers(result, @indexes[@spill_size(spills)..]) }
  }

  @slots[@slots.count(slot => slot.int() < 0)..]
}

// Returns the first index that's at least `start`, or a negative number if there's none.
internal fn Trail.first_from(self, spills: Spills<W>, start: Size) -> Int {
  proved require @is_sound(spills)
  claim @is_first_from(start, result)

  if @has_spilled() {
    older = @spilled(spills)
    if older.get(older.partition_point(index => index.int() < start)) is some(index) {
      return index.int()
    }
  }

  @first_recent_from(start)
}

// The same, for a trail that hasn't spilled. It has no branches.
pub inline fn Trail.first_recent_from(self, start: Size) -> Int {
  claim if result < 0 {
    every slot in @slots { slot.int() < start }
  } else {
    any at in 0..slot_count {
      @slots[at].int() == result
        and result >= start
        and every i in 0..at { @slots[i].int() < start }
    }
  }

  claim every spills: Spills<W> {
    if @is_sound(spills) and not @has_spilled() { @is_first_from(start, result) }
  }

  var found = unused
  for index in reverse @slots {
    found = if index.int() >= start { index.int() } else { found }
  }

  found
}

// The claims above are written in terms of these definitions.

// Its indexes increase, and are those of its spill followed by those in its last slots.
pub spec fn Trail.is_sound(self, spills: Spills<W>) -> Bool {
  opaque

  claim if result {
    @spill_number() < spills.size and @spill_size(spills) <= @indexes.size
  }

  claim if result { increase(@indexes) }
  claim if result and @newest() >= 0 { @indexes.last() == @newest() }
  claim if result and @is_empty() { @indexes.size == 0 }

  if @spill_number() >= spills.size { return false }
  older = @spill_size(spills)
  first = slot_count - (@indexes.size - older)
  increase(@indexes)
    and Int(@has_spilled()) <= first <= slot_count
    and (not @has_spilled() or are_numbers(spills[@spill_number()], @indexes[..older]))
    and every at in Int(@has_spilled())..slot_count {
      @slots[at].int() == if at < first { unused } else { @indexes[older + at - first] }
    }
}

pub spec fn Trail.spill_size(self, spills: Spills<W>) -> Int {
  if 0 <= @spill_number() < spills.size { spills[@spill_number()].size } else { 0 }
}

// It has a spill, or could hold the number of a new one.
pub spec fn Trail.can_spill(self, spills: Spills<W>) -> Bool {
  @has_spilled() or spills.size <= W.highest()
}

pub spec fn Trail.is_blank(self) -> Bool {
  @indexes.size == 0 and @is_empty() and every spills: Spills<W> { @is_sound(spills) }
}

// The trail has the same spill as before, and is sound with it if it was.
pub spec fn Trail.keeps_spill(self, before: Trail<W>) -> Bool {
  @spill_number() == before.spill_number() and every spills: Spills<W> {
    if before.is_sound(spills) { @is_sound(spills) }
  }
}

// The trail has its own spill or a new one, and every trail with another spill is still sound.
pub spec fn Trail.spills_alone(
  self,
  before: Trail<W>,
  spills: Spills<W>,
  spills_before: Spills<W>,
) -> Bool {
  is_new = @has_spilled() and not before.has_spilled()
  spills.size == spills_before.size + Int(is_new)
    and @spill_number() == (if is_new { spills_before.size } else { before.spill_number() })
    and every other: Trail<W> {
      if other.is_sound(spills_before) and not other.shares_spill(before) { other.is_sound(spills) }
    }
}

pub spec fn Trail.shares_spill(self, other: Trail<W>) -> Bool {
  @has_spilled() and @spill_number() == other.spill_number()
}

pub spec fn Trail.is_first_from(self, start: Int, found: Int) -> Bool {
  (found < 0 or (found >= start and @indexes.has(found)))
    and every index in @indexes { index < start or 0 <= found <= index }
}

pub spec fn Trail.is_widened_as(self, wide: Trail<Wide>) -> Bool {
  wide.indexes == @indexes
    and every at in 0..slot_count { wide.slots[at].int() == @slots[at].int() }
}

pub spec fn are_widened_as<W: Word + Plain>(spills: Spills<W>, wide: Spills<Wide>) -> Bool {
  wide.size == spills.size and every number, older in spills {
    wide[number].size == older.size
      and every at, index in older { wide[number][at].int() == index.int() }
  }
}

pub spec fn are_numbers<W: Word + Plain>(words: [W], numbers: [Int]) -> Bool {
  words.size == numbers.size and every at, found in words { found.int() == numbers[at] }
}

pub spec fn increase(indexes: [Int]) -> Bool {
  (every index in indexes { index >= 0 }) and every j in 0..indexes.size {
    every i in 0..j { indexes[i] < indexes[j] }
  }
}
