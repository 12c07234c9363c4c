// The cells and their histories.
//
// A cell holds its present entry, and a trail that says where its past ones are in the log. The
// entry that a version sees is the first to have ended after it, or else the present one.
part diff, saving, validity, proofs/store, proofs/diff

import ./bits { each_bit }
import ./commits { Commit, Commits, Count, Version, count_up, have_same_sizes }
import ./entry { Entry }
import ./log { Log, Slot }
import ./recording { Draft, Recording, SavedEntry, SavedVersion, Write }
import ./span as spans { Span }
import ./timeline { Timeline }
import ./trail { Spills, Trail, increase }
import ./word { Wide, Word }

type Cell<T: Owned, W: Word + Plain> { value: T, since: W, trail: Trail<W> }

fn Cell.start(self) -> Version {
  proved require @since.int() >= 0

  @since.int()
}

pub type Store<T: Owned + Equal + Copy, W: Word + Plain> {
  cells: List<Cell<T, W>> = [],
  // The trails of the positions past the end, as a stack, so the last is for `cells.size`.
  popped: List<Trail<W>> = [],
  spills: Spills<W> = [],
  log: Log<T, W>,
  // The version that the next commit will create. Writes go straight into the cells under this
  // number, where no committed version can see them.
  draft: Count = 1,
  // The most cells that there have been since their spare room was last freed.
  peak_size: Size = 0,
  pub readonly timeline: ProofOnly<Timeline<T>>,
}

pub fn Store.new() -> Store<T, W> {
  claim result.is_valid() and result.size() == 0 and identical(result.timeline, Timeline<T>.new())

  Store { log: Log.new(), timeline: proof_only(Timeline<T>.new()) }
}

internal fn Store.widened(take self) -> Store<T, Wide> {
  proved require @is_valid()
  claim result.is_valid() and identical(result.timeline, @timeline) and result.size() == @size()
  claim every position: Int {
    identical(result.present_at(position), @present_at(position))
  }

  claim result.entry_count() == @entry_count() and result.fits_layout()

  spec narrow = self
  var cells = List<Cell<T, Wide>>()
  for position, cell in take @cells {
    invariant cells.size == position
    invariant every done in 0..position { narrow.cells[done].is_widened_as(cells[done]) }

    cells.push(Cell {
      since: Wide.from_int(cell.since.int()),
      trail: cell.trail.widened(),
      value: cell.value,
    })
  }

  wide = Store {
    cells,
    popped: @popped.map(found => found.widened()),
    spills: trail.widen_spills(@spills),
    log: @log.widened(),
    draft: @draft,
    peak_size: @peak_size,
    timeline: @timeline,
  }

  prove every position: Int {
    narrow.trail_at(position).is_widened_as(wide.trail_at(position))
  }

  prove every position in 0..narrow.position_count() {
    wide.trail_at(position).is_sound(wide.spills)
  } by {
    trail.widening_is_sound(
      narrow.trail_at(position),
      narrow.spills,
      wide.trail_at(position),
      wide.spills,
    )
  }

  prove wide.has_valid_trails(wide.spills, wide.log.size())
  prove wide.adds_up() by {
    counts_agree(narrow.cells, a => a.trail.has_spilled(), wide.cells, b => b.trail.has_spilled())
    counts_agree(narrow.popped, a => a.has_spilled(), wide.popped, b => b.has_spilled())
    counts_agree(
      narrow.cells,
      a => a.since.int() != narrow.draft,
      wide.cells,
      b => b.since.int() != wide.draft,
    )
  }

  wide
}

pub fn Store.size(self) -> Size { @cells.size }

pub fn Store.latest(self) -> Version { @draft - 1 }

// The highest version or log index that a new draft could store. It may end an entry in each cell.
pub fn Store.highest_in_draft(self) -> Int { max(@draft, @log.size() + @cells.size) }

fn Store.position_count(self) -> Int { @cells.size + @popped.size }

// How many cells, entries and holes there are. Only tests use this, to see that memory is freed.
pub fn Store.footprint(self) -> Int { @position_count() + @log.size() }

fn Store.trail(self, position: Size) -> edit Trail<W> {
  if position < @cells.size {
    @cells[position].trail
  } else {
    @popped.get(@position_count() - 1 - position) else panic("a position with no trail")
  }
}

pub fn Store.present(self, position: Int) -> read T? {
  claim identical(result, @present_at(position))

  (try @cells.get(position)).value
}

pub fn Store.present_values(self) -> List<T> {
  claim result.size == @size()
  claim every position, value in result { identical(@present_at(position), some(value)) }

  @cells.map(cell => cell.value)
}

// Queuing sets would hide the wait for their cells, but then `present` would have to compare a
// queued value with the committed one on every read.
internal fn Store.set(edit self, position: Size, take value: T) {
  proved require @is_valid() and @fits_layout() and position < @size()
  claim @fits_layout()
  claim @is_valid() and identical(@timeline, old @timeline) and @size() == old @size()
  claim identical(@present_at(position), some(@timeline.settle(position, old value)))
  claim @has_same_present_but(old self, position)

  edit cell = @cells[position]
  if cell.since.int() == @draft {
    cell.value = value
    @restore_if_unchanged(position)
  } else if value != cell.value {
    cell.trail.add(edit @spills, @log.size())
    @log.add(position, cell.start(), replace(edit cell.value, value))
    cell.since = W.from_int(@draft)
  }
}

internal fn Store.push(edit self, take value: T) {
  proved require @is_valid() and @fits_layout() and @size() <= W.highest()
  claim @fits_layout()
  claim @is_valid() and identical(@timeline, old @timeline) and @size() == old @size() + 1
  claim identical(@present_at(old @size()), some(@timeline.settle(old @size(), old value)))
  claim @has_same_present_but(old self, old @size())

  @cells.push(Cell { value, since: W.from_int(@draft), trail: @popped.pop() else Trail.new() })
  @peak_size = max(@peak_size, @cells.size)
  @restore_if_unchanged(@cells.size - 1)
}

internal fn Store.pop(edit self) -> T? {
  proved require @is_valid() and @fits_layout()
  claim @fits_layout()
  claim @is_valid() and identical(@timeline, old @timeline) and @size() == max(old @size() - 1, 0)
  claim identical(result, (old self).present_at(old @size() - 1))
  claim @has_same_present_but(old self, @size())
  claim if old @size() == 0 { identical(self, old self) }

  spec before = self
  var cell = try @cells.pop()
  if cell.since.int() < @draft {
    cell.trail.add(edit @spills, @log.size())
    @log.add(@cells.size, cell.start(), cell.value)
  }

  if not (cell.trail.is_empty() and @popped.is_empty()) { @popped.push(cell.trail) }
  prove every other: Int {
    other == @size() or identical(@trail_at(other), before.trail_at(other))
  }

  prove @position_count() == @size() or identical(@trail_at(@size()), cell.trail)
  prove @has_valid_trails(@spills, @log.size())
  cell.value
}

// If a cell is back at its committed value, this makes that entry its present one again. So writes
// which cancel out leave no entry.
fn Store.restore_if_unchanged(edit self, position: Size) {
  proved require @has_valid_cells_but(position)
  proved require @fits_layout() and position < @size() and not @is_unchanged(position)
  claim @has_valid_cells() and @has_same_past(old self)
  claim @has_same_values_but(old self, position) and @fits_layout()
  claim identical(@cells[position].value, @timeline.settle(position, (old @cells)[position].value))

  edit cell = @cells[position]
  index = cell.trail.newest()
  if index < @log.draft_start or cell.value != @log.value(index) { return }

  cell.since = W.from_int(@log.slots[index].since())
  cell.value = @log.take_back(index)
  cell.trail.remove_newest()
  if index < @log.size() {
    moved = @log.slots[index].position()
    spec before = self
    prove moved != position and (old self).trail_at(moved).newest() == @log.size()
    prove identical(@trail_at(moved), (old self).trail_at(moved))
    @trail(moved).set_newest(index)
    prove every other: Int {
      other == moved or identical(@trail_at(other), before.trail_at(other))
    }
  }

  prove every other: Int {
    @trail_at(other).spill_number() == (old self).trail_at(other).spill_number()
  }

  prove every other in 0..@position_count() { @trail_at(other).is_sound(@spills) }
  prove every at, slot in @log.slots { @trail_at(slot.position()).indexes.has(at) }
  prove @has_valid_trails(@spills, @log.size())
}

internal fn Store.commit(edit self) -> Commit {
  proved require @is_valid() and @fits_layout()
  claim if @highest_in_draft() <= W.highest() { @fits_layout() }
  claim @is_valid() and @size() == old @size() == result.size and @has_same_present(old self)
  claim @timeline.extends(old @timeline, result)
  claim every position: Int {
    identical(@timeline.value_at(old @draft, position), (old self).present_at(position))
  }

  spec before = self
  @log.commit(@draft)
  @draft = count_up(@draft)
  commit = Commit { size: @cells.size, log_end: @log.size() }
  @timeline = proof_only(@timeline.next(commit, @cells.map(cell => cell.entry()), @log.ended))
  prove every index in before.log.draft_start..@log.size() {
    position = @log.ended[index].position
    before.log.slots[index].position() == position and before.trail_at(position).newest() == index
  }

  prove every position in 0..before.timeline.current.size {
    index = before.trail_at(position).newest()
    before.is_unchanged(position)
      or (before.log.draft_start <= index < @log.ended.size
        and @log.ended[index].position == position)
  }

  prove @timeline.follows(before.timeline)
  proof timeline.commit_is_sound(before.timeline, @timeline)
  commit
}

// Returns the index of the past entry that a version sees, or a negative number if it sees the
// present one.
fn Store.find(self, version: ProofOnly<Int>, commit: Commit, position: Size) -> Int {
  proved require @can_read(version, commit, position)
  claim @is_seen_at(version, position, result)

  proof version_has_trail(self, version, commit, position)
  index = @trail(position).first_from(@spills, commit.log_end)
  proof first_is_seen(self, version, commit, position, index)
  index
}

fn Store.value_of(self, position: Int, index: Int) -> read T {
  proved require @value_in(position, index) is not none

  if index < 0 { @cells[position].value } else { @log.value(index) }
}

// Whether a cell has changed since a version is hard to predict, and a wrong guess would stop the
// next reads from starting. So this loads an entry of the log either way, and then picks a value.
internal inline fn Store.value_at(
  self,
  version: ProofOnly<Int>,
  commit: Commit,
  position: Size,
) -> read T {
  proved require @can_read(version, commit, position)
  claim identical(some(result), @timeline.value_at(version, position))

  if @cells.get(position) is some(cell) and not cell.trail.has_spilled() {
    index = cell.trail.first_recent_from(commit.log_end)
    proof first_is_seen(self, version, commit, position, index)
    if @log.slots.get(if index < 0 { @log.size() - 1 } else { index }) is some(slot)
        and slot.value is some(past) {
      return if index < 0 { cell.value } else { past }
    }
  }

  @search(version, commit, position)
}

// The same as `value_at`, for any cell.
internal fn Store.search(self, version: ProofOnly<Int>, commit: Commit, position: Size) -> read T {
  proved require @can_read(version, commit, position)
  claim identical(some(result), @timeline.value_at(version, position))

  @value_of(position, @find(version, commit, position))
}

// Fetches a cell well ahead of its turn, and then the entry that its trail leads to.
internal fn Store.values_at(self, version: Version, commit: Commit) -> List<T> {
  proved require @is_valid() and @timeline.at(version) == commit
  claim result.size == commit.size
  claim every position, value in result {
    identical(@timeline.value_at(version, position), some(value))
  }

  wanted: ProofOnly<Int> = proof_only(version)
  List.filled_by(commit.size, position => {
    @cells.prefetch(position + 128)
    if @cells.get(position + 32) is some(coming) {
      @log.slots.prefetch(coming.trail.first_recent_from(commit.log_end))
    }

    @value_at(wanted, commit, position)
  })
}

internal fn Store.history(self, readable: Commits, position: Int) -> List<Entry<T>> {
  proved require @is_valid() and readable.by_version == @timeline.commits
  claim identical(result, @timeline.entries_at(position))

  var entries = List<Entry<T>>()
  proof untrailed_has_no_entries(self, position)
  if not (0 <= position < @position_count()) { return entries }

  (older, recent) = (@trail(position).spilled(@spills), @trail(position).recent())
  proof trail_leads_to_entries(self, position, older, recent)
  for index in recent { @log.slots.prefetch(index.int()) }
  if @log.hole_count == 0 { entries.reserve_exact(older.size + recent.size + 1) }

  present_since: Version = @cells.get(position)?.start() else @draft
  @add_entries(edit entries, readable, older, @since_first(recent) else present_since)
  @add_entries(edit entries, readable, recent, present_since)
  if present_since < @draft {
    entries.push(Entry { value: @cells[position].value, since: present_since, until: none })
  }

  entries
}

inline fn Store.since_first(self, indexes: [W]) -> Version? {
  @log.slots[(try indexes.first()).int()].since()
}

// `next_since` is when the cell's entry after these began.
inline fn Store.add_entries(
  self,
  edit entries: List<Entry<T>>,
  readable: Commits,
  indexes: [W],
  next_since: Version,
) {
  proved require @is_valid() and readable.by_version == @timeline.commits
  proved require @is_stretch(indexes, next_since)
  claim identical(entries, old entries + @entries_in(indexes))

  var at: Size = 0
  while at < indexes.size {
    invariant at <= indexes.size and identical(entries, old entries + @entries_in(indexes[..at]))

    if indexes.get(at + 8) is some(coming) { @log.slots.prefetch(coming.int()) }
    index = indexes[at].int()
    slot = @log.slots[index]
    at += 1
    if slot.value is some(value) {
      until = @until(readable, index, @since_first(indexes[at..]) else next_since)
      entries.push(Entry { value, since: slot.since(), until })
    } else {
      // Holes may far outnumber entries, so this skips to what the next readable version sees.
      proof timeline.commits_are_in_order(@timeline)
      start = readable.next_log_end(index)
      skipped = indexes[at..].partition_point(later => later.int() < start)
      prove every later in at..at + skipped { @log.slots[indexes[later].int()].is_hole() } by {
        hole_follows_hole(self, index, indexes[later].int(), start)
      }

      proof holes_add_nothing(self, indexes, at - 1, at + skipped)
      at += skipped
    }
  }
}

// Most entries end just as the next begins, and checking that is quicker than a search.
inline fn Store.until(self, readable: Commits, index: Int, next_since: Version) -> Version? {
  proved require @is_valid() and readable.by_version == @timeline.commits
  proved require 0 <= index and @ends_by(index, next_since)
  claim result == @log.ended.get(index)?.until

  if readable.get(next_since - 1) is some(before) and before.log_end <= index < @log.draft_start {
    return next_since
  }

  @log.until(index)
}

// Drops the versions before the cutoff that aren't pinned, and the entries that only they saw.
// Returns how many entries that was.
internal fn Store.prune(edit self, edit readable: Commits, cutoff: Int) -> Int {
  proved require @is_valid() and @fits_layout() and readable.by_version == @timeline.commits
  proved require cutoff <= readable.latest()
  claim @is_valid() and @fits_layout() and readable.by_version == @timeline.commits
  claim @size() == old @size() and @has_same_present(old self)
  claim readable.has_same_pins(old readable)
    and have_same_sizes(@timeline.commits, (old readable).kept(cutoff))
  claim @timeline.is_pruned_from(old @timeline)
  claim result == (old self).entry_count() - @entry_count()

  removed = @drop_unseen(edit readable, cutoff)

  // Packing visits every cell and entry, and each version that a pin has saved. So it waits until
  // there are enough holes to pay for that.
  past_entries = @log.size() - @log.hole_count
  if @log.hole_count > max(3 * past_entries + @cells.size, readable.survivor_count()) {
    spec unpacked = @timeline
    @pack(edit readable)
    proof timeline.still_pruned(old @timeline, unpacked, @timeline)
  }

  if @cells.size < @peak_size / 2 {
    @cells.shrink_to_fit()
    @peak_size = @cells.size
  }

  removed
}

inline fn Store.drop_unseen(edit self, edit readable: Commits, cutoff: Int) -> Int {
  proved require @is_valid() and readable.by_version == @timeline.commits
  proved require cutoff <= readable.latest()
  claim @is_valid() and identical(self, Store { ..old self, log: @log, timeline: @timeline })
  claim readable.by_version == @timeline.commits
    and @timeline.commits == (old readable).kept(cutoff)
  claim readable.has_same_pins(old readable) and @timeline.is_pruned_from(old @timeline)
  claim result == (old self).entry_count() - @entry_count()

  proof timeline.commits_are_in_order(@timeline)
  gaps = readable.prune(cutoff)
  holes_before = @log.hole_count
  for done, gap in gaps {
    invariant @log.has_same_labels(old @log)

    // Just the entries that the gaps so far drop have lost their values.
    invariant timeline.are_pruned(@log.ended, old @log.ended, gaps[..done])

    @log.prune(gap)
  }

  @timeline = proof_only(Timeline { ..@timeline, commits: readable.by_version, ended: @log.ended })
  proof timeline.prune_is_sound(old @timeline, @timeline, gaps)

  @log.hole_count - holes_before
}

// Closes the log's holes, which moves each version's end, and builds the trails again.
fn Store.pack(edit self, edit readable: Commits) {
  proved require @is_valid() and @fits_layout() and readable.by_version == @timeline.commits
  claim @is_valid() and @fits_layout() and readable.by_version == @timeline.commits
  claim @size() == old @size() and @has_same_present(old self)
  claim readable.has_same_pins(old readable) and @timeline.is_packed_from(old @timeline)
  claim @entry_count() == (old self).entry_count()

  @spills = []
  @log.pack()
  readable.move_log_ends(version => @log.end_at(version))
  @timeline = proof_only(Timeline { ..@timeline, commits: readable.by_version, ended: @log.ended })
  proof timeline.pack_is_sound(old @timeline, @timeline)
  proof draft_survives_packing(old self, self)

  @rebuild_trails()
  prove every position in 0..@timeline.current.size {
    index = (old self).trail_at(position).newest() - old @log.draft_start + @log.draft_start
    @is_unchanged(position)
      or (@log.draft_start <= index < @log.size() and @log.slots[index].position() == position)
  }

  prove @has_valid_cells()
  @drop_empty_trails()
}

inline fn Store.rebuild_trails(edit self) {
  proved require @has_traceable_log()
  proved require @log.size() <= W.highest() and @position_count() <= W.highest() + 1
  claim @has_valid_trails(@spills, @log.size()) and @differs_only_in_trails(old self)
  claim @spills.size == @spilled_count() and @unchanged_count() == (old self).unchanged_count()

  for position, edit cell in @cells {
    invariant @differs_only_in_trails(old self)
    invariant every done in 0..position { @cells[done].trail.is_blank() }

    cell.trail = Trail.new()
  }

  @popped.fill(Trail.new())

  var spills = Spills<W>()
  for index in 0..@log.size() {
    invariant @has_valid_trails(spills, index) and @differs_only_in_trails(old self)
    invariant spills.size == @spilled_count()

    @cells.prefetch(@log.slots.get(index + 16)?.position() else -1)
    position = @log.slots[index].position()
    spec before = self
    @trail(position).add(edit spills, index)
    prove every other: Int {
      other == position or identical(@trail_at(other), before.trail_at(other))
    }
  }

  @spills = spills
  proof counts_agree(@cells, a => a.since.int() != @draft, old @cells, b => b.since.int() != @draft)
}

inline fn Store.drop_empty_trails(edit self) {
  proved require @has_valid_cells()
  claim @has_valid_cells() and identical(self, Store { ..old self, popped: @popped })

  @popped.remove_range(0, @popped.find_where(found => not found.is_empty()) else @popped.size)
  @popped.shrink_to_fit()
  prove every position in 0..@position_count() {
    identical(@trail_at(position), (old self).trail_at(position))
  }

  prove every position in @position_count()..(old self).position_count() {
    (old self).trail_at(position).is_empty()
  }
}
