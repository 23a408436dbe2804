// The memory that all the readers share. A reader's marks are a cutoff and a set: the stories up to
// the cutoff are read and the later ones are unread, apart from the set's, which are the other way
// around. They start inside a handle, and move between there and a table as they grow and shrink.
//
// A handle owns its table, so there must be only one copy of it, and it's only good for its own
// pool. That's why this module isn't part of the package's interface.

part pool/rules, proofs/pool

import ../catalog { Catalog }
import ../proofs/lists { count_through, is_set, is_union, is_with, is_without, same_stories }
import ../window { window_size }
import ./bucket { vacant }
import ./handle { Handle, Inline, max_inline, narrow_positions }
import ./in_handle { inline_marks, is_among, is_tidy }
import ./marks as model { Marks }
import ./narrow { Extent, Limit, NarrowSlab }
import ./storage { Storage, fits_handle, fits_narrow, part_fits, storage_of }
import ./summary { Summary, summarize }
import ./table
import ./wide { Header, WideSlab }

pub type Pool { narrow: NarrowSlab, wide: WideSlab }

// What a set needs after an edit that leaves it where it is.
type NextMove =
  | stay
  | must_grow   // There was no room, so nothing has changed.
  | may_shrink  // It has a table, which may now be too large.

// Tests lower the limit, to fill the narrow slab with less than 512 MB.
pub fn Pool.new(narrow_limit: Limit = narrow_positions) -> Pool {
  Pool { narrow: NarrowSlab.new(narrow_limit), wide: WideSlab.new() }
}

pub fn Pool.slab_bytes(self) -> Size { @narrow.bytes() + @wide.bytes() }

pub inline fn Pool.prefetch(self, extent: Extent) { @narrow.prefetch(extent) }

// How many members there's room for in a set's table, or 0 if it has none.
pub fn table_capacity(set: Handle) -> Size {
  if set.is_inline() { 0 } else { table.capacity(class_of(set)) }
}

inline fn class_of(set: Handle) -> Size {
  if set.is_narrow() { set.narrow().class } else { set.wide().class }
}

pub fn Pool.size(self, set: Handle) -> Size {
  proved require @holds(set)
  claim result == @marks(set).stories.size

  if set.is_inline() { return set.unpack().size() }
  if set.is_narrow() { set.narrow().size } else { @wide.header(set.wide()).size }
}

pub inline fn Pool.cutoff(self, set: Handle) -> u32 {
  proved require @holds(set)
  claim never panics
  claim result == @marks(set).cutoff

  if set.is_narrow() { return set.narrow().cutoff() }
  if set.is_inline() { set.unpack().cutoff } else { @wide.header(set.wide()).cutoff }
}

pub inline fn Pool.has(self, set: Handle, member: u32) -> Bool {
  proved require @holds(set), member != vacant
  claim result == @marks(set).stories.has(member)

  if set.is_inline() { return is_among(set.unpack().members, member) }
  if set.is_narrow() { @narrow.has(set.narrow(), member) } else { @wide.has(set.wide(), member) }
}

// Looks up each of a page's stories, having worked out just once how the set is stored. It reports
// each one's place on the page, the story, and whether it's in the set.
pub inline fn Pool.look_up_each<T>(
  self,
  set: Handle,
  page: [T],
  number_of: fn(T) -> u32,
  report: fn(Int, T, Bool),
) {
  proved require @holds(set), every story in page { number_of(story) != vacant }

  if set.is_inline() {
    members = set.unpack().members
    for at, story in page { report(at, story, is_among(members, number_of(story))) }
  } else if set.is_narrow() {
    narrow = set.narrow()
    for at, story in page { report(at, story, @narrow.has(narrow, number_of(story))) }
  } else {
    wide = set.wide()
    for at, story in page { report(at, story, @wide.has(wide, number_of(story))) }
  }
}

// Returns a mask of the members that are in a window.
pub inline fn Pool.mask_from(self, set: Handle, start: u32) -> u64 {
  proved require @holds(set), 1 <= start, start + window_size <= 1 << 32
  claim never panics
  claim every bit in 0..window_size {
    has_bit(result, bit) == @marks(set).stories.has(u32(start + bit))
  }

  if set.is_narrow() { return @narrow.mask_from(set.narrow(), start) }
  if set.is_wide() { return @wide.mask_from(set.wide(), start) }
  in_handle.mask_from(set.unpack().members, start)
}

pub fn Pool.members(self, set: Handle) -> List<u32> {
  proved require @holds(set)
  claim never panics
  claim result == @marks(set).stories

  if set.is_inline() {
    return set.unpack().members.filter(member => member != vacant)
  }

  if set.is_narrow() { @narrow.members(set.narrow()) } else { @wide.members(set.wide()) }
}

// Takes any retired stories out of a set, and sums it up. Most sets have none, and are only read.
pub inline fn Pool.clear_if_needed(edit self, edit set: Handle, catalog: Catalog) -> Summary {
  spec before = (old self).marks(old set)

  proved require @holds(set), before.agrees_with(catalog), @is_compact(set)
  claim never panics
  claim @holds(set), @keeps_others(old self, old set, set)
  claim @marks(set).cutoff == before.cutoff
  claim catalog.is_live_part(@marks(set).stories, before.stories)
  claim @marks(set).agrees_with(catalog), result.describes(@marks(set), catalog)
  claim @is_within(set, storage_of(old set)), @is_compact(set)

  @summary_if_clear(set, catalog) else @clear_and_shrink(edit set, catalog)
}

// Returns none if the set may have a retired story.
inline fn Pool.summary_if_clear(self, set: Handle, catalog: Catalog) -> Summary? {
  proved require @holds(set), @marks(set).agrees_with(catalog), @is_compact(set)
  claim never panics
  claim if catalog.are_live(@marks(set).stories) {
    result is not none or (set.is_wide() and @marks(set).retirements_seen < catalog.retired.size)
  }

  claim if result is some(summary) { summary.describes(@marks(set), catalog) }

  proof if catalog.are_live(@marks(set).stories) {
    model.count_by_exceptions(@marks(set), catalog, catalog.newest)
  }

  prove count_through(@marks(set).stories, catalog.newest) == @marks(set).stories.size

  if set.is_narrow() {
    narrow = set.narrow()
    prove @marks(set).stories.size > 0, narrow.base < @marks(set).stories[0]
    scan = @narrow.scan(narrow, catalog)
    if scan.has_retired { return none }
    summarize(catalog, narrow.cutoff(), narrow.size, scan.marked_unread, scan.newest)
  } else if set.is_inline() {
    in_handle.summary_if_clear(set, catalog)
  } else {
    header = @wide.header(set.wide())
    if header.retirements_seen < catalog.retired.size { return none }
    prove header.agrees_with(@marks(set).stories),
      @marks(set).retirements_seen == catalog.retired.size
    prove catalog.are_live(@marks(set).stories)
    summarize(catalog, header.cutoff, header.size, header.marked_unread, header.newest)
  }
}

// Takes the retired stories out of a set, and moves it if that leaves it far too much room.
fn Pool.clear_and_shrink(edit self, edit set: Handle, catalog: Catalog) -> Summary {
  spec before = (old self).marks(old set)

  proved require @holds(set), before.agrees_with(catalog), @is_compact(set)
  claim never panics
  claim @holds(set), @keeps_others(old self, old set, set)
  claim @marks(set).cutoff == before.cutoff
  claim catalog.is_live_part(@marks(set).stories, before.stories)
  claim @marks(set).agrees_with(catalog), result.describes(@marks(set), catalog)
  claim @is_within(set, storage_of(old set)), @is_compact(set)

  if @remove_retired_in_place(edit set, catalog) == :may_shrink { @shrink(edit set) }
  @finish_clearing(set, catalog)
}

// Sums up a set whose retired stories have just been removed. A wide table also records that, so
// that it isn't searched for them again.
inline fn Pool.finish_clearing(edit self, set: Handle, catalog: Catalog) -> Summary {
  spec before = (old self).marks(set)

  proved require @holds(set), before.agrees_with(catalog), @is_compact(set)
  proved require catalog.are_live(before.stories)
  claim never panics
  claim @holds(set), @keeps_others(old self, set, set), identical(@narrow, old @narrow)
  claim @marks(set).cutoff == before.cutoff, @marks(set).stories == before.stories
  claim @marks(set).agrees_with(catalog), result.describes(@marks(set), catalog)

  if set.is_wide() { @note_clear(set, catalog) }
  @summary_if_clear(set, catalog) else panic("the retired stories have just been removed")
}

inline fn Pool.note_clear(edit self, set: Handle, catalog: Catalog) {
  proved require @holds(set), set.is_wide()
  claim never panics
  claim @holds(set), @keeps_others(old self, set, set)
  claim @marks(set).cutoff == (old self).marks(set).cutoff
  claim @marks(set).stories == (old self).marks(set).stories
  claim @marks(set).retirements_seen == catalog.retired.size

  @wide.note_clear(set.wide(), catalog)
}

inline fn Pool.remove_retired_in_place(edit self, edit set: Handle, catalog: Catalog) -> NextMove {
  spec before = (old self).marks(old set)

  proved require @holds(set), before.agrees_with(catalog), @is_compact(set)
  claim never panics
  claim @holds(set), @keeps_others(old self, old set, set)
  claim @marks(set).cutoff == before.cutoff
  claim @marks(set).retirements_seen <= before.retirements_seen
  claim catalog.is_live_part(@marks(set).stories, before.stories)
  claim storage_of(set) == storage_of(old set), result != :must_grow
  claim if result == :may_shrink { not set.is_inline() } else { @is_compact(set) }

  if set.is_inline() {
    set = in_handle.packed_without(set.unpack(), member => catalog.is_retired(member))
    :stay
  } else if set.is_narrow() {
    prove before.stories.size > 0, set.narrow().base < before.stories[0]
    set = set.resized_by(-@narrow.remove_retired(set.narrow(), catalog))
    :may_shrink
  } else {
    has_shrunk = @wide.remove_retired(set.wide(), catalog)
    proof {
      lists.subset_is_no_larger(@marks(set).stories, before.stories)
      if not has_shrunk {
        part_fits(before.stories, @marks(set).stories, before.cutoff)
      }
    }

    if has_shrunk { :may_shrink } else { :stay }
  }
}

// Marks one story. The set should have been cleared of retired stories, or it may grow needlessly.
pub fn Pool.mark(edit self, edit set: Handle, story: u32, is_read: Bool) {
  require story != vacant

  spec before = (old self).marks(old set)

  proved require @holds(set)
  claim never panics
  claim @holds(set), @keeps_others(old self, old set, set)
  claim @marks(set).cutoff == before.cutoff
  claim @marks(set).retirements_seen <= before.retirements_seen
  claim every other: u32 {
    @marks(set).stories.has(other)
      == if other == story {
        is_read != (story <= before.cutoff)
      } else {
        before.stories.has(other)
      }
  }

  claim @is_sparing(old self, old set, set)
  claim if (old self).is_compact(old set) { @is_compact(set) }

  if is_read == (story <= @cutoff(set)) { @remove(edit set, story) } else { @add(edit set, story) }
}

// Marks a page's stories as read, and takes the retired stories out of the set. It moves at most
// once, when it's known what it will hold.
pub fn Pool.mark_page(edit self, edit set: Handle, page: [u32], catalog: Catalog) -> Summary {
  spec before = (old self).marks(old set)

  proved require @holds(set), before.agrees_with(catalog), @is_compact(set), catalog.has_all(page)
  claim never panics
  claim @holds(set), @keeps_others(old self, old set, set)
  claim @marks(set).cutoff == before.cutoff
  claim every story: u32 {
    @marks(set).stories.has(story)
      == (catalog.is_live(story)
        and if page.has(story) { story > before.cutoff } else { before.stories.has(story) })
  }

  claim @marks(set).agrees_with(catalog), result.describes(@marks(set), catalog)
  claim @has_moved_sparingly(old set, set), @is_compact(set)
  claim Pool.store.calls.size <= 1

  cutoff = @cutoff(set)
  _ = @remove_retired_in_place(edit set, catalog)
  @remove_all_in_place(edit set, page.filter(story => story <= cutoff))
  @add_all(edit set, page.filter(story => story > cutoff and not catalog.is_retired(story)))
  @finish_clearing(set, catalog)
}

// Leaves the set where it is, even if that's now too large.
fn Pool.remove_all_in_place(edit self, edit set: Handle, stories: [u32]) {
  spec before = (old self).marks(old set)

  proved require @holds(set), not stories.has(vacant)
  claim never panics
  claim @has_edited(old self, old set, set)
  claim every other: u32 {
    @marks(set).stories.has(other) == (before.stories.has(other) and not stories.has(other))
  }

  for story in stories { _ = @remove_in_place(edit set, story) }
}

// Adds stories to a set, and moves it if that leaves it too little room or far too much.
fn Pool.add_all(edit self, edit set: Handle, stories: [u32]) {
  spec before = (old self).marks(old set)

  proved require @holds(set), not stories.has(vacant)
  claim never panics
  claim @holds(set), @keeps_others(old self, old set, set)
  claim @marks(set).cutoff == before.cutoff
  claim @marks(set).retirements_seen <= before.retirements_seen
  claim is_union(@marks(set).stories, before.stories, stories)
  claim @has_moved_sparingly(old set, set), @is_compact(set)
  claim Pool.store.calls.size <= 1

  added = @missing_from(set, stories)
  if not @has_table_for(set, added) {
    return @rebuild(edit set, @cutoff(set), @members(set) + added)
  }

  for _done, story in added {
    invariant @has_edited(old self, old set, set) and @has_table_for(set, added[_done..])
    invariant is_union(@marks(set).stories, before.stories, added[.._done])

    _ = @add_in_place(edit set, story)
  }

  @shrink(edit set)
}

// Returns the stories that a set doesn't have, once each, since no others need room.
fn Pool.missing_from(self, set: Handle, stories: [u32]) -> List<u32> {
  proved require @holds(set), not stories.has(vacant)
  claim never panics
  claim is_set(result)
  claim every story: u32 {
    result.has(story) == (stories.has(story) and not @marks(set).stories.has(story))
  }

  var missing = List<u32>()
  for _done, story in stories {
    invariant every other: u32 {
      missing.has(other) == (stories[.._done].has(other) and not @marks(set).stories.has(other))
    }

    if not @has(set, story) { missing.push(story) }
  }

  without_repeats(missing)
}

fn without_repeats(take stories: List<u32>) -> List<u32> {
  claim result.all_distinct(story => story), same_stories(result, old stories)

  stories.sort_by_int(story => Int(story))
  stories.dedup()
  stories
}

// Whether a set has a table that can take these new members too.
fn Pool.has_table_for(self, set: Handle, added: [u32]) -> Bool {
  proved require @holds(set)

  not set.is_inline()
    and @size(set) + added.size <= table_capacity(set)
    and (set.is_wide() or added.all(story => narrow.slot_for(set.narrow(), story) is not none))
}

// Marks a story and all the older ones as read.
pub fn Pool.mark_through(edit self, edit set: Handle, story: u32) {
  spec before = (old self).marks(old set)

  proved require @holds(set)
  claim never panics
  claim @holds(set), @keeps_others(old self, old set, set)
  claim @marks(set).cutoff == max(before.cutoff, story)
  claim @marks(set).retirements_seen <= before.retirements_seen
  claim every other: u32 {
    @marks(set).stories.has(other) == (before.stories.has(other) and other > story)
  }

  claim @is_sparing(old self, old set, set), @is_compact(set)

  if set.is_wide() and @wide.has_few_through(set.wide(), story) {
    @wide.mark_through(set.wide(), story)
    return @shrink(edit set)
  }

  cutoff = max(@cutoff(set), story)
  if set.is_inline() {
    kept = in_handle.without(set.unpack(), member => member <= story)
    return @rebuild(edit set, cutoff, kept.members[..kept.size()])
  }

  var members = @members(set)
  members.retain(member => member > story)
  @rebuild(edit set, cutoff, members)
}

// Leaves just a cutoff.
pub inline fn Pool.reset(edit self, edit set: Handle, cutoff: u32) {
  proved require @holds(set)
  claim @holds(set), @keeps_others(old self, old set, set)
  claim set.is_inline(), @marks(set) == Marks { cutoff, stories: [] }

  @release(set)
  set = Handle.pack(Inline { cutoff, members: [vacant; max_inline] })
    else panic("any cutoff fits by itself")
}

inline fn Pool.add(edit self, edit set: Handle, member: u32) {
  spec before = (old self).marks(old set)

  proved require @holds(set), member != vacant
  claim never panics
  claim @holds(set), @keeps_others(old self, old set, set)
  claim @marks(set).cutoff == before.cutoff
  claim @marks(set).retirements_seen <= before.retirements_seen
  claim is_with(@marks(set).stories, before.stories, member)
  claim @is_sparing(old self, old set, set)
  claim if (old self).is_compact(old set) { @is_compact(set) }

  if @add_in_place(edit set, member) == :must_grow { return @grow(edit set, member) }
  proof part_fits(before.stories, @marks(set).stories, before.cutoff)
}

inline fn Pool.add_in_place(edit self, edit set: Handle, member: u32) -> NextMove {
  spec before = (old self).marks(old set)

  proved require @holds(set), member != vacant
  claim never panics
  claim result != :may_shrink
  claim if result == :stay {
    @has_edited(old self, old set, set) and is_with(@marks(set).stories, before.stories, member)
  } else {
    identical(self, old self) and set == old set and not before.stories.has(member)
  }

  if set.is_narrow() {
    added = @narrow.add(set.narrow(), member) else return :must_grow
    set = set.resized_by(added)
    :stay
  } else if set.is_inline() {
    set = in_handle.with_member(set, member) else return :must_grow
    :stay
  } else {
    if @wide.add(set.wide(), member) { :stay } else { :must_grow }
  }
}

fn Pool.remove(edit self, edit set: Handle, member: u32) {
  spec before = (old self).marks(old set)

  proved require @holds(set), member != vacant
  claim never panics
  claim @holds(set), @keeps_others(old self, old set, set)
  claim @marks(set).cutoff == before.cutoff
  claim @marks(set).retirements_seen <= before.retirements_seen
  claim is_without(@marks(set).stories, before.stories, member)
  claim not storage_of(set).is_larger_than(storage_of(old set))
  claim if (old self).is_compact(old set) { @is_compact(set) }

  if @remove_in_place(edit set, member) == :may_shrink { @shrink(edit set) }
  proof if not before.stories.has(member) {
    part_fits(before.stories, @marks(set).stories, before.cutoff)
  }
}

inline fn Pool.remove_in_place(edit self, edit set: Handle, member: u32) -> NextMove {
  spec before = (old self).marks(old set)

  proved require @holds(set), member != vacant
  claim never panics
  claim @has_edited(old self, old set, set), is_without(@marks(set).stories, before.stories, member)
  claim result
    == if before.stories.has(member) and not set.is_inline() { :may_shrink } else { :stay }

  if set.is_inline() {
    set = in_handle.packed_without(set.unpack(), other => other == member)
    :stay
  } else if set.is_narrow() {
    if not @narrow.remove(set.narrow(), member) { return :stay }
    set = set.resized_by(-1)
    :may_shrink
  } else {
    if @wide.remove(set.wide(), member) { :may_shrink } else { :stay }
  }
}

// Adds a member that doesn't fit in the set as it's stored now.
fn Pool.grow(edit self, edit set: Handle, member: u32) {
  spec before = (old self).marks(old set)

  proved require @holds(set), member != vacant, not before.stories.has(member)
  claim never panics
  claim @holds(set), @keeps_others(old self, old set, set)
  claim @marks(set).cutoff == before.cutoff
  claim @marks(set).retirements_seen <= before.retirements_seen
  claim is_with(@marks(set).stories, before.stories, member)
  claim @is_sparing(old self, old set, set), @is_compact(set)

  if set.is_inline() {
    marks = set.unpack()
    [a, b, c, d] = marks.members
    return @rebuild(edit set, marks.cutoff, [member, a, b, c, d][..marks.size() + 1])
  }

  var members = @members(set)
  members.push(member)
  @rebuild(edit set, @cutoff(set), members)
}

// Moves a set that has lost some members, if it may fit in its handle or takes far too much room. A
// large table waits until it's a quarter full, so that adding and removing one member can't copy it
// each time.
fn Pool.shrink(edit self, edit set: Handle) {
  spec before = (old self).marks(old set)

  proved require @holds(set), not set.is_inline()
  claim never panics
  claim @holds(set), @keeps_others(old self, old set, set)
  claim @marks(set).cutoff == before.cutoff
  claim @marks(set).retirements_seen <= before.retirements_seen
  claim same_stories(@marks(set).stories, before.stories)
  claim @is_within(set, storage_of(old set)), @is_compact(set)
  claim @has_moved_sparingly(old set, set)

  if @size(set) <= max(max_inline, 2 << class_of(set)) {
    @rebuild(edit set, @cutoff(set), @members(set))
    proof part_fits(@marks(set).stories, before.stories, before.cutoff)
  }
}

// Replaces a reader's marks, and stores them in the smallest form that they fit.
fn Pool.rebuild(edit self, edit set: Handle, cutoff: u32, members: [u32]) {
  spec adds_at_most_one = members.size <= (old self).marks(old set).stories.size + 1

  proved require @holds(set), is_set(members)
  claim never panics
  claim @holds(set), @keeps_others(old self, old set, set)
  claim @marks(set).cutoff == cutoff, @marks(set).retirements_seen == 0
  claim same_stories(@marks(set).stories, members)
  claim @is_compact(set), @marks(set).stories.size == members.size
  claim @has_moved_sparingly(old set, set)
  claim if adds_at_most_one { @is_sparing(old self, old set, set) }

  // A narrow table that it gave up is still free, unless it took all or half of one like it.
  claim if storage_of(old set) is :narrow(class) {
    @narrow.has_free(class) or (set.is_narrow() and set.narrow().class + 1 >= class)
  }

  @release(set)

  // Releasing first leaves a table that's large enough, even if the narrow slab is full.
  prove every room: Storage {
    if adds_at_most_one and (old self).is_within(set, room) { @can_spare(room, members.size) }
  }

  set = @store(cutoff, members)
  proof part_fits(members, @marks(set).stories, cutoff)
  proof lists.counts_of_same(members, @marks(set).stories, cutoff)
}

// Makes a new set, in the smallest form that it fits.
pub inline fn Pool.store(edit self, cutoff: u32, members: [u32]) -> Handle {
  proved require is_set(members)
  claim never panics
  claim @holds(result), @keeps_others(old self, Handle.empty(), result)
  claim @marks(result).cutoff == cutoff, @marks(result).retirements_seen == 0
  claim same_stories(@marks(result).stories, members)
  claim result.is_inline() == fits_handle(cutoff, members)
  claim storage_of(result).is_least_for(cutoff, members)
  claim @has_stored_in_turn(old self, result, cutoff, members)
  claim every room: Storage {
    if room.has_room_for(cutoff, members) and (old self).can_spare(room, members.size) {
      not storage_of(result).is_larger_than(room)
    }
  }

  claim @narrow.keeps_free_above(
    old @narrow,
    if result.is_narrow() { result.narrow().class + 1 } else { -1 },
  )

  if in_handle.pack(cutoff, members) is some(packed) { return packed }
  proof lists.size_fits_u32(members)
  if @narrow.store(cutoff, members) is some(narrow) {
    proof handle.narrow_comes_back(narrow)
    return Handle.of_narrow(narrow)
  }

  wide = @wide.store(table.class_for(members.size), cutoff, members)
  proof handle.wide_comes_back(wide)
  Handle.of_wide(wide)
}

inline fn Pool.release(edit self, set: Handle) {
  proved require @holds(set)
  claim @keeps_others(old self, set, Handle.empty())
  claim every class in 0..=handle.max_narrow_class {
    @narrow.has_free(class) == ((old @narrow).has_free(class) or storage_of(set) == :narrow(class))
  }

  if set.is_narrow() { @narrow.release(set.narrow()) }
  if set.is_wide() { @wide.release(set.wide()) }
}
