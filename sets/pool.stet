// The memory that all the readers share. A reader's marks are a cutoff and a set: the stories up to
// the cutoff are read and the later ones are unread, apart from the set's, which are the other way
// around. They start inside a handle, and move between there and a table as they grow and shrink.
//
// A handle owns its table, so there must be only one copy of it, and it's only good for its own
// pool. That's why this module isn't part of the package's interface.
//
// This file reads and marks sets. in_handle.stet, narrow.stet and wide.stet each store them one
// way.

part pool/clearing, pool/moving, pool/rules, proofs/pool

import ../catalog { Catalog }
import ../proofs/lists { count_through, is_set, is_union, is_with, is_without, same_stories }
import ../window { window_size }
import ./bucket { bucket_slots, vacant }
import ./handle { Handle, Inline, max_inline, narrow_positions }
import ./in_handle { inline_marks, is_among, is_tidy }
import ./marks as model { Marks }
import ./narrow { Extent, Limit, NarrowSlab }
import ./storage { Storage, fits_handle, fits_narrow, max_narrow_size, part_fits, storage_of }
import ./summary { Summary, summarize }
import ./table
import ./wide { Header, WideSlab }

pub type Pool { narrow: NarrowSlab, wide: WideSlab }

// What a set needs after an edit that leaves it where it is.
type NextMove =
  | stay
  | must_grow   // There was no room, so nothing has changed.
  | may_shrink  // It has a table, which may now be too large.

// Tests lower the limit, to fill the narrow slab with less than 512 MB.
pub fn Pool.new(narrow_limit: Limit = narrow_positions) -> Pool {
  Pool { narrow: NarrowSlab.new(narrow_limit), wide: WideSlab.new() }
}

pub fn Pool.slab_bytes(self) -> Size { @narrow.bytes() + @wide.bytes() }

pub inline fn Pool.prefetch(self, extent: Extent) { @narrow.prefetch(extent) }

// How many members there's room for in a set's table, or 0 if it has none.
pub fn table_capacity(set: Handle) -> Size {
  if set.is_inline() { 0 } else { table.capacity(class_of(set)) }
}

inline fn class_of(set: Handle) -> Size {
  if set.is_narrow() { set.narrow().class } else { set.wide().class }
}

pub fn Pool.size(self, set: Handle) -> Size {
  proved require @holds(set)
  claim result == @marks(set).stories.size

  if set.is_inline() { return set.unpack().size() }
  if set.is_narrow() { set.narrow().size } else { @wide.header(set.wide()).size }
}

pub inline fn Pool.cutoff(self, set: Handle) -> u32 {
  proved require @holds(set)
  claim never panics
  claim result == @marks(set).cutoff

  if set.is_narrow() { return set.narrow().cutoff() }
  if set.is_inline() { set.unpack().cutoff } else { @wide.header(set.wide()).cutoff }
}

pub inline fn Pool.has(self, set: Handle, member: u32) -> Bool {
  proved require @holds(set), member != vacant
  claim result == @marks(set).stories.has(member)

  if set.is_inline() { return is_among(set.unpack().members, member) }
  if set.is_narrow() { @narrow.has(set.narrow(), member) } else { @wide.has(set.wide(), member) }
}

// Looks up each of a page's stories, having worked out just once how the set is stored. It reports
// each one's place on the page, the story, and whether it's in the set.
pub inline fn Pool.look_up_each<T>(
  self,
  set: Handle,
  page: [T],
  number_of: fn(T) -> u32,
  report: fn(Int, T, Bool),
) {
  proved require @holds(set), every story in page { number_of(story) != vacant }

  if set.is_inline() {
    members = set.unpack().members
    for at, story in page { report(at, story, is_among(members, number_of(story))) }
  } else if set.is_narrow() {
    narrow = set.narrow()
    for at, story in page { report(at, story, @narrow.has(narrow, number_of(story))) }
  } else {
    wide = set.wide()
    for at, story in page { report(at, story, @wide.has(wide, number_of(story))) }
  }
}

// Returns a mask of the members that are in a window.
pub inline fn Pool.mask_from(self, set: Handle, start: u32) -> u64 {
  proved require @holds(set), 1 <= start, start + window_size <= 1 << 32
  claim never panics
  claim every bit in 0..window_size {
    has_bit(result, bit) == @marks(set).stories.has(u32(start + bit))
  }

  if set.is_narrow() { return @narrow.mask_from(set.narrow(), start) }
  if set.is_wide() { return @wide.mask_from(set.wide(), start) }
  in_handle.mask_from(set.unpack().members, start)
}

pub fn Pool.members(self, set: Handle) -> List<u32> {
  proved require @holds(set)
  claim never panics
  claim result == @marks(set).stories

  if set.is_inline() {
    return set.unpack().members.filter(member => member != vacant)
  }

  if set.is_narrow() { @narrow.members(set.narrow()) } else { @wide.members(set.wide()) }
}

// Marks one story. The set should have been cleared of retired stories, or it may grow needlessly.
pub fn Pool.mark(edit self, edit set: Handle, story: u32, is_read: Bool) {
  require story != vacant

  spec before = (old self).marks(old set)

  proved require @holds(set)
  claim never panics
  claim @holds(set), @keeps_others(old self, old set, set)
  claim @marks(set).cutoff == before.cutoff
  claim @marks(set).retirements_seen <= before.retirements_seen
  claim every other: u32 {
    @marks(set).stories.has(other)
      == if other == story {
        is_read != (story <= before.cutoff)
      } else {
        before.stories.has(other)
      }
  }

  claim @is_sparing(old self, old set, set)
  claim if (old self).is_compact(old set) { @is_compact(set) }

  if is_read == (story <= @cutoff(set)) { @remove(edit set, story) } else { @add(edit set, story) }
}

// Marks a page's stories as read, and takes the retired stories out of the set. It moves at most
// once, when it's known what it will hold.
pub fn Pool.mark_page(edit self, edit set: Handle, page: [u32], catalog: Catalog) -> Summary {
  spec before = (old self).marks(old set)

  proved require @holds(set), before.agrees_with(catalog), @is_compact(set), catalog.has_all(page)
  claim never panics
  claim @holds(set), @keeps_others(old self, old set, set)
  claim @marks(set).cutoff == before.cutoff
  claim every story: u32 {
    @marks(set).stories.has(story)
      == (catalog.is_live(story)
        and if page.has(story) { story > before.cutoff } else { before.stories.has(story) })
  }

  claim @marks(set).agrees_with(catalog), result.describes(@marks(set), catalog)
  claim @has_moved_sparingly(old set, set), @is_compact(set)
  claim Pool.store.calls.size <= 1

  cutoff = @cutoff(set)
  _ = @remove_retired_in_place(edit set, catalog)
  @remove_all_in_place(edit set, page.filter(story => story <= cutoff))
  @add_all(edit set, page.filter(story => story > cutoff and not catalog.is_retired(story)))
  @finish_clearing(set, catalog)
}

// Leaves the set where it is, even if that's now too large.
fn Pool.remove_all_in_place(edit self, edit set: Handle, stories: [u32]) {
  spec before = (old self).marks(old set)

  proved require @holds(set), not stories.has(vacant)
  claim never panics
  claim @has_edited(old self, old set, set)
  claim every other: u32 {
    @marks(set).stories.has(other) == (before.stories.has(other) and not stories.has(other))
  }

  for story in stories { _ = @remove_in_place(edit set, story) }
}

// Adds stories to a set, and moves it if that leaves it too little room or far too much.
fn Pool.add_all(edit self, edit set: Handle, stories: [u32]) {
  spec before = (old self).marks(old set)

  proved require @holds(set), not stories.has(vacant)
  claim never panics
  claim @holds(set), @keeps_others(old self, old set, set)
  claim @marks(set).cutoff == before.cutoff
  claim @marks(set).retirements_seen <= before.retirements_seen
  claim is_union(@marks(set).stories, before.stories, stories)
  claim @has_moved_sparingly(old set, set), @is_compact(set)
  claim Pool.store.calls.size <= 1

  added = @missing_from(set, stories)
  if not @has_table_for(set, added) {
    return @rebuild(edit set, @cutoff(set), @members(set) + added)
  }

  for _done, story in added {
    invariant @has_edited(old self, old set, set) and @has_table_for(set, added[_done..])
    invariant is_union(@marks(set).stories, before.stories, added[.._done])

    _ = @add_in_place(edit set, story)
  }

  @shrink(edit set)
}

// Returns the stories that a set doesn't have, once each, since no others need room.
fn Pool.missing_from(self, set: Handle, stories: [u32]) -> List<u32> {
  proved require @holds(set), not stories.has(vacant)
  claim never panics
  claim is_set(result)
  claim every story: u32 {
    result.has(story) == (stories.has(story) and not @marks(set).stories.has(story))
  }

  var missing = List<u32>()
  for _done, story in stories {
    invariant every other: u32 {
      missing.has(other) == (stories[.._done].has(other) and not @marks(set).stories.has(other))
    }

    if not @has(set, story) { missing.push(story) }
  }

  without_repeats(missing)
}

fn without_repeats(take stories: List<u32>) -> List<u32> {
  claim result.all_distinct(story => story), same_stories(result, old stories)

  stories.sort_by_int(story => Int(story))
  stories.dedup()
  stories
}

// Whether a set has a table that can take these new members too.
fn Pool.has_table_for(self, set: Handle, added: [u32]) -> Bool {
  proved require @holds(set)

  not set.is_inline()
    and @size(set) + added.size <= table_capacity(set)
    and (set.is_wide() or added.all(story => narrow.slot_for(set.narrow(), story) is not none))
}

// Marks a story and all the older ones as read.
pub fn Pool.mark_through(edit self, edit set: Handle, story: u32) {
  spec before = (old self).marks(old set)

  proved require @holds(set)
  claim never panics
  claim @holds(set), @keeps_others(old self, old set, set)
  claim @marks(set).cutoff == max(before.cutoff, story)
  claim @marks(set).retirements_seen <= before.retirements_seen
  claim every other: u32 {
    @marks(set).stories.has(other) == (before.stories.has(other) and other > story)
  }

  claim @is_sparing(old self, old set, set), @is_compact(set)

  if set.is_wide() and @wide.has_few_through(set.wide(), story) {
    @wide.mark_through(set.wide(), story)
    return @shrink(edit set)
  }

  cutoff = max(@cutoff(set), story)
  if set.is_inline() {
    kept = in_handle.without(set.unpack(), member => member <= story)
    return @rebuild(edit set, cutoff, kept.members[..kept.size()])
  }

  var members = @members(set)
  members.retain(member => member > story)
  @rebuild(edit set, cutoff, members)
}

// Leaves just a cutoff.
pub inline fn Pool.reset(edit self, edit set: Handle, cutoff: u32) {
  proved require @holds(set)
  claim @holds(set), @keeps_others(old self, old set, set)
  claim set.is_inline(), @marks(set) == Marks { cutoff, stories: [] }

  @release(set)
  set = Handle.pack(Inline { cutoff, members: [vacant; max_inline] })
    else panic("any cutoff fits by itself")
}

inline fn Pool.add(edit self, edit set: Handle, member: u32) {
  spec before = (old self).marks(old set)

  proved require @holds(set), member != vacant
  claim never panics
  claim @holds(set), @keeps_others(old self, old set, set)
  claim @marks(set).cutoff == before.cutoff
  claim @marks(set).retirements_seen <= before.retirements_seen
  claim is_with(@marks(set).stories, before.stories, member)
  claim @is_sparing(old self, old set, set)
  claim if (old self).is_compact(old set) { @is_compact(set) }

  if @add_in_place(edit set, member) == :must_grow { return @grow(edit set, member) }
  proof part_fits(before.stories, @marks(set).stories, before.cutoff)
}

inline fn Pool.add_in_place(edit self, edit set: Handle, member: u32) -> NextMove {
  spec before = (old self).marks(old set)

  proved require @holds(set), member != vacant
  claim never panics
  claim result != :may_shrink
  claim if result == :stay {
    @has_edited(old self, old set, set) and is_with(@marks(set).stories, before.stories, member)
  } else {
    identical(self, old self) and set == old set and not before.stories.has(member)
  }

  if set.is_narrow() {
    added = @narrow.add(set.narrow(), member) else return :must_grow
    set = set.resized_by(added)
    :stay
  } else if set.is_inline() {
    set = in_handle.with_member(set, member) else return :must_grow
    :stay
  } else {
    if @wide.add(set.wide(), member) { :stay } else { :must_grow }
  }
}

fn Pool.remove(edit self, edit set: Handle, member: u32) {
  spec before = (old self).marks(old set)

  proved require @holds(set), member != vacant
  claim never panics
  claim @holds(set), @keeps_others(old self, old set, set)
  claim @marks(set).cutoff == before.cutoff
  claim @marks(set).retirements_seen <= before.retirements_seen
  claim is_without(@marks(set).stories, before.stories, member)
  claim not storage_of(set).is_larger_than(storage_of(old set))
  claim if (old self).is_compact(old set) { @is_compact(set) }

  if @remove_in_place(edit set, member) == :may_shrink { @shrink(edit set) }
  proof if not before.stories.has(member) {
    part_fits(before.stories, @marks(set).stories, before.cutoff)
  }
}

inline fn Pool.remove_in_place(edit self, edit set: Handle, member: u32) -> NextMove {
  spec before = (old self).marks(old set)

  proved require @holds(set), member != vacant
  claim never panics
  claim @has_edited(old self, old set, set), is_without(@marks(set).stories, before.stories, member)
  claim result
    == if before.stories.has(member) and not set.is_inline() { :may_shrink } else { :stay }

  if set.is_inline() {
    set = in_handle.packed_without(set.unpack(), other => other == member)
    :stay
  } else if set.is_narrow() {
    if not @narrow.remove(set.narrow(), member) { return :stay }
    set = set.resized_by(-1)
    :may_shrink
  } else {
    if @wide.remove(set.wide(), member) { :may_shrink } else { :stay }
  }
}
