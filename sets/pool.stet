// The memory that all the readers share. A reader's marks are a cutoff and a set: the stories up to
// the cutoff are read and the later ones are unread, apart from the set's, which are the other way
// around. They start inside a handle, and move between there and a table as they grow and shrink.
//
// A handle owns its table, so there must be only one copy of it, and it's only good for its own
// pool. That's why this module isn't part of the package's interface.

import ../catalog { Catalog }
import ../window
import ./bucket { vacant }
import ./handle { Handle, Inline, Members, max_inline, narrow_positions }
import ./narrow { Extent, Limit, NarrowSlab }
import ./table
import ./wide { WideSlab }

pub type Pool { narrow: NarrowSlab, wide: WideSlab }

// What's learned about a reader's marks while they're cleared of retired stories.
pub data Summary {
  unread_count: Size,

  // Neither the cutoff nor any member is newer than this, so the stories after it are unread.
  newest_mark: u32,
}

// Tests lower the limit, to fill the narrow slab with less than 512 MB.
pub fn Pool.new(narrow_limit: Limit = narrow_positions) -> Pool {
  Pool { narrow: NarrowSlab.new(narrow_limit), wide: WideSlab.new() }
}

pub fn Pool.slab_bytes(self) -> Size { @narrow.bytes() + @wide.bytes() }

pub inline fn Pool.prefetch(self, extent: Extent) { @narrow.prefetch(extent) }

// How many members there's room for in a set's table, or 0 if it has none.
pub fn table_capacity(set: Handle) -> Size {
  if set.is_inline() { 0 } else { table.capacity(class_of(set)) }
}

inline fn class_of(set: Handle) -> Size {
  if set.is_narrow() { set.narrow().class } else { set.place().class }
}

pub fn Pool.size(self, set: Handle) -> Size {
  if set.is_inline() { return set.unpack().size() }
  if set.is_narrow() { set.narrow().size } else { @wide.header(set.place()).size }
}

pub inline fn Pool.cutoff(self, set: Handle) -> u32 {
  if set.is_narrow() { return set.narrow().cutoff() }
  if set.is_inline() { set.unpack().cutoff } else { @wide.header(set.place()).cutoff }
}

pub inline fn Pool.has(self, set: Handle, member: u32) -> Bool {
  if set.is_inline() { return is_among(set.unpack().members, member) }
  if set.is_narrow() { @narrow.has(set.narrow(), member) } else { @wide.has(set.place(), member) }
}

// Looks up each of a page's stories, having worked out just once how the set is stored.
pub inline fn Pool.look_up_each<T>(
  self,
  set: Handle,
  page: [T],
  number_of: fn(T) -> u32,
  report: fn(T, Bool),
) {
  if set.is_inline() {
    members = set.unpack().members
    for story in page { report(story, is_among(members, number_of(story))) }
  } else if set.is_narrow() {
    narrow = set.narrow()
    for story in page { report(story, @narrow.has(narrow, number_of(story))) }
  } else {
    place = set.place()
    for story in page { report(story, @wide.has(place, number_of(story))) }
  }
}

// Returns a mask of the members that are in a window.
pub inline fn Pool.mask_from(self, set: Handle, start: u32) -> u64 {
  if set.is_narrow() { return @narrow.mask_from(set.narrow(), start) }
  if set.is_wide() { return @wide.mask_from(set.place(), start) }

  var mask: u64 = 0
  for member in set.unpack().members { mask |= window.bit_of(member, start) }
  mask
}

fn Pool.members(self, set: Handle) -> List<u32> {
  if set.is_inline() {
    return set.unpack().members.filter(member => member != vacant)
  }

  if set.is_narrow() { @narrow.members(set.narrow()) } else { @wide.members(set.place()) }
}

// Returns the summary of a short handle that has no retired story, or else none.
pub inline fn short_summary(set: Handle, catalog: Catalog) -> Summary? {
  if not set.is_short() { return none }

  members = set.short_members()
  if any_retired(members, catalog.retired_flags(0)) { return none }
  Summary { unread_count: catalog.live_count() - set.short_size(), newest_mark: newest_of(members) }
}

// Takes the retired stories out of a set.
pub inline fn Pool.clear_retired(edit self, edit set: Handle, catalog: Catalog) -> Summary {
  @summary_if_clear(set, catalog) else @remove_retired(edit set, catalog)
}

// Returns none if the set may have a retired story.
inline fn Pool.summary_if_clear(self, set: Handle, catalog: Catalog) -> Summary? {
  if set.is_narrow() {
    narrow = set.narrow()
    scan = @narrow.scan(narrow, catalog)
    if scan.has_retired { return none }
    summarize(catalog, narrow.cutoff(), narrow.size, scan.marked_unread, scan.newest)
  } else if set.is_inline() {
    marks = set.unpack()
    if any_retired(marks.members, catalog.flags) { return none }
    marked_unread = marks.members.count(member => member -% 1 < marks.cutoff)
    summarize(catalog, marks.cutoff, marks.size(), marked_unread, newest_of(marks.members))
  } else {
    header = @wide.header(set.place())
    if header.retirements_seen < catalog.retired.size { return none }
    summarize(catalog, header.cutoff, header.size, header.marked_unread, header.newest)
  }
}

fn Pool.remove_retired(edit self, edit set: Handle, catalog: Catalog) -> Summary {
  if set.is_inline() {
    set = packed_without(set.unpack(), member => catalog.is_retired(member))
  } else if set.is_narrow() {
    set = set.resized_by(-@narrow.remove_retired(set.narrow(), catalog))
    @shrink(edit set)
  } else if @wide.remove_retired(set.place(), catalog) {
    @shrink(edit set)
  }

  if set.is_wide() { @wide.note_clear(set.place(), catalog) }
  @summary_if_clear(set, catalog) else panic("the retired stories have just been removed")
}

inline fn summarize(
  catalog: Catalog,
  cutoff: u32,
  size: Size,
  marked_unread: Size,
  newest_member: u32,
) -> Summary {
  marked_read = size - marked_unread
  unread_count = catalog.live_after(cutoff) - marked_read + marked_unread
  Summary { unread_count, newest_mark: max(cutoff, newest_member) }
}

// Marks one story. The set should have been cleared of retired stories, or it may grow needlessly.
pub fn Pool.mark(edit self, edit set: Handle, story: u32, is_read: Bool) {
  require story != vacant

  if is_read == (story <= @cutoff(set)) { @remove(edit set, story) } else { @add(edit set, story) }
}

// Marks a story and all the older ones as read.
pub fn Pool.mark_through(edit self, edit set: Handle, story: u32) {
  cutoff = max(@cutoff(set), story)
  if set.is_inline() {
    kept = without(set.unpack(), member => member <= story)
    return @rebuild(edit set, cutoff, kept.members[..kept.size()])
  }

  var members = @members(set)
  members.retain(member => member > story)
  @rebuild(edit set, cutoff, members)
}

// Leaves just a cutoff.
pub inline fn Pool.reset(edit self, edit set: Handle, cutoff: u32) {
  @release(set)
  set = Handle.pack(Inline { cutoff, members: [vacant; max_inline] })
    else panic("any cutoff fits by itself")
}

inline fn Pool.add(edit self, edit set: Handle, member: u32) {
  if set.is_narrow() {
    if @narrow.add(set.narrow(), member) is some(added) {
      set = set.resized_by(added)
      return
    }
  } else if set.is_inline() {
    marks = set.unpack()
    if is_among(marks.members, member) { return }

    [a, b, c, last] = marks.members
    longer = Inline { ..marks, members: [member, a, b, c] }
    if last == vacant and Handle.pack(longer) is some(packed) {
      set = packed
      return
    }
  } else if @wide.add(set.place(), member) {
    return
  }

  @grow(edit set, member)
}

fn Pool.remove(edit self, edit set: Handle, member: u32) {
  if set.is_inline() {
    set = packed_without(set.unpack(), other => other == member)
  } else if set.is_narrow() {
    if not @narrow.remove(set.narrow(), member) { return }
    set = set.resized_by(-1)
    @shrink(edit set)
  } else if @wide.remove(set.place(), member) {
    @shrink(edit set)
  }
}

// Adds a member that doesn't fit in the set as it's stored now.
fn Pool.grow(edit self, edit set: Handle, member: u32) {
  if set.is_inline() {
    marks = set.unpack()
    [a, b, c, d] = marks.members
    return @rebuild(edit set, marks.cutoff, [member, a, b, c, d][..marks.size() + 1])
  }

  var members = @members(set)
  members.push(member)
  @rebuild(edit set, @cutoff(set), members)
}

// Moves a set that has lost some members, if it may fit in its handle or takes far too much room. A
// large table waits until it's a quarter full, so that adding and removing one member can't copy it
// each time.
fn Pool.shrink(edit self, edit set: Handle) {
  if @size(set) <= max(max_inline, 2 << class_of(set)) {
    @rebuild(edit set, @cutoff(set), @members(set))
  }
}

// Replaces a reader's marks, and stores them in the smallest form that they fit.
fn Pool.rebuild(edit self, edit set: Handle, cutoff: u32, members: [u32]) {
  @release(set)
  set = pack(cutoff, members)
    else @narrow.store(cutoff, members).map(narrow => Handle.of_narrow(narrow))
    else Handle.at(@wide.store(table.class_for(members.size), cutoff, members))
}

inline fn Pool.release(edit self, set: Handle) {
  if set.is_narrow() { @narrow.release(set.narrow()) }
  if set.is_wide() { @wide.release(set.place()) }
}

// Packs members that are in any order, or returns none if no order fits.
fn pack(cutoff: u32, members: [u32]) -> Handle? {
  if members.size > max_inline { return none }

  var sorted: Members = [vacant; max_inline]
  for member in members { sorted[members.count(other => other > member)] = member }
  Handle.pack(Inline { cutoff, members: sorted })
}

inline fn packed_without(marks: Inline, is_unwanted: fn(u32) -> Bool) -> Handle {
  Handle.pack(without(marks, is_unwanted)) else panic("fewer members never need more room")
}

inline fn without(marks: Inline, is_unwanted: fn(u32) -> Bool) -> Inline {
  var kept: Members = [vacant; max_inline], size = 0
  for member in marks.members {
    is_kept = not is_unwanted(member)
    kept[size] = if is_kept { member } else { vacant }
    size += Int(is_kept)
  }

  Inline { ..marks, members: kept }
}

// These look at every member, since stopping early would often be mispredicted.
inline fn is_among(members: Members, member: u32) -> Bool {
  [a, b, c, d] = members
  (a == member) | (b == member) | (c == member) | (d == member)
}

inline fn any_retired(members: Members, flags: [u8]) -> Bool {
  [a, b, c, d] = members
  (flags[a] | flags[b] | flags[c] | flags[d]) != 0
}

inline fn newest_of(members: Members) -> u32 {
  [a, b, c, d] = members
  max(max(a, b), max(c, d))
}
