// Sets that are small enough to live inside their handles, and so need no slab. handle.stet says
// how their bits are laid out.

part proofs/in_handle

import ../catalog { Catalog }
import ../proofs/lists { count_through, is_set, same_stories }
import ../window
import ./bucket { vacant }
import ./handle { Handle, Inline, Members, max_inline }
import ./marks as model { Marks }
import ./storage { fits_handle }
import ./summary { Summary, summarize }

// Packs members that are in any order, or returns none if no order fits.
pub fn pack(cutoff: u32, members: [u32]) -> Handle? {
  proved require is_set(members)
  claim never panics
  claim (result is not none) == fits_handle(cutoff, members)
  claim if result is some(set) {
    set.is_inline()
      and is_tidy(set.unpack().members)
      and set.unpack().cutoff == cutoff
      and same_stories(stories_of(set.unpack().members), members)
  }

  if members.size > max_inline { return none }

  var sorted: Members = [vacant; max_inline]
  for member in members { sorted[members.count(other => other > member)] = member }
  Handle.pack(Inline { cutoff, members: sorted })
}

// Returns the set with a member added, or none if there's no room for it.
pub inline fn with_member(set: Handle, member: u32) -> Handle? {
  marks = set.unpack()
  if is_among(marks.members, member) { return set }

  [a, b, c, last] = marks.members
  if last != vacant { return none }
  Handle.pack(Inline { ..marks, members: [member, a, b, c] })
}

pub inline fn packed_without(marks: Inline, is_unwanted: fn(u32) -> Bool) -> Handle {
  proved require is_tidy(marks.members)

  Handle.pack(without(marks, is_unwanted)) else panic("fewer members never need more room")
}

pub inline fn without(marks: Inline, is_unwanted: fn(u32) -> Bool) -> Inline {
  proved require is_tidy(marks.members)
  claim is_tidy(result.members), result.cutoff == marks.cutoff
  claim if marks.fits() { result.fits() }
  claim every story: u32 {
    stories_of(result.members).has(story)
      == (stories_of(marks.members).has(story) and not is_unwanted(story))
  }

  var kept: Members = [vacant; max_inline], size = 0
  for member in marks.members {
    is_kept = not is_unwanted(member)
    kept[size] = if is_kept { member } else { vacant }
    size += Int(is_kept)
  }

  Inline { ..marks, members: kept }
}

// Returns a mask of the members that are in a window.
pub inline fn mask_from(members: Members, start: u32) -> u64 {
  var mask: u64 = 0
  for member in members { mask |= window.bit_of(member, start) }
  mask
}

// Returns none if the set has a retired story.
pub inline fn summary_if_clear(set: Handle, catalog: Catalog) -> Summary? {
  proved require set.is_inline(), is_tidy(set.unpack().members)
  proved require inline_marks(set).agrees_with(catalog)
  claim never panics
  claim (result is not none) == catalog.are_live(inline_marks(set).stories)
  claim if result is some(found) { found.describes(inline_marks(set), catalog) }

  marks = set.unpack()
  proof retired_inside_handle(marks.members, catalog)
  if any_retired(marks.members, catalog.flags) { return none }

  marked_unread = count_up_to(marks.members, marks.cutoff)
  proof count_inside_handle(marks.members, marks.cutoff)
  proof model.count_by_exceptions(inline_marks(set), catalog, catalog.newest)
  summarize(catalog, marks.cutoff, marks.size(), marked_unread, newest_of(marks.members))
}

// A quicker way for the commonest sets, which have no cutoff and at most four stories of 16 bits.
// It takes any handle, and returns none for the other kinds too.
pub inline fn short_summary(set: Handle, catalog: Catalog) -> Summary? {
  proved require not set.is_inline() or is_tidy(set.unpack().members)
  proved require not set.is_inline() or inline_marks(set).agrees_with(catalog)
  claim never panics
  claim if result is some(found) {
    set.is_inline() and found.describes(inline_marks(set), catalog)
  }

  if not set.is_short() { return none }

  members = set.short_members()
  if any_retired(members, catalog.retired_flags(0)) { return none }
  prove set.short_size() == stories_of(members).size
  proof model.count_by_exceptions(inline_marks(set), catalog, catalog.newest)
  Summary { unread_count: catalog.live_count() - set.short_size(), newest_mark: newest_of(members) }
}

// Counts the members that are no newer than the cutoff. A vacant place holds 0, which mustn't
// count. Taking 1 away wraps that around to the largest u32, so one comparison makes both tests.
inline fn count_up_to(members: Members, cutoff: u32) -> Size {
  members.count(member => member -% 1 < cutoff)
}

// These look at every member, since stopping early would often be mispredicted.
pub inline fn is_among(members: Members, member: u32) -> Bool {
  [a, b, c, d] = members
  (a == member) | (b == member) | (c == member) | (d == member)
}

inline fn any_retired(members: Members, flags: [u8]) -> Bool {
  [a, b, c, d] = members
  (flags[a] | flags[b] | flags[c] | flags[d]) != 0
}

inline fn newest_of(members: Members) -> u32 {
  [a, b, c, d] = members
  max(max(a, b), max(c, d))
}
