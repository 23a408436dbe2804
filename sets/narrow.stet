// Small tables whose slots take 16 bits, in one shared slab. A slot says how far its story is past
// the table's base. These tables have no header: the handle has their base, cutoff and size, and
// they're short enough to scan for anything else.

part proofs/narrow

import ../catalog { Catalog }
import ../proofs/lists { count_through, is_set, is_with, is_without, same_stories, shifted }
import ../window { window_size }
import ./bucket { Bucket, bucket_slots, vacant }
import ./handle {
  Narrow, NarrowClass, base_step, is_aligned, is_base, max_narrow_class, narrow_bases,
  narrow_positions,
}
import ./table

const bucket_bytes = 16
const last_base = (narrow_bases - 1) * base_step

// Enough about a table to prefetch it: the position of its first cache line, which is a multiple of
// 4, plus the power of 2 that says how many lines it has.
pub type Extent = Int where 0 <= it < narrow_positions

// How many buckets a slab may have. A handle can't hold a later position.
pub type Limit = Int where 0 <= it <= narrow_positions

// `free` has the positions of the tables that no set is using, by class.
pub type NarrowSlab {
  buckets: List<Bucket<u16>>,
  limit: Limit,
  pub readonly free: [List<u32>; max_narrow_class + 1],
}
  claim @buckets.size <= @limit
  // The free tables are inside the slab, and no two of them overlap.
  claim every class, positions in @free {
    every position in positions {
      is_aligned(position, class) and position + (1 << class) <= @buckets.size
    }
  }
  claim are_apart(@free)

// Whether a place is inside the slab, and overlaps no free table.
spec fn NarrowSlab.is_taken(self, start: Int, end: Int) -> Bool {
  end <= @buckets.size and every class, positions in @free {
    every position in positions { end <= position or position + (1 << class) <= start }
  }
}

spec fn NarrowSlab.table_of(self, set: Narrow) -> [Bucket<u16>] {
  if set.end() <= @buckets.size { @buckets[set.position..set.end()] } else { [] }
}

pub spec fn NarrowSlab.stories(self, set: Narrow) -> [u32] { stories_in(@table_of(set), set.base) }

// Whether a handle's fields describe a table that's in use.
pub spec fn NarrowSlab.holds(self, set: Narrow) -> Bool {
  claim if result {
    is_set(@stories(set))
      and @stories(set).size == set.size
      and reaches(set.base, set.cutoff(), @stories(set))
  }

  set.fits()
    and @is_taken(set.position, set.end())
    and table.is_valid(@table_of(set))
    and set.size == table.contents(@table_of(set)).size
    and set.size <= table.capacity(set.class)
}

// Whether a slot that counts from this base can hold each story, and the cutoff if there is one.
pub spec fn reaches(base: Int, cutoff: u32, stories: [u32]) -> Bool {
  is_base(base)
    and (cutoff == 0 or base < cutoff < base + (1 << 16))
    and every story in stories { base < story < base + (1 << 16) }
}

pub spec fn can_be_narrow(cutoff: u32, stories: [u32]) -> Bool {
  any base: u32 { reaches(base, cutoff, stories) }
}

pub spec fn NarrowSlab.has_free(self, class: Int) -> Bool {
  0 <= class <= max_narrow_class and @free[class].size > 0
}

// Whether a table can start at a multiple of its length after all the others, and end by the limit.
spec fn NarrowSlab.has_room_at_end(self, class: Int) -> Bool {
  0 <= class <= max_narrow_class and any start in @buckets.size..@limit {
    is_aligned(start, class) and start + (1 << class) <= @limit
  }
}

spec fn NarrowSlab.has_no_free(self) -> Bool {
  every class in 0..=max_narrow_class { not @has_free(class) }
}

// Whether all 512 MB are in use.
pub spec fn NarrowSlab.is_full(self) -> Bool {
  @buckets.size * bucket_bytes == 512 << 20 and @has_no_free()
}

// Whether no table is free, and the rest of the 512 MB divides exactly into tables for this many
// members, or for any fewer.
pub spec fn NarrowSlab.is_gapless_for(self, size: Int) -> Bool {
  @limit == narrow_positions and @has_no_free() and every class in 1..=max_narrow_class {
    if size > table.capacity(class - 1) { is_aligned(@buckets.size, class) }
  }
}

pub spec fn NarrowSlab.keeps_free_above(self, before: NarrowSlab, class: Int) -> Bool {
  every larger in class + 1..=max_narrow_class { @has_free(larger) == before.has_free(larger) }
}

// Whether a table is still in use, and just as it was.
pub spec fn NarrowSlab.keeps(self, before: NarrowSlab, set: Narrow) -> Bool {
  @is_taken(set.position, set.end()) and @table_of(set) == before.table_of(set)
}

pub spec fn NarrowSlab.keeps_all_but(self, before: NarrowSlab, set: Narrow) -> Bool {
  every other: Narrow {
    if before.is_taken(other.position, other.end()) and other.is_apart_from(set) {
      @keeps(before, other)
    }
  }
}

// Whether a new table has left all the earlier ones alone.
pub spec fn NarrowSlab.has_added(
  self,
  before: NarrowSlab,
  position: Size,
  class: NarrowClass,
) -> Bool {
  end = position + (1 << class)
  is_aligned(position, class) and @is_taken(position, end) and every other: Narrow {
    if before.is_taken(other.position, other.end()) {
      (end <= other.position or other.end() <= position) and @keeps(before, other)
    }
  }
}

// Whether just one table's members have changed, and it has this many more.
pub spec fn NarrowSlab.has_edited(self, before: NarrowSlab, set: Narrow, change: Int) -> Bool {
  0 <= set.size + change <= table.capacity(set.class)
    and @holds(Narrow { ..set, size: set.size + change })
    and @keeps_all_but(before, set)
    and @free == before.free
}

// What a scan found. `marked_unread` counts the members that are no newer than the cutoff.
pub data Scan { has_retired: Bool, marked_unread: Size, newest: u32 }

pub fn NarrowSlab.new(limit: Limit = narrow_positions) -> NarrowSlab {
  NarrowSlab { buckets: [], limit, free: [[], [], [], [], [], []] }
}

pub fn NarrowSlab.bytes(self) -> Size { @buckets.size * bucket_bytes }

inline fn NarrowSlab.table_at(self, set: Narrow) -> edit [Bucket<u16>] {
  @buckets[set.position..set.position + (1 << set.class)]
}

// Makes a table of different members. Returns none if they're too many or too far apart, or if the
// slab has no position left that a handle could hold.
pub fn NarrowSlab.store(edit self, cutoff: u32, members: [u32]) -> Narrow? {
  proved require is_set(members), members.size <= u32.max_value()
  claim never panics
  claim if result is some(made) {
    @holds(made)
      and @has_added(old self, made.position, made.class)
      and same_stories(@stories(made), members)
      and made.cutoff() == cutoff
      and made.size == members.size
  } else {
    identical(self, old self)
  }

  // It takes the smallest table that will do, and isn't refused if one's free or can be split off.
  spec needed = table.class_for(members.size)

  claim if result is some(made) {
    made.class == needed and @keeps_free_above(old self, needed + 1)
  }

  claim if can_be_narrow(cutoff, members)
      and ((old self).has_free(needed) or (old self).has_free(needed + 1)) {
    result is not none
  }

  // Tables that come largest first leave no gap, so none is refused until the slab is full.
  claim if (old self).is_gapless_for(members.size) {
    @is_gapless_for(members.size)
      and (result is not none)
        == (needed <= max_narrow_class
          and can_be_narrow(cutoff, members)
          and not (old self).is_full())
  }

  class = try NarrowClass.of(table.class_for(members.size))
  base = try base_for(cutoff, members)
  position = try @allocate(class)
  set = Narrow {
    class,
    position,
    size: members.size,
    base,
    cutoff_slot: if cutoff == 0 { 0 } else { u16(cutoff - base) },
  }

  fill(edit @table_at(set), base, members)
  set
}

inline fn fill(edit buckets: [Bucket<u16>], base: u32, members: [u32]) {
  proved require table.is_length(buckets.size), members.size < buckets.size * bucket_slots
  proved require is_set(members), reaches(base, 0, members)
  claim never panics
  claim table.is_valid(buckets), table.contents(buckets).size == members.size
  claim same_stories(stories_in(buckets, base), members)

  buckets.fill([vacant; bucket_slots])
  for at, member in members {
    invariant table.is_valid(buckets) and table.contents(buckets).size == at
    invariant same_stories(stories_in(buckets, base), members[..at])

    prove not stories_in(buckets, base).has(member)
    spec was = buckets
    _ = table.add(edit buckets, u16(member - base))
    proof adding_a_slot(buckets, was, base, member)
  }
}

// Returns a base from which a slot can reach each member, and the cutoff if there is one.
inline fn base_for(cutoff: u32, members: [u32]) -> u32? {
  proved require not members.has(0)
  claim if result is some(found) {
    reaches(found, cutoff, members)
  } else {
    not can_be_narrow(cutoff, members)
  }

  var oldest = if cutoff == 0 { u32.max_value() } else { cutoff }, newest = cutoff
  for at, member in members {
    invariant cutoff == 0 or oldest <= cutoff <= newest
    invariant every i in 0..at { oldest <= members[i] <= newest }
    invariant (oldest == cutoff and cutoff != 0)
      or members.has(oldest)
      or (newest == 0 and oldest == u32.max_value())

    (oldest, newest) = (min(oldest, member), max(newest, member))
  }

  if newest <= u16.max_value() { return 0 }

  base = min((oldest - 1).round_down(base_step), last_base)
  if newest - base <= u16.max_value() { base } else { none }
}

// A table starts at a multiple of its length, so that it takes as few cache lines as it can.
inline fn NarrowSlab.allocate(edit self, class: NarrowClass) -> Size? {
  claim never panics
  claim if result is some(start) {
    @has_added(old self, start, class)
  } else {
    identical(self, old self)
  }

  claim @keeps_free_above(old self, class + 1)
  claim if (old self).has_free(class) or (old self).has_free(class + 1) { result is not none }
  claim if (old self).has_room_at_end(class) { result is not none }
  claim if (old self).has_no_free()
      and is_aligned(old @buckets.size, class)
      and result is not none {
    @has_no_free() and @buckets.size == old @buckets.size + (1 << class)
  }

  if @free[class].pop() is some(position) { return position }
  if @buckets.size.round_up(1 << class) + (1 << class) > @limit { return @split_larger(class) }

  // The gap before it makes smaller tables.
  for smaller in 0..class {
    invariant is_aligned(@buckets.size, smaller)
      and @buckets.size < old @buckets.size + (1 << smaller)

    if ((@buckets.size >> smaller) & 1) == 1 { @free[smaller].push(u32(@extend(smaller))) }
  }

  @extend(class)
}

// Takes half of a free table of the next class, such as the one that a shrinking set has just given
// up. A wide table would take more memory than that did, though no more than any larger one.
fn NarrowSlab.split_larger(edit self, class: NarrowClass) -> Size? {
  claim if result is some(start) {
    @has_added(old self, start, class)
  } else {
    identical(self, old self)
  }

  claim @keeps_free_above(old self, class + 1)
  claim (result is not none) == (old self).has_free(class + 1)

  if class == max_narrow_class { return none }

  position = try @free[class + 1].pop()
  @free[class].push(position + (u32(1) << class))
  position
}

inline fn NarrowSlab.extend(edit self, class: NarrowClass) -> Size {
  proved require @buckets.size + (1 << class) <= @limit

  position = @buckets.size
  @buckets.grow_by(1 << class, [vacant; bucket_slots])
  position
}

pub inline fn NarrowSlab.release(edit self, set: Narrow) {
  proved require @holds(set)
  claim @keeps_all_but(old self, set)
  claim every class in 0..=max_narrow_class {
    @has_free(class) == (class == set.class or (old self).has_free(class))
  }

  @free[set.class].push(u32(set.position))
}

// Returns the slot's value for a story, or none if the story is out of the table's reach.
pub inline fn slot_for(set: Narrow, story: u32) -> u16? {
  if set.base < story { u16.of(story - set.base) } else { none }
}

pub inline fn NarrowSlab.has(self, set: Narrow, story: u32) -> Bool {
  proved require @holds(set)
  claim result == @stories(set).has(story)

  slot_for(set, story) is some(slot) and table.has(@table_at(set), slot)
}

// Returns how many members were added, or none if the table can't take the story.
pub inline fn NarrowSlab.add(edit self, set: Narrow, story: u32) -> Size? {
  proved require @holds(set)
  claim never panics
  claim if result is some(added) {
    @has_edited(old self, set, added) and is_with(@stories(set), (old self).stories(set), story)
  } else {
    identical(self, old self) and not @stories(set).has(story)
  }

  slot = try slot_for(set, story)
  if set.size < table.capacity(set.class) {
    is_new = table.add(edit @table_at(set), slot)
    proof adding_a_slot(@table_of(set), (old self).table_of(set), set.base, story)
    return Int(is_new)
  }

  if table.has(@table_at(set), slot) { 0 } else { none }
}

// Returns false if the story wasn't there.
pub inline fn NarrowSlab.remove(edit self, set: Narrow, story: u32) -> Bool {
  proved require @holds(set)
  claim never panics
  claim @has_edited(old self, set, -Int(result))
  claim is_without(@stories(set), (old self).stories(set), story)

  slot = slot_for(set, story) else return false
  was_there = table.remove(edit @table_at(set), slot)
  proof removing_a_slot(@table_of(set), (old self).table_of(set), set.base, story)
  was_there
}

pub fn NarrowSlab.members(self, set: Narrow) -> List<u32> {
  proved require @holds(set)
  claim never panics
  claim result == @stories(set)

  table.members(@table_at(set), set.base)
}

// Returns a mask of the members that are in a window.
pub inline fn NarrowSlab.mask_from(self, set: Narrow, start: u32) -> u64 {
  proved require @holds(set), start + window_size <= 1 << 32
  claim never panics
  claim every bit in 0..window_size { has_bit(result, bit) == @stories(set).has(u32(start + bit)) }

  table.scan_window(@table_at(set), set.base, start)
}

pub inline fn NarrowSlab.scan(self, set: Narrow, catalog: Catalog) -> Scan {
  proved require @holds(set), catalog.has_all(@stories(set))
  proved require set.base <= catalog.newest
  claim never panics
  claim result.has_retired == not catalog.are_live(@stories(set))
  claim result.marked_unread == count_through(@stories(set), set.cutoff())
  claim every story in @stories(set) { story <= result.newest }

  buckets = @table_at(set)
  flags = catalog.retired_flags(set.base)
  (older_slots, newest_slot) = older_and_newest(buckets, set.cutoff_slot)
  flagged = sum_of_flags(buckets, flags)

  proof {
    table.contents_are_listed(buckets, set.base)
    prove @stories(set)
      == table.listed(table.slots_of(buckets), set.base, buckets.size * bucket_slots)
    older_are_marked_or_vacant(table.slots_of(buckets), set, buckets.size * bucket_slots)
    flags_are_retired_or_vacant(
      table.slots_of(buckets),
      set.base,
      catalog,
      buckets.size * bucket_slots,
    )
  }

  // Each vacant slot has read the flag of the base, which may itself be retired. The sums wrap, but
  // they differ by the number of retired members, which is less than 256.
  vacant_slots = buckets.size * bucket_slots - set.size
  Scan {
    has_retired: flagged != u8.wrap(vacant_slots * flags[0]),
    marked_unread: older_slots - vacant_slots,
    newest: set.base + newest_slot,
  }
}

// Counts the slots that are no greater than the cutoff's, and finds the greatest.
inline fn older_and_newest(buckets: [Bucket<u16>], cutoff_slot: u16) -> (u16, u16) {
  spec slots = table.slots_of(buckets)

  proved require buckets.size <= 1 << max_narrow_class
  claim result.0 == older_before(slots, cutoff_slot, slots.size)
  claim every slot in slots { slot <= result.1 }

  var older = [u16(0); bucket_slots], newest = [u16(0); bucket_slots]
  for at, bucket in buckets {
    invariant total(older) == older_before(slots, cutoff_slot, at * bucket_slots)

    proof older_in_bucket(buckets, cutoff_slot, at)
    for k in 0..bucket_slots { older[k] +%= u16(bucket[k] <= cutoff_slot) }
    for k in 0..bucket_slots { newest[k] = max(newest[k], bucket[k]) }
  }

  var older_slots: u16 = 0, newest_slot: u16 = 0
  for k in 0..bucket_slots { older_slots +%= older[k] }
  for k in 0..bucket_slots { newest_slot = max(newest_slot, newest[k]) }
  (older_slots, newest_slot)
}

// This is a loop of its own so that the slots are read from memory, and not out of a vector, which
// is slower. Adding four bytes takes one instruction fewer than one, and only the lowest is used.
inline fn sum_of_flags(buckets: [Bucket<u16>], flags: [u8]) -> u8 {
  spec slots = table.slots_of(buckets)

  proved require flags.size >= (1 << 16) + 3
  claim never panics
  claim result == flags_before(slots, flags, slots.size) % 256

  var sum: u32 = 0
  for at, bucket in buckets {
    invariant sum % 256 == flags_before(slots, flags, at * bucket_slots) % 256

    for k, slot in bucket {
      invariant sum % 256 == flags_before(slots, flags, at * bucket_slots + k) % 256

      sum +%= flags.load_le32(slot)
    }
  }

  u8.wrap(sum)
}

// Returns how many members were removed.
pub fn NarrowSlab.remove_retired(edit self, set: Narrow, catalog: Catalog) -> Size {
  proved require @holds(set), catalog.has_all(@stories(set))
  proved require set.base <= catalog.newest
  claim never panics
  claim @has_edited(old self, set, -result)
  claim catalog.is_live_part(@stories(set), (old self).stories(set))

  removed = table.remove_flagged(edit @table_at(set), catalog.retired_flags(set.base))
  proof removing_flagged_slots(@table_of(set), (old self).table_of(set), set.base, catalog)
  removed
}

pub inline fn extent_of(set: Narrow) -> Extent { set.position / 4 * 4 + max(set.class - 2, 0) }

// Asks for each quarter of a table, which covers all but the largest. Asking for one cache line
// several times is cheaper than a branch.
pub inline fn NarrowSlab.prefetch(self, extent: Extent) {
  for quarter in 0..4 {
    @buckets.prefetch(extent / 4 * 4 + (quarter << (extent % 4)))
  }
}
