// Small tables whose slots take 16 bits, in one shared slab. A slot says how far its story is past
// the table's base. These tables have no header: the handle has their base, cutoff and size, and
// they're short enough to scan for anything else.

import ../catalog { Catalog }
import ./bucket { Bucket, bucket_slots, vacant }
import ./handle { Narrow, NarrowClass, base_step, max_narrow_class, narrow_bases, narrow_positions }
import ./table

const bucket_bytes = 16
const last_base = (narrow_bases - 1) * base_step

// Enough about a table to prefetch it: the position of its first cache line, which is a multiple of
// 4, plus the power of 2 that says how many lines it has.
pub type Extent = Int where 0 <= it < narrow_positions

// How many buckets a slab may have. A handle can't hold a later position.
pub type Limit = Int where 0 <= it <= narrow_positions

// `free` has the positions of the tables that no set is using, by class.
pub type NarrowSlab {
  buckets: List<Bucket<u16>>,
  limit: Limit,
  pub readonly free: [List<u32>; max_narrow_class + 1],
}

// What a scan found. `marked_unread` counts the members that are no newer than the cutoff.
pub data Scan { has_retired: Bool, marked_unread: Size, newest: u32 }

pub fn NarrowSlab.new(limit: Limit = narrow_positions) -> NarrowSlab {
  NarrowSlab { buckets: [], limit, free: [[], [], [], [], [], []] }
}

pub fn NarrowSlab.bytes(self) -> Size { @buckets.size * bucket_bytes }

inline fn NarrowSlab.table_at(self, set: Narrow) -> edit [Bucket<u16>] {
  @buckets[set.position..set.position + (1 << set.class)]
}

// Makes a table of different members. Returns none if they're too many or too far apart, or if the
// slab has no position left that a handle could hold.
pub fn NarrowSlab.store(edit self, cutoff: u32, members: [u32]) -> Narrow? {
  class = try NarrowClass.of(table.class_for(members.size))
  base = try base_for(cutoff, members)
  position = try @allocate(class)
  set = Narrow {
    class,
    position,
    size: members.size,
    base,
    cutoff_slot: if cutoff == 0 { 0 } else { u16(cutoff - base) },
  }

  edit buckets = @table_at(set)
  buckets.fill([vacant; bucket_slots])
  for member in members { _ = table.add(edit buckets, u16(member - base)) }
  set
}

// Returns a base from which a slot can reach each member, and the cutoff if there is one.
inline fn base_for(cutoff: u32, members: [u32]) -> u32? {
  var oldest = if cutoff == 0 { u32.max_value() } else { cutoff }, newest = cutoff
  for member in members {
    (oldest, newest) = (min(oldest, member), max(newest, member))
  }

  if newest <= u16.max_value() { return 0 }

  base = min((oldest - 1).round_down(base_step), last_base)
  if newest - base <= u16.max_value() { base } else { none }
}

// A table starts at a multiple of its length, so that it takes as few cache lines as it can.
inline fn NarrowSlab.allocate(edit self, class: NarrowClass) -> Size? {
  if @free[class].pop() is some(position) { return position }
  if @buckets.size + (2 << class) > @limit { return @split_larger(class) }

  // The gap before it makes smaller tables.
  for smaller in 0..class {
    if ((@buckets.size >> smaller) & 1) == 1 { @free[smaller].push(u32(@extend(smaller))) }
  }

  @extend(class)
}

// Takes half of a free table of the next class, such as the one that a shrinking set has just given
// up. A wide table would take more memory than that did, though no more than any larger one.
fn NarrowSlab.split_larger(edit self, class: NarrowClass) -> Size? {
  if class == max_narrow_class { return none }

  position = try @free[class + 1].pop()
  @free[class].push(position + (u32(1) << class))
  position
}

inline fn NarrowSlab.extend(edit self, class: NarrowClass) -> Size {
  position = @buckets.size
  @buckets.grow_by(1 << class, [vacant; bucket_slots])
  position
}

pub inline fn NarrowSlab.release(edit self, set: Narrow) {
  @free[set.class].push(u32(set.position))
}

// Returns the slot's value for a story, or none if the story is out of the table's reach.
inline fn slot_for(set: Narrow, story: u32) -> u16? {
  if set.base < story { u16.of(story - set.base) } else { none }
}

pub inline fn NarrowSlab.has(self, set: Narrow, story: u32) -> Bool {
  slot_for(set, story) is some(slot) and table.has(@table_at(set), slot)
}

// Returns how many members were added, or none if the table can't take the story.
pub inline fn NarrowSlab.add(edit self, set: Narrow, story: u32) -> Size? {
  slot = try slot_for(set, story)
  if set.size < table.capacity(set.class) { return Int(table.add(edit @table_at(set), slot)) }
  if table.has(@table_at(set), slot) { 0 } else { none }
}

// Returns false if the story wasn't there.
pub inline fn NarrowSlab.remove(edit self, set: Narrow, story: u32) -> Bool {
  slot_for(set, story) is some(slot) and table.remove(edit @table_at(set), slot)
}

pub fn NarrowSlab.members(self, set: Narrow) -> List<u32> {
  table.members(@table_at(set), set.base)
}

// Returns a mask of the members that are in a window.
pub inline fn NarrowSlab.mask_from(self, set: Narrow, start: u32) -> u64 {
  table.scan_window(@table_at(set), set.base, start)
}

pub inline fn NarrowSlab.scan(self, set: Narrow, catalog: Catalog) -> Scan {
  buckets = @table_at(set)
  flags = catalog.retired_flags(set.base)
  var flagged: u32 = 0, older = [u16(0); bucket_slots], newest = [u16(0); bucket_slots]
  for bucket in buckets {
    for k in 0..bucket_slots { older[k] +%= u16(bucket[k] <= set.cutoff_slot) }
    for k in 0..bucket_slots { newest[k] = max(newest[k], bucket[k]) }
  }

  // This is a loop of its own so that the slots are read from memory, and not out of a vector,
  // which is slower. Adding four bytes takes one instruction fewer than one, and only the lowest is
  // used.
  for bucket in buckets {
    for slot in bucket { flagged +%= flags.load_le32(slot) }
  }

  var older_slots: u16 = 0, newest_slot: u16 = 0
  for k in 0..bucket_slots { older_slots +%= older[k] }
  for k in 0..bucket_slots { newest_slot = max(newest_slot, newest[k]) }

  // Each vacant slot has read the flag of the base, which may itself be retired. The sums wrap, but
  // they differ by the number of retired members, which is less than 256.
  vacant_slots = buckets.size * bucket_slots - set.size
  Scan {
    has_retired: u8.wrap(flagged) != u8.wrap(vacant_slots * flags[0]),
    marked_unread: older_slots - vacant_slots,
    newest: set.base + newest_slot,
  }
}

// Returns how many members were removed.
pub fn NarrowSlab.remove_retired(edit self, set: Narrow, catalog: Catalog) -> Size {
  table.remove_flagged(edit @table_at(set), catalog.retired_flags(set.base))
}

pub inline fn extent_of(set: Narrow) -> Extent { set.position / 4 * 4 + max(set.class - 2, 0) }

// Asks for each quarter of a table, which covers all but the largest. Asking for one cache line
// several times is cheaper than a branch.
pub inline fn NarrowSlab.prefetch(self, extent: Extent) {
  for quarter in 0..4 {
    @buckets.prefetch(extent / 4 * 4 + (quarter << (extent % 4)))
  }
}
