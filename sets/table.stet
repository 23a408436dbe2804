// A hash table of members, in a row of buckets that somebody else owns. The number of buckets is a
// power of two, and at least one slot is always vacant.
//
// It uses linear probing, but each member's home is the first slot of a bucket. So buckets fill
// from the front, and a search takes a whole bucket at a time. A removal moves later members back,
// and leaves no tombstone to take up room.

part proofs/table

import ../proofs/lists { is_set, is_with, is_without, shifted }
import ../window { bit_of, window_size }
import ./bucket { Bucket, Slot, bucket_slots, slots_holding }
import ./handle { Class }

// 2^64 divided by the golden ratio, which spreads consecutive members evenly.
const hash_multiplier: u64 = 0x9e37_79b9_7f4a_7c15

const max_dense_class = 5

// Where a search ended: at the member's slot, or else at the vacant slot where it belongs.
data Probe { slot: Size, is_found: Bool }

// A table's members, in the order of their slots.
pub spec fn contents<T: Slot + Addable>(table: [Bucket<T>]) -> [u32] {
  opaque
  occupied(slots_of(table))
}

// A table has a vacant slot, no member twice, and each member where a search will find it.
pub spec fn is_valid<T: Slot + Addable>(table: [Bucket<T>]) -> Bool {
  opaque

  claim if result { is_set(contents(table)) } by { occupied_is_set(slots_of(table)) }

  is_hashed(slots_of(table))
}

// Whether a table can have this many buckets.
pub spec fn is_length(buckets: Int) -> Bool { is_table_size(buckets * bucket_slots) }

// How many members a table may hold: 7, 14, 28 and so on. A small table is mostly read whole, so
// it's kept dense. A large one is at most three quarters full, which keeps searches short.
pub inline fn capacity(class: Class) -> Size {
  if class <= max_dense_class { 7 << class } else { 6 << class }
}

// The smallest class of table that has room for this many members.
pub fn class_for(size: Size) -> Class {
  proved require size <= u32.max_value()
  claim never panics
  claim terminates
  claim size <= capacity(result), result == 0 or size > capacity(result - 1)

  var class = 0
  while capacity(class) < size { class += 1 }
  class
}

// Lists the members, with the base added to each.
pub fn members<T: Slot + Addable>(table: [Bucket<T>], base: u32) -> List<u32> {
  proved require every member in contents(table) { base + member < 1 << 32 }
  claim never panics
  claim result == shifted(contents(table), base)

  prove every member in slots_of(table) { base + member < 1 << 32 }

  // Each slot is written to the next place, which only a member keeps.
  var found = List.filled(table.size * bucket_slots, u32(0)), size = 0
  for at, bucket in table {
    proof bucket_is_slots(table, at)
    for k, member in bucket {
      invariant found[..size] == listed(slots_of(table), base, at * bucket_slots + k)

      found[size] = base + member.number()
      size += Int(member != 0)
    }
  }

  proof contents_are_listed(table, base)
  found.truncate(size)
  found
}

pub inline fn has<T: Slot + Addable>(table: [Bucket<T>], member: T) -> Bool {
  proved require is_valid(table), member != 0
  claim result == contents(table).has(member.number())

  probe(table, member).is_found
}

// Reads the whole table, and returns a mask of the members that are in a window once the base has
// been added to them.
pub fn scan_window<T: Slot + Addable>(table: [Bucket<T>], base: u32, start: u32) -> u64 {
  proved require start + window_size <= 1 << 32
  proved require every member in contents(table) { base + member < 1 << 32 }
  claim never panics
  claim every bit in 0..window_size {
    has_bit(result, bit) == shifted(contents(table), base).has(u32(start + bit))
  }

  spec slots = slots_of(table)
  var mask: u64 = 0
  for at, bucket in table {
    invariant is_mask_of(mask, slots, at * bucket_slots, base, start)

    proof bucket_is_slots(table, at)
    var is_near = false
    for member in bucket { is_near |= (base +% member.number()) -% start < window_size }
    if not is_near {
      prove every i in at * bucket_slots..(at + 1) * bucket_slots {
        not start <= base + slots[i] < start + window_size
      }

      continue
    }

    for k, member in bucket {
      invariant is_mask_of(mask, slots, at * bucket_slots + k, base, start)

      mask |= bit_of(base + member.number(), start)
    }
  }

  // That took each vacant slot for the base itself.
  mask & ~bit_of(base, start)
}

// Returns false if the member was there already. The table has to be below its capacity.
pub inline fn add<T: Slot + Addable>(edit table: [Bucket<T>], member: T) -> Bool {
  proved require is_valid(table), member != 0, contents(table).size + 1 < table.size * bucket_slots
  claim never panics
  claim is_valid(table), is_with(contents(table), contents(old table), member.number())
  claim result == not contents(old table).has(member.number())
  claim contents(table).size == contents(old table).size + Int(result)

  found = probe(table, member)
  proof filling_adds(slots_of(table), member.number(), found.slot)
  set_slot(edit table, found.slot, member)
  not found.is_found
}

// Returns false if the member wasn't there.
pub inline fn remove<T: Slot + Addable>(edit table: [Bucket<T>], member: T) -> Bool {
  proved require is_valid(table), member != 0
  claim never panics
  claim is_valid(table), is_without(contents(table), contents(old table), member.number())
  claim result == contents(old table).has(member.number())
  claim contents(table).size == contents(old table).size - Int(result)

  found = probe(table, member)
  if found.is_found { vacate(edit table, found.slot) }
  found.is_found
}

// Removes the members whose flags aren't 0, and returns how many there were.
pub inline fn remove_flagged<T: Slot + Addable>(edit table: [Bucket<T>], flags: [u8]) -> Size {
  proved require is_valid(table)
  proved require flags.size > 0, every member in contents(table) { member < flags.size }
  claim never panics
  claim terminates
  claim is_valid(table), contents(table).size == contents(old table).size - result
  claim every member: u32 {
    contents(table).has(member)
      == (contents(old table).has(member) and not is_flagged(flags, member))
  }

  var removed = 0
  for at in 0..table.size {
    invariant is_clearing(slots_of(table), contents(old table), flags, at * bucket_slots, removed)

    // A removal can move another unwanted member into this bucket, but not into an earlier one.
    loop {
      invariant is_clearing(slots_of(table), contents(old table), flags, at * bucket_slots, removed)
      decreases occupied(slots_of(table)).size

      spec slots = slots_of(table)
      proof bucket_is_slots(table, at)
      prove every member in slots { member < flags.size }
      unwanted = flagged_slots(table[at], flags)
      proof lowest_bit(unwanted)

      if unwanted == 0 {
        prove every slot in at * bucket_slots..(at + 1) * bucket_slots {
          not is_flagged(flags, slots[slot])
        }

        break
      }

      slot = at * bucket_slots + unwanted.trailing_zeros()
      vacate(edit table, slot)
      proof clearing_step(
        slots_of(table),
        slots,
        slots[slot],
        contents(old table),
        flags,
        at * bucket_slots,
        removed,
      )
      removed += 1
    }
  }

  removed
}

// Returns a mask of a bucket's flagged members. To save a branch, it reads a flag for each vacant
// slot too.
inline fn flagged_slots<T: Slot + Addable>(bucket: Bucket<T>, flags: [u8]) -> u32 {
  proved require every k in 0..bucket_slots { bucket[k].number() < flags.size }
  claim never panics
  claim result < 1 << bucket_slots
  claim every slot in 0..bucket_slots {
    has_bit32(result, slot) == is_flagged(flags, bucket[slot].number())
  }

  var mask: u32 = 0
  for slot, member in bucket { mask |= u32(flags[member.number()] != 0) << slot }
  mask & ~slots_holding(bucket, 0)
}

pub spec fn is_flagged(flags: [u8], member: u32) -> Bool {
  0 < member < flags.size and flags[member] != 0
}

inline fn probe<T: Slot + Addable>(table: [Bucket<T>], member: T) -> Probe {
  spec slots = slots_of(table)

  proved require is_hashed(slots), member != 0
  claim never panics
  claim terminates
  claim is_search_end(slots, member.number(), result.slot)
  claim result.is_found == slots.has(member.number()), result.is_found == (slots[result.slot] != 0)

  var at = home_bucket(table, member)
  loop {
    invariant 0 <= at < table.size and is_searched(slots, member.number(), at * bucket_slots)
    decreases distance(at, first_vacant(slots) / bucket_slots, table.size)

    proof bucket_is_slots(table, at)
    matches = slots_holding(table[at], member)

    // The first bucket nearly always stops the search, whether or not the member is there, so this
    // branch is well predicted.
    stops = matches | slots_holding(table[at], 0)
    prove every k in 0..bucket_slots {
      has_bit32(stops, k) == (table[at][k] == member or table[at][k] == 0)
    }

    proof lowest_bit(stops)
    if stops != 0 {
      proof search_is_complete(slots, member.number(), at * bucket_slots + stops.trailing_zeros())
      return Probe { slot: at * bucket_slots + stops.trailing_zeros(), is_found: matches != 0 }
    }

    proof mask_wraps(at + 1, table.size)
    prove every slot in at * bucket_slots..(at + 1) * bucket_slots {
      slots[slot] != 0 and slots[slot] != member.number()
    }

    at = (at + 1) & (table.size - 1)
  }
}

// Empties a slot. A search stops at a vacant slot, so each later member whose search passes the
// hole is moved back into it.
fn vacate<T: Slot + Addable>(edit table: [Bucket<T>], slot: Size) {
  spec before = slots_of(old table)
  spec stop = first_vacant(before)
  spec bucket_start = slot / bucket_slots * bucket_slots

  proved require is_hashed(before), slot < before.size, before[slot] != 0
  claim never panics
  claim terminates
  claim is_hashed(slots_of(table))
  claim is_without(occupied(slots_of(table)), occupied(before), before[slot])
  claim occupied(slots_of(table)).size == occupied(before).size - 1
  claim none_moved_before(slots_of(table), before, bucket_start)

  last_slot = table.size * bucket_slots - 1
  proof mask_wraps(slot + 1, before.size)
  prove not bucket_start <= stop <= slot
  proof closing_starts(before, slot)
  var hole = slot, next = (slot + 1) & last_slot
  while slot_at(table, next) != 0 {
    invariant slots_of(table).size == before.size
      and 0 <= hole <= last_slot
      and 0 <= next <= last_slot
    invariant passes(slot, hole, next) and (next == stop or passes(slot, next, stop))
    invariant slots_of(table)[stop] == 0
    invariant is_closing(slots_of(table), hole, next)
    invariant has_the_rest(slots_of(table), hole, before, before[slot])
    invariant none_moved_before(slots_of(table), before, bucket_start)
    decreases distance(next, stop, before.size)

    spec slots = slots_of(table)
    member = slot_at(table, next)
    home = home_bucket(table, member) * bucket_slots
    proof {
      mask_wraps(next - home, before.size)
      mask_wraps(next - hole, before.size)
      mask_wraps(next + 1, before.size)
      closing_step(slots, hole, next, stop)
      moving_keeps_the_rest(slots, hole, next, before, before[slot])
    }

    if ((next - home) & last_slot) >= ((next - hole) & last_slot) {
      set_slot(edit table, hole, member)
      hole = next
    }

    next = (next + 1) & last_slot
  }

  proof closing_ends(slots_of(table), hole, next)
  set_slot(edit table, hole, 0)
}

inline fn home_bucket<T: Slot + Addable>(table: [Bucket<T>], member: T) -> Size {
  proved require 1 <= table.size <= 1 << 30
  claim result * bucket_slots == home_of(member.number(), table.size * bucket_slots)

  Int((u64(member.number()) *% hash_multiplier).mul_high(u64(table.size)))
}

inline fn slot_at<T: Slot + Addable>(table: [Bucket<T>], slot: Size) -> T {
  claim slot < slots_of(table).size and result.number() == slots_of(table)[slot]

  table[slot / bucket_slots][slot % bucket_slots]
}

inline fn set_slot<T: Slot + Addable>(edit table: [Bucket<T>], slot: Size, value: T) {
  claim slot < slots_of(old table).size
    and slots_of(table) == slots_of(old table).with_item_at(slot, value.number())

  table[slot / bucket_slots][slot % bucket_slots] = value
}
