// A hash table of members, in a row of buckets that somebody else owns. The number of buckets is a
// power of two, and at least one slot is always vacant.
//
// It uses linear probing, but each member's home is the first slot of a bucket. So buckets fill
// from the front, and a search takes a whole bucket at a time. A removal moves later members back,
// and leaves no tombstone to take up room.

import ../window { bit_of, window_size }
import ./bucket { Bucket, Slot, bucket_slots, slots_holding }
import ./handle { Class }

// 2^64 divided by the golden ratio, which spreads consecutive members evenly.
const hash_multiplier: u64 = 0x9e37_79b9_7f4a_7c15

const max_dense_class = 5

// Where a search ended: at the member's slot, or else at the vacant slot where it belongs.
data Probe { slot: Size, is_found: Bool }

// How many members a table may hold: 7, 14, 28 and so on. A small table is mostly read whole, so
// it's kept dense. A large one is at most three quarters full, which keeps searches short.
pub inline fn capacity(class: Class) -> Size {
  if class <= max_dense_class { 7 << class } else { 6 << class }
}

// The smallest class of table that has room for this many members.
pub fn class_for(size: Size) -> Class {
  var class = 0
  while capacity(class) < size { class += 1 }
  class
}

// Lists the members, with the base added to each.
pub fn members<T: Slot + Addable>(table: [Bucket<T>], base: u32) -> List<u32> {
  // Each slot is written to the next place, which only a member keeps.
  var found = List.filled(table.size * bucket_slots, u32(0)), size = 0
  for bucket in table {
    for member in bucket {
      found[size] = base + member.number()
      size += Int(member != 0)
    }
  }

  found.truncate(size)
  found
}

pub inline fn has<T: Slot + Addable>(table: [Bucket<T>], member: T) -> Bool {
  probe(table, member).is_found
}

// Reads the whole table, and returns a mask of the members that are in a window once the base has
// been added to them.
pub fn scan_window<T: Slot + Addable>(table: [Bucket<T>], base: u32, start: u32) -> u64 {
  var mask: u64 = 0
  for bucket in table {
    var is_near = false
    for member in bucket { is_near |= (base +% member.number()) -% start < window_size }
    if not is_near { continue }

    for member in bucket { mask |= bit_of(base + member.number(), start) }
  }

  // That took each vacant slot for the base itself.
  mask & ~bit_of(base, start)
}

// Returns false if the member was there already. The table has to be below its capacity.
pub inline fn add<T: Slot + Addable>(edit table: [Bucket<T>], member: T) -> Bool {
  found = probe(table, member)
  set_slot(edit table, found.slot, member)
  not found.is_found
}

// Returns false if the member wasn't there.
pub inline fn remove<T: Slot + Addable>(edit table: [Bucket<T>], member: T) -> Bool {
  found = probe(table, member)
  if found.is_found { vacate(edit table, found.slot) }
  found.is_found
}

// Removes the members that pass the test, and returns how many there were. To save a branch, the
// test is given vacant slots too, and its answer for those is ignored.
pub inline fn remove_where<T: Slot + Addable>(
  edit table: [Bucket<T>],
  is_unwanted: fn(T) -> Bool,
) -> Size {
  var removed = 0
  for at in 0..table.size {
    // A removal can move another unwanted member into this bucket, but not into an earlier one.
    loop {
      var unwanted: u32 = 0
      for slot, member in table[at] { unwanted |= u32(is_unwanted(member)) << slot }
      unwanted &= ~slots_holding(table[at], 0)
      if unwanted == 0 { break }

      vacate(edit table, at * bucket_slots + unwanted.trailing_zeros())
      removed += 1
    }
  }

  removed
}

inline fn probe<T: Slot + Addable>(table: [Bucket<T>], member: T) -> Probe {
  var at = home_bucket(table, member)
  loop {
    matches = slots_holding(table[at], member)

    // The first bucket nearly always stops the search, whether or not the member is there, so this
    // branch is well predicted.
    stops = matches | slots_holding(table[at], 0)
    if stops != 0 {
      return Probe { slot: at * bucket_slots + stops.trailing_zeros(), is_found: matches != 0 }
    }

    at = (at + 1) & (table.size - 1)
  }
}

// Empties a slot. A search stops at a vacant slot, so each later member whose search passes the
// hole is moved back into it.
fn vacate<T: Slot + Addable>(edit table: [Bucket<T>], slot: Size) {
  last_slot = table.size * bucket_slots - 1
  var hole = slot, next = (slot + 1) & last_slot
  while slot_at(table, next) != 0 {
    member = slot_at(table, next)
    home = home_bucket(table, member) * bucket_slots
    if ((next - home) & last_slot) >= ((next - hole) & last_slot) {
      set_slot(edit table, hole, member)
      hole = next
    }

    next = (next + 1) & last_slot
  }

  set_slot(edit table, hole, 0)
}

inline fn home_bucket<T: Slot + Addable>(table: [Bucket<T>], member: T) -> Size {
  Int((u64(member.number()) *% hash_multiplier).mul_high(u64(table.size)))
}

inline fn slot_at<T: Slot + Addable>(table: [Bucket<T>], slot: Size) -> T {
  table[slot / bucket_slots][slot % bucket_slots]
}

inline fn set_slot<T: Slot + Addable>(edit table: [Bucket<T>], slot: Size, value: T) {
  table[slot / bucket_slots][slot % bucket_slots] = value
}
