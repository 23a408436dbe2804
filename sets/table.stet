// A hash table of members, in a row of buckets that somebody else owns. The number of buckets is a
// power of two, and at least one slot is always vacant.
//
// It uses linear probing, but each member's home is the first slot of a bucket. So buckets fill
// from the front, and a search takes a whole bucket at a time. A removal moves later members back,
// and leaves no tombstone to take up room.

import ./bucket { Bucket, bucket_slots, slots_holding, empty_bucket, vacant }
import ./handle { Class }
import ../window { bit_of, window_size }

// 2^64 divided by the golden ratio, which spreads consecutive members evenly.
const hash_multiplier: u64 = 0x9e37_79b9_7f4a_7c15

// Where a search ended: at the member's slot, or else at the vacant slot where it belongs.
data Probe { slot: Size, is_found: Bool }

// How many members a table may hold: 7, 13, 25, 49 and so on. That's about three quarters of its
// slots, which keeps most searches to one bucket.
pub inline fn capacity(class: Class) -> Size { (6 << class) + 1 }

// The smallest class of table that has room for this many members.
pub fn class_for(size: Size) -> Class { (max(size - 2, 0) / 6).bit_width() }

// Replaces what's in a table with some different members, which have to be within its capacity.
pub fn fill(edit table: [Bucket], members: [u32]) {
  table.fill(empty_bucket)
  for member in members { _ = add(edit table, member) }
}

pub fn members(table: [Bucket]) -> List<u32> {
  // Each slot is written to the next place, which only a member keeps.
  var found = List.filled(table.size * bucket_slots, vacant), size = 0
  for bucket in table {
    for member in bucket {
      found[size] = member
      size += Int(member != vacant)
    }
  }

  found.truncate(size)
  found
}

// Whether any slot passes the test, which is given the vacant ones too.
pub inline fn any(table: [Bucket], passes: fn(u32) -> Bool) -> Bool {
  var is_found = false
  for bucket in table {
    for member in bucket { is_found |= passes(member) }
  }

  is_found
}

pub inline fn has(table: [Bucket], member: u32) -> Bool { probe(table, member).is_found }

// Returns a mask of the members that are in a window. It takes the shorter way: looking up each of
// the window's stories, or reading the whole table.
pub fn mask_from(table: [Bucket], start: u32) -> u64 {
  var mask: u64 = 0
  if table.size > window_size {
    for bit in 0..window_size { mask |= u64(has(table, start + u32(bit))) << bit }
  } else {
    for bucket in table {
      var is_near = false
      for member in bucket { is_near |= member -% start < window_size }
      if is_near {
        for member in bucket { mask |= bit_of(member, start) }
      }
    }
  }

  mask
}

// Returns false if the member was there already. The table has to be below its capacity.
pub inline fn add(edit table: [Bucket], member: u32) -> Bool {
  found = probe(table, member)
  set_slot(edit table, found.slot, member)
  not found.is_found
}

// Returns false if the member wasn't there.
pub inline fn remove(edit table: [Bucket], member: u32) -> Bool {
  found = probe(table, member)
  if found.is_found { vacate(edit table, found.slot) }
  found.is_found
}

inline fn probe(table: [Bucket], member: u32) -> Probe {
  var at = home_bucket(table, member)
  loop {
    matches = slots_holding(table[at], member)

    // The first bucket nearly always stops the search, whether or not the member is there, so this
    // branch is well predicted.
    stops = matches | slots_holding(table[at], vacant)
    if stops != 0 {
      return Probe { slot: at * bucket_slots + stops.trailing_zeros(), is_found: matches != 0 }
    }

    at = (at + 1) & (table.size - 1)
  }
}

// Empties a slot. A search stops at a vacant slot, so each later member whose search passes the
// hole is moved back into it.
fn vacate(edit table: [Bucket], slot: Size) {
  last_slot = table.size * bucket_slots - 1
  var hole = slot, next = (slot + 1) & last_slot
  while slot_at(table, next) != vacant {
    member = slot_at(table, next)
    home = home_bucket(table, member) * bucket_slots
    if ((next - home) & last_slot) >= ((next - hole) & last_slot) {
      set_slot(edit table, hole, member)
      hole = next
    }

    next = (next + 1) & last_slot
  }

  set_slot(edit table, hole, vacant)
}

inline fn home_bucket(table: [Bucket], member: u32) -> Size {
  Int((u64(member) *% hash_multiplier).mul_high(u64(table.size)))
}

inline fn slot_at(table: [Bucket], slot: Size) -> u32 {
  table[slot / bucket_slots][slot % bucket_slots]
}

inline fn set_slot(edit table: [Bucket], slot: Size, value: u32) {
  table[slot / bucket_slots][slot % bucket_slots] = value
}
