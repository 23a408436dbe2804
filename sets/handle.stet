// The eight bytes that stand for a set. They hold either its members or the place of its table.
//
//   bits 63..60   bits 59..0
//   0 to 6        that many members, which share the 60 bits equally
//   15            a table's class in 5 bits, and then its first slot plus its size in 55
//
// A table starts at a multiple of its own length and is never full, so its size fits in the low
// bits of its first slot's position.

import ./bucket { Bucket, bucket_slots, empty_bucket, vacant }

pub const max_inline = 6

// A table of class c has 2^c buckets. The largest has room for every u32.
pub const max_class = 30

const tag_shift = 60
const table_tag: u64 = 15
const class_shift = 55
const class_mask: u64 = 31

pub type InlineSize = Int where 0 <= it <= max_inline
pub type Class = Int where 0 <= it <= max_class

type Width = Int where 10 <= it <= 32

// How many bits each member gets, by the number of members.
const widths: [Width; max_inline + 1] = [32, 32, 30, 20, 15, 12, 10]

pub type Handle { bits: u64 }

// Says which table of which slab has a set, and how many members are in it.
pub data Place { class: Class, number: Size, size: Size }

pub fn Handle.empty() -> Handle { Handle { bits: 0 } }

pub inline fn Handle.is_inline(self) -> Bool { (@bits >> tag_shift) <= max_inline }

// Packs a bucket that has `size` members, or returns none if they're too many or too large.
pub inline fn Handle.pack(members: Bucket, size: Size) -> Handle? {
  spec is_bucket_of_size = every slot in 0..bucket_slots {
    (members[slot] != vacant) == (slot < size)
  }

  tested claim if is_bucket_of_size {
    (result is not none)
      == (size <= 6 and every slot in 0..size { members[slot] < 1 << (60 / size) })
  }

  tested claim if is_bucket_of_size and result is some(handle) {
    handle.is_inline() and handle.size() == size and handle.unpack() == members
  }

  if size > max_inline { return none }

  // The vacant slots are zeros, so taking them too changes nothing, and saves a branch on the size.
  width = widths[size]
  var bits: u64 = 0, used: u64 = 0
  for slot in reverse 0..max_inline {
    bits = (bits <<% width) | u64(members[slot])
    used |= u64(members[slot])
  }

  if (used >> width) != 0 { return none }
  Handle { bits: (u64(size) << tag_shift) | bits }
}

pub inline fn Handle.inline_size(self) -> InlineSize {
  require @is_inline()

  Int(@bits >> tag_shift)
}

pub inline fn Handle.unpack(self) -> Bucket {
  require @is_inline()

  width = widths[@inline_size()]
  var members = empty_bucket, rest = low_bits(@bits, tag_shift)
  for slot in 0..max_inline {
    members[slot] = u32(low_bits(rest, width))
    rest >>= width
  }

  members
}

pub inline fn Handle.at(place: Place) -> Handle {
  size_bits = place.class + 3
  position = (u64(place.number) << size_bits) | u64(place.size)
  Handle { bits: (table_tag << tag_shift) | (u64(place.class) << class_shift) | position }
}

pub inline fn Handle.place(self) -> Place {
  require not @is_inline()

  class = Int((@bits >> class_shift) & class_mask)
  size_bits = class + 3
  position = low_bits(@bits, class_shift)
  Place { class, number: Int(position >> size_bits), size: Int(low_bits(position, size_bits)) }
}

// This works out both answers and picks one. A branch would wait for the handle to come from
// memory, and then often be wrong.
pub inline fn Handle.size(self) -> Size {
  tag = @bits >> tag_shift
  table_size = low_bits(@bits, Int((@bits >> class_shift) & class_mask) + 3)
  Int(if tag <= max_inline { tag } else { table_size })
}

inline fn low_bits(bits: u64, count: Int) -> u64 {
  require 0 <= count < 64

  bits & ((u64(1) << count) - 1)
}

// A handle gives back the place that it was given, so it can't be mistaken for another table's.
pub proof fn place_comes_back(place: Place) {
  require place.size < bucket_slots << place.class
  require place.number < (1 << 52) >> place.class

  claim not Handle.at(place).is_inline()
  claim Handle.at(place).place() == place and Handle.at(place).size() == place.size
}
