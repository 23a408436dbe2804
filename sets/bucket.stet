// Eight slots that are searched together, by a vector comparison. A table is a row of buckets.

// What a table's slots hold.
pub trait Slot { number(self) -> u32 }

u16 is Slot {
  fn number(self) -> u32 { self }
}

u32 is Slot {
  fn number(self) -> u32 { self }
}

// Members are never 0, so that zeroed memory is an empty set.
pub const vacant = 0
pub const bucket_slots = 8

// The members come first, and then the vacant slots.
pub type Bucket<T> = [T; bucket_slots]

// Returns a mask with a bit for each slot that holds the value.
pub inline fn slots_holding<T: Addable>(bucket: Bucket<T>, value: T) -> u32 {
  claim result < 1 << bucket_slots
  claim every slot in 0..bucket_slots { has_bit32(result, slot) == (bucket[slot] == value) }

  var mask: u32 = 0
  for slot in 0..bucket_slots {
    mask |= if bucket[slot] == value { u32(1) << slot } else { 0 }
  }

  mask
}
