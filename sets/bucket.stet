// Eight slots that are searched together, by a vector comparison. A table is a row of buckets.

// Members are never 0, so that zeroed memory is an empty set.
pub const vacant: u32 = 0
pub const bucket_slots = 8
pub const bucket_bytes = 4 * bucket_slots

// The members come first, and then the vacant slots.
pub type Bucket = [u32; bucket_slots]

pub const empty_bucket: Bucket = [vacant; bucket_slots]

// Returns a mask with a bit for each slot that holds the value.
pub inline fn slots_holding(bucket: Bucket, value: u32) -> u32 {
  var mask: u32 = 0
  for slot in 0..bucket_slots {
    mask |= if bucket[slot] == value { u32(1) << slot } else { 0 }
  }

  mask
}
