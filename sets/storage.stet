// How much memory each way of storing a set takes, and what it has room for. The claims about when
// a set may move are in these terms. None of this is compiled.

import ../proofs/lists { is_set, subset_is_no_larger }
import ./handle { Class, Handle, NarrowClass }
import ./narrow { can_be_narrow }

// The capacity of the largest narrow table.
pub const max_narrow_size = 224

pub spec type Storage = in_handle | narrow(NarrowClass) | wide(Class)

pub spec fn storage_of(set: Handle) -> Storage {
  if set.is_inline() { return :in_handle }
  if set.is_narrow() { :narrow(set.narrow().class) } else { :wide(set.wide().class) }
}

spec fn Storage.bytes(self) -> Int {
  match self {
    :in_handle => 0
    :narrow(class) => 16 << class
    :wide(class) => 32 + (32 << class)
  }
}

pub spec fn Storage.capacity(self) -> Int {
  match self {
    :in_handle => 0
    :narrow(class) => 7 << class
    :wide(class) => if class <= 5 { 7 << class } else { 6 << class }
  }
}

// A table is larger if it takes more memory, or has room for more stories.
pub spec fn Storage.is_larger_than(self, other: Storage) -> Bool {
  @bytes() > other.bytes() or @capacity() > other.capacity()
}

pub spec fn Storage.has_room_for(self, cutoff: u32, stories: [u32]) -> Bool {
  opaque
  match self {
    :in_handle => fits_handle(cutoff, stories)
    :narrow(_) => stories.size <= @capacity() and can_be_narrow(cutoff, stories)
    :wide(_) => stories.size <= @capacity()
  }
}

// Whether no storage of less capacity has room for the set.
pub spec fn Storage.is_least_for(self, cutoff: u32, stories: [u32]) -> Bool {
  every other: Storage {
    if other.has_room_for(cutoff, stories) { @capacity() <= other.capacity() }
  }
}

pub spec fn fits_narrow(cutoff: u32, stories: [u32]) -> Bool {
  opaque
  stories.size <= max_narrow_size and can_be_narrow(cutoff, stories)
}

// The rule that README.md gives for what fits in a handle.
pub spec fn fits_handle(cutoff: u32, stories: [u32]) -> Bool {
  opaque
  match stories.size {
    0 => true
    1 => cutoff == 0 or all_below(stories, 1 << 28)
    2 if cutoff == 0 => any_below(stories, 1 << 28)
    2 => cutoff < 1 << 20 and all_below(stories, 1 << 20)
    3 => cutoff == 0 and all_below(stories, 1 << 20)
    4 => cutoff == 0 and all_below(stories, 1 << 16) and any_below(stories, 45_056)
    else => false
  }
}

spec fn all_below(stories: [u32], limit: Int) -> Bool {
  every story in stories { story < limit }
}

spec fn any_below(stories: [u32], limit: Int) -> Bool {
  any story in stories { story < limit }
}

// Wherever a set fits, so does any part of it.
pub proof fn part_fits(part: [u32], whole: [u32], cutoff: u32) {
  require is_set(part), every story in part { whole.has(story) }

  claim if fits_handle(cutoff, whole) { fits_handle(cutoff, part) }
  claim every storage: Storage {
    if storage.has_room_for(cutoff, whole) { storage.has_room_for(cutoff, part) }
  }

  subset_is_no_larger(part, whole)
}
