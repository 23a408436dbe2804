// Why a search finds each member. These proofs see a table as one row of slots, whose ends meet.

part of table

pub spec fn slots_of<T: Slot + Addable>(table: [Bucket<T>]) -> [u32] {
  opaque

  claim result.size == table.size * bucket_slots
  claim every slot in 0..result.size {
    result[slot] == table[slot / bucket_slots][slot % bucket_slots].number()
  }

  range_list(0, table.size * bucket_slots)
    .map(slot => table[slot / bucket_slots][slot % bucket_slots].number())
}

spec fn occupied(slots: [u32]) -> [u32] {
  opaque

  claim result.size == slots.count(member => member != 0)
  claim every member: u32 { result.has(member) == (member != 0 and slots.has(member)) }

  slots.filter(member => member != 0)
}

// The slot where a search for a member starts, in a table of this many slots.
spec fn home_of(member: u32, size: Int) -> Int {
  opaque

  claim result % bucket_slots == 0 and 0 <= result < max(size, 1)

  if not bucket_slots <= size <= 1 << 33 { return 0 }
  Int((u64(member) *% hash_multiplier).mul_high(u64(size / bucket_slots))) * bucket_slots
}

// Whether a walk that starts at `from` passes a slot before it gets to `to`.
spec fn passes(from: Int, slot: Int, to: Int) -> Bool {
  if from <= to { from <= slot < to } else { slot >= from or slot < to }
}

spec fn distance(from: Int, to: Int, size: Int) -> Int {
  if from <= to { to - from } else { to - from + size }
}

spec fn is_table_size(size: Int) -> Bool {
  bucket_slots <= size <= 1 << 33 and size & (size - 1) == 0
}

spec fn has_no_repeats(slots: [u32]) -> Bool {
  every i in 0..slots.size {
    every j in 0..slots.size { i == j or slots[i] == 0 or slots[i] != slots[j] }
  }
}

// There's no vacant slot between a member's home and the member.
spec fn has_no_gaps(slots: [u32]) -> Bool {
  every i in 0..slots.size {
    every gap in 0..slots.size {
      slots[i] == 0 or slots[gap] != 0 or not passes(home_of(slots[i], slots.size), gap, i)
    }
  }
}

spec fn is_hashed(slots: [u32]) -> Bool {
  is_table_size(slots.size) and slots.has(0) and has_no_repeats(slots) and has_no_gaps(slots)
}

spec fn first_vacant(slots: [u32]) -> Int {
  opaque

  claim if slots.has(0) { 0 <= result < slots.size and slots[result] == 0 }

  slots.find_where(member => member == 0) else 0
}

proof fn mask_wraps(n: Int, size: Int) {
  require 1 <= size <= 1 << 33, size & (size - 1) == 0, -size <= n <= size

  claim n & (size - 1) == if n < 0 { n + size } else if n == size { 0 } else { n } by bits
}

proof fn lowest_bit(mask: u32) {
  require mask < 1 << bucket_slots

  spec lowest = mask.trailing_zeros()
  claim every k in 0..bucket_slots { k >= lowest or not has_bit32(mask, k) }
  claim if mask == 0 {
    lowest >= bucket_slots
  } else {
    lowest < bucket_slots and has_bit32(mask, lowest)
  }
}

pub proof fn bucket_is_slots<T: Slot + Addable>(table: [Bucket<T>], at: Int) {
  require 0 <= at < table.size

  claim every k in 0..bucket_slots {
    slots_of(table)[at * bucket_slots + k] == table[at][k].number()
  }
}

proof fn occupied_is_set(slots: [u32]) {
  require has_no_repeats(slots)

  claim is_set(occupied(slots))

  unfold occupied(slots)
  if slots.size > 0 { occupied_is_set(slots[..slots.size - 1]) }
}

// Where a search for a member ends: at the first slot from its home that has it or is vacant.
spec fn is_search_end(slots: [u32], member: u32, end: Int) -> Bool {
  0 <= end < slots.size
    and (slots[end] == member or slots[end] == 0)
    and is_searched(slots, member, end)
}

spec fn is_searched(slots: [u32], member: u32, end: Int) -> Bool {
  every slot in 0..slots.size {
    if passes(home_of(member, slots.size), slot, end) { slots[slot] != 0 and slots[slot] != member }
  }
}

proof fn search_is_complete(slots: [u32], member: u32, end: Int) {
  require is_hashed(slots), member != 0, is_search_end(slots, member, end)

  claim slots.has(member) == (slots[end] == member)
}

proof fn filling_adds(slots: [u32], member: u32, end: Int) {
  require is_hashed(slots), member != 0, is_search_end(slots, member, end)
  require occupied(slots).size + 1 < slots.size

  spec after = slots.with_item_at(end, member)
  claim is_hashed(after), is_with(occupied(after), occupied(slots), member)
  claim occupied(after).size == occupied(slots).size + Int(slots[end] == 0)
}

spec fn following(slot: Int, size: Int) -> Int {
  if slot + 1 == size { 0 } else { slot + 1 }
}

// A removal is under way. The hole still has a stale copy of a member, and no member between it and
// `next` needs it to be filled.
spec fn is_closing(slots: [u32], hole: Int, next: Int) -> Bool {
  opaque
  0 <= hole < slots.size
    and 0 <= next < slots.size
    and hole != next
    and slots[hole] != 0
    and has_no_gaps(slots)
    and has_no_repeats(slots.with_item_at(hole, 0))
    and every i in 0..slots.size {
      i == hole or not passes(hole, i, next) or not passes(home_of(slots[i], slots.size), hole, i)
    }
}

// Outside the hole are just the members that there were before, apart from the one that's removed.
spec fn has_the_rest(slots: [u32], hole: Int, before: [u32], removed: u32) -> Bool {
  opaque
  0 <= hole < slots.size
    and is_without(occupied(slots.with_item_at(hole, 0)), occupied(before), removed)
    and occupied(slots.with_item_at(hole, 0)).size == occupied(before).size - 1
}

// Every member that's before `end` was somewhere before it already.
spec fn none_moved_before(slots: [u32], before: [u32], end: Int) -> Bool {
  0 <= end <= before.size
    and slots.size == before.size
    and every i in 0..end { slots[i] == 0 or before[..end].has(slots[i]) }
}

proof fn closing_starts(slots: [u32], hole: Int) {
  require is_hashed(slots), 0 <= hole < slots.size, slots[hole] != 0

  claim is_closing(slots, hole, following(hole, slots.size))
  claim has_the_rest(slots, hole, slots, slots[hole])
}

proof fn closing_step(slots: [u32], hole: Int, next: Int, stop: Int) {
  require is_closing(slots, hole, next), 0 <= hole < slots.size, 0 <= next < slots.size
  require slots[next] != 0, 0 <= stop < slots.size, passes(hole, next, stop)

  claim if passes(home_of(slots[next], slots.size), hole, next) {
    is_closing(slots.with_item_at(hole, slots[next]), next, following(next, slots.size))
  } else {
    is_closing(slots, hole, following(next, slots.size))
  }
}

proof fn moving_keeps_the_rest(slots: [u32], hole: Int, next: Int, before: [u32], removed: u32) {
  require has_the_rest(slots, hole, before, removed),
    0 <= hole < slots.size,
    0 <= next < slots.size,
    hole != next

  claim has_the_rest(slots.with_item_at(hole, slots[next]), next, before, removed)
}

proof fn closing_ends(slots: [u32], hole: Int, next: Int) {
  require is_closing(slots, hole, next), 0 <= hole < slots.size, 0 <= next < slots.size
  require is_table_size(slots.size), slots[next] == 0

  claim is_hashed(slots.with_item_at(hole, 0))
}

// Only flagged members have gone, and none is left before `end`.
spec fn is_clearing(slots: [u32], start: [u32], flags: [u8], end: Int, removed: Int) -> Bool {
  is_hashed(slots)
    and 0 <= end <= slots.size
    and occupied(slots).size == start.size - removed
    and (every i in 0..end { not is_flagged(flags, slots[i]) })
    and every member: u32 {
      if occupied(slots).has(member) {
        start.has(member)
      } else {
        not start.has(member) or is_flagged(flags, member)
      }
    }
}

proof fn clearing_step(
  now: [u32],
  was: [u32],
  gone: u32,
  start: [u32],
  flags: [u8],
  end: Int,
  removed: Int,
) {
  require is_clearing(was, start, flags, end, removed), is_hashed(now), is_flagged(flags, gone)
  require is_without(occupied(now), occupied(was), gone),
    occupied(now).size == occupied(was).size - 1
  require none_moved_before(now, was, end)

  claim is_clearing(now, start, flags, end, removed + 1)
}

// The members that are before `end`, with the base added to each.
pub spec fn listed(slots: [u32], base: u32, end: Int) -> [u32] {
  if not 0 < end <= slots.size { return [] }
  earlier = listed(slots, base, end - 1)
  if slots[end - 1] == 0 { earlier } else { earlier + [base +% slots[end - 1]] }
}

proof fn listed_is_occupied(slots: [u32], base: u32, end: Int) {
  require 0 <= end <= slots.size
  decreases end

  claim listed(slots, base, end) == shifted(occupied(slots[..end]), base)

  if end > 0 { listed_is_occupied(slots, base, end - 1) }
}

pub proof fn contents_are_listed<T: Slot + Addable>(table: [Bucket<T>], base: u32) {
  claim shifted(contents(table), base) == listed(slots_of(table), base, table.size * bucket_slots)

  listed_is_occupied(slots_of(table), base, table.size * bucket_slots)
}

// The mask has a bit for each slot before `end` that's in the window, once the base is added.
spec fn is_mask_of(mask: u64, slots: [u32], end: Int, base: u32, start: u32) -> Bool {
  0 <= end <= slots.size and every bit in 0..window_size {
    has_bit(mask, bit) == any i in 0..end { base + slots[i] == start + bit }
  }
}

pub proof fn class_has_length(class: Class) { claim is_length(1 << class) }
