// How a narrow table's slots stand for stories, and why a scan's sums are right.

part of narrow

spec fn are_apart(free: [List<u32>]) -> Bool {
  every a in 0..free.size {
    every i in 0..free[a].size {
      every b in 0..free.size {
        every j in 0..free[b].size {
          (a == b and i == j)
            or free[a][i] + (1 << a) <= free[b][j]
            or free[b][j] + (1 << b) <= free[a][i]
        }
      }
    }
  }
}

spec fn stories_in(buckets: [Bucket<u16>], base: u32) -> [u32] {
  opaque

  claim result.size == table.contents(buckets).size
  claim if table.is_valid(buckets) and is_base(base) {
    is_set(result) and every story: u32 {
      result.has(story)
        == (base < story < base + (1 << 16) and table.contents(buckets).has(story - base))
    }
  } by {
    slots_are_short(buckets)
  }

  shifted(table.contents(buckets), base)
}

proof fn slots_are_short(buckets: [Bucket<u16>]) {
  claim every slot in table.slots_of(buckets) { slot < 1 << 16 }
  claim every slot in table.contents(buckets) { slot < 1 << 16 }
}

// The scan's two sums, over the slots before `end`.
spec fn older_before(slots: [u32], cutoff_slot: Int, end: Int) -> Int {
  claim 0 <= result <= max(end, 0)

  if not 0 < end <= slots.size { return 0 }
  older_before(slots, cutoff_slot, end - 1) + Int(slots[end - 1] <= cutoff_slot)
}

spec fn flags_before(slots: [u32], flags: [u8], end: Int) -> Int {
  claim result >= 0

  if not 0 < end <= slots.size { return 0 }
  flags_before(slots, flags, end - 1) + (flags.get(slots[end - 1]) else 0)
}

spec fn total(lanes: [u16; bucket_slots]) -> Int {
  lanes[0] + lanes[1] + lanes[2] + lanes[3] + lanes[4] + lanes[5] + lanes[6] + lanes[7]
}

proof fn older_are_marked_or_vacant(slots: [u32], set: Narrow, end: Int) {
  require 0 <= end <= slots.size, is_base(set.base), every slot in slots { slot < 1 << 16 }
  decreases end

  spec stories = table.listed(slots, set.base, end)
  claim older_before(slots, set.cutoff_slot, end)
    == count_through(stories, set.cutoff()) + end - stories.size

  if end > 0 { older_are_marked_or_vacant(slots, set, end - 1) }
}

proof fn flags_are_retired_or_vacant(slots: [u32], base: u32, catalog: Catalog, end: Int) {
  require 0 <= end <= slots.size,
    is_base(base),
    base <= catalog.newest,
    every slot in slots { slot < 1 << 16 }
  decreases end

  spec stories = table.listed(slots, base, end)
  claim flags_before(slots, catalog.retired_flags(base), end)
    == stories.count(story => catalog.flags.get(story) == 1)
      + if catalog.flags[base] == 0 { 0 } else { end - stories.size }

  if end > 0 { flags_are_retired_or_vacant(slots, base, catalog, end - 1) }
}

proof fn older_in_bucket(buckets: [Bucket<u16>], last: u16, at: Int) {
  require 0 <= at < buckets.size

  spec bucket = buckets[at]
  claim older_before(table.slots_of(buckets), last, (at + 1) * bucket_slots)
    == older_before(table.slots_of(buckets), last, at * bucket_slots)
      + (Int(bucket[0] <= last) + Int(bucket[1] <= last) + Int(bucket[2] <= last))
      + (Int(bucket[3] <= last) + Int(bucket[4] <= last) + Int(bucket[5] <= last))
      + (Int(bucket[6] <= last) + Int(bucket[7] <= last))

  table.bucket_is_slots(buckets, at)
}

proof fn adding_a_slot(after: [Bucket<u16>], before: [Bucket<u16>], base: u32, story: u32) {
  require table.is_valid(after),
    table.is_valid(before),
    is_base(base),
    base < story < base + (1 << 16)
  require is_with(table.contents(after), table.contents(before), story - base)

  claim is_with(stories_in(after, base), stories_in(before, base), story)

  prove every other: u32 {
    stories_in(after, base).has(other) == (stories_in(before, base).has(other) or other == story)
  } by {
    if other > base {
      prove table.contents(after).has(other - base)
        == (table.contents(before).has(other - base) or other == story)
    }
  }
}

proof fn removing_a_slot(after: [Bucket<u16>], before: [Bucket<u16>], base: u32, story: u32) {
  require table.is_valid(after),
    table.is_valid(before),
    is_base(base),
    base < story < base + (1 << 16)
  require is_without(table.contents(after), table.contents(before), story - base)

  claim is_without(stories_in(after, base), stories_in(before, base), story)
}

proof fn removing_flagged_slots(
  after: [Bucket<u16>],
  before: [Bucket<u16>],
  base: u32,
  catalog: Catalog,
) {
  require table.is_valid(after), table.is_valid(before), is_base(base), base <= catalog.newest
  require catalog.has_all(stories_in(before, base))
  require every slot: u32 {
    table.contents(after).has(slot)
      == (table.contents(before).has(slot)
        and not table.is_flagged(catalog.retired_flags(base), slot))
  }

  claim catalog.is_live_part(stories_in(after, base), stories_in(before, base))

  prove every story: u32 {
    stories_in(after, base).has(story)
      == (stories_in(before, base).has(story) and catalog.is_live(story))
  } by {
    if stories_in(before, base).has(story) {
      prove table.contents(after).has(story - base) == catalog.is_live(story)
    }
  }
}
