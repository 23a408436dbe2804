// What the proofs of the pool's callers need to know about handles.

part of pool

pub proof fn apart_both_ways(set: Handle) {
  claim every other: Handle { are_apart(set, other) == are_apart(other, set) }
}

pub proof fn short_with_adds(pool: Pool, set: Handle, story: u32, longer: Handle) {
  require pool.holds(set), story != vacant, not pool.marks(set).stories.has(story)
  require set.short_with(story) == longer

  claim longer.is_inline(), pool.holds(longer)
  claim pool.marks(longer).cutoff == 0, pool.marks(set).cutoff == 0
  claim is_with(pool.marks(longer).stories, pool.marks(set).stories, story)
}
