// Claims describe a set of stories by a list of them, in any order. These are facts about such
// lists.

// No story is there twice, and none is numbered 0.
pub spec fn is_set(stories: [u32]) -> Bool {
  stories.all_distinct(story => story) and not stories.has(0)
}

// The same, and they start with the oldest.
pub spec fn is_rising(stories: [u32]) -> Bool {
  claim if result { is_set(stories) }

  every b in 0..stories.size {
    stories[b] != 0 and every a in 0..b { stories[a] < stories[b] }
  }
}

pub spec fn same_stories(a: [u32], b: [u32]) -> Bool {
  every story: u32 { a.has(story) == b.has(story) }
}

// `after` has the stories of `before`, and `added` too.
pub spec fn is_with(after: [u32], before: [u32], added: u32) -> Bool {
  every story: u32 { after.has(story) == (before.has(story) or story == added) }
}

pub spec fn is_union(both: [u32], a: [u32], b: [u32]) -> Bool {
  every story: u32 { both.has(story) == (a.has(story) or b.has(story)) }
}

// `after` has the stories of `before`, apart from `removed`.
pub spec fn is_without(after: [u32], before: [u32], removed: u32) -> Bool {
  every story: u32 { after.has(story) == (before.has(story) and story != removed) }
}

pub spec fn count_through(stories: [u32], last: Int) -> Int {
  stories.count(story => story <= last)
}

// Each of the numbers, with the base added.
pub spec fn shifted(numbers: [u32], base: u32) -> [u32] { numbers.map(number => base +% number) }

// The stories up to `last`, once each, from the oldest.
pub spec fn in_order(stories: [u32], last: u32) -> List<u32> {
  opaque

  claim is_rising(result), result.size <= last
  claim every story: u32 {
    result.has(story) == (stories.has(story) and 1 <= story <= last)
  }

  if last == 0 { return [] }
  in_order(stories, last - 1) + if stories.has(last) { [last] } else { [] }
}

pub proof fn only_one_order(a: [u32], b: [u32]) {
  require is_rising(a), is_rising(b), same_stories(a, b)

  claim a == b
}

pub proof fn subset_is_no_larger(part: [u32], whole: [u32]) {
  require is_set(part), every story in part { whole.has(story) }

  claim part.size <= whole.size
  claim if part.size == whole.size { same_stories(part, whole) }

  pigeonhole(part, story => story, whole)
}

pub proof fn count_through_next(stories: [u32], last: u32) {
  require is_set(stories)

  claim count_through(stories, last) == count_through(stories, last - 1) + Int(stories.has(last))

  if stories.size > 0 { count_through_next(stories[..stories.size - 1], last) }
}

pub proof fn counts_of_same(a: [u32], b: [u32], last: u32) {
  require is_set(a), is_set(b), same_stories(a, b)
  decreases last

  claim a.size == b.size, count_through(a, last) == count_through(b, last)

  subset_is_no_larger(a, b)
  subset_is_no_larger(b, a)
  count_through_next(a, last)
  if last > 0 { counts_of_same(a, b, last - 1) }
}

pub proof fn count_with_one_more(after: [u32], before: [u32], added: u32, last: u32) {
  require is_set(after), is_set(before), is_with(after, before, added)
  decreases last

  claim count_through(after, last)
    == count_through(before, last) + Int(added <= last and not before.has(added))

  count_through_next(after, last)
  if last > 0 { count_with_one_more(after, before, added, last - 1) }
}

pub proof fn size_fits_u32(stories: [u32]) {
  require is_set(stories)

  claim stories.size <= u32.max_value()

  pigeonhole_in_range(stories, story => Int(story), 1, 1 << 32)
}
