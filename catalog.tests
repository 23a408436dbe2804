import random

// A catalog in which no story is retired.
pub fn catalog_of(stories: Size) -> Catalog {
  var catalog = Catalog.new()
  for _ in 0..stories { _ = catalog.publish() }
  catalog
}

test "stories are numbered from 1, and retiring one twice counts once" {
  var catalog = Catalog.new()
  expect catalog.live_after(0) == 0 and not catalog.has(0) and not catalog.has(1)
  expect catalog.publish() == 1 and catalog.publish() == 2
  catalog.retire(1)
  catalog.retire(1)
  expect catalog.retired == [1] and catalog.has(1) and catalog.live_after(0) == 1
}

test "the numbers run out rather than start again" {
  var catalog = Catalog { ..Catalog.new(), newest: 0xffff_fffe }
  expect catalog.publish() == 0xffff_ffff
  expect catalog.publish() is none and catalog.newest == 0xffff_ffff
}

test "every cutoff's count is right, across words and blocks" {
  var rng = random.new(1), catalog = Catalog.new(), is_live: List<Bool> = [false]
  retirements_per_story = each(0, 1, 3)
  for newest in 1..=9000 {
    _ = catalog.publish()
    is_live.push(true)
    for _ in 0..retirements_per_story {
      story = if rng.chance(0.5) { newest } else { 1 + rng.below(newest) }
      catalog.retire(u32(story))
      is_live[story] = false
    }
  }

  var live = 0
  for story in reverse 1..=9000 {
    expect catalog.live_after(u32(story)) == live
    expect catalog.is_retired(u32(story)) == not is_live[story]
    live += Int(is_live[story])
  }

  expect catalog.live_after(0) == live and not catalog.is_retired(0)
}

test "counts are right on both sides of a block's, a group's and a region's edge" {
  set_time_limit(120s)
  edges = [
    block_stories,
    group_stories,
    group_stories + block_stories,
    2 * group_stories,
    region_stories,
    region_stories + group_stories,
  ]

  // The stories just before an edge are retired before it's reached, and the others afterward.
  var catalog = Catalog.new()
  for edge in edges {
    catalog.publish_through(u32(edge - 1))
    catalog.retire(u32(edge - 2))
  }

  catalog.publish_through(region_stories + 2 * group_stories)
  for edge in edges {
    for story in edge - 1..=edge { catalog.retire(u32(story)) }
  }

  for edge in edges {
    for cutoff in edge - 3..=edge + 1 {
      retired = catalog.retired.count(story => story > cutoff)
      expect catalog.live_after(u32(cutoff)) == catalog.newest - cutoff - retired
    }
  }
}

test "whole blocks can be retired" {
  var catalog = catalog_of(9000)
  for story in 1..=8999 { catalog.retire(u32(story)) }
  for cutoff in 0..=8999 { expect catalog.live_after(u32(cutoff)) == 1 }
}

test "a mask of retired stories can start anywhere in a word" {
  var catalog = catalog_of(191)
  for story in [1, 63, 64, 65, 100, 127, 128, 191] { catalog.retire(u32(story)) }
  start = each(1..=128)
  for bit in 0..64 {
    expect (((catalog.retired_from(u32(start)) >> bit) & 1) == 1)
      == catalog.retired.has(u32(start + bit))
  }
}
