// A page's stories are nearly always close together, so it can be filtered with masks that have a
// bit for each of 64 consecutive stories. Those stories are called a window.

import ./tinysets { Story }

pub const window_size = 64

// How many of a page's stories are handled at once.
pub const lanes = 8

// Returns the first story of a window that the page is likely to be in, if it's sorted either way.
// Every story in that window has been published.
pub inline fn likely_start(page: [Story], newest: u32) -> u32? {
  if page.size < lanes or newest < window_size { return none }

  start = min(min(Int(page[0]), Int(page[page.size - 1])), Int(newest) - (window_size - 1))
  if start < 1 { none } else { u32(start) }
}

// Returns a mask of the page's stories, or 0 if any of them is outside the window.
pub simd fn page_mask(page: [Story], start: u32) -> u64 {
  require page.size >= lanes

  claim if result != 0 {
    every i in 0..page.size {
      is_in_window(page[i], start) and has_bit(result, Int(page[i]) - start)
    }
  }

  var masks = [u64(0); lanes], offsets = [u64(0); lanes], at: Size = 0
  while at + lanes < page.size {
    invariant if all_in_window(offsets) {
      every i in 0..at { is_in_masks(page[i], start, masks) }
    }

    add_row(edit masks, edit offsets, page, at, start)
    at += lanes
  }

  // The last row may overlap the one before, which does no harm.
  add_row(edit masks, edit offsets, page, page.size - lanes, start)

  var mask: u64 = 0, all_offsets: u64 = 0
  for k in 0..lanes { mask |= masks[k] }
  for k in 0..lanes { all_offsets |= offsets[k] }
  prove if all_offsets < window_size { all_in_window(offsets) }
  prove every bit in 0..window_size {
    every k in 0..lanes { not has_bit(masks[k], bit) or has_bit(mask, bit) }
  }

  if all_offsets < window_size { mask } else { 0 }
}

inline fn add_row(
  edit masks: [u64; lanes],
  edit offsets: [u64; lanes],
  page: [Story],
  at: Size,
  start: u32,
) {
  require at + lanes <= page.size

  claim if all_in_window(offsets) {
    all_in_window(old offsets) and every i in at..at + lanes { is_in_masks(page[i], start, masks) }
  }

  claim every story in page {
    if is_in_masks(story, start, old masks) { is_in_masks(story, start, masks) }
  }

  for k in 0..lanes {
    // A story that's before the window wraps around to a huge offset.
    offset = u64.wrap(Int(page[at + k])) -% u64(start)
    offsets[k] |= offset
    masks[k] |= u64(1) << Int(offset % window_size)
  }
}

// Returns a story's bit, or 0 if it's outside the window.
pub inline fn bit_of(story: u32, start: u32) -> u64 {
  claim if start + window_size <= 1 << 32 {
    every bit in 0..window_size { has_bit(result, bit) == (story == start + bit) }
  }

  offset = story -% start
  u64(offset < window_size) << Int(offset % window_size)
}

// Returns a mask of the window's stories that are newer than the cutoff.
pub inline fn after(cutoff: u32, start: u32) -> u64 {
  claim every bit in 0..window_size { has_bit(result, bit) == (start + bit > cutoff) }

  older = max(Int(cutoff) + 1 - Int(start), 0)
  if older < window_size { u64.max_value() <<% older } else { 0 }
}

spec fn is_in_window(story: Story, start: u32) -> Bool { start <= Int(story) < start + window_size }

spec fn is_in_masks(story: Story, start: u32, masks: [u64; lanes]) -> Bool {
  any k in 0..lanes { has_bit(masks[k], Int(story) - start) }
}

spec fn all_in_window(offsets: [u64; lanes]) -> Bool {
  every k in 0..lanes { offsets[k] < window_size }
}
