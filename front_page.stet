// Most visits filter the same page of the newest stories, and the reader has no mark on any of
// them. Comparing a page with one that's been checked already is quicker than checking it again.

import ./tinysets { Story }
import ./window { lanes, window_size }

// The newest page so far whose stories were all published, and none retired. `oldest` is its oldest
// story, or 0 if there's no such page.
pub type FrontPage { pub readonly stories: List<Story>, pub readonly oldest: u32 }

pub fn FrontPage.new() -> FrontPage { FrontPage { stories: [], oldest: 0 } }

// Takes a page whose stories are all published and not retired, and keeps it if it's the newest.
pub inline fn FrontPage.offer(edit self, page: [Story], oldest: u32) {
  if oldest > @oldest and page.size <= window_size {
    self = FrontPage { stories: copy page, oldest }
  }
}

pub fn FrontPage.retire(edit self, story: u32) {
  if story >= @oldest { @oldest = 0 }
}

// Returns a copy of the page if it's the front page, and all of it is newer than a reader's marks.
pub inline fn FrontPage.copy_if_unread(self, page: [Story], newest_mark: u32) -> List<Story>? {
  if newest_mark < @oldest { copy_if_same(page, @stories) } else { none }
}

// Comparing and copying in one pass takes about half the instructions of `==` and `copy`.
simd fn copy_if_same(page: [Story], other: [Story]) -> List<Story>? {
  claim if result is not none {
    page.size == other.size and same_until(page, other, page.size)
  }

  claim if result is some(stories) { stories == page }

  if page.size != other.size or page.size < lanes or page[0] != other[0] { return none }

  var copied = List<Story>(), differences = [0; lanes], at: Size = 0
  copied.reserve_exact(page.size)
  while at + lanes < page.size {
    invariant if all_zero(differences) { same_until(page, other, at) }

    copied.extend(compared_row(edit differences, page, other, at))
    at += lanes
  }

  // The last row may overlap the one before.
  at = page.size - lanes
  copied.truncate(at)
  copied.extend(compared_row(edit differences, page, other, at))

  var differing: u32 = 0
  for k in 0..lanes {
    differing |= if differences[k] != 0 { u32(1) << k } else { 0 }
  }

  if differing == 0 { copied } else { none }
}

// Returns a row of the page, and notes the bits in which the other's is different.
inline fn compared_row(
  edit differences: [Int; lanes],
  page: [Story],
  other: [Story],
  at: Size,
) -> [Story; lanes] {
  require at + lanes <= page.size, other.size == page.size

  claim result[..] == page[at..at + lanes]
  claim if all_zero(differences) {
    all_zero(old differences) and every i in at..at + lanes { page[i] == other[i] }
  }

  var row = [Story(0); lanes]
  for k in 0..lanes { row[k] = page[at + k] }
  for k in 0..lanes {
    differences[k] = with_difference(differences[k], row[k], other[at + k])
  }

  row
}

inline fn with_difference(bits: Int, a: Story, b: Story) -> Int {
  claim (result == 0) == (bits == 0 and a == b)

  bits | (Int(a) ^ Int(b))
}

spec fn same_until(page: [Story], other: [Story], end: Size) -> Bool {
  every i in 0..end { page[i] == other[i] }
}

spec fn all_zero(differences: [Int; lanes]) -> Bool {
  every k in 0..lanes { differences[k] == 0 }
}
