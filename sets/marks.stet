// One reader's marks as the claims see them, however they're stored. None of this is compiled.

import ../catalog { Catalog }
import ../proofs/lists { count_through, count_through_next, is_set }

// `retirements_seen` is a wide table's, and is 0 for any other set.
pub spec data Marks { cutoff: u32, stories: List<u32>, retirements_seen: u32 = 0 }

// The stories up to the cutoff are read and the later ones are unread, apart from the set's.
pub spec fn Marks.is_unread(self, story: Int, catalog: Catalog) -> Bool {
  catalog.is_live(story) and (story <= @cutoff) == @stories.has(u32(story))
}

pub spec fn Marks.unread_through(self, last: Int, catalog: Catalog) -> Int {
  range_list(1, last + 1).count(story => @is_unread(story, catalog))
}

pub spec fn Marks.has_none_after(self, last: u32) -> Bool {
  @cutoff <= last and every story in @stories { story <= last }
}

// The marks are on published stories, and none is on a story whose retirement they've seen.
pub spec fn Marks.agrees_with(self, catalog: Catalog) -> Bool {
  @cutoff <= catalog.newest
    and catalog.has_all(@stories)
    and catalog.is_cleared(@stories, @retirements_seen)
}

// Why a count needs only two numbers from a set that has no retired story.
pub proof fn count_by_exceptions(marks: Marks, catalog: Catalog, last: u32) {
  require is_set(marks.stories), catalog.are_live(marks.stories)
  decreases last

  spec marked_unread = count_through(marks.stories, min(marks.cutoff, last))
  spec marked_read = count_through(marks.stories, last) - marked_unread
  claim marks.unread_through(last, catalog)
    == catalog.live_between(marks.cutoff, last) - marked_read + marked_unread

  count_through_next(marks.stories, last)
  if last > 0 { count_by_exceptions(marks, catalog, last - 1) }
}
