// A reader's unread count and newest mark, which come from a few totals however the set is stored.

import ../catalog { Catalog }
import ./marks { Marks }

// What's learned about a reader's marks while they're cleared of retired stories.
pub data Summary {
  unread_count: Size,

  // Neither the cutoff nor any member is newer than this, so the stories after it are unread.
  newest_mark: u32,
}

// Whether it's the summary of these marks, and they have no retired story.
pub spec fn Summary.describes(self, marks: Marks, catalog: Catalog) -> Bool {
  catalog.are_live(marks.stories)
    and marks.has_none_after(@newest_mark)
    and @unread_count == marks.unread_through(catalog.newest, catalog)
}

// Sums up a set that has no retired story. `marked_unread` counts its members up to the cutoff.
pub inline fn summarize(
  catalog: Catalog,
  cutoff: u32,
  size: Size,
  marked_unread: Size,
  newest_member: u32,
) -> Summary {
  marked_read = size - marked_unread
  unread_count = catalog.live_after(cutoff) - marked_read + marked_unread
  Summary { unread_count, newest_mark: max(cutoff, newest_member) }
}
