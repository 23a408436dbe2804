// Filters any page that isn't answered by the front page: with masks if it can, or else by lookups.

part of tinysets

import ../window

fn ReadMarks.filter_by_masks(edit self, at: Size, page: [Story]) -> List<Story> fails Problem {
  proved require at < @readers.size
  claim never panics
  claim fails == not page.all(it => (old self).has_story(it))
  claim if fails problem { @is_true_problem(problem, Reader(at + 1), page) }
  claim if fails { identical(self, old self) }
  claim if succeeds { @has_only_cleared(old self, at) }
  claim if succeeds { result == page.filter(it => @has_unread_at(at, Int(it))) }

  start = window.likely_start(page, @catalog.newest) else return @filter_scattered(at, page)
  on_page = window.page_mask(page, start)
  if on_page == 0 { return @filter_scattered(at, page) }

  @touch(at)
  var unread = on_page & ~@catalog.retired_from(start)
  oldest = start + u32(on_page.trailing_zeros())
  if unread == on_page { @front_page.offer(page, oldest) }
  if oldest <= @current.newest_mark {
    set = @readers[at]
    unread &= window.after(@pool.cutoff(set), start) ^ @pool.mask_from(set, start)
  }

  prove every story in page {
    has_bit(unread, Int(story) - start) == @has_unread_at(at, Int(story))
  }

  stories_in_mask(page, start, unread, on_page)
}

// Returns the stories of a page whose bits are in `unread`.
inline fn stories_in_mask(page: [Story], start: u32, unread: u64, on_page: u64) -> List<Story> {
  proved require start + window.window_size <= 1 << 32
  proved require every story in page { has_bit(on_page, Int(story) - start) }
  claim never panics
  claim result == page.filter(story => has_bit(unread, Int(story) - start))

  if unread == on_page { return copy page }
  if unread == 0 { return [] }

  // Each story is written to the next place, which only an unread one keeps. A branch would often
  // be mispredicted.
  var kept = copy page, count = 0
  for done, story in page {
    invariant 0 <= count <= done
      and kept[..count] == page[..done].filter(it => has_bit(unread, Int(it) - start))

    kept[count] = story
    count += Int((unread & window.bit_of(story.number(), start)) != 0)
  }

  kept.truncate(count)
  kept
}

// Filters a page that isn't within a window, by looking up each of its stories.
fn ReadMarks.filter_scattered(edit self, at: Size, page: [Story]) -> List<Story> fails Problem {
  proved require at < @readers.size
  claim never panics
  claim fails == not page.all(it => (old self).has_story(it))
  claim if fails problem { @is_true_problem(problem, Reader(at + 1), page) }
  claim if fails { identical(self, old self) }
  claim if succeeds { @has_only_cleared(old self, at) }
  claim if succeeds { result == page.filter(it => @has_unread_at(at, Int(it))) }

  for story in page { _ = @number_of(story) }
  @touch(at)
  set = @readers[at]
  cutoff = @pool.cutoff(set)
  var kept = copy page, count = 0
  @pool.look_up_each(
    set,
    page,
    story => story.number(),
    (_done, story, is_exception) => {
      invariant 0 <= count <= _done <= page.size

      // The first `count` places have the unread stories so far.
      invariant kept[..count] == page[.._done].filter(it => @has_unread_at(at, Int(it)))

      prove story == page[_done], is_exception == @marks_at(at).stories.has(story.number())
      kept[count] = story
      count += Int(@is_unread_given(story.number(), cutoff, is_exception))
    },
  )

  kept.truncate(count)
  kept
}

inline fn ReadMarks.is_unread_given(self, story: u32, cutoff: u32, is_exception: Bool) -> Bool {
  ((story <= cutoff) == is_exception) & (not @catalog.is_retired(story))
}
