// Makes many calls for a reader who has a large set. A test may only take so many steps, and these
// would take far more if each call read the whole set. So don't give them a `set_time_limit`, which
// lifts that limit.

import ../tinysets { ReadMarks, Story }
import ./helpers { ann, rising_page, site }

// This many stories just fill a table, so one more moves them.
const set_size = 49_152
const story_count = 2 * set_size
const page_size = 8

type Call = mark_read | mark_unread | read_through | retire | count | filter | mark_page

// Ann has marked every other story: as unread up to her cutoff, and as read after it.
fn site_with_large_set(cutoff: Int) -> ReadMarks {
  var marks = site(readers: 1, stories: story_count)
  if cutoff > 0 { marks.mark_read_through(ann, Story(cutoff)) }
  for number in 2..=story_count by 2 {
    make(edit marks, if number <= cutoff { :mark_unread } else { :mark_read }, number)
  }

  marks
}

fn make(edit marks: ReadMarks, call: Call, number: Int) {
  match call {
    :mark_read => marks.mark_read(ann, Story(number))
    :mark_unread => marks.mark_unread(ann, Story(number))
    :read_through => marks.mark_read_through(ann, Story(number))
    :retire => marks.retire(Story(number))
    :count => _ = marks.unread_count(ann)
    :filter => _ = marks.filter_unread(ann, rising_page(number, number + page_size - 1))
    :mark_page => marks.mark_page_read(ann, rising_page(number, number + page_size - 1))
  }
}

test "a reader with a large set can mark through it a story at a time" {
  var marks = site_with_large_set(cutoff: 0)
  for done in 1..=set_size {
    marks.mark_read_through(ann, Story(2 * done))
    expect marks.unread_count(ann) == set_size - done
  }
}

test "an old story that has left a large set slows just one call that marks through" {
  var marks = site_with_large_set(cutoff: set_size)
  make(edit marks, :read_through, set_size)
  make(edit marks, :mark_unread, 1)
  make(edit marks, each(Call.mark_read, :mark_page, :retire), 1)
  for _ in 0..set_size { make(edit marks, :read_through, set_size) }
  expect marks.unread_count(ann) == set_size / 2
}

test "no two calls, made over and over, each take time for the whole of a large set" {
  start = site_with_large_set(cutoff: each(0, set_size, story_count))
  expect start.set_usage(ann).table_capacity == set_size

  // The calls stay on one story, or work through half of them in either direction.
  (first_story, stride) = each((1, 0), (set_size + 1, 0), (1, 1), (set_size, -1))
  first = each(Call.all)
  for second in Call.all {
    var marks = copy start
    for round in 0..set_size {
      for call in [first, second] { make(edit marks, call, first_story + round * stride) }
    }
  }
}
