// Retires and counts on a site of many stories. A test may only take so many steps, and this would
// take far more if either call's work grew with the site. So don't give it a `set_time_limit`.

import ../tinysets { ReadMarks, Story }
import ./helpers { ann }

const story_count = 100_000_000
const retired_count = 400_000

test "neither retiring nor counting takes time for the other stories, in any order" {
  var marks = ReadMarks.new()
  marks.catch_up(ann, Story(story_count))
  cutoff = story_count / 2
  marks.mark_read_through(ann, Story(cutoff))

  // They go up or down from an end or the middle, or all over. No stride meets a story twice.
  (first, stride) = each((1, 1), (story_count, -1), (cutoff, 1), (cutoff, -1), (1, 61_803_399))
  var unread = story_count - cutoff
  for done in 0..retired_count {
    story = 1 + (first - 1 + done * stride) % story_count
    marks.retire(Story(story))
    if story > cutoff { unread -= 1 }
    expect marks.unread_count(ann) == unread
  }
}
