// Marks pages of millions of stories, which take a set from its handle to a large table, and
// another set back.

import random
import tinysets { ReadMarks, SetUsage, Story }

const story_count = 6 << 20

fn main() -> u8 {
  var marks = ReadMarks.new(), rng = random.new(1)
  (ann, bo) = (marks.add_reader(), marks.add_reader())
  stories = List.filled_by(story_count, _ => marks.publish())
  var page: List<Story> = stories + stories
  rng.shuffle(edit page)

  marks.mark_page_read(ann, page)
  if marks.set_usage(ann) != (SetUsage { size: story_count, table_capacity: story_count })
      or marks.slab_bytes() != 32 + (32 << 20) {
    Log.line("the page should just fill one table, but the slabs take {marks.slab_bytes()}")
    return 1
  }

  marks.mark_all_read(bo)
  for story in stories { marks.mark_unread(bo, story) }
  marks.mark_page_read(bo, page)
  if marks.set_usage(bo) != (SetUsage { size: 0, table_capacity: 0 }) {
    Log.line("the page should leave nothing but a cutoff")
    return 1
  }

  for reader in [ann, bo] {
    if marks.unread_count(reader) != 0 or not marks.filter_unread(reader, stories).is_empty() {
      Log.line("reader {Int(reader)} still has unread stories")
      return 1
    }
  }

  Console.print("two readers marked a page of {page.size} stories")
  0
}
