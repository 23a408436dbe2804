// Records which stories each reader has opened, for millions of readers who mostly open only a few.

pub module

import ./catalog { Catalog }
import ./sets/handle { Handle }
import ./sets/pool { Pool }

// Both are plain numbers that can go in a link or a database, as `Int(story)`, and come back, as
// `Story(n)`. Every call checks the ones that it's given. Each kind is numbered from 1.
pub type Reader = distinct Int
pub type Story = distinct Int

// A call that fails has changed nothing.
pub type Problem = unknown_reader(Reader) | unknown_story(Story) | out_of_story_numbers

Problem is Shown {
  fn text(self) -> Text {
    match self {
      :unknown_reader(reader) => "there's no reader {Int(reader)}"
      :unknown_story(story) => "story {Int(story)} hasn't been published"
      :out_of_story_numbers => "all 4,294,967,295 story numbers have been used"
    }
  }
}

type Marks { opened: Handle }

// The stories of one news site, and every reader's marks on them.
pub type ReadMarks { catalog: Catalog, readers: List<Marks>, pool: Pool }

pub fn ReadMarks.new() -> ReadMarks {
  ReadMarks { catalog: Catalog.new(), readers: [], pool: Pool.new() }
}

// Adds a reader, who hasn't read anything.
pub fn ReadMarks.add_reader(edit self) -> Reader {
  @readers.push(Marks { opened: Handle.empty() })
  Reader(@readers.size)
}

// Adds a story, which is unread for everyone.
pub fn ReadMarks.publish(edit self) -> Story fails Problem {
  number = @catalog.publish() else fail :out_of_story_numbers
  Story(Int(number))
}

pub fn ReadMarks.mark_read(edit self, reader: Reader, story: Story) fails Problem {
  at = @position_of(reader)
  @pool.add(edit @readers[at].opened, @number_of(story))
}

pub fn ReadMarks.mark_unread(edit self, reader: Reader, story: Story) fails Problem {
  at = @position_of(reader)
  @pool.remove(edit @readers[at].opened, @number_of(story))
}

pub fn ReadMarks.is_unread(self, reader: Reader, story: Story) -> Bool fails Problem {
  not @pool.has(@readers[@position_of(reader)].opened, @number_of(story))
}

pub fn ReadMarks.unread_count(self, reader: Reader) -> Size fails Problem {
  @catalog.live_after(0) - @readers[@position_of(reader)].opened.size()
}

inline fn ReadMarks.position_of(self, reader: Reader) -> Size fails Problem {
  if not 1 <= Int(reader) <= @readers.size { fail :unknown_reader(reader) }
  Int(reader) - 1
}

inline fn ReadMarks.number_of(self, story: Story) -> u32 fails Problem {
  if not 1 <= Int(story) <= @catalog.newest { fail :unknown_story(story) }
  u32(Int(story))
}
