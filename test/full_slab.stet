// Fills the narrow slab to its real limit of 512 MB and goes on, so that the highest positions that
// a handle can hold are used, and later readers get wide tables. Then it checks every reader,
// before and after a restart.

import tinysets { ReadMarks, Reader, Story }

// This many stories take the largest narrow table, of 512 bytes. The slab has room for 2^20 of
// those.
const opened = 113
const reader_count = (1 << 20) + 10_000
const story_count = 1000

// Neighbors open different stories, so that one who was given another's table would be noticed.
fn first_opened(reader: Reader) -> Int { 2 + Int(reader) % 797 }

fn has_right_answers(edit marks: ReadMarks) -> Bool {
  for number in 1..=reader_count {
    reader = Reader(number)
    page = [-1, 0, opened - 1, opened].map(at => Story(first_opened(reader) + at))
    if marks.unread_count(reader) != story_count - opened
        or marks.filter_unread(reader, page) != [page[0], page[3]] {
      Log.line("reader {number} has the wrong unread stories")
      return false
    }
  }

  true
}

fn main() -> u8 {
  var marks = ReadMarks.new()
  for _ in 0..story_count { _ = marks.publish() }
  for _ in 0..reader_count {
    reader = marks.add_reader()
    for at in 0..opened { marks.mark_read(reader, Story(first_opened(reader) + at)) }
  }

  if marks.slab_bytes() < (512 << 20) + 10_000 * 1024 {
    Log.line("the last readers should have wide tables, but the slabs take {marks.slab_bytes()}")
    return 1
  }

  if not has_right_answers(edit marks) { return 1 }

  narrow_tables = 1 << 20
  marks = ReadMarks.load(marks.save())
  if marks.slab_bytes() != narrow_tables * 512 + (reader_count - narrow_tables) * 1056 {
    Log.line("each loaded reader should have one table, but the slabs take {marks.slab_bytes()}")
    return 1
  }

  if not has_right_answers(edit marks) { return 1 }
  Console.print("{reader_count} readers agree, in {marks.slab_bytes() >> 20} MB of tables")
  0
}
