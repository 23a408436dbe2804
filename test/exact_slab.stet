// Gives every byte of the narrow slab to the largest narrow tables, and then adds one small set.

import tinysets { ReadMarks, Reader, Story }

// This many stories take a table of 512 bytes.
const story_count = 113
const reader_count = 1 << 20

data WrongSlabs { bytes: Int, expected: Int }
data WrongCount { reader: Int }

fn check_slabs(marks: ReadMarks, expected: Int) {
  if marks.slab_bytes() != expected { fail WrongSlabs { bytes: marks.slab_bytes(), expected } }
}

fn main() {
  var marks = ReadMarks.new()
  page: List<Story> = List.filled_by(story_count, _ => marks.publish())
  for _ in 0..reader_count { marks.mark_page_read(marks.add_reader(), page) }
  check_slabs(marks, 536_870_912)
  marks = ReadMarks.load(marks.save())
  check_slabs(marks, 536_870_912)

  // This is the set that has to be wide, which takes 64 bytes.
  last = marks.add_reader()
  marks.mark_page_read(last, page[..5])
  marks = ReadMarks.load(marks.save())
  check_slabs(marks, 536_870_976)

  for reader in 1..=Int(last) {
    expected = if reader == Int(last) { 108 } else { 0 }
    if marks.unread_count(Reader(reader)) != expected { fail WrongCount { reader } }
  }

  Console.print("{reader_count} narrow tables take all 512 MB")
}
