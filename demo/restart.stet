// Keeps the marks in a file. Each run goes on from the last, with one more reader and story.

import io
import tinysets { ReadMarks }

fn open_site(file: Path) -> ReadMarks {
  bytes = io.read(file) catch e {
    // Beginning afresh for any other reason would soon overwrite everyone's marks.
    if e.reason is :missing { return ReadMarks.new() }
    fail e
  }

  ReadMarks.load(bytes)
}

fn main() {
  var marks = open_site("marks.save")
  reader = marks.add_reader()
  marks.mark_read(reader, marks.publish())

  // This writes and syncs another file, and then renames it, so a crash leaves one whole save.
  io.save("marks.save", marks.save())
  Console.print("reader {Int(reader)} has {marks.unread_count(reader)} unread")
}
