// Keeps the marks in a file. Each run goes on from the last, with one more reader and story.

import file_details
import io
import tinysets { ReadMarks }

// Waits until no other run has the save. The lock is on a file of its own, since saving replaces
// the save's. That's beside the save itself, so that a run which comes by a link waits too.
fn lock_save(file: Path) -> io.Lock { io.lock("{file_details.resolve_link(file)}.lock") }

fn open_site(file: Path) -> ReadMarks {
  bytes = io.read(file) catch e {
    // Beginning afresh for any other reason would soon overwrite everyone's marks.
    if e.reason is :missing { return ReadMarks.new() }
    fail e
  }

  ReadMarks.load(bytes)
}

fn main() {
  // This is held from before loading until the run ends, even if that's by being killed.
  _lock = lock_save("marks.save")
  var marks = open_site("marks.save")
  reader = marks.add_reader()
  marks.mark_read(reader, marks.publish())

  // This writes and syncs another file, and then renames it, so a crash leaves one whole save.
  io.save("marks.save", marks.save())
  Console.print("reader {Int(reader)} has {marks.unread_count(reader)} unread")
}
