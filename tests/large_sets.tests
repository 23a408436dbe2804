// Makes many calls for a reader who has a large set. A test may only take so many steps, and these
// would take far more if each call read the whole set. So don't give them a `set_time_limit`, which
// lifts that limit.

import ../tinysets { ReadMarks, Story }

const set_size = 40_000

test "a reader with a large set can mark through it a story at a time" {
  var marks = ReadMarks.new()
  reader = marks.add_reader()
  for _ in 0..set_size {
    _ = marks.publish()
    marks.mark_read(reader, marks.publish())
  }

  for done in 1..=set_size {
    marks.mark_read_through(reader, Story(2 * done))
    expect marks.unread_count(reader) == set_size - done
  }
}
