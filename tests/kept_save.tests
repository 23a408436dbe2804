// version_1.save stands for the saves that sites already have. Never write it again: a later format
// has to go on loading it.

import ../tinysets { ReadMarks, Reader, Story }

const kept: [u8] = embed "version_1.save"

fn was_read(reader: Int, story: Int) -> Bool {
  match reader {
    1 => false
    2 => story is 2 | 300
    3 => true
    4 => story is 1..=4 | 6..=198 | 201 | 20_000 | 69_999
    else => story is 1001..=1100
  }
}

test "a save of version 1 still loads" {
  var marks = ReadMarks.load(kept)
  for story in 1..=70_000 {
    is_live = story is not 1 | 200 | 70_000
    for reader in 1..=5 {
      expect marks.is_unread(Reader(reader), Story(story))
        == (is_live and not was_read(reader, story))
    }
  }

  expect marks.add_reader() == Reader(6) and marks.publish() == Story(70_001)
}
