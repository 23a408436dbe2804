// Runs two million readers through one pool, and checks them all against a plain version: one word
// for each reader, with a bit for each of 64 stories that's unread.

import random
import tinysets { ReadMarks, Reader, Story }

const reader_count = 2_000_000
const rounds = 8

// Publishes over a million stories, and retires all but 64. Those have numbers of many widths.
fn publish_stories(edit marks: ReadMarks) -> List<Story> {
  var kept = List<Story>(), next_kept = 1
  while kept.size < 64 {
    story = marks.publish()
    if Int(story) == next_kept {
      kept.push(story)
      next_kept += 1 + next_kept / 4
    } else {
      marks.retire(story)
    }
  }

  kept
}

// Has a reader do something, and returns their unread bits after it.
fn act(
  edit marks: ReadMarks,
  edit rng: random.Rng,
  reader: Reader,
  stories: [Story],
  unread: u64,
) -> u64 {
  at = rng.below(64)
  bit = u64(1) << at
  match rng.below(100) {
    0 => {
      marks.mark_all_read(reader)
      0
    }
    1 => {
      marks.mark_read_through(reader, stories[at])
      unread & ~(bit | (bit - 1))
    }
    2..=24 => {
      marks.mark_unread(reader, stories[at])
      unread | bit
    }
    else => {
      marks.mark_read(reader, stories[at])
      unread & ~bit
    }
  }
}

fn main() -> u8 {
  var marks = ReadMarks.new(), rng = random.new(1)
  for _ in 0..reader_count { _ = marks.add_reader() }
  stories = publish_stories(edit marks)

  var unread = List.filled(reader_count, u64.max_value()), live = u64.max_value()
  for _ in 0..rounds {
    for at in 0..reader_count {
      // One reader in fifty is keen.
      for _ in 0..rng.below(if at % 50 == 0 { 30 } else { 2 }) {
        unread[at] = act(edit marks, edit rng, Reader(at + 1), stories, unread[at])
      }
    }

    retired = rng.below(64)
    marks.retire(stories[retired])
    live &= ~(u64(1) << retired)
  }

  var expected = List<Story>()
  for at in 0..reader_count {
    expected.clear()
    for bit, story in stories {
      if (((unread[at] & live) >> bit) & 1) == 1 { expected.push(story) }
    }

    reader = Reader(at + 1)
    if marks.unread_count(reader) != expected.size
        or marks.filter_unread(reader, stories) != expected {
      Log.line("reader {at + 1} has the wrong unread stories")
      return 1
    }
  }

  Console.print("{reader_count} readers agree, with stories up to {Int(stories[63])}")
  0
}
