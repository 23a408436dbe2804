// The parts that a save is made of: numbers, lists of stories and readers' entries. FORMAT.md
// describes them. Each `read_` function returns none unless its `put_` one could have
// written what comes next.

import cursor { Cursor }
import leb128

// One reader's marks. The cutoff is 0 if they have none, and the exceptions start with the oldest.
pub data Entry { cutoff: u32, exceptions: List<u32> }

pub spec fn is_rising(stories: [u32]) -> Bool {
  every b in 0..stories.size {
    stories[b] != 0 and every a in 0..b { stories[a] < stories[b] }
  }
}

pub inline fn put_number(edit out: List<u8>, number: Size) { leb128.put(edit out, u64(number)) }

pub inline fn read_number(edit input: Cursor) -> Size? {
  before = input.rest
  number = input.varint_size() catch _ { return none }

  // A padded number would let one site have two saves.
  size = before.size - input.rest.size
  if size > 1 and before[size - 1] == 0 { none } else { number }
}

pub fn put_stories(edit out: List<u8>, stories: [u32]) {
  proved require is_rising(stories)

  var previous: u32 = 0
  for story in stories {
    put_number(edit out, story - previous - 1)
    previous = story
  }
}

// No room is set aside for `count` stories, since it may be far more than there are.
pub fn read_stories(edit input: Cursor, count: Size) -> List<u32>? {
  var stories = List<u32>(), previous: u32 = 0
  for _ in 0..count {
    passed_over = try read_number(edit input)
    previous = try u32.of(passed_over + previous + 1)
    stories.push(previous)
  }

  stories
}

pub fn put_entry(edit out: List<u8>, entry: Entry) {
  proved require is_rising(entry.exceptions)

  put_number(edit out, 2 * entry.exceptions.size + Int(entry.cutoff != 0))
  if entry.cutoff != 0 { put_number(edit out, entry.cutoff - 1) }
  put_stories(edit out, entry.exceptions)
}

pub fn read_entry(edit input: Cursor) -> Entry? {
  head = try read_number(edit input)
  cutoff: u32 = if head % 2 == 0 { 0 } else { try u32.of(1 + try read_number(edit input)) }
  Entry { cutoff, exceptions: try read_stories(edit input, head / 2) }
}
