// The parts that a save is made of: numbers, lists of stories and readers' entries. FORMAT.md
// describes them.

import leb128

// One reader's marks. The cutoff is 0 if they have none, and the exceptions start with the oldest.
pub data Entry { cutoff: u32, exceptions: List<u32> }

pub spec fn is_rising(stories: [u32]) -> Bool {
  every b in 0..stories.size {
    stories[b] != 0 and every a in 0..b { stories[a] < stories[b] }
  }
}

pub inline fn put_number(edit out: List<u8>, number: Size) { leb128.put(edit out, u64(number)) }

pub fn put_stories(edit out: List<u8>, stories: [u32]) {
  proved require is_rising(stories)

  var previous: u32 = 0
  for story in stories {
    put_number(edit out, story - previous - 1)
    previous = story
  }
}

pub fn put_entry(edit out: List<u8>, entry: Entry) {
  proved require is_rising(entry.exceptions)

  put_number(edit out, 2 * entry.exceptions.size + Int(entry.cutoff != 0))
  if entry.cutoff != 0 { put_number(edit out, entry.cutoff - 1) }
  put_stories(edit out, entry.exceptions)
}
