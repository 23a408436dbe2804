// The parts that a save is made of: numbers, lists of stories and readers' entries. FORMAT.md
// describes them. Each `read_` function returns none unless its `put_` one could have written what
// comes next.

part proofs/fields

import cursor { Cursor }
import leb128
import ../proofs/lists { is_rising }

// One reader's marks. The cutoff is 0 if they have none, and the exceptions start with the oldest.
pub data Entry { cutoff: u32, exceptions: List<u32> }

pub spec fn number_bytes(number: Int) -> List<u8> { leb128.encoding(max(number, 0)) }

pub spec fn stories_bytes(stories: [u32]) -> List<u8> {
  last = stories.last() else return []
  earlier = stories[..stories.size - 1]
  stories_bytes(earlier) + number_bytes(last - (earlier.last() else 0) - 1)
}

pub spec fn entry_bytes(entry: Entry) -> List<u8> {
  opaque

  claim result.size >= 1

  head = number_bytes(2 * entry.exceptions.size + Int(entry.cutoff != 0))
  cutoff = if entry.cutoff == 0 { [] } else { number_bytes(entry.cutoff - 1) }
  head + cutoff + stories_bytes(entry.exceptions)
}

pub inline fn put_number(edit out: List<u8>, number: Size) {
  claim never panics
  claim out == old out + number_bytes(number)

  leb128.put(edit out, u64(number))
}

pub inline fn read_number(edit input: Cursor) -> Size? {
  claim never panics
  claim if result is some(found) { old input.rest == number_bytes(found) + input.rest }
  claim every written: Size {
    if (old input.rest).starts_with(number_bytes(written)) { result == written }
  }

  before = input.rest
  proof only_encodings_are_unpadded(before)
  prove every written: Size {
    if before.starts_with(number_bytes(written)) {
      is_unpadded(before) and leb128.first(before) == written
    }
  } by {
    encodings_are_unpadded(before, written)
  }

  number = input.varint_size() catch _ { return none }

  // A padded number would let one site have two saves.
  size = before.size - input.rest.size
  if size > 1 and before[size - 1] == 0 { none } else { number }
}

pub fn put_stories(edit out: List<u8>, stories: [u32]) {
  proved require is_rising(stories)
  claim never panics
  claim out == old out + stories_bytes(stories)

  var previous: u32 = 0
  for at, story in stories {
    invariant previous == (stories[..at].last() else 0)

    put_number(edit out, story - previous - 1)
    previous = story
  }
}

// No room is set aside for `count` stories, since it may be far more than there are.
pub fn read_stories(edit input: Cursor, count: Size) -> List<u32>? {
  claim never panics
  claim if result is some(found) {
    is_rising(found) and found.size == count and old input.rest == stories_bytes(found) + input.rest
  }

  claim every written: List<u32> {
    if starts_with_stories(old input.rest, written, count) { result == written }
  }

  var stories = List<u32>(), previous: u32 = 0
  for done in 0..count {
    invariant is_rising(stories) and stories.size == done and previous == (stories.last() else 0)
    invariant old input.rest == stories_bytes(stories) + input.rest
    invariant every written: List<u32> {
      if starts_with_stories(old input.rest, written, count) { stories == written[..done] }
    }

    prove every written: List<u32> {
      if starts_with_stories(old input.rest, written, count) {
        written[done] > previous
          and input.rest.starts_with(number_bytes(written[done] - previous - 1))
      }
    } by {
      first_stories_come_first(written, done + 1)
    }

    passed_over = try read_number(edit input)
    previous = try u32.of(passed_over + previous + 1)
    stories.push(previous)
  }

  stories
}

pub spec fn starts_with_stories(bytes: [u8], stories: [u32], count: Int) -> Bool {
  is_rising(stories) and stories.size == count and bytes.starts_with(stories_bytes(stories))
}

pub fn put_entry(edit out: List<u8>, entry: Entry) {
  proved require is_rising(entry.exceptions)
  claim never panics
  claim out == old out + entry_bytes(entry)

  put_number(edit out, 2 * entry.exceptions.size + Int(entry.cutoff != 0))
  if entry.cutoff != 0 { put_number(edit out, entry.cutoff - 1) }
  put_stories(edit out, entry.exceptions)
}

pub fn read_entry(edit input: Cursor) -> Entry? {
  claim never panics
  claim if result is some(found) {
    is_rising(found.exceptions) and old input.rest == entry_bytes(found) + input.rest
  }

  claim every written: Entry {
    if is_rising(written.exceptions) and (old input.rest).starts_with(entry_bytes(written)) {
      result == written
    }
  }

  head = try read_number(edit input)
  cutoff: u32 = if head % 2 == 0 { 0 } else { try u32.of(1 + try read_number(edit input)) }
  Entry { cutoff, exceptions: try read_stories(edit input, head / 2) }
}
