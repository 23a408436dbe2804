// A whole save, as FORMAT.md describes it. Nothing here knows how a site is kept in memory.

import crc
import cursor
import ../tinysets { LoadProblem }
import ./fields { Entry, is_rising, put_number, put_stories, read_entry, read_number, read_stories }
import ./story_index { StoryIndex }

const signature: [u8] = ['t', 'i', 'n', 'y', 's', 'e', 't', 's', 0]
const version: u8 = 1
const header_size = signature.size + 1
const check_size = 4

// How many stories may have a flag, for each byte of a save. If a site has more stories than that,
// it has so few marks that searching for them takes about as long as publishing its stories.
const flags_per_byte = 8

// A save that has been read to its end, and describes a possible site. Its entries are left as
// bytes, since a list for each reader would take more memory than the site does.
pub type Save {
  pub readonly newest: u32,
  pub readonly retired: List<u32>,
  pub readonly reader_count: Size,
  entry_bytes: [u8],
}

// Where the entry of the reader at this position starts. The first is `Bookmark {}`.
pub data Bookmark { reader: Size = 0, offset: Size = 0 }

// Returns the start of a save. Add an entry for each reader, and then call `finish`.
pub fn begin(newest: u32, retired: [u32], reader_count: Size) -> List<u8> {
  proved require is_rising(retired)

  var out = copy signature
  out.push(version)
  put_number(edit out, newest)
  put_number(edit out, retired.size)
  put_stories(edit out, retired)
  put_number(edit out, reader_count)
  out
}

pub fn finish(edit out: List<u8>) { out.put_le32(crc.crc32(0, out)) }

pub fn read(bytes: [u8]) -> Save fails LoadProblem {
  if not bytes.starts_with(signature) { fail :not_a_save }

  // The version comes before the check, since another version may be checked in another way.
  found = bytes.get(signature.size) else fail :damaged
  if found != version { fail :unknown_version(Int(found)) }

  end = bytes.size - check_size
  if end < header_size or bytes.le32(end) != crc.crc32(0, bytes[..end]) { fail :damaged }
  read_body(bytes[header_size..end]) else fail :damaged
}

// Returns the entry at a bookmark, and the next reader's bookmark.
pub fn Save.entry_at(self, bookmark: Bookmark) -> (Entry, Bookmark) {
  var input = cursor.new(@entry_bytes[bookmark.offset..])
  entry = read_entry(edit input) else panic("every entry has been read once already")
  (entry, Bookmark { reader: bookmark.reader + 1, offset: @entry_bytes.size - input.rest.size })
}

// A few bytes can claim billions of stories or readers. So this takes memory only in proportion to
// the body, and each pass of a loop uses up a byte.
fn read_body(body: [u8]) -> Save? {
  var input = cursor.new(body)
  newest = try u32.of(try read_number(edit input))
  retired_count = try read_number(edit input)
  retired = try read_stories(edit input, retired_count)
  if retired.any(story => story > newest) { return none }

  index = StoryIndex.new(retired, flag_count: min(Int(newest) + 1, flags_per_byte * body.size))
  reader_count = try read_number(edit input)
  entry_bytes = input.rest
  for _ in 0..reader_count {
    entry = try read_entry(edit input)
    if not is_possible(entry, newest, index) { return none }
  }

  if input.is_at_end() { Save { newest, retired, reader_count, entry_bytes } } else { none }
}

fn is_possible(entry: Entry, newest: u32, retired: StoryIndex) -> Bool {
  entry.cutoff <= newest
    and entry.exceptions.all(story => story <= newest and not retired.has(story))
}
