// A whole save, as FORMAT.md describes it. Nothing here knows how a site is kept in memory.

part proofs/format

import crc
import cursor
import ../proofs/lists { is_rising }
import ../tinysets { LoadProblem }
import ./fields {
  Entry, entry_bytes, number_bytes, stories_bytes, put_number, put_stories, read_entry, read_number,
  read_stories,
}
import ./story_index { StoryIndex }

const signature: [u8] = ['t', 'i', 'n', 'y', 's', 'e', 't', 's', 0]
const version: u8 = 1
const header_size = signature.size + 1
const check_size = 4

// How many stories may have a flag, for each byte of a save. If a site has more stories than that,
// it has so few marks that searching for them takes about as long as publishing its stories.
const flags_per_byte = 8

// All that a save says. Only claims make one.
pub data Contents { newest: u32, retired: List<u32>, entries: List<Entry> }

// Whether there could be such a site.
pub spec fn Contents.is_possible(self) -> Bool {
  is_rising(@retired)
    and every story in @retired { story <= @newest }
    and every entry in @entries { is_possible_entry(entry, @newest, @retired) }
}

pub spec fn is_possible_entry(entry: Entry, newest: u32, retired: [u32]) -> Bool {
  entry.cutoff <= newest
    and is_rising(entry.exceptions)
    and every story in entry.exceptions { story <= newest and not retired.has(story) }
}

pub spec fn Contents.bytes(self) -> List<u8> { with_check(with_header(@body())) }

pub spec fn Contents.body(self) -> List<u8> {
  before_entries(@newest, @retired, @entries.size) + @entries.flat_map(entry_bytes)
}

pub spec fn before_entries(newest: u32, retired: [u32], reader_count: Int) -> List<u8> {
  number_bytes(newest)
    + number_bytes(retired.size)
    + stories_bytes(retired)
    + number_bytes(reader_count)
}

pub spec fn with_header(body: [u8]) -> List<u8> { signature + [version] + body }

pub spec fn with_check(bytes: [u8]) -> List<u8> { bytes + crc.crc32_of(0, bytes).le_bytes()[..] }

// A save that has been read to its end, and describes a possible site. Its entries are left as
// bytes, since a list for each reader would take more memory than the site does.
pub type Save {
  pub readonly newest: u32,
  pub readonly retired: List<u32>,
  pub readonly reader_count: Size,
  encoded_entries: [u8],
  pub readonly entries: ProofOnly<List<Entry>>,
}
  claim @entries.size == @reader_count, @encoded_entries == @entries.flat_map(entry_bytes)
  claim Contents { newest: @newest, retired: @retired, entries: @entries }.is_possible()

pub spec fn Save.contents(self) -> Contents {
  Contents { newest: @newest, retired: @retired, entries: @entries }
}

// Where the entry of the reader at this position starts. The first is `Bookmark {}`.
pub data Bookmark { reader: Size = 0, offset: Size = 0 }

pub spec fn Save.has(self, bookmark: Bookmark) -> Bool {
  bookmark.reader <= @entries.size
    and bookmark.offset == @entries[..bookmark.reader].flat_map(entry_bytes).size
}

// Returns the start of a save. Add an entry for each reader, and then call `finish`.
pub fn begin(newest: u32, retired: [u32], reader_count: Size) -> List<u8> {
  proved require is_rising(retired)
  claim never panics
  claim result == with_header(before_entries(newest, retired, reader_count))

  var out = copy signature
  out.push(version)
  put_number(edit out, newest)
  put_number(edit out, retired.size)
  put_stories(edit out, retired)
  put_number(edit out, reader_count)
  out
}

pub fn finish(edit out: List<u8>) {
  claim never panics
  claim out == with_check(old out)

  out.put_le32(crc.crc32(0, out))
}

// How these bytes are refused, if they are.
pub spec fn refusal_of(bytes: [u8]) -> LoadProblem {
  if not bytes.starts_with(signature) { return :not_a_save }
  if bytes.get(signature.size) is some(found) and found != version {
    :unknown_version(Int(found))
  } else {
    :damaged
  }
}

pub fn read(bytes: [u8]) -> Save fails LoadProblem {
  claim never panics
  claim if succeeds { bytes == result.contents().bytes() }
  claim every written: Contents {
    if written.is_possible() and bytes.starts_with(written.bytes()) {
      if succeeds { result.contents() == written } else { bytes != written.bytes() }
    }
  }

  claim if fails problem { problem == refusal_of(bytes) }

  if not bytes.starts_with(signature) { fail :not_a_save }

  // The version comes before the check, since another version may be checked in another way.
  found = bytes.get(signature.size) else fail :damaged
  if found != version { fail :unknown_version(Int(found)) }

  end = bytes.size - check_size
  if end < header_size or bytes.le32(end) != crc.crc32(0, bytes[..end]) { fail :damaged }
  read_body(bytes[header_size..end]) else fail :damaged
}

// Returns the entry at a bookmark, and the next reader's bookmark.
pub fn Save.entry_at(self, bookmark: Bookmark) -> (Entry, Bookmark) {
  proved require @has(bookmark), bookmark.reader < @reader_count
  claim never panics
  claim result.0 == @entries[bookmark.reader]
  claim @has(result.1), result.1.reader == bookmark.reader + 1

  proof entries_around(@entries, bookmark.reader)
  var input = cursor.new(@encoded_entries[bookmark.offset..])
  entry = read_entry(edit input) else panic("every entry has been read once already")
  (entry, Bookmark { reader: bookmark.reader + 1, offset: @encoded_entries.size - input.rest.size })
}

// A few bytes can claim billions of stories or readers. So this takes memory only in proportion to
// the body, and each pass of a loop uses up a byte.
fn read_body(body: [u8]) -> Save? {
  claim never panics
  claim if result is some(save) { body == save.contents().body() }
  claim every written: Contents {
    if written.starts(body) {
      if result is some(save) { save.contents() == written } else { body != written.body() }
    }
  }

  var input = cursor.new(body)
  newest = try u32.of(try read_number(edit input))
  retired_count = try read_number(edit input)
  prove every written: Contents {
    if written.starts(body) {
      written.newest == newest
        and fields.starts_with_stories(input.rest, written.retired, retired_count)
    }
  }

  retired = try read_stories(edit input, retired_count)
  if retired.any(story => story > newest) { return none }

  reader_count = try read_number(edit input)
  index = StoryIndex.new(retired, flag_count: min(Int(newest) + 1, flags_per_byte * body.size))
  entries = try check_entries(input.rest, reader_count, newest, index)
  Save { newest, retired, reader_count, encoded_entries: input.rest, entries }
}

// Returns none unless the bytes are just this many possible entries. Only proofs get to see them.
fn check_entries(
  bytes: [u8],
  count: Size,
  newest: u32,
  retired: StoryIndex,
) -> ProofOnly<List<Entry>>? {
  claim never panics
  claim if result is some(found) {
    bytes == found.flat_map(entry_bytes)
      and starts_with_entries(bytes, found, count, newest, retired.stories)
  }

  claim result is none or count <= bytes.size
  claim every written: List<Entry> {
    if starts_with_entries(bytes, written, count, newest, retired.stories) {
      if result is some(found) { found == written } else { bytes != written.flat_map(entry_bytes) }
    }
  }

  var input = cursor.new(bytes)
  spec var entries: List<Entry> = []
  for done in 0..count {
    invariant entries.size == done and bytes == entries.flat_map(entry_bytes) + input.rest
    invariant done + input.rest.size <= bytes.size
    invariant every earlier in entries { is_possible_entry(earlier, newest, retired.stories) }
    invariant every written: List<Entry> {
      if starts_with_entries(bytes, written, count, newest, retired.stories) {
        entries == written[..done]
      }
    }

    prove every written: List<Entry> {
      if starts_with_entries(bytes, written, count, newest, retired.stories) {
        input.rest.starts_with(entry_bytes(written[done]))
      }
    }

    entry = try read_entry(edit input)
    if not is_possible(entry, newest, retired) { return none }
    spec entries = entries + [entry]
  }

  if input.is_at_end() { proof_only(entries) } else { none }
}

fn is_possible(entry: Entry, newest: u32, retired: StoryIndex) -> Bool {
  proved require is_rising(entry.exceptions)
  claim result == is_possible_entry(entry, newest, retired.stories)

  entry.cutoff <= newest
    and entry.exceptions.all(story => story <= newest and not retired.has(story))
}
