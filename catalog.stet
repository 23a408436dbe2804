// Which stories have been published, and which of those have been retired. They're numbered from 1,
// in the order of publication, and a number is never used again.

const word_bits = 64
const block_words = 64

// How many stories `retired_flags` gives at once: enough to read four from any u16.
const span = (1 << 16) + 3

pub type Catalog {
  // The last story's number, or 0 before the first.
  pub readonly newest: u32,

  // The retired stories in the order of retirement, so that a set can catch up on those it missed.
  pub readonly retired: List<u32>,

  // A bit for each number from 0 to `newest`, which is set if that story is retired.
  words: List<u64>,

  // The same as a byte each, which is quicker to look up. It goes on for a span after `newest`.
  pub readonly flags: List<u8>,

  // Running counts of the bits: before each block of words, and before each word in its block.
  // With two levels, a count takes three reads, and a retirement doesn't update every later word.
  before_block: List<u32>,
  before_word: List<u16>,
}

pub fn Catalog.new() -> Catalog {
  Catalog {
    newest: 0,
    retired: [],
    words: [0],
    flags: List.filled(span, u8(0)),
    before_block: [0],
    before_word: [0],
  }
}

// Returns the new story's number, or none if every number has been used.
pub fn Catalog.publish(edit self) -> u32? {
  @newest = try @newest.checked_add(1)
  @flags.push(0)
  if @newest % word_bits == 0 {
    if @words.size % block_words == 0 { @before_block.push(u32(@retired.size)) }
    @before_word.push(u16(@retired.size - @before_block[@words.size / block_words]))
    @words.push(0)
  }

  @newest
}

// Does nothing if the story is retired already.
pub fn Catalog.retire(edit self, story: u32) {
  require @has(story)

  if @is_retired(story) { return }
  word = Int(story) / word_bits
  block = word / block_words
  @retired.push(story)
  @flags[story] = 1
  @words[word] |= u64(1) << (story % word_bits)

  block_end = min((block + 1) * block_words, @words.size)
  for edit count in @before_word[word + 1..block_end] { count += 1 }
  for edit count in @before_block[block + 1..] { count += 1 }
}

// Whether a story has been published, even if it has been retired since.
pub inline fn Catalog.has(self, story: u32) -> Bool { 1 <= story <= @newest }

// Takes any number up to `newest`, and is false for 0.
pub inline fn Catalog.is_retired(self, story: u32) -> Bool { @flags[story] != 0 }

// Returns 1 or 0 for each story in a span, which can start at any number up to `newest`.
pub inline fn Catalog.retired_flags(self, start: u32) -> [u8] { @flags[start..Int(start) + span] }

// Returns a bit for each of 64 stories that have been published, which is set if it's retired.
pub inline fn Catalog.retired_from(self, start: u32) -> u64 {
  shift = start % word_bits
  low = @words[start / word_bits]
  high = @words[(Int(start) + word_bits - 1) / word_bits]

  // If the stories are all in one word, both halves are that word.
  (low >> shift) | (high <<% ((word_bits - shift) % word_bits))
}

pub inline fn Catalog.live_count(self) -> Size { Int(@newest) - @retired.size }

// Counts the stories that are newer than the cutoff and aren't retired.
pub inline fn Catalog.live_after(self, cutoff: u32) -> Size {
  require cutoff <= @newest

  word = Int(cutoff) / word_bits
  retired_through = Int(@before_block[word / block_words])
    + Int(@before_word[word])
    + (@words[word] <<% (word_bits - 1 - cutoff % word_bits)).count_ones()

  Int(@newest - cutoff) - (@retired.size - retired_through)
}
