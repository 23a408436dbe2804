// Which stories have been published, and which of those have been retired. They're numbered from 1,
// in the order of publication, and a number is never used again.

part proofs/catalog

import ./proofs/lists { in_order, is_rising }

const word_bits = 64
const block_words = 64

// A group has this many blocks, and a region has this many groups. So there are at most 64 regions.
const row_size = 128
const block_stories = block_words * word_bits
const group_stories = row_size * block_stories
const region_stories = row_size * group_stories

// How many stories `retired_flags` gives at once: enough to read four from any u16.
const span = (1 << 16) + 3

pub type Catalog {
  // The last story's number, or 0 before the first.
  pub readonly newest: u32,

  // The retired stories in the order of retirement, so that a set can catch up on those it missed.
  pub readonly retired: List<u32>,

  // A bit for each number from 0 to `newest`, which is set if that story is retired.
  words: List<u64>,

  // The same as a byte each, which is quicker to look up. It goes on for a span after `newest`.
  pub readonly flags: List<u8>,

  // Running counts of the bits: before each region, each group in its region, each block in its
  // group and each word in its block. A count reads one from each level, and a retirement updates
  // the rest of one short row in each.
  before_region: List<u32>,
  before_group: List<u32>,
  before_block: List<u32>,
  before_word: List<u16>,
}
  claim @flags.size == @newest + span
  claim @words.size == @newest / word_bits + 1, @before_word.size == @words.size
  claim @before_block.size == @newest / block_stories + 1
  claim @before_group.size == @newest / group_stories + 1
  claim @before_region.size == @newest / region_stories + 1
  // The flags, the list, the bits and the running counts all agree.
  claim every story in 0..@flags.size {
    @flags[story] == 0
      or (@flags[story] == 1 and 1 <= story <= @newest and @retired.has(u32(story)))
  }
  claim every story in @retired { 1 <= story <= @newest and @flags[story] == 1 }
  claim @retired.size == flagged_before(@flags, @newest + 1), @retired.size <= @newest
  claim bits_agree(@words, @flags)
  claim counts_agree(@before_region, region_stories, @flags)
  claim counts_agree(@before_group, group_stories, @flags)
  claim counts_agree(@before_block, block_stories, @flags)
  claim every word, count in @before_word {
    count == flagged_in_row(@flags, word, word_bits, block_words)
  }

// Whether a story has been published and not retired.
pub spec fn Catalog.is_live(self, story: Int) -> Bool {
  1 <= story <= @newest and @flags[story] == 0
}

// Counts the live stories that are newer than `cutoff`, and no newer than `last`.
pub spec fn Catalog.live_between(self, cutoff: Int, last: Int) -> Int {
  range_list(cutoff + 1, last + 1).count(story => @is_live(story))
}

pub spec fn Catalog.has_all(self, stories: [u32]) -> Bool {
  every story in stories { 1 <= story <= @newest }
}

pub spec fn Catalog.are_live(self, stories: [u32]) -> Bool {
  every story in stories { @is_live(story) }
}

// Whether a set has none of the stories that the first few retirements took.
pub spec fn Catalog.is_cleared(self, stories: [u32], retirements: Int) -> Bool {
  retirements <= @retired.size and every at in 0..retirements { not stories.has(@retired[at]) }
}

// Whether `kept` has just those of the stories that are live.
pub spec fn Catalog.is_live_part(self, kept: [u32], stories: [u32]) -> Bool {
  every story: u32 { kept.has(story) == (stories.has(story) and @is_live(story)) }
}

pub fn Catalog.new() -> Catalog {
  claim result.newest == 0

  Catalog {
    newest: 0,
    retired: [],
    words: [0],
    flags: List.filled(span, u8(0)),
    before_region: [0],
    before_group: [0],
    before_block: [0],
    before_word: [0],
  }
}

// Makes a catalog of this many stories. Each is retired while it's still the newest, when there are
// no later counts to update.
pub fn Catalog.of(newest: u32, retired: [u32]) -> Catalog {
  proved require is_rising(retired), every story in retired { story <= newest }
  claim never panics
  claim result.newest == newest, result.retired == retired

  var catalog = Catalog.new()
  for at, story in retired {
    invariant catalog.retired == retired[..at] and catalog.newest <= newest

    catalog.publish_through(story)
    catalog.retire(story)
  }

  catalog.publish_through(newest)
  catalog
}

// Does nothing if the story is published already.
pub inline fn Catalog.publish_through(edit self, story: u32) {
  claim never panics
  claim @newest == max(old @newest, story), @retired == old @retired
  claim every other: Int {
    @is_live(other) == ((old self).is_live(other) or old @newest < other <= story)
  }

  while @newest < story {
    _ = @publish()

    // The rest of a word's stories only need their flags.
    rest = min(story - @newest, word_bits - 1 - @newest % word_bits)
    if rest > 0 {
      spec was = @flags
      @flags.grow_by(rest, 0)
      @newest += rest
      proof flagged_after_growing(@flags, was)
    }
  }
}

// Returns the new story's number, or none if every number has been used.
pub inline fn Catalog.publish(edit self) -> u32? {
  claim (result is none) == (old @newest == u32.max_value())
  claim if result is some(story) {
    story == @newest
      and @newest == old @newest + 1
      and @retired == old @retired
      and every other: Int {
        @is_live(other) == ((old self).is_live(other) or other == story)
      }
  } else {
    identical(self, old self)
  }

  @newest = try @newest.checked_add(1)
  proof flagged_after_push(@flags)
  @flags.push(0)
  if @newest % word_bits == 0 {
    proof {
      flagged_within(@flags, @newest / region_stories * region_stories, @newest)
      flagged_within(@flags, @newest / group_stories * group_stories, @newest)
      flagged_within(@flags, @newest / block_stories * block_stories, @newest)
    }

    in_region = extend_level(edit @before_region, @newest / region_stories, u32(@retired.size))
    in_group = extend_level(edit @before_group, @newest / group_stories, in_region)
    in_block = extend_level(edit @before_block, @newest / block_stories, in_group)
    @before_word.push(u16(in_block))
    @words.push(0)
  }

  @newest
}

// Gives a level a count for its last part, if that's new. Takes the number of retired stories in
// that part's row, and returns the number in the part itself.
inline fn extend_level(edit counts: List<u32>, last: Size, in_row: u32) -> u32 {
  if last == counts.size { counts.push(in_row) }
  in_row - counts[last]
}

// Does nothing if the story is retired already.
pub inline fn Catalog.retire(edit self, story: u32) {
  require @has(story)

  claim never panics
  claim @newest == old @newest
  claim @retired == if (old self).is_live(story) { old @retired + [story] } else { old @retired }
  claim every other: Int {
    @is_live(other) == ((old self).is_live(other) and other != story)
  }

  if @is_retired(story) { return }
  word = Int(story) / word_bits
  block = word / block_words
  proof counts_have_room(self)
  proof flagged_after_retiring(@flags, story)
  proof bits_after_retiring(@words, @flags, story)
  @retired.push(story)
  @flags[story] = 1
  @words[word] |= u64(1) << (story % word_bits)

  // The last word has no counts after it.
  if word + 1 == @words.size { return }
  block_end = min((block + 1) * block_words, @words.size)
  for edit count in @before_word[word + 1..block_end] { count += 1 }
  count_in_rest_of_row(edit @before_block, block)
  count_in_rest_of_row(edit @before_group, story / group_stories)
  count_in_rest_of_row(edit @before_region, story / region_stories)
}

inline fn count_in_rest_of_row(edit counts: [u32], at: Size) {
  proved require at < counts.size, every count in counts { count < u32.max_value() }
  claim never panics
  claim every other in 0..counts.size {
    counts[other] == (old counts)[other] + Int(other > at and other / row_size == at / row_size)
  }

  // Most sites have just one group and one region, and this is quicker than an empty loop.
  if at + 1 == counts.size { return }
  row_end = min((at / row_size + 1) * row_size, counts.size)
  for edit count in counts[at + 1..row_end] { count += 1 }
}

// Lists the retired stories from the oldest, whatever order they were retired in.
pub fn Catalog.retired_by_number(self) -> List<u32> {
  claim never panics
  claim result == in_order(@retired, @newest)

  var stories = List<u32>()
  for done in 0..@newest {
    if @is_retired(done + 1) { stories.push(done + 1) }
  }

  stories
}

// Whether a story has been published, even if it has been retired since.
pub inline fn Catalog.has(self, story: u32) -> Bool { 1 <= story <= @newest }

// Takes any number up to `newest`, and is false for 0.
pub inline fn Catalog.is_retired(self, story: u32) -> Bool { @flags[story] != 0 }

// Returns 1 or 0 for each story in a span, which can start at any number up to `newest`.
pub inline fn Catalog.retired_flags(self, start: u32) -> [u8] { @flags[start..Int(start) + span] }

// Returns a bit for each of 64 stories that have been published, which is set if it's retired.
pub inline fn Catalog.retired_from(self, start: u32) -> u64 {
  proved require 1 <= start, start + word_bits - 1 <= @newest
  claim every bit in 0..word_bits { has_bit(result, bit) == not @is_live(start + bit) }

  shift = start % word_bits
  low = @words[start / word_bits]
  high = @words[(Int(start) + word_bits - 1) / word_bits]

  // If the stories are all in one word, both halves are that word.
  (low >> shift) | (high <<% ((word_bits - shift) % word_bits))
}

pub inline fn Catalog.live_count(self) -> Size {
  claim never panics
  claim result == @live_between(0, @newest)

  proof live_is_unflagged(self, 0, @newest)
  Int(@newest) - @retired.size
}

// Counts the stories that are newer than the cutoff and aren't retired.
pub inline fn Catalog.live_after(self, cutoff: u32) -> Size {
  require cutoff <= @newest

  claim never panics
  claim result == @live_between(cutoff, @newest)

  proof live_is_unflagged(self, cutoff, @newest)
  proof ones_are_flagged(@words, @flags, cutoff)
  word = Int(cutoff) / word_bits
  retired_through = Int(@before_region[cutoff / region_stories])
    + Int(@before_group[cutoff / group_stories])
    + Int(@before_block[cutoff / block_stories])
    + Int(@before_word[word])
    + (@words[word] <<% (word_bits - 1 - cutoff % word_bits)).count_ones()

  Int(@newest - cutoff) - (@retired.size - retired_through)
}
