// Why the catalog's bits and running counts agree with its flags.

part of catalog

spec fn is_flagged(flags: [u8], story: Int) -> Bool {
  0 <= story < flags.size and flags[story] != 0
}

spec fn flagged_before(flags: [u8], end: Int) -> Int {
  claim 0 <= result <= max(end - Int(not is_flagged(flags, 0)), 0)

  if end <= 0 {
    0
  } else {
    flagged_before(flags, end - 1) + Int(is_flagged(flags, end - 1))
  }
}

// Counts the flags in the parts of a row that come before one of them.
spec fn flagged_in_row(flags: [u8], at: Int, part_stories: Int, row_parts: Int) -> Int {
  require row_parts > 0

  flagged_before(flags, at * part_stories)
    - flagged_before(flags, at / row_parts * row_parts * part_stories)
}

spec fn counts_agree(counts: [u32], part_stories: Int, flags: [u8]) -> Bool {
  every at, count in counts { count == flagged_in_row(flags, at, part_stories, row_size) }
}

spec fn bits_agree(words: [u64], flags: [u8]) -> Bool {
  every story in 0..words.size * word_bits {
    has_bit(words[story / word_bits], story % word_bits) == is_flagged(flags, story)
  }
}

proof fn flagged_after_push(flags: [u8]) {
  claim every end in 0..flags.size {
    flagged_before(flags + [0], end) == flagged_before(flags, end)
  }
}

proof fn flagged_after_growing(after: [u8], before: [u8]) {
  require every story: Int { is_flagged(after, story) == is_flagged(before, story) }

  claim every end in 0..after.size { flagged_before(after, end) == flagged_before(before, end) }
}

proof fn flagged_after_retiring(flags: [u8], story: Int) {
  require 0 <= story < flags.size, flags[story] == 0

  claim every end in 0..flags.size {
    flagged_before(flags.with_item_at(story, 1), end)
      == flagged_before(flags, end) + Int(story < end)
  }
}

proof fn bits_after_retiring(words: [u64], flags: [u8], story: u32) {
  require bits_agree(words, flags), story < flags.size, story / word_bits < words.size

  spec word = story / word_bits
  claim bits_agree(
    words.with_item_at(word, words[word] | (u64(1) <<% (story % word_bits))),
    flags.with_item_at(story, 1),
  )
}

spec fn ones_through(word: u64, bit: Int) -> Int {
  if 0 <= bit < word_bits { (word <<% (word_bits - 1 - bit)).count_ones() } else { 0 }
}

proof fn ones_through_next(word: u64, bit: Int) {
  require 0 <= bit < word_bits

  claim ones_through(word, bit) == ones_through(word, bit - 1) + Int(has_bit(word, bit))
}

proof fn ones_are_flagged(words: [u64], flags: [u8], story: Int) {
  require bits_agree(words, flags), 0 <= story < words.size * word_bits
  decreases story

  claim ones_through(words[story / word_bits], story % word_bits)
    == flagged_before(flags, story + 1) - flagged_before(flags, story / word_bits * word_bits)

  ones_through_next(words[story / word_bits], story % word_bits)
  if story % word_bits > 0 { ones_are_flagged(words, flags, story - 1) }
}

proof fn live_is_unflagged(catalog: Catalog, cutoff: Int, last: Int) {
  require 0 <= cutoff <= last <= catalog.newest
  decreases last

  claim catalog.live_between(cutoff, last)
    == last
      - cutoff
      - flagged_before(catalog.flags, last + 1)
      + flagged_before(catalog.flags, cutoff + 1)

  if cutoff < last { live_is_unflagged(catalog, cutoff, last - 1) }
}

proof fn flagged_within(flags: [u8], start: Int, end: Int) {
  require 0 <= start <= end

  claim 0 <= flagged_before(flags, end) - flagged_before(flags, start) <= end - start
}

proof fn counts_have_room(catalog: Catalog) {
  claim every count in catalog.before_region { count < u32.max_value() }
  claim every count in catalog.before_group { count < u32.max_value() }
  claim every count in catalog.before_block { count < u32.max_value() }
  claim every word in 0..catalog.before_word.size {
    catalog.before_word[word] < block_words * word_bits
  } by {
    flagged_within(catalog.flags, word / block_words * block_words * word_bits, word * word_bits)
  }
}
