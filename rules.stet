// The words that the claims in tinysets.stet and its parts use. None of this is compiled.

part of tinysets

spec fn ReadMarks.has_reader(self, reader: Reader) -> Bool { 1 <= Int(reader) <= @readers.size }
spec fn ReadMarks.has_story(self, story: Story) -> Bool { 1 <= Int(story) <= @catalog.newest }

spec fn is_on(page: [Story], number: Int) -> Bool {
  any story in page { Int(story) == number }
}

// Whether a problem names the call's reader, who is unknown, or else its first unknown story.
spec fn ReadMarks.is_true_problem(
  self,
  problem: Problem,
  reader: Reader,
  stories: [Story],
) -> Bool {
  match problem {
    :unknown_reader(who) => who == reader and not @has_reader(reader)
    :unknown_story(story) => {
      @has_reader(reader) and stories.first_where(it => not @has_story(it)) == story
    }
    :out_of_story_numbers => false
  }
}

spec fn ReadMarks.set_at(self, at: Int) -> Handle { @readers.get(at) else Handle.empty() }
spec fn ReadMarks.marks_at(self, at: Int) -> Marks { @pool.marks(@set_at(at)) }
spec fn Reader.position(self) -> Int { Int(self) - 1 }

// What `is_unread` answers. It's false if the reader or the story is unknown.
spec fn ReadMarks.has_unread(self, reader: Reader, story: Int) -> Bool {
  @has_reader(reader) and @has_unread_at(reader.position(), story)
}

spec fn ReadMarks.has_unread_at(self, at: Int, story: Int) -> Bool {
  @marks_at(at).is_unread(story, @catalog)
}

// Just the same stories are unread for everyone as before.
spec fn ReadMarks.has_same_answers(self, before: ReadMarks) -> Bool {
  every reader: Reader {
    every story: Int {
      @has_unread(reader, story) == before.has_unread(reader, story)
    }
  }
}

spec fn ReadMarks.has_same_cutoffs(self, other: ReadMarks) -> Bool {
  every at in 0..@readers.size { @marks_at(at).cutoff == other.marks_at(at).cutoff }
}

// Whether two sites have the same readers, stories, cutoffs and answers.
spec fn ReadMarks.is_like(self, other: ReadMarks) -> Bool {
  @readers.size == other.readers.size
    and @catalog.newest == other.catalog.newest
    and @has_same_answers(other)
    and every story: Int { @catalog.is_live(story) == other.catalog.is_live(story) }
    and @has_same_cutoffs(other)
}

// Whether the only change is new readers, who have read nothing, and new stories, which are unread.
spec fn ReadMarks.has_only_gained(self, before: ReadMarks) -> Bool {
  @has_same_cutoffs(before)
    and every story: Int {
      @catalog.is_live(story)
        == (before.catalog.is_live(story) or before.catalog.newest < story <= @catalog.newest)
    }
    and every reader: Reader {
      every story: Int {
        @has_unread(reader, story)
          == if before.has_reader(reader) and story <= before.catalog.newest {
            before.has_unread(reader, story)
          } else {
            @has_reader(reader) and @catalog.is_live(story)
          }
      }
    }
}

// What's true after any call that touches one reader's set. It has no retired story, and no other
// reader's set has changed or moved.
spec fn ReadMarks.has_touched(self, before: ReadMarks, at: Int) -> Bool {
  identical(@catalog, before.catalog)
    and @readers.size == before.readers.size
    and @catalog.are_live(@marks_at(at).stories)
    and every other in 0..@readers.size {
      other == at
        or (@readers[other] == before.readers[other] and @marks_at(other) == before.marks_at(other))
    }
}

// The same, for a call that marks nothing.
spec fn ReadMarks.has_only_cleared(self, before: ReadMarks, at: Int) -> Bool {
  @has_touched(before, at)
    and @marks_at(at).cutoff == before.marks_at(at).cutoff
    and @catalog.is_live_part(@marks_at(at).stories, before.marks_at(at).stories)
    and @pool.is_within(@set_at(at), storage_of(before.set_at(at)))
}

// Whether a set has no retired story, and still doesn't fit where it was.
spec fn ReadMarks.has_outgrown(self, before: ReadMarks, at: Int) -> Bool {
  marks = @marks_at(at)
  @catalog.are_live(marks.stories)
    and not storage_of(before.set_at(at)).has_room_for(marks.cutoff, marks.stories)
}

// Whether a set is stored as it was, or else has the least capacity that holds it.
spec fn ReadMarks.has_stayed_or_taken_least(self, before: ReadMarks, at: Int) -> Bool {
  (room, marks) = (storage_of(@set_at(at)), @marks_at(at))
  room == storage_of(before.set_at(at)) or room.is_least_for(marks.cutoff, marks.stories)
}

// What a site's save says.
spec fn ReadMarks.contents(self) -> Contents {
  Contents {
    newest: @catalog.newest,
    retired: in_order(@catalog.retired, @catalog.newest),
    entries: range_list(0, @readers.size).map(at => saved_entry(@marks_at(at), @catalog)),
  }
}

spec fn saved_entry(marks: Marks, catalog: Catalog) -> Entry {
  live = marks.stories.filter(story => catalog.is_live(story))
  Entry { cutoff: marks.cutoff, exceptions: in_order(live, catalog.newest) }
}

// The rest are for the claims about loading.

// Whether a site has a save's readers and stories, and is being given its marks.
spec fn ReadMarks.is_loading(self, save: Save) -> Bool {
  @readers.size == save.reader_count
    and @catalog.newest == save.newest
    and @catalog.retired == save.retired
    and @current.is_nobody()
}

spec fn ReadMarks.has_no_tables(self) -> Bool {
  every set in @readers { set.is_inline() }
}

// Whether a reader has just the cutoff and the exceptions of an entry.
spec fn ReadMarks.has_entry(self, at: Int, entry: Entry) -> Bool {
  @marks_at(at).cutoff == entry.cutoff and same_stories(@marks_at(at).stories, entry.exceptions)
}

// Whether a reader has their saved marks, or their set is among those that are still to come.
spec fn ReadMarks.has_entry_or_awaits(self, at: Int, save: Save, sets: [LargeSet]) -> Bool {
  (save.entries.get(at) is some(entry) and @has_entry(at, entry))
    or any set in sets { set.bookmark.reader == at }
}

// Whether a save has an entry of this size at the bookmark.
spec fn LargeSet.is_in(self, save: Save) -> Bool {
  save.has(@bookmark)
    and @bookmark.reader < save.reader_count
    and @size == save.entries[@bookmark.reader].exceptions.size
}

// Whether a reader's set is wide, though a narrow table could hold their entry.
spec fn ReadMarks.was_denied_narrow(self, at: Int, entry: Entry) -> Bool {
  @set_at(at).is_wide() and fits_narrow(entry.cutoff, entry.exceptions)
}

spec fn ReadMarks.has_no_narrow_below(self, size: Int, entries: [Entry]) -> Bool {
  every at, entry in entries {
    if @set_at(at).is_narrow() { entry.exceptions.size >= size }
  }
}

// A set is only denied a narrow table if all 512 MB have gone to sets that are at least as large.
spec fn ReadMarks.gives_narrow_to_largest(self, entries: [Entry]) -> Bool {
  every at, entry in entries {
    if @was_denied_narrow(at, entry) {
      @pool.is_narrow_full() and @has_no_narrow_below(entry.exceptions.size, entries)
    }
  }
}
