// Marks one story as read or unread.

part of tinysets

inline fn ReadMarks.mark(edit self, reader: Reader, story: Story, is_read: Bool) fails Problem {
  claim never panics
  claim fails == not ((old self).has_reader(reader) and (old self).has_story(story))
  claim if fails problem { @is_true_problem(problem, reader, [story]) }
  claim if fails { identical(self, old self) }
  claim if succeeds {
    @has_touched(old self, reader.position()) and @has_same_cutoffs(old self)
  }

  claim if succeeds {
    every it: Int {
      @has_unread(reader, it)
        == if it == Int(story) {
          @catalog.is_live(it) and not is_read
        } else {
          (old self).has_unread(reader, it)
        }
    }
  }

  at = @position_of(reader)
  number = @number_of(story)

  // This comes first, so that a retired story's slot is free before the set can outgrow its table.
  @touch(at)
  if not @catalog.is_retired(number) { @mark_current(at, number, is_read) }
}

inline fn ReadMarks.mark_current(edit self, at: Size, number: u32, is_read: Bool) {
  proved require at == @current.at, @catalog.is_live(number)
  claim never panics
  claim @has_touched(old self, at), @has_same_cutoffs(old self)
  claim @pool.is_sparing(old @pool, (old self).set_at(at), @set_at(at))
  claim every it: Int {
    @has_unread_at(at, it)
      == if it == number { not is_read } else { (old self).has_unread_at(at, it) }
  }

  @directory.note_mark(at)
  if is_read and number > @current.newest_mark and @readers[at].short_with(number) is some(longer) {
    proof pool.short_with_adds(@pool, @readers[at], number, longer)
    @readers[at] = longer
  } else {
    @pool.mark(edit @readers[at], number, is_read)
  }

  @current.note_mark(number)
  proof pool.apart_both_ways(@readers[at])
  prove @catalog.are_live(@pool.marks(@readers[at]).stories)
  prove @pool.marks(@readers[at]).agrees_with(@catalog)
}
