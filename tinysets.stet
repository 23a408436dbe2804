// Records which stories each reader has opened, for millions of readers who mostly open only a few.
//
// This file has the public calls and their claims. rules.stet defines the words in those, and the
// longer workings are in workings/.

pub module

must terminate

part rules, proofs/catching_up, proofs/pages, proofs/restarts
part workings/filtering, workings/marking, workings/saves, workings/touching

import ./catalog { Catalog }
import ./current_reader { CurrentReader }
import ./directory { Directory }
import ./front_page { FrontPage }
import ./proofs/lists { in_order, is_rising, same_stories }
import ./saves/format { Bookmark, Contents, Save }
import ./sets/handle { Handle }
import ./sets/marks { Marks }
import ./sets/pool { Pool, are_apart, table_capacity }
import ./sets/storage { fits_narrow, storage_of }

// Readers and stories are numbers that can go in a link or a database, as `Int(story)`, and come
// back, as `Story(n)`. Every call checks the ones that it's given. Each kind is numbered from 1.
pub type Reader = distinct Int
pub type Story = distinct Int

// A call that fails has changed nothing.
pub type Problem = unknown_reader(Reader) | unknown_story(Story) | out_of_story_numbers

Problem is Shown {
  fn text(self) -> Text {
    match self {
      :unknown_reader(reader) => "there's no reader {Int(reader)}"
      :unknown_story(story) => "story {Int(story)} hasn't been published"
      :out_of_story_numbers => "all 4,294,967,295 story numbers have been used"
    }
  }
}

// Why some bytes couldn't be loaded.
pub type LoadProblem = not_a_save | unknown_version(Int) | damaged

LoadProblem is Shown {
  fn text(self) -> Text {
    match self {
      :not_a_save => "this isn't a save of read marks"
      :unknown_version(version) => "the save has format version {version}, which isn't known"
      :damaged => "the save is damaged"
    }
  }
}

// How a reader's set is stored. Its size counts any retired stories that are still in it. Its
// table's capacity is 0 while it's inside its handle.
pub data SetUsage { size: Size, table_capacity: Size }

// The stories of one news site, and every reader's marks on them.
pub type ReadMarks {
  catalog: Catalog,
  front_page: FrontPage,
  readers: List<Handle>,
  directory: Directory,
  pool: Pool,
  current: CurrentReader,
}
  // The front page needn't be checked again. Its stories are published, and while it's in use, none
  // is retired or older than `oldest`.
  claim every story in @front_page.stories { 1 <= Int(story) <= @catalog.newest }
  claim @front_page.oldest == 0 or every story in @front_page.stories {
    Int(story) >= @front_page.oldest and @catalog.is_live(Int(story))
  }
  // Every reader's table is in use, and no two readers share one.
  claim every set in @readers { @pool.holds(set) }
  claim every a in 0..@readers.size {
    every b in 0..@readers.size { a == b or are_apart(@readers[a], @readers[b]) }
  }
  // Marks are only on published stories, and a wide table has none that it has seen retired.
  claim every set in @readers { @pool.marks(set).agrees_with(@catalog) }
  // A reader who is blank in the directory has an empty handle.
  claim @directory.is_for(@readers.size)
  claim every at, set in @readers { @directory.is_noted(at) or set == Handle.empty() }
  // The current reader's set has no retired story, and no mark after their `newest_mark`.
  claim @current.is_nobody()
    or (0 <= @current.at < @readers.size
      and @catalog.are_live(@pool.marks(@readers[@current.at]).stories)
      and @pool.marks(@readers[@current.at]).has_none_after(@current.newest_mark))
  // A set that's small enough for its handle takes no other memory.
  claim every set in @readers { @pool.is_compact(set) }
  // A set moves to a larger table only if it still doesn't fit once retired stories are removed.
  claim every pub method {
    every at in 0..old @readers.size {
      if storage_of(@set_at(at)).is_larger_than(storage_of((old self).set_at(at))) {
        @has_outgrown(old self, at)
      }
    }
  }
  // No call changes the marks of two readers, or brings a retired story back.
  claim every pub method {
    every b in 0..old @readers.size {
      every a in 0..b {
        @marks_at(a) == (old self).marks_at(a) or @marks_at(b) == (old self).marks_at(b)
      }
    }
  }
  claim every pub method {
    every gone in old @catalog.retired { not @catalog.is_live(gone) }
  }
  // A new number goes on from the highest, which no call lowers.
  claim every pub method {
    @readers.size >= old @readers.size and @catalog.newest >= old @catalog.newest
  }

pub fn ReadMarks.new() -> ReadMarks {
  claim never panics
  claim result.readers.size == 0, result.catalog.newest == 0, identical(result.pool, Pool.new())

  ReadMarks {
    catalog: Catalog.new(),
    front_page: FrontPage.new(),
    readers: [],
    directory: Directory.new(),
    pool: Pool.new(),
    current: CurrentReader.new(),
  }
}

// Adds a reader, who hasn't read anything.
pub fn ReadMarks.add_reader(edit self) -> Reader {
  claim never panics
  claim Int(result) == @readers.size, @readers == old @readers + [Handle.empty()]
  claim identical(@catalog, old @catalog), identical(@pool, old @pool)
  claim every who: Reader {
    every story: Int {
      @has_unread(who, story)
        == if who == result { @catalog.is_live(story) } else { (old self).has_unread(who, story) }
    }
  }

  @directory.add_reader(@readers.size)
  @readers.push(Handle.empty())
  Reader(@readers.size)
}

// Adds a story, which is unread for everyone.
pub fn ReadMarks.publish(edit self) -> Story fails Problem {
  claim never panics
  claim fails == (old @catalog.newest == 4_294_967_295)
  claim if fails { fails :out_of_story_numbers }
  claim if fails { identical(self, old self) }
  claim @readers == old @readers
  claim if succeeds {
    Int(result) == @catalog.newest
      and @catalog.newest == old @catalog.newest + 1
      and every story: Int {
        @catalog.is_live(story) == (story == Int(result) or (old @catalog).is_live(story))
      }
  }

  claim if succeeds {
    every who: Reader {
      every story: Int {
        @has_unread(who, story)
          == if story == Int(result) { @has_reader(who) } else { (old self).has_unread(who, story) }
      }
    }
  }

  number = @catalog.publish() else fail :out_of_story_numbers
  Story(Int(number))
}

// Adds whichever readers and stories the site lacks, up to these two. After a load, give it the
// highest numbers that you've handed out, so that those from after the save aren't issued again.
pub fn ReadMarks.catch_up(edit self, reader: Reader, story: Story) fails Problem {
  claim never panics
  claim fails == (Int(story) > 4_294_967_295)
  claim if fails { fails :out_of_story_numbers }
  claim if fails { identical(self, old self) }
  claim if succeeds {
    @readers.size == max(old @readers.size, Int(reader))
      and @catalog.newest == max(old @catalog.newest, Int(story))
      and @has_only_gained(old self)
  }

  // The stories come first, so that a refusal adds no reader.
  if Int(story) > @catalog.newest {
    @catalog.publish_through(u32.of(Int(story)) else fail :out_of_story_numbers)
  }

  while @readers.size < Int(reader) { _ = @add_reader() }
}

// Takes a story off the site for good. It's no longer unread for anyone, and marking or retiring it
// again has no effect. This visits no reader: the story leaves each set when that's next touched.
pub fn ReadMarks.retire(edit self, story: Story) fails Problem {
  claim never panics
  claim fails == not (old self).has_story(story)
  claim if fails { fails :unknown_story(story) }
  claim if fails { identical(self, old self) }
  claim @readers == old @readers, @catalog.newest == old @catalog.newest
  claim if succeeds {
    every it: Int {
      @catalog.is_live(it) == ((old @catalog).is_live(it) and it != Int(story))
    }
  }

  claim if succeeds {
    every who: Reader {
      every it: Int {
        @has_unread(who, it) == ((old self).has_unread(who, it) and it != Int(story))
      }
    }
  }

  number = @number_of(story)
  @catalog.retire(number)
  @front_page.retire(number)
  @current.forget()
}

pub fn ReadMarks.mark_read(edit self, reader: Reader, story: Story) fails Problem {
  claim never panics
  claim fails == not ((old self).has_reader(reader) and (old self).has_story(story))
  claim if fails problem { @is_true_problem(problem, reader, [story]) }
  claim if fails { identical(self, old self) }
  claim if succeeds {
    @has_touched(old self, reader.position()) and @has_same_cutoffs(old self)
  }

  claim if succeeds {
    every who: Reader {
      every it: Int {
        @has_unread(who, it)
          == ((old self).has_unread(who, it) and not (who == reader and it == Int(story)))
      }
    }
  }

  @mark(reader, story, is_read: true)
}

pub fn ReadMarks.mark_unread(edit self, reader: Reader, story: Story) fails Problem {
  claim never panics
  claim fails == not ((old self).has_reader(reader) and (old self).has_story(story))
  claim if fails problem { @is_true_problem(problem, reader, [story]) }
  claim if fails { identical(self, old self) }
  claim if succeeds { @has_touched(old self, reader.position()) }
  claim if succeeds {
    every who: Reader {
      every it: Int {
        @has_unread(who, it)
          == ((old self).has_unread(who, it)
            or (who == reader and it == Int(story) and @catalog.is_live(it)))
      }
    }
  }

  @mark(reader, story, is_read: false)
}

// Marks every story on a page as read, and leaves the others and the cutoff as they are. The
// reader's set moves at most once, straight to the smallest table that holds the result.
pub fn ReadMarks.mark_page_read(edit self, reader: Reader, page: [Story]) fails Problem {
  claim never panics
  claim fails == not ((old self).has_reader(reader) and page.all(it => (old self).has_story(it)))
  claim if fails problem { @is_true_problem(problem, reader, page) }
  claim if fails { identical(self, old self) }
  claim if succeeds {
    @has_touched(old self, reader.position()) and @has_same_cutoffs(old self)
  }

  claim if succeeds {
    every who: Reader {
      every it: Int {
        @has_unread(who, it)
          == ((old self).has_unread(who, it) and not (who == reader and is_on(page, it)))
      }
    }
  }

  claim if succeeds { @has_stayed_or_taken_least(old self, reader.position()) }
  claim Pool.store.calls.size <= 1

  at = @position_of(reader)
  numbers = page.map(story => @number_of(story))

  // There's no `touch` first, since that could move the set out of a table that the page needs.
  summary = @pool.mark_page(edit @readers[at], numbers, @catalog)
  if @readers[at] != Handle.empty() { @directory.note_mark(at) }
  @current.change_to(at, summary.newest_mark)
  proof pool.apart_both_ways(@readers[at])
}

// Marks every story that has been published so far as read, and empties the reader's set.
pub fn ReadMarks.mark_all_read(edit self, reader: Reader) fails Problem {
  claim never panics
  claim fails == not (old self).has_reader(reader)
  claim if fails { fails :unknown_reader(reader) }
  claim if fails { identical(self, old self) }
  claim if succeeds { @has_touched(old self, reader.position()) }
  claim if succeeds { @set_at(reader.position()).is_inline() }
  claim if succeeds {
    every who: Reader {
      every it: Int {
        @has_unread(who, it) == ((old self).has_unread(who, it) and who != reader)
      }
    }
  }

  at = @position_of(reader)
  @directory.note_mark(at)
  @pool.reset(edit @readers[at], @catalog.newest)
  @current.change_to(at, @catalog.newest)
}

// Marks a story and all the older ones as read, and leaves the newer ones as they are. Give it the
// newest story that the reader was shown, so that one published since then stays unread.
pub fn ReadMarks.mark_read_through(edit self, reader: Reader, story: Story) fails Problem {
  claim never panics
  claim fails == not ((old self).has_reader(reader) and (old self).has_story(story))
  claim if fails problem { @is_true_problem(problem, reader, [story]) }
  claim if fails { identical(self, old self) }
  claim if succeeds { @has_touched(old self, reader.position()) }
  claim if succeeds {
    every who: Reader {
      every it: Int {
        @has_unread(who, it)
          == ((old self).has_unread(who, it) and not (who == reader and it <= Int(story)))
      }
    }
  }

  at = @position_of(reader)
  number = @number_of(story)
  @touch(at)
  @directory.note_mark(at)
  @pool.mark_through(edit @readers[at], number)
  @current.note_mark(number)
  proof pool.apart_both_ways(@readers[at])
  prove @catalog.are_live(@pool.marks(@readers[at]).stories)
  prove @pool.marks(@readers[at]).agrees_with(@catalog)
}

// This only looks, so it leaves any retired stories in the reader's set.
pub fn ReadMarks.is_unread(self, reader: Reader, story: Story) -> Bool fails Problem {
  claim never panics
  claim fails == not (@has_reader(reader) and @has_story(story))
  claim if fails problem { @is_true_problem(problem, reader, [story]) }
  claim if succeeds { result == @has_unread(reader, Int(story)) }

  set = @readers[@position_of(reader)]
  number = @number_of(story)
  @is_unread_given(number, @pool.cutoff(set), @pool.has(set, number))
}

pub fn ReadMarks.unread_count(edit self, reader: Reader) -> Size fails Problem {
  claim never panics
  claim fails == not (old self).has_reader(reader)
  claim if fails { fails :unknown_reader(reader) }
  claim if fails { identical(self, old self) }
  claim if succeeds {
    @has_touched(old self, reader.position()) and @has_same_answers(old self)
  }

  claim if succeeds {
    result == range_list(1, @catalog.newest + 1).count(story => @has_unread(reader, story))
  }

  @touch_and_count(@position_of(reader))
}

// Returns the stories of a page that are unread, in the page's order.
pub fn ReadMarks.filter_unread(edit self, reader: Reader, page: [Story]) -> List<Story>
    fails Problem {
  claim never panics
  claim fails == not ((old self).has_reader(reader) and page.all(it => (old self).has_story(it)))
  claim if fails problem { @is_true_problem(problem, reader, page) }
  claim if fails { identical(self, old self) }
  claim if succeeds {
    @has_touched(old self, reader.position()) and @has_same_answers(old self)
  }

  claim if succeeds { result == page.filter(it => @has_unread(reader, Int(it))) }

  at = @position_of(reader)
  if at == @current.at and @front_page.copy_if_unread(page, @current.newest_mark) is some(all) {
    return all
  }

  @filter_by_masks(at, page)
}

// This only looks, so it leaves any retired stories in the reader's set.
pub fn ReadMarks.set_usage(self, reader: Reader) -> SetUsage fails Problem {
  claim never panics
  claim fails == not @has_reader(reader)
  claim if fails { fails :unknown_reader(reader) }
  claim if succeeds { result.size == @marks_at(reader.position()).stories.size }
  claim if succeeds {
    result.table_capacity == storage_of(@set_at(reader.position())).capacity()
  }

  set = @readers[@position_of(reader)]
  SetUsage { size: @pool.size(set), table_capacity: table_capacity(set) }
}

// The bytes that the shared slabs take, including tables that are waiting to be used again.
pub fn ReadMarks.slab_bytes(self) -> Size {
  claim never panics

  @pool.slab_bytes()
}

// Returns the site as bytes, which depend only on its readers, stories and marks. This only looks,
// so the retired stories that it leaves out stay in their sets.
pub fn ReadMarks.save(self) -> List<u8> {
  claim never panics
  claim result == @contents().bytes()

  var out = format.begin(@catalog.newest, @catalog.retired_by_number(), @readers.size)
  spec start = out
  for at in 0..@readers.size {
    invariant out == start + @contents().entries[..at].flat_map(fields.entry_bytes)

    fields.put_entry(edit out, @entry_at(at))
  }

  format.finish(edit out)
  out
}

// Makes a new site from the bytes that `save` returned. Each set takes the least room that it can.
pub fn ReadMarks.load(bytes: [u8]) -> ReadMarks fails LoadProblem {
  claim never panics
  claim if succeeds { bytes == result.contents().bytes() }
  claim if succeeds { result.gives_narrow_to_largest(result.contents().entries) }
  claim every saved: Contents {
    if saved.is_possible() and bytes.starts_with(saved.bytes()) {
      if succeeds { result.contents() == saved } else { bytes != saved.bytes() }
    }
  }

  claim if fails problem { problem == format.refusal_of(bytes) }

  // Nothing is built until all of the save has been checked, so that a refusal is cheap.
  ReadMarks.of(format.read(bytes))
}

inline fn ReadMarks.position_of(self, reader: Reader) -> Size fails Problem {
  if not 1 <= Int(reader) <= @readers.size { fail :unknown_reader(reader) }
  Int(reader) - 1
}

inline fn ReadMarks.number_of(self, story: Story) -> u32 fails Problem {
  if not 1 <= Int(story) <= @catalog.newest { fail :unknown_story(story) }
  story.number()
}

inline fn Story.number(self) -> u32 { u32(Int(self)) }
