// Turns readers' sets into a save's entries, and a save into a site. saves/ deals with the bytes.

part of tinysets

import ../saves/fields { Entry }

inline fn ReadMarks.entry_at(self, at: Size) -> Entry {
  proved require at < @readers.size
  claim never panics
  claim result == saved_entry(@marks_at(at), @catalog)

  set = @readers[at]
  var exceptions = @pool.members(set)
  exceptions.retain(story => not @catalog.is_retired(story))
  exceptions.sort_by_int(story => Int(story))
  proof lists.only_one_order(exceptions, saved_entry(@marks_at(at), @catalog).exceptions)
  Entry { cutoff: @pool.cutoff(set), exceptions }
}

// A set that's too large for its handle, and where its entry is in a save.
data LargeSet { size: Size, bookmark: Bookmark }

fn ReadMarks.of(save: Save) -> ReadMarks {
  claim never panics
  claim result.contents() == save.contents(), result.gives_narrow_to_largest(save.entries)

  var site = ReadMarks.unmarked(save)
  large_sets = site.restore_small_sets(save)
  site.restore_large_sets(save, large_sets)
  proof entries_settle_contents(site, save.contents())
  site
}

// Makes a site that has a save's readers and stories, but none of its marks.
inline fn ReadMarks.unmarked(save: Save) -> ReadMarks {
  claim never panics
  claim result.is_loading(save), result.has_no_tables(), result.pool.is_ready_for_load()

  var site = ReadMarks { ..ReadMarks.new(), catalog: Catalog.of(save.newest, save.retired) }
  for _ in 0..save.reader_count { _ = site.add_reader() }

  site
}

// Restores each set that fits in its handle, and returns the others.
inline fn ReadMarks.restore_small_sets(edit self, save: Save) -> List<LargeSet> {
  proved require @is_loading(save), @has_no_tables(), @pool.is_ready_for_load()
  claim never panics
  claim @is_loading(save), @has_no_tables(), @pool.is_ready_for_load()
  claim every set in result { set.is_in(save) }
  claim every at in 0..save.reader_count { @has_entry_or_awaits(at, save, result) }

  var large_sets = List<LargeSet>(), bookmark = Bookmark {}
  for at in 0..save.reader_count {
    invariant @is_loading(save) and @has_no_tables() and @pool.is_ready_for_load()

    // Each reader so far has been restored or put aside.
    invariant every done in 0..at { @has_entry_or_awaits(done, save, large_sets) }

    (entry, next) = save.entry_at(bookmark)
    if in_handle.pack(entry.cutoff, entry.exceptions) is none {
      large_sets.push(LargeSet { size: entry.exceptions.size, bookmark })
    } else {
      @restore(at, entry)
    }

    bookmark = next
  }

  large_sets
}

inline fn ReadMarks.restore_large_sets(edit self, save: Save, take sets: List<LargeSet>) {
  proved require @is_loading(save), @has_no_tables(), @pool.is_ready_for_load()
  proved require every set in sets { set.is_in(save) }
  proved require every at in 0..save.reader_count { @has_entry_or_awaits(at, save, sets) }
  claim never panics
  claim @is_loading(save), @gives_narrow_to_largest(save.entries)
  claim every at, entry in save.entries { @has_entry(at, entry) }

  // The largest sets come first, so that they get the narrow tables. A narrow one starts at a
  // multiple of its length, so in any other order there would also be free ones in the gaps.
  sets.sort_by_int(set => -set.size)
  for _done, set in sets {
    invariant @is_loading(save)
    invariant every at in 0..save.reader_count {
      @has_entry(at, save.entries[at])
        or any later in _done..sets.size { sets[later].bookmark.reader == at }
    }

    // A set is only denied once the narrow slab is full, and no later one is larger.
    invariant @gives_narrow_to_largest(save.entries)
    invariant every later in _done..sets.size {
      @pool.is_gapless_for(sets[later].size)
        and @has_no_narrow_below(sets[later].size, save.entries)
    }

    (entry, _) = save.entry_at(set.bookmark)
    @restore(set.bookmark.reader, entry)
  }
}

// Gives their saved marks to a reader who has none.
fn ReadMarks.restore(edit self, at: Size, entry: Entry) {
  proved require at < @readers.size, @current.is_nobody()
  proved require format.is_possible_entry(entry, @catalog.newest, @catalog.retired)
  claim never panics
  claim @has_entry(at, entry), @has_touched(old self, at), @current.is_nobody()
  claim @pool.has_stored_in_turn(old @pool, @set_at(at), entry.cutoff, entry.exceptions)

  set = @pool.store(entry.cutoff, entry.exceptions)
  if set != Handle.empty() { @directory.note_mark(at) }
  @readers[at] = set
  proof pool.apart_both_ways(set)
  proof storage.part_fits(entry.exceptions, @pool.marks(set).stories, entry.cutoff)
}
