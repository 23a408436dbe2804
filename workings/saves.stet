// Turns readers' sets into a save's entries, and a save into a site. saves/ deals with the bytes.

part of tinysets

import ../saves/fields { Entry }

inline fn ReadMarks.entry_at(self, at: Size) -> Entry {
  proved require at < @readers.size
  claim never panics
  claim result == saved_entry(@marks_at(at), @catalog)

  set = @readers[at]
  var exceptions = @pool.members(set)
  exceptions.retain(story => not @catalog.is_retired(story))
  exceptions.sort_by_int(story => Int(story))
  proof lists.only_one_order(exceptions, saved_entry(@marks_at(at), @catalog).exceptions)
  Entry { cutoff: @pool.cutoff(set), exceptions }
}

fn ReadMarks.of(save: Save) -> ReadMarks {
  claim never panics
  claim result.contents() == save.contents(), result.gives_narrow_to_largest(save.entries)

  var site = ReadMarks { ..ReadMarks.new(), catalog: Catalog.of(save.newest, save.retired) }
  spec catalog = site.catalog
  for _added in 0..save.reader_count {
    invariant identical(site.catalog, catalog)
      and site.readers.size == _added
      and site.current.is_nobody()
    invariant site.has_no_tables()

    _ = site.add_reader()
  }

  var waiting = List<(Size, Bookmark)>(), bookmark = Bookmark {}
  for at in 0..save.reader_count {
    invariant save.has(bookmark) and bookmark.reader == at
    invariant every item in waiting { save.has(item.1) and item.1.reader < at }
    invariant every item in waiting { item.0 == save.entries[item.1.reader].exceptions.size }
    invariant site.has_no_tables()
    invariant every done in 0..at {
      site.has_entry(done, save.entries[done]) or any item in waiting { item.1.reader == done }
    }

    (entry, next) = save.entry_at(bookmark)
    if in_handle.pack(entry.cutoff, entry.exceptions) is none {
      waiting.push((entry.exceptions.size, bookmark))
    } else {
      site.restore(at, entry)
    }

    bookmark = next
  }

  // The largest sets come first, so that they get the narrow tables. A narrow one starts at a
  // multiple of its length, so in any other order there would also be free ones in the gaps.
  waiting.sort_by_int(((size, _)) => -size)
  for _done, (_, place) in waiting {
    invariant every at in 0..save.reader_count {
      site.has_entry(at, save.entries[at])
        or any later in _done..waiting.size { waiting[later].1.reader == at }
    }

    // A set is only denied once the narrow slab is full, and no later one is larger.
    invariant site.gives_narrow_to_largest(save.entries)
    invariant every later in _done..waiting.size {
      site.pool.is_gapless_for(waiting[later].0)
        and site.has_no_narrow_below(waiting[later].0, save.entries)
    }

    site.restore(place.reader, save.entry_at(place).0)
  }

  proof entries_settle_contents(site, save.contents())
  site
}

// Gives their saved marks to a reader who has none.
fn ReadMarks.restore(edit self, at: Size, entry: Entry) {
  proved require at < @readers.size, @current.is_nobody()
  proved require format.is_possible_entry(entry, @catalog.newest, @catalog.retired)
  claim never panics
  claim @has_entry(at, entry), @has_touched(old self, at), @current.is_nobody()
  claim @pool.has_stored_in_turn(old @pool, @set_at(at), entry.cutoff, entry.exceptions)

  set = @pool.store(entry.cutoff, entry.exceptions)
  if set != Handle.empty() { @directory.note_mark(at) }
  @readers[at] = set
  proof pool.apart_both_ways(set)
  proof storage.part_fits(entry.exceptions, @pool.marks(set).stories, entry.cutoff)
}
