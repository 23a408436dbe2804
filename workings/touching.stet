// Touching a reader's set clears the retired stories out of it, and makes them the current reader.

part of tinysets

import ../sets/in_handle { short_summary }
import ../sets/narrow { extent_of }
import ../sets/summary { Summary }

// Makes a reader the current one.
inline fn ReadMarks.touch(edit self, at: Size) {
  proved require at < @readers.size
  claim never panics
  claim @current.at == at, @has_only_cleared(old self, at)

  if at != @current.at { @switch_to(at) }
}

// This is apart from `touch`, and not inline, since most calls are for the current reader.
fn ReadMarks.switch_to(edit self, at: Size) {
  proved require at < @readers.size
  claim never panics
  claim @current.at == at, @has_only_cleared(old self, at)

  // Until a story is retired there's nothing to clear.
  if @catalog.retired.is_empty() {
    @current.change_to(at, @catalog.newest)
  } else {
    _ = @touch_and_count(at)
  }
}

// Makes a reader the current one, and returns their unread count.
inline fn ReadMarks.touch_and_count(edit self, at: Size) -> Size {
  proved require at < @readers.size
  claim never panics
  claim @current.at == at, @has_only_cleared(old self, at)
  claim result == @marks_at(at).unread_through(@catalog.newest, @catalog)

  // Even a blank handle is wanted soon, if the reader goes on to open a story.
  @readers.prefetch(at)
  if @directory.is_blank(at) {
    @current.change_to(at, newest_mark: 0)
    return @catalog.live_count()
  }

  if @directory.likely_table(at) is some(extent) { @pool.prefetch(extent) }
  summary = short_summary(@readers[at], @catalog) else @clear_and_summarize(at)
  @current.change_to(at, summary.newest_mark)
  summary.unread_count
}

// Takes any retired stories out of a set, and sums it up. This is the slower way, for a set that
// has a table, a cutoff, a retired story, or stories that are too high to take 16 bits each.
fn ReadMarks.clear_and_summarize(edit self, at: Size) -> Summary {
  proved require at < @readers.size, @directory.is_noted(at)
  claim never panics
  claim @has_only_cleared(old self, at), result.describes(@marks_at(at), @catalog)

  edit set = @readers[at]
  if set.is_narrow() { @directory.note_table(at, extent_of(set.narrow())) }
  summary = @pool.clear_if_needed(edit set, @catalog)
  proof pool.apart_both_ways(set)
  summary
}
