// Takes the retired stories out of a set, and works out its reader's unread count on the way.

part of pool

// Takes any retired stories out of a set, and sums it up. Most sets have none, and are only read.
pub inline fn Pool.clear_if_needed(edit self, edit set: Handle, catalog: Catalog) -> Summary {
  spec before = (old self).marks(old set)

  proved require @holds(set), before.agrees_with(catalog), @is_compact(set)
  claim never panics
  claim @holds(set), @keeps_others(old self, old set, set)
  claim @marks(set).cutoff == before.cutoff
  claim catalog.is_live_part(@marks(set).stories, before.stories)
  claim @marks(set).agrees_with(catalog), result.describes(@marks(set), catalog)
  claim @is_within(set, storage_of(old set)), @is_compact(set)

  @summary_if_clear(set, catalog) else @clear_and_shrink(edit set, catalog)
}

// Returns none if the set may have a retired story.
inline fn Pool.summary_if_clear(self, set: Handle, catalog: Catalog) -> Summary? {
  proved require @holds(set), @marks(set).agrees_with(catalog), @is_compact(set)
  claim never panics
  claim if catalog.are_live(@marks(set).stories) {
    result is not none or (set.is_wide() and @marks(set).retirements_seen < catalog.retired.size)
  }

  claim if result is some(summary) { summary.describes(@marks(set), catalog) }

  proof if catalog.are_live(@marks(set).stories) {
    model.count_by_exceptions(@marks(set), catalog, catalog.newest)
  }

  prove count_through(@marks(set).stories, catalog.newest) == @marks(set).stories.size

  if set.is_narrow() {
    narrow = set.narrow()
    prove @marks(set).stories.size > 0, narrow.base < @marks(set).stories[0]
    scan = @narrow.scan(narrow, catalog)
    if scan.has_retired { return none }
    summarize(catalog, narrow.cutoff(), narrow.size, scan.marked_unread, scan.newest)
  } else if set.is_inline() {
    in_handle.summary_if_clear(set, catalog)
  } else {
    header = @wide.header(set.wide())
    if header.retirements_seen < catalog.retired.size { return none }
    prove header.agrees_with(@marks(set).stories),
      @marks(set).retirements_seen == catalog.retired.size
    prove catalog.are_live(@marks(set).stories)
    summarize(catalog, header.cutoff, header.size, header.marked_unread, header.newest)
  }
}

// Takes the retired stories out of a set, and moves it if that leaves it far too much room.
fn Pool.clear_and_shrink(edit self, edit set: Handle, catalog: Catalog) -> Summary {
  spec before = (old self).marks(old set)

  proved require @holds(set), before.agrees_with(catalog), @is_compact(set)
  claim never panics
  claim @holds(set), @keeps_others(old self, old set, set)
  claim @marks(set).cutoff == before.cutoff
  claim catalog.is_live_part(@marks(set).stories, before.stories)
  claim @marks(set).agrees_with(catalog), result.describes(@marks(set), catalog)
  claim @is_within(set, storage_of(old set)), @is_compact(set)

  if @remove_retired_in_place(edit set, catalog) == :may_shrink { @shrink(edit set) }
  @finish_clearing(set, catalog)
}

inline fn Pool.remove_retired_in_place(edit self, edit set: Handle, catalog: Catalog) -> NextMove {
  spec before = (old self).marks(old set)

  proved require @holds(set), before.agrees_with(catalog), @is_compact(set)
  claim never panics
  claim @holds(set), @keeps_others(old self, old set, set)
  claim @marks(set).cutoff == before.cutoff
  claim @marks(set).retirements_seen <= before.retirements_seen
  claim catalog.is_live_part(@marks(set).stories, before.stories)
  claim storage_of(set) == storage_of(old set), result != :must_grow
  claim if result == :may_shrink { not set.is_inline() } else { @is_compact(set) }

  if set.is_inline() {
    set = in_handle.packed_without(set.unpack(), member => catalog.is_retired(member))
    :stay
  } else if set.is_narrow() {
    prove before.stories.size > 0, set.narrow().base < before.stories[0]
    set = set.resized_by(-@narrow.remove_retired(set.narrow(), catalog))
    :may_shrink
  } else {
    has_shrunk = @wide.remove_retired(set.wide(), catalog)
    proof {
      lists.subset_is_no_larger(@marks(set).stories, before.stories)
      if not has_shrunk {
        part_fits(before.stories, @marks(set).stories, before.cutoff)
      }
    }

    if has_shrunk { :may_shrink } else { :stay }
  }
}

// Sums up a set whose retired stories have just been removed. A wide table also records that, so
// that it isn't searched for them again.
inline fn Pool.finish_clearing(edit self, set: Handle, catalog: Catalog) -> Summary {
  spec before = (old self).marks(set)

  proved require @holds(set), before.agrees_with(catalog), @is_compact(set)
  proved require catalog.are_live(before.stories)
  claim never panics
  claim @holds(set), @keeps_others(old self, set, set), identical(@narrow, old @narrow)
  claim @marks(set).cutoff == before.cutoff, @marks(set).stories == before.stories
  claim @marks(set).agrees_with(catalog), result.describes(@marks(set), catalog)

  if set.is_wide() { @note_clear(set, catalog) }
  @summary_if_clear(set, catalog) else panic("the retired stories have just been removed")
}

inline fn Pool.note_clear(edit self, set: Handle, catalog: Catalog) {
  proved require @holds(set), set.is_wide()
  claim never panics
  claim @holds(set), @keeps_others(old self, set, set)
  claim @marks(set).cutoff == (old self).marks(set).cutoff
  claim @marks(set).stories == (old self).marks(set).stories
  claim @marks(set).retirements_seen == catalog.retired.size

  @wide.note_clear(set.wide(), catalog)
}
