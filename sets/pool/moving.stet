// Moves a set between its handle, a narrow table and a wide one. Every new table is chosen here.

part of pool

// Adds a member that doesn't fit in the set as it's stored now.
fn Pool.grow(edit self, edit set: Handle, member: u32) {
  spec before = (old self).marks(old set)

  proved require @holds(set), member != vacant, not before.stories.has(member)
  claim never panics
  claim @holds(set), @keeps_others(old self, old set, set)
  claim @marks(set).cutoff == before.cutoff
  claim @marks(set).retirements_seen <= before.retirements_seen
  claim is_with(@marks(set).stories, before.stories, member)
  claim @is_sparing(old self, old set, set), @is_compact(set)

  if set.is_inline() {
    marks = set.unpack()
    [a, b, c, d] = marks.members
    return @rebuild(edit set, marks.cutoff, [member, a, b, c, d][..marks.size() + 1])
  }

  var members = @members(set)
  members.push(member)
  @rebuild(edit set, @cutoff(set), members)
}

// Moves a set that has lost some members, if it may fit in its handle or is down to a quarter of
// its table's slots. Waiting that long means that adding and removing one member can't copy it each
// time. Some slots are always kept vacant, so a quarter of them is two sevenths of a capacity up to
// 224, and a third of a larger one.
fn Pool.shrink(edit self, edit set: Handle) {
  spec before = (old self).marks(old set)

  proved require @holds(set), not set.is_inline()
  claim never panics
  claim @holds(set), @keeps_others(old self, old set, set)
  claim @marks(set).cutoff == before.cutoff
  claim @marks(set).retirements_seen <= before.retirements_seen
  claim same_stories(@marks(set).stories, before.stories)
  claim @is_within(set, storage_of(old set)), @is_compact(set)
  claim @has_moved_sparingly(old set, set)

  if @size(set) <= max(max_inline, quarter_of_slots(set)) {
    @rebuild(edit set, @cutoff(set), @members(set))
    proof part_fits(@marks(set).stories, before.stories, before.cutoff)
  }
}

inline fn quarter_of_slots(set: Handle) -> Size { (bucket_slots / 4) << class_of(set) }

// Replaces a reader's marks, and stores them in the smallest form that they fit.
fn Pool.rebuild(edit self, edit set: Handle, cutoff: u32, members: [u32]) {
  spec adds_at_most_one = members.size <= (old self).marks(old set).stories.size + 1

  proved require @holds(set), is_set(members)
  claim never panics
  claim @holds(set), @keeps_others(old self, old set, set)
  claim @marks(set).cutoff == cutoff, @marks(set).retirements_seen == 0
  claim same_stories(@marks(set).stories, members)
  claim @is_compact(set), @marks(set).stories.size == members.size
  claim @has_moved_sparingly(old set, set)
  claim if adds_at_most_one { @is_sparing(old self, old set, set) }

  // A narrow table that it gave up is still free, unless it took all or half of one like it.
  claim if storage_of(old set) is :narrow(class) {
    @narrow.has_free(class) or (set.is_narrow() and set.narrow().class + 1 >= class)
  }

  @release(set)

  // Releasing first leaves a table that's large enough, even if the narrow slab is full.
  prove every room: Storage {
    if adds_at_most_one and (old self).is_within(set, room) { @can_spare(room, members.size) }
  }

  set = @store(cutoff, members)
  proof part_fits(members, @marks(set).stories, cutoff)
  proof lists.counts_of_same(members, @marks(set).stories, cutoff)
}

// Makes a new set, in the smallest form that it fits.
pub inline fn Pool.store(edit self, cutoff: u32, members: [u32]) -> Handle {
  proved require is_set(members)
  claim never panics
  claim @holds(result), @keeps_others(old self, Handle.empty(), result)
  claim @marks(result).cutoff == cutoff, @marks(result).retirements_seen == 0
  claim same_stories(@marks(result).stories, members)
  claim result.is_inline() == fits_handle(cutoff, members)
  claim storage_of(result).is_least_for(cutoff, members)
  claim @has_stored_in_turn(old self, result, cutoff, members)
  claim every room: Storage {
    if room.has_room_for(cutoff, members) and (old self).can_spare(room, members.size) {
      not storage_of(result).is_larger_than(room)
    }
  }

  claim @narrow.keeps_free_above(
    old @narrow,
    if result.is_narrow() { result.narrow().class + 1 } else { -1 },
  )

  if in_handle.pack(cutoff, members) is some(packed) { return packed }
  proof lists.size_fits_u32(members)
  if @narrow.store(cutoff, members) is some(narrow) {
    proof handle.narrow_comes_back(narrow)
    return Handle.of_narrow(narrow)
  }

  wide = @wide.store(table.class_for(members.size), cutoff, members)
  proof handle.wide_comes_back(wide)
  Handle.of_wide(wide)
}

inline fn Pool.release(edit self, set: Handle) {
  proved require @holds(set)
  claim @keeps_others(old self, set, Handle.empty())
  claim every class in 0..=handle.max_narrow_class {
    @narrow.has_free(class) == ((old @narrow).has_free(class) or storage_of(set) == :narrow(class))
  }

  if set.is_narrow() { @narrow.release(set.narrow()) }
  if set.is_wide() { @wide.release(set.wide()) }
}
