// The words that the pool's claims use, grouped by the public rule that they serve. None of this is
// compiled.

part of pool

// Rule: each call changes just the marks that it should, and no other reader's.

// What a handle stands for.
pub spec fn Pool.marks(self, set: Handle) -> Marks {
  opaque
  if set.is_inline() { return inline_marks(set) }
  if set.is_narrow() {
    return Marks { cutoff: set.narrow().cutoff(), stories: @narrow.stories(set.narrow()) }
  }

  Header { cutoff, retirements_seen, .. } = @wide.header_of(set.wide())
  Marks { cutoff, stories: @wide.stories(set.wide()), retirements_seen }
}

// Whether a handle has a set inside it, or the place of a table that's in use.
pub spec fn Pool.holds(self, set: Handle) -> Bool {
  opaque

  claim if result { is_set(@marks(set).stories) }

  if set.is_inline() { return is_tidy(set.unpack().members) }
  if set.is_narrow() { @narrow.holds(set.narrow()) } else { @wide.holds(set.wide()) }
}

// Whether two sets share no memory.
pub spec fn are_apart(a: Handle, b: Handle) -> Bool {
  opaque
  if a.is_narrow() and b.is_narrow() { return a.narrow().is_apart_from(b.narrow()) }
  not (a.is_wide() and b.is_wide()) or a.wide().is_apart_from(b.wide())
}

// Whether one set has changed, from `was` to `set`, and every other has been left alone.
pub spec fn Pool.keeps_others(self, before: Pool, was: Handle, set: Handle) -> Bool {
  every other: Handle {
    if before.holds(other) and are_apart(other, was) {
      @holds(other) and are_apart(other, set) and @marks(other) == before.marks(other)
    }
  }
}

// Whether just one set's members have changed, and it's stored as it was.
spec fn Pool.has_edited(self, before: Pool, was: Handle, set: Handle) -> Bool {
  @holds(set)
    and @keeps_others(before, was, set)
    and @marks(set).cutoff == before.marks(was).cutoff
    and @marks(set).retirements_seen == before.marks(was).retirements_seen
    and storage_of(set) == storage_of(was)
}

// Rule: a set that's small enough for its handle takes no other memory.

// Whether a set is inside its handle, if it fits there.
pub spec fn Pool.is_compact(self, set: Handle) -> Bool {
  set.is_inline() or not fits_handle(@marks(set).cutoff, @marks(set).stories)
}

// Rule: a set moves to a larger table only if it still doesn't fit once retired stories are gone.
//
// One public call can move a set twice: down as it's cleared, and then up as a story is marked. The
// rule compares where it ends with the room that it began in, so it takes three words.
// - Clearing leaves the set `is_within` that room.
// - Marking `is_sparing`: it takes a set out of a room that it's within only if it has to.
// - That's because a move frees the old table first. The pool then `can_spare` a table that's no
//   larger than the room, and doesn't fall back on a wide one.

// Whether a set takes no more than this room, and needn't for one more story that fits in it.
pub spec fn Pool.is_within(self, set: Handle, room: Storage) -> Bool {
  if storage_of(set).is_larger_than(room) { return false }

  :narrow(class) = room else return true
  @narrow.has_free(class)
    or (set.is_narrow()
      and (set.narrow().class == class
        or (set.narrow().class == class - 1 and 2 * (set.narrow().size + 1) <= room.capacity())))
}

// A set that was within some room has only taken more if it no longer fits there.
pub spec fn Pool.is_sparing(self, before: Pool, was: Handle, set: Handle) -> Bool {
  every room: Storage {
    if before.is_within(was, room) and storage_of(set).is_larger_than(room) {
      not room.has_room_for(@marks(set).cutoff, @marks(set).stories)
    }
  }
}

// Whether a set of this size, which fits in some storage, is sure to find a place that's no larger.
// That's only in doubt for a narrow table, since their slab may be full.
spec fn Pool.can_spare(self, room: Storage, size: Int) -> Bool {
  :narrow(class) = room else return true
  @narrow.has_free(class) or (@narrow.has_free(class - 1) and 2 * size <= room.capacity())
}

// Rule: marking a page moves a set at most once, to the least capacity that holds it.
//
// With just one move there's no earlier room to keep track of. So for a page, this one word gives
// the rule above too.

// A set is stored as it was, or else has the least capacity that it can, and has only taken more
// room if it no longer fits where it was.
pub spec fn Pool.has_moved_sparingly(self, was: Handle, set: Handle) -> Bool {
  (room, marks) = (storage_of(set), @marks(set))
  room == storage_of(was)
    or (room.is_least_for(marks.cutoff, marks.stories)
      and not (room.is_larger_than(storage_of(was))
        and storage_of(was).has_room_for(marks.cutoff, marks.stories)))
}

// Rule: in a load, the largest sets get the narrow tables.
//
// A load stores its sets from the largest down. Each finds the narrow slab gapless, and leaves it
// so for the next. These words say nothing about a site that's in use, which has gaps.

pub spec fn Pool.is_narrow_full(self) -> Bool {
  opaque
  @narrow.is_full()
}

pub spec fn Pool.is_gapless_for(self, size: Int) -> Bool { @narrow.is_gapless_for(size) }

// Whether a load can begin, with a set of any size.
pub spec fn Pool.is_ready_for_load(self) -> Bool { @is_gapless_for(max_narrow_size) }

// What's true of a new set, if no smaller one came before it. It's narrow if it can be and the
// narrow slab wasn't full, and it leaves no gap there.
pub spec fn Pool.has_stored_in_turn(
  self,
  before: Pool,
  set: Handle,
  cutoff: u32,
  members: [u32],
) -> Bool {
  if not before.is_gapless_for(members.size) { return true }

  @is_gapless_for(members.size)
    and set.is_narrow()
      == (not set.is_inline() and fits_narrow(cutoff, members) and not before.is_narrow_full())
    and (set.is_narrow() or identical(@narrow, before.narrow))
}
