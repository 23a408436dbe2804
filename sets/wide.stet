// Tables that can hold any stories, in one shared slab. Each comes after a bucket that's its
// header.

import ../catalog { Catalog }
import ../proofs/lists {
  count_through, count_with_one_more, counts_of_same, is_set, is_with, is_without, same_stories,
}
import ../window { window_size }
import ./bucket { Bucket, bucket_slots, vacant }
import ./handle { Class, Wide }
import ./table

const bucket_bytes = 32
const empty_bucket: Bucket<u32> = [vacant; bucket_slots]

// The cutoff, and running totals that save reading the whole table.
pub data Header {
  cutoff: u32,
  size: u32,

  // How many members are no newer than the cutoff.
  marked_unread: u32,

  // Every member is newer than `floor`, and none is newer than `newest`. Removing a member leaves
  // both as they are, since finding the next would take the whole table.
  floor: u32,
  newest: u32,

  // How many stories had been retired when the table was last cleared of them.
  retirements_seen: u32,
}

// `free` has the positions of the tables that no set is using, by class.
pub type WideSlab { buckets: List<Bucket<u32>>, pub readonly free: List<List<Size>> }
  // The free tables are inside the slab, and no two of them overlap.
  claim every class, positions in @free {
    every position in positions { position + 1 + (1 << class) <= @buckets.size }
  }
  claim are_apart(@free)

spec fn are_apart(free: [List<Size>]) -> Bool {
  every a in 0..free.size {
    every i in 0..free[a].size {
      every b in 0..free.size {
        every j in 0..free[b].size {
          (a == b and i == j)
            or free[a][i] + 1 + (1 << a) <= free[b][j]
            or free[b][j] + 1 + (1 << b) <= free[a][i]
        }
      }
    }
  }
}

// Whether a table is inside the slab, and overlaps no free one.
spec fn WideSlab.is_taken(self, set: Wide) -> Bool {
  set.end() <= @buckets.size and every class, positions in @free {
    every position in positions {
      set.end() <= position or position + 1 + (1 << class) <= set.position
    }
  }
}

spec fn WideSlab.table_of(self, set: Wide) -> [Bucket<u32>] {
  if set.end() <= @buckets.size { @buckets[set.position + 1..set.end()] } else { [] }
}

pub spec fn WideSlab.header_of(self, set: Wide) -> Header {
  bucket = @buckets.get(set.position) else empty_bucket
  [cutoff, size, marked_unread, floor, newest, retirements_seen, ..] = bucket
  Header { cutoff, size, marked_unread, floor, newest, retirements_seen }
}

pub spec fn WideSlab.stories(self, set: Wide) -> [u32] { table.contents(@table_of(set)) }

pub spec fn Header.agrees_with(self, stories: [u32]) -> Bool {
  @size == stories.size
    and @marked_unread == count_through(stories, @cutoff)
    and every story in stories { @floor < story <= @newest }
}

// Whether a table is in use, and has a header that agrees with it.
pub spec fn WideSlab.holds(self, set: Wide) -> Bool {
  claim if result { is_set(@stories(set)) }

  @is_taken(set)
    and table.is_valid(@table_of(set))
    and @header_of(set).agrees_with(@stories(set))
    and @stories(set).size <= table.capacity(set.class)
}

// Whether a table is still in use, and just as it was.
pub spec fn WideSlab.keeps(self, before: WideSlab, set: Wide) -> Bool {
  @is_taken(set)
    and @table_of(set) == before.table_of(set)
    and @header_of(set) == before.header_of(set)
}

pub spec fn WideSlab.keeps_all_but(self, before: WideSlab, set: Wide) -> Bool {
  every other: Wide {
    if before.is_taken(other) and other.is_apart_from(set) { @keeps(before, other) }
  }
}

// Whether a new table has left all the earlier ones alone.
pub spec fn WideSlab.has_added(self, before: WideSlab, set: Wide) -> Bool {
  every other: Wide {
    if before.is_taken(other) { other.is_apart_from(set) and @keeps(before, other) }
  }
}

// Whether just one table's members have changed.
pub spec fn WideSlab.has_edited(self, before: WideSlab, set: Wide) -> Bool {
  @holds(set)
    and @keeps_all_but(before, set)
    and @header_of(set).cutoff == before.header_of(set).cutoff
    and @header_of(set).retirements_seen == before.header_of(set).retirements_seen
}

pub fn WideSlab.new() -> WideSlab { WideSlab { buckets: [], free: [] } }

pub fn WideSlab.bytes(self) -> Size { @buckets.size * bucket_bytes }

pub inline fn WideSlab.header(self, set: Wide) -> Header {
  claim result == @header_of(set)

  [cutoff, size, marked_unread, floor, newest, retirements_seen, ..] = @buckets[set.position]
  Header { cutoff, size, marked_unread, floor, newest, retirements_seen }
}

inline fn WideSlab.set_header(edit self, set: Wide, header: Header) {
  proved require @is_taken(set)
  claim @is_taken(set), @header_of(set) == header, @table_of(set) == (old self).table_of(set)
  claim @keeps_all_but(old self, set)

  Header { cutoff, size, marked_unread, floor, newest, retirements_seen } = header
  @buckets[set.position] = [cutoff, size, marked_unread, floor, newest, retirements_seen, 0, 0]
}

inline fn WideSlab.table_at(self, set: Wide) -> edit [Bucket<u32>] {
  @buckets[set.position + 1..set.position + 1 + (1 << set.class)]
}

// Makes a table of different members.
pub fn WideSlab.store(edit self, class: Class, cutoff: u32, members: [u32]) -> Wide {
  require members.size <= table.capacity(class)

  proved require is_set(members)
  claim never panics
  claim @holds(result), @has_added(old self, result), result.class == class
  claim same_stories(@stories(result), members)
  claim @header_of(result).cutoff == cutoff, @header_of(result).retirements_seen == 0

  set = Wide { class, position: @allocate(class) }
  spec allocated = self
  proof lists.size_fits_u32(members)
  proof table.class_has_length(class)
  fill(edit @table_at(set), members)
  prove @keeps_all_but(allocated, set)
  proof counts_of_same(@stories(set), members, cutoff)
  @set_header(set, Header {
    cutoff,
    size: u32(members.size),
    marked_unread: u32(members.count(member => member <= cutoff)),
    floor: (members.min() else 1) - 1,
    newest: members.max() else 0,
    retirements_seen: 0,
  })

  set
}

inline fn fill(edit buckets: [Bucket<u32>], members: [u32]) {
  proved require table.is_length(buckets.size),
    is_set(members),
    members.size < buckets.size * bucket_slots
  claim never panics
  claim table.is_valid(buckets), same_stories(table.contents(buckets), members)

  buckets.fill(empty_bucket)
  for at, member in members {
    invariant table.is_valid(buckets) and table.contents(buckets).size == at
    invariant same_stories(table.contents(buckets), members[..at])

    _ = table.add(edit buckets, member)
  }
}

fn WideSlab.allocate(edit self, class: Class) -> Size {
  claim @is_taken(Wide { class, position: result })
  claim @has_added(old self, Wide { class, position: result })

  if class < @free.size and @free[class].pop() is some(position) { return position }

  position = @buckets.size
  @buckets.grow_by(1 + (1 << class), empty_bucket)
  position
}

pub fn WideSlab.release(edit self, set: Wide) {
  proved require @holds(set)
  claim @keeps_all_but(old self, set)

  @free.grow_to(set.class + 1, [])
  @free[set.class].push(set.position)
}

pub inline fn WideSlab.has(self, set: Wide, member: u32) -> Bool {
  proved require @holds(set), member != vacant
  claim result == @stories(set).has(member)

  table.has(@table_at(set), member)
}

pub fn WideSlab.members(self, set: Wide) -> List<u32> {
  proved require @is_taken(set)
  claim never panics
  claim result == @stories(set)

  table.members(@table_at(set), 0)
}

// Returns a mask of the members that are in a window. It takes the shorter way: reading the whole
// table, or looking up each of the window's stories.
pub fn WideSlab.mask_from(self, set: Wide, start: u32) -> u64 {
  proved require @holds(set), 1 <= start, start + window_size <= 1 << 32
  claim never panics
  claim every bit in 0..window_size { has_bit(result, bit) == @stories(set).has(u32(start + bit)) }

  if 1 << set.class <= window_size { return table.scan_window(@table_at(set), 0, start) }

  var mask: u64 = 0
  for bit in 0..window_size {
    invariant every k in 0..window_size {
      has_bit(mask, k) == (k < bit and @stories(set).has(u32(start + k)))
    }

    mask |= u64(@has(set, start + u32(bit))) << bit
  }

  mask
}

// Returns false if the table is too full to take the member.
pub inline fn WideSlab.add(edit self, set: Wide, member: u32) -> Bool {
  spec before = (old self).stories(set)

  proved require @holds(set), member != vacant
  claim never panics
  claim result == (before.has(member) or before.size < table.capacity(set.class))
  claim if result {
    @has_edited(old self, set) and is_with(@stories(set), before, member)
  } else {
    identical(self, old self)
  }

  var header = @header(set)
  if header.size == table.capacity(set.class) { return @has(set, member) }

  is_new = table.add(edit @table_at(set), member)
  prove @keeps_all_but(old self, set)
  proof count_with_one_more(@stories(set), before, member, header.cutoff)
  if is_new {
    proof lists.size_fits_u32(@stories(set))
    header.size += 1
    header.marked_unread += u32(member <= header.cutoff)
    header.floor = min(header.floor, member - 1)
    header.newest = max(header.newest, member)
    @set_header(set, header)
  }

  true
}

// Returns false if the member wasn't there.
pub inline fn WideSlab.remove(edit self, set: Wide, member: u32) -> Bool {
  spec before = (old self).stories(set)

  proved require @holds(set), member != vacant
  claim never panics
  claim result == before.has(member)
  claim @has_edited(old self, set), is_without(@stories(set), before, member)

  was_there = table.remove(edit @table_at(set), member)
  prove @keeps_all_but(old self, set)
  if not was_there {
    proof counts_of_same(before, @stories(set), @header_of(set).cutoff)
    return false
  }

  var header = @header(set)
  proof count_with_one_more(before, @stories(set), member, header.cutoff)
  header.size -= 1
  header.marked_unread -= u32(member <= header.cutoff)
  @set_header(set, header)
  true
}

// Whether looking up each story that could be a member, up to this one, is quicker than reading the
// whole table.
pub inline fn WideSlab.has_few_through(self, set: Wide, story: u32) -> Bool {
  header = @header(set)
  (Int(story) - header.floor) * 2 < header.size
}

// Removes a story and all the older ones, by looking up each, and moves the cutoff up to it.
pub fn WideSlab.mark_through(edit self, set: Wide, story: u32) {
  spec was = (old self).stories(set)

  proved require @holds(set)
  claim never panics
  claim @holds(set), @keeps_all_but(old self, set)
  claim @header_of(set).cutoff == max((old self).header_of(set).cutoff, story)
  claim @header_of(set).retirements_seen == (old self).header_of(set).retirements_seen
  claim every other: u32 {
    @stories(set).has(other) == (was.has(other) and other > story)
  }

  floor = @header(set).floor
  for done in floor..story {
    invariant @has_edited(old self, set)
    invariant every other: u32 {
      @stories(set).has(other) == (was.has(other) and other > done)
    }

    _ = @remove(set, done + 1)
  }

  // A cutoff that moves has no member left behind it, so `marked_unread` is right either way.
  header = @header(set)
  @set_header(set, Header { ..header, cutoff: max(header.cutoff, story), floor: max(floor, story) })
}

// Returns whether there were any to remove.
pub fn WideSlab.remove_retired(edit self, set: Wide, catalog: Catalog) -> Bool {
  spec was = (old self).stories(set)

  proved require @holds(set), catalog.has_all(was)
  proved require catalog.is_cleared(was, @header_of(set).retirements_seen)
  claim never panics
  claim @has_edited(old self, set), catalog.is_live_part(@stories(set), was)
  claim result == (@stories(set).size < was.size)

  before = @header(set)
  missed = catalog.retired[before.retirements_seen..]

  // Take the shorter way: look up each story that was retired, or check each one in the set.
  if missed.size * 2 < before.size {
    for at, story in missed {
      invariant @has_edited(old self, set)
      invariant every other: u32 {
        @stories(set).has(other) == (was.has(other) and not missed[..at].has(other))
      }

      _ = @remove(set, story)
    }

    prove every story in was { missed.has(story) == not catalog.is_live(story) }
  } else {
    removed = table.remove_flagged(edit @table_at(set), catalog.flags)
    prove @keeps_all_but(old self, set)
    proof {
      lists.subset_is_no_larger(@stories(set), was)
      if removed == 0 { counts_of_same(@stories(set), was, before.cutoff) }
    }

    if removed > 0 {
      marked_unread = u32(@members(set).count(member => member <= before.cutoff))
      @set_header(set, Header { ..before, size: before.size - u32(removed), marked_unread })
    }
  }

  prove @holds(set), set.position < @buckets.size
  @header(set).size < before.size
}

// Records that a table has none of the stories that have been retired so far.
pub fn WideSlab.note_clear(edit self, set: Wide, catalog: Catalog) {
  proved require @holds(set)
  claim never panics
  claim @holds(set), @keeps_all_but(old self, set), @stories(set) == (old self).stories(set)
  claim @header_of(set).cutoff == (old self).header_of(set).cutoff
  claim @header_of(set).retirements_seen == catalog.retired.size

  @set_header(set, Header { ..@header(set), retirements_seen: u32(catalog.retired.size) })
}
