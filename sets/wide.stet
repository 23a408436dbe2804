// Tables that can hold any stories, in one shared slab. Each comes after a bucket that's its
// header.

import ../catalog { Catalog }
import ../window { window_size }
import ./bucket { Bucket, bucket_slots, vacant }
import ./handle { Class, Place }
import ./table

const bucket_bytes = 32
const empty_bucket: Bucket<u32> = [vacant; bucket_slots]

// The cutoff, and running totals that save reading the whole table.
pub data Header {
  cutoff: u32,
  size: u32,

  // How many members are no newer than the cutoff.
  marked_unread: u32,

  // No member is newer than this.
  newest: u32,

  // How many stories had been retired when the table was last cleared of them.
  retirements_seen: u32,
}

// `free` has the positions of the tables that no set is using, by class.
pub type WideSlab { buckets: List<Bucket<u32>>, pub readonly free: List<List<Size>> }

pub fn WideSlab.new() -> WideSlab { WideSlab { buckets: [], free: [] } }

pub fn WideSlab.bytes(self) -> Size { @buckets.size * bucket_bytes }

pub inline fn WideSlab.header(self, place: Place) -> Header {
  [cutoff, size, marked_unread, newest, retirements_seen, ..] = @buckets[place.position]
  Header { cutoff, size, marked_unread, newest, retirements_seen }
}

inline fn WideSlab.set_header(edit self, place: Place, header: Header) {
  Header { cutoff, size, marked_unread, newest, retirements_seen } = header
  @buckets[place.position] = [cutoff, size, marked_unread, newest, retirements_seen, 0, 0, 0]
}

inline fn WideSlab.table_at(self, place: Place) -> edit [Bucket<u32>] {
  @buckets[place.position + 1..place.position + 1 + (1 << place.class)]
}

// Makes a table of different members.
pub fn WideSlab.store(edit self, class: Class, cutoff: u32, members: [u32]) -> Place {
  require members.size <= table.capacity(class)

  place = Place { class, position: @allocate(class) }
  edit buckets = @table_at(place)
  buckets.fill(empty_bucket)
  for member in members { _ = table.add(edit buckets, member) }
  @set_header(place, Header {
    cutoff,
    size: u32(members.size),
    marked_unread: u32(members.count(member => member <= cutoff)),
    newest: members.max() else 0,
    retirements_seen: 0,
  })

  place
}

fn WideSlab.allocate(edit self, class: Class) -> Size {
  if class < @free.size and @free[class].pop() is some(position) { return position }

  position = @buckets.size
  @buckets.grow_by(1 + (1 << class), empty_bucket)
  position
}

pub fn WideSlab.release(edit self, place: Place) {
  @free.grow_to(place.class + 1, [])
  @free[place.class].push(place.position)
}

pub inline fn WideSlab.has(self, place: Place, member: u32) -> Bool {
  table.has(@table_at(place), member)
}

pub fn WideSlab.members(self, place: Place) -> List<u32> { table.members(@table_at(place), 0) }

// Returns a mask of the members that are in a window. It takes the shorter way: reading the whole
// table, or looking up each of the window's stories.
pub fn WideSlab.mask_from(self, place: Place, start: u32) -> u64 {
  if 1 << place.class <= window_size { return table.scan_window(@table_at(place), 0, start) }

  var mask: u64 = 0
  for bit in 0..window_size { mask |= u64(@has(place, start + u32(bit))) << bit }
  mask
}

// Returns false if the table is too full to take the member.
pub inline fn WideSlab.add(edit self, place: Place, member: u32) -> Bool {
  var header = @header(place)
  if header.size == table.capacity(place.class) { return @has(place, member) }

  if table.add(edit @table_at(place), member) {
    header.size += 1
    header.marked_unread += u32(member <= header.cutoff)
    header.newest = max(header.newest, member)
    @set_header(place, header)
  }

  true
}

// Returns false if the member wasn't there.
pub inline fn WideSlab.remove(edit self, place: Place, member: u32) -> Bool {
  if not table.remove(edit @table_at(place), member) { return false }

  var header = @header(place)
  header.size -= 1
  header.marked_unread -= u32(member <= header.cutoff)
  @set_header(place, header)
  true
}

// Returns whether there were any to remove.
pub fn WideSlab.remove_retired(edit self, place: Place, catalog: Catalog) -> Bool {
  before = @header(place)
  missed = catalog.retired[before.retirements_seen..]

  // Take the shorter way: look up each story that was retired, or check each one in the set.
  if missed.size * 2 < before.size {
    for story in missed { _ = @remove(place, story) }
  } else {
    removed = table.remove_flagged(edit @table_at(place), catalog.flags)
    if removed > 0 {
      marked_unread = u32(@members(place).count(member => member <= before.cutoff))
      @set_header(place, Header { ..before, size: before.size - u32(removed), marked_unread })
    }
  }

  @header(place).size < before.size
}

// Records that a table has none of the stories that have been retired so far.
pub fn WideSlab.note_clear(edit self, place: Place, catalog: Catalog) {
  @set_header(place, Header { ..@header(place), retirements_seen: u32(catalog.retired.size) })
}
