// The memory that all the sets share. A set starts inside its handle, and moves between there and
// the pool's tables as it grows and shrinks. Tables of one class lie side by side in one slab.
//
// A handle owns its table, so there must be only one copy of it, and it's only good for its own
// pool. That's why this module isn't part of the package's interface.

import ./bucket { Bucket, bucket_bytes, empty_bucket, holds, slots_holding, vacant }
import ./handle { Class, Handle, Place, max_class, max_inline }
import ./table

// `free` has the numbers of the tables that no set is using. Those are all vacant.
type Slab { buckets: List<Bucket> = [], free: List<Size> = [] }

pub type Pool { slabs: List<Slab> }

pub fn Pool.new() -> Pool { Pool { slabs: List.filled(max_class + 1, Slab {}) } }

pub fn Pool.slab_bytes(self) -> Size { @slabs.sum(slab => slab.buckets.size) * bucket_bytes }

// How many members there's room for in a set's table, or 0 if it has none.
pub fn table_capacity(set: Handle) -> Size {
  if set.is_inline() { 0 } else { capacity(set.place().class) }
}

// Lends a set to `look` as a table. One that's inside its handle makes a table of one bucket.
pub inline fn Pool.view<R: Owned>(self, set: Handle, look: fn([Bucket]) -> R) -> R {
  if set.is_inline() { look([set.unpack()]) } else { look(@table_at(set.place())) }
}

pub inline fn Pool.add(edit self, edit set: Handle, member: u32) {
  require member != vacant

  if set.is_inline() {
    var members = set.unpack()
    if holds(members, member) { return }
    size = set.inline_size()
    members[size] = member
    set = Handle.pack(members, size + 1) else @first_table(members, size + 1)
    return
  }

  var place = set.place()
  if place.size == capacity(place.class) {
    if table.has(@table_at(place), member) { return }
    place = @move_table(place, place.class + 1)
  }

  place.size += Int(table.add(edit @table_at(place), member))
  set = Handle.at(place)
}

pub inline fn Pool.remove(edit self, edit set: Handle, member: u32) {
  require member != vacant

  if set.is_inline() {
    set = without_slots(set, slots_holding(set.unpack(), member))
  } else if table.remove(edit @table_at(set.place()), member) {
    set = @after_removing(set.place(), 1)
  }
}

// Removes the members that pass the test. It's given vacant slots too, and its answer for those is
// ignored.
pub inline fn Pool.remove_where(edit self, edit set: Handle, is_unwanted: fn(u32) -> Bool) {
  if set.is_inline() {
    members = set.unpack()
    var unwanted: u32 = 0
    for slot in 0..max_inline {
      unwanted |= u32((members[slot] != vacant) & is_unwanted(members[slot])) << slot
    }

    set = without_slots(set, unwanted)
  } else {
    removed = table.remove_where(edit @table_at(set.place()), is_unwanted)
    if removed > 0 { set = @after_removing(set.place(), removed) }
  }
}

pub inline fn Pool.clear(edit self, edit set: Handle) {
  if not set.is_inline() { @release(set.place()) }
  set = Handle.empty()
}

// Takes the members in a mask's slots out of a set that's inside its handle.
inline fn without_slots(set: Handle, mask: u32) -> Handle {
  if mask == 0 { return set }

  var kept = empty_bucket, size = 0
  for slot, member in set.unpack() {
    if member != vacant and ((mask >> slot) & 1) == 0 {
      kept[size] = member
      size += 1
    }
  }

  Handle.pack(kept, size) else panic("fewer members never need more room")
}

// Returns the handle of a set that has lost some members, and moves it if it now takes far too much
// room. A large table waits until it's a quarter full, so that adding and removing one member can't
// copy it each time.
fn Pool.after_removing(edit self, before: Place, removed: Size) -> Handle {
  var place = Place { ..before, size: before.size - removed }
  if place.size <= max(max_inline, 2 << place.class) {
    var class = 0
    while capacity(class) < place.size { class += 1 }
    if class < place.class { place = @move_table(place, class) }
  }

  if place.class == 0 and Handle.pack(@table_at(place)[0], place.size) is some(packed) {
    @release(place)
    return packed
  }

  Handle.at(place)
}

// A table of class 0 is a single bucket, so the members go in just as they are.
fn Pool.first_table(edit self, members: Bucket, size: Size) -> Handle {
  place = Place { class: 0, number: @allocate(0), size }
  @table_at(place)[0] = members
  Handle.at(place)
}

fn Pool.move_table(edit self, from: Place, class: Class) -> Place {
  require class != from.class, from.size <= capacity(class)

  to = Place { class, number: @allocate(class), size: from.size }
  @slabs.edit_two(from.class, to.class, (edit source, edit target) => {
    edit buckets = target.table_at(to)
    for bucket in source.table_at(from) {
      for member in bucket {
        if member == vacant { break }
        _ = table.add(edit buckets, member)
      }
    }
  })

  @release(from)
  to
}

// Returns the number of a vacant table.
fn Pool.allocate(edit self, class: Class) -> Size {
  edit slab = @slabs[class]
  if slab.free.pop() is some(number) { return number }

  slab.buckets.grow_by(1 << class, empty_bucket)
  (slab.buckets.size >> class) - 1
}

fn Pool.release(edit self, place: Place) {
  @table_at(place).fill(empty_bucket)
  @slabs[place.class].free.push(place.number)
}

inline fn Pool.table_at(self, place: Place) -> edit [Bucket] { @slabs[place.class].table_at(place) }

inline fn Slab.table_at(self, place: Place) -> edit [Bucket] {
  start = place.number << place.class
  @buckets[start..start + (1 << place.class)]
}

inline fn capacity(class: Class) -> Size { table.capacity(1 << class) }
