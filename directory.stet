// Most of a visit's time would go on waiting for memory: first for the reader's handle, and then
// for their table. The directory takes only two bits for each reader, so it tends to stay in the
// processor's cache. It says which handles needn't be read, and which table to fetch meanwhile.

import ./sets/narrow { Extent }

const group_size = 128
const hints_per_group = 4

type Group {
  // A bit for each reader, which is set once they've marked anything.
  marked: [u64; group_size / 64] = [0; group_size / 64],

  // The last few readers who were seen to have a narrow table, latest first. Each is the table's
  // extent above the reader's place in the group. They're only used to prefetch, so it does no harm
  // if a table has moved since.
  hints: [u32; hints_per_group] = [0; hints_per_group],
}

pub type Directory { groups: List<Group> }
  // No mark is forgotten.
  claim every method {
    every reader: Size {
      if (old self).is_noted(reader) { @is_noted(reader) }
    }
  }

// Whether a mark of this reader's has been noted.
pub spec fn Directory.is_noted(self, at: Int) -> Bool {
  0 <= at < @groups.size * group_size
    and has_bit(@groups[at / group_size].marked[at % group_size / 64], at % 64)
}

// Whether it has just enough groups for this many readers.
pub spec fn Directory.is_for(self, readers: Int) -> Bool {
  readers <= @groups.size * group_size < readers + group_size
}

pub fn Directory.new() -> Directory { Directory { groups: [] } }

// Readers are known by their positions, and have to be added in order.
pub inline fn Directory.add_reader(edit self, at: Size) {
  if at % group_size == 0 { @groups.push(Group {}) }
}

// Whether the reader has never marked anything, so that their handle is empty.
pub inline fn Directory.is_blank(self, at: Size) -> Bool {
  claim result == not @is_noted(at)

  ((@groups[at / group_size].marked[at % group_size / 64] >> (at % 64)) & 1) == 0
}

pub inline fn Directory.note_mark(edit self, at: Size) {
  claim @is_noted(at)

  @groups[at / group_size].marked[at % group_size / 64] |= u64(1) << (at % 64)
}

pub inline fn Directory.note_table(edit self, at: Size, extent: Extent) {
  edit group = @groups[at / group_size]

  // The hints before the reader's old one move back a place. If they had none, the last is lost.
  replaced = group.hints_for(at).trailing_zeros()
  [first, second, third, fourth] = group.hints
  group.hints = [
    u32(extent * group_size + at % group_size),
    if replaced >= 1 { first } else { second },
    if replaced >= 2 { second } else { third },
    if replaced >= 3 { third } else { fourth },
  ]
}

pub inline fn Directory.likely_table(self, at: Size) -> Extent? {
  group = @groups[at / group_size]
  found = group.hints_for(at)
  if found == 0 { none } else { Int(group.hints[found.trailing_zeros()] / group_size) }
}

// Returns a mask with a bit for each hint that's this reader's.
inline fn Group.hints_for(self, at: Size) -> u32 {
  var mask: u32 = 0
  for k in 0..hints_per_group {
    mask |= if @hints[k] % group_size == u32(at % group_size) { u32(1) << k } else { 0 }
  }

  mask
}
