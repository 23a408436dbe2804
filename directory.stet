// Most of a visit's time would go on waiting for memory: first for the reader's handle, and then
// for their table. The directory takes only two bits for each reader, so it tends to stay in the
// processor's cache. It says which handles needn't be read, and which table to fetch meanwhile.

import ./sets/narrow { Extent, extent_bits }

const group_size = 32

type Group {
  // A bit for each reader, which is set once they've marked anything.
  marked: u32 = 0,

  // The last of these readers who was seen to have a narrow table, and where that was. It's only
  // used to prefetch, so it does no harm if the table has moved since.
  hint: u32 = 0,
}

pub type Directory { groups: List<Group> }

pub fn Directory.new() -> Directory { Directory { groups: [] } }

// Readers are known by their positions, and have to be added in order.
pub inline fn Directory.add_reader(edit self, at: Size) {
  if at % group_size == 0 { @groups.push(Group {}) }
}

// Whether the reader has never marked anything, so that their handle is empty.
pub inline fn Directory.is_blank(self, at: Size) -> Bool {
  ((@groups[at / group_size].marked >> (at % group_size)) & 1) == 0
}

pub inline fn Directory.note_mark(edit self, at: Size) {
  @groups[at / group_size].marked |= u32(1) << (at % group_size)
}

pub inline fn Directory.note_table(edit self, at: Size, extent: Extent) {
  @groups[at / group_size].hint = u32(((at % group_size) << extent_bits) | extent)
}

pub inline fn Directory.likely_table(self, at: Size) -> Extent? {
  hint = Int(@groups[at / group_size].hint)
  if hint >> extent_bits == at % group_size { hint % (1 << extent_bits) } else { none }
}
