test "the empty handle has no cutoff and no members" {
  nothing = Inline { cutoff: 0, members: [0, 0, 0, 0] }
  expect Handle.empty().unpack() == nothing and Handle.empty().short_size() == 0
  expect Handle.pack(nothing) == Handle.empty()
}

test "the largest members that fit come back, and one more doesn't fit" {
  var marks = each(
    Inline { cutoff: 0, members: [65_535, 65_535, 65_535, 45_055] },
    Inline { cutoff: 0, members: [1_048_575, 1_048_575, 1_048_575, 0] },
    Inline { cutoff: 1_048_575, members: [1_048_575, 1_048_575, 0, 0] },
    Inline { cutoff: 0, members: [0xffff_ffff, 0xfff_ffff, 0, 0] },
    Inline { cutoff: 0xffff_ffff, members: [0xfff_ffff, 0, 0, 0] },
  )

  handle = Handle.pack(marks) else panic("it should fit")
  expect handle.is_inline() and handle.unpack() == marks

  slot = each(0..max_inline)
  marks.members[slot] = marks.members[slot].checked_add(1) else return
  expect Handle.pack(marks) is none
}

test "any one member fits, and so does any cutoff" (number: u32) {
  for marks in [
    Inline { cutoff: 0, members: [number, 0, 0, 0] },
    Inline { cutoff: number, members: [0, 0, 0, 0] },
  ] {
    expect Handle.pack(marks)?.unpack() == marks
  }
}

test "a short handle takes members until it has four" {
  var handle = Handle.empty()
  for size, member in [45_055, 1, 65_535, 2] {
    expect handle.short_size() == size and handle.short_with(65_536) is none
    handle = handle.short_with(u32(member)) else panic("it should fit")
  }

  expect handle.unpack() == Inline { cutoff: 0, members: [2, 65_535, 1, 45_055] }
  expect handle.short_size() == 4 and handle.short_with(3) is none

  three = Handle.pack(Inline { cutoff: 0, members: [1, 2, 45_056, 0] }) else panic("it should fit")
  expect three.is_short() and three.short_with(3) is none
}

test "a wide table's handle gives back what it was given" {
  set = Wide { class: each(0..=max_class), position: each(0, 1, (1 << 52) - 1) }
  expect Handle.of_wide(set).is_wide() and Handle.of_wide(set).wide() == set
}

test "a narrow table's handle gives back what it was given, and can be resized" {
  class = each(0..=max_narrow_class)
  set = Narrow {
    class,
    position: each(0, narrow_positions - (1 << class)),
    size: each(1, (8 << class) - 1),
    base: u32(each(0, narrow_bases - 1) * base_step),
    cutoff_slot: u16(each(0, 65_535)),
  }

  handle = Handle.of_narrow(set)
  expect handle.is_narrow() and not handle.is_inline() and handle.narrow() == set
  expect handle.resized_by(-1).narrow() == Narrow { ..set, size: set.size - 1 }
}
