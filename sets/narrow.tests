import ../catalog { catalog_of }

test "a table is made only if a slot can reach every member and the cutoff" {
  var slab = NarrowSlab.new()
  expect slab.store(0, [1, 65_535])?.base == 0 and slab.store(0, [1, 65_536]) is none
  expect slab.store(0, [16_385, 81_919])?.base == 16_384 and slab.store(0, [16_384, 65_536]) is none
  expect slab.store(70_000, [80_000])?.cutoff() == 70_000
  expect slab.store(1, [80_000]) is none and slab.store(80_000, [1]) is none
  expect slab.store(0, [last_base + 65_535])?.base == (1 << 26) - 16_384
  expect slab.store(0, [last_base + 65_536]) is none
  expect slab.store(0, List.filled_by(224, at => u32(at + 1))) is not none
  expect slab.store(0, List.filled_by(225, at => u32(at + 1))) is none
}

test "a story that's out of reach isn't mistaken for a member or a vacant slot" {
  var slab = NarrowSlab.new()
  set = slab.store(0, [65_537, 65_540]) else panic("it should fit")
  stranger = u32(each(1, 4, 65_536, 131_072, 131_073))
  expect not slab.has(set, stranger) and not slab.remove(set, stranger)
  expect slab.add(set, stranger) is none
  expect slab.mask_from(set, 65_535) == 0b100100
}

test "a scan finds a retired member, whether or not the base is retired" {
  var catalog = catalog_of(66_000), slab = NarrowSlab.new()
  size = each(3, 7, 224)
  set = slab.store(65_602, List.filled_by(size, at => u32(65_601 + at))) else panic("it should fit")
  if each(false, true) { catalog.retire(set.base) }
  expect slab.scan(set, catalog)
    == Scan { has_retired: false, marked_unread: 2, newest: u32(65_600 + size) }

  retired = each(1, size)
  for at in 0..retired { catalog.retire(u32(65_601 + at)) }
  expect slab.scan(set, catalog).has_retired and slab.remove_retired(set, catalog) == retired
  expect slab.members(set).sorted()
    == List.filled_by(size - retired, at => u32(65_601 + retired + at))
}

test "each table starts at a multiple of its length" (classes: List<NarrowClass>) {
  var slab = NarrowSlab.new()
  for class in classes {
    expect slab.allocate(class) is some(position) and position % (1 << class) == 0
  }
}
