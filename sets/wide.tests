import ../catalog { catalog_of }

test "a header keeps count as members come and go" {
  var slab = WideSlab.new()
  set = slab.store(0, 50, [49, 50, 51])
  expect slab.add(set, 3) and slab.add(set, 3) and slab.add(set, 90)
  expect slab.remove(set, 50) and slab.remove(set, 51) and not slab.remove(set, 51)
  expect slab.header(set)
    == Header { cutoff: 50, size: 3, marked_unread: 2, floor: 2, newest: 90, retirements_seen: 0 }
}

test "marking through a story leaves the newer members, and never takes the cutoff back" {
  var slab = WideSlab.new()
  members: List<u32> = [40, 49, 50, 51, 60]
  set = slab.store(0, 50, members)
  story = u32(each(1, 39, 40, 49, 50, 51, 55, 70))
  slab.mark_through(set, story)

  kept = members.filter(member => member > story)
  expect slab.members(set).sorted() == kept
  header = slab.header(set)
  expect header.cutoff == max(story, 50) and header.floor == max(story, 39)
  expect header.marked_unread == kept.count(member => member <= 50)
}

test "a full table refuses only a new member" {
  var slab = WideSlab.new()
  set = slab.store(0, 0, [1, 2, 3, 4, 5, 6, 7])
  expect slab.add(set, 7) and not slab.add(set, 8) and slab.header(set).size == 7
}

test "retired stories are removed, whether few or many were missed" {
  var catalog = catalog_of(100), slab = WideSlab.new()
  set = slab.store(3, 30, List.filled_by(40, at => u32(21 + at)))
  retired = each(1, 19, 20, 40)
  for story in 21..21 + retired { catalog.retire(u32(story)) }

  expect slab.remove_retired(set, catalog) and not slab.remove_retired(set, catalog)
  expect slab.members(set).sorted() == List.filled_by(40 - retired, at => u32(21 + retired + at))

  expect slab.header(set).marked_unread == max(10 - retired, 0)
}

test "a window's mask has just its members, in a small table or a large one" {
  var slab = WideSlab.new()
  set = slab.store(each(0, 6, 7), 0, [1, 99, 100, 102, 163, 164, 0xffff_ffff])
  expect slab.mask_from(set, 100) == 0b101 | (u64(1) << 63)
  expect slab.mask_from(set, 1) == 1 and slab.mask_from(set, 200) == 0
  expect slab.mask_from(set, 0xffff_ffc0) == u64(1) << 63
}
