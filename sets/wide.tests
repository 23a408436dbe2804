import ../catalog { catalog_of }

test "a header keeps count as members come and go" {
  var slab = WideSlab.new()
  place = slab.store(0, 50, [49, 50, 51])
  expect slab.add(place, 3) and slab.add(place, 3) and slab.add(place, 90)
  expect slab.remove(place, 50) and slab.remove(place, 51) and not slab.remove(place, 51)
  expect slab.header(place)
    == Header { cutoff: 50, size: 3, marked_unread: 2, floor: 2, newest: 90, retirements_seen: 0 }
}

test "marking through a story leaves the newer members, and never takes the cutoff back" {
  var slab = WideSlab.new()
  members: List<u32> = [40, 49, 50, 51, 60]
  place = slab.store(0, 50, members)
  story = u32(each(1, 39, 40, 49, 50, 51, 55, 70))
  slab.mark_through(place, story)

  kept = members.filter(member => member > story)
  expect slab.members(place).sorted() == kept
  header = slab.header(place)
  expect header.cutoff == max(story, 50) and header.floor == max(story, 39)
  expect header.marked_unread == kept.count(member => member <= 50)
}

test "a full table refuses only a new member" {
  var slab = WideSlab.new()
  place = slab.store(0, 0, [1, 2, 3, 4, 5, 6, 7])
  expect slab.add(place, 7) and not slab.add(place, 8) and slab.header(place).size == 7
}

test "retired stories are removed, whether few or many were missed" {
  var catalog = catalog_of(100), slab = WideSlab.new()
  place = slab.store(3, 30, List.filled_by(40, at => u32(21 + at)))
  retired = each(1, 19, 20, 40)
  for story in 21..21 + retired { catalog.retire(u32(story)) }

  expect slab.remove_retired(place, catalog) and not slab.remove_retired(place, catalog)
  expect slab.members(place).sorted() == List.filled_by(40 - retired, at => u32(21 + retired + at))

  expect slab.header(place).marked_unread == max(10 - retired, 0)
}

test "a window's mask has just its members, in a small table or a large one" {
  var slab = WideSlab.new()
  place = slab.store(each(0, 6, 7), 0, [1, 99, 100, 102, 163, 164, 0xffff_ffff])
  expect slab.mask_from(place, 100) == 0b101 | (u64(1) << 63)
  expect slab.mask_from(place, 1) == 1 and slab.mask_from(place, 200) == 0
  expect slab.mask_from(place, 0xffff_ffc0) == u64(1) << 63
}
