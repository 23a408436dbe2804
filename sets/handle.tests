fn bucket_of(members: [u32]) -> Bucket {
  var bucket = empty_bucket
  for slot, member in members { bucket[slot] = member }
  bucket
}

test "the empty handle has no members" {
  expect Handle.empty().inline_size() == 0 and Handle.empty().unpack() == empty_bucket
  expect Handle.pack(empty_bucket, 0) == Handle.empty()
}

test "the largest members that fit come back, and one more doesn't fit" {
  (size, largest) = each((2, 1_073_741_823), (3, 1_048_575), (4, 32_767), (5, 4095), (6, 1023))
  var members = bucket_of(List.filled_by(size, i => u32(largest - i)))
  handle = Handle.pack(members, size) else panic("it should fit")
  expect handle.is_inline() and handle.inline_size() == size and handle.unpack() == members

  members[each(0..size)] = u32(largest + 1)
  expect Handle.pack(members, size) is none
}

test "any one member fits, and seven never do" {
  one = bucket_of([0xffff_ffff])
  expect Handle.pack(one, 1)?.unpack() == one
  expect Handle.pack(bucket_of([1, 2, 3, 4, 5, 6, 7]), 7) is none
}

test "a table's place comes back" {
  class = each(0..=max_class)
  slots = 8 << class
  place = Place { class, number: each(0, 1, (1 << 55) / slots - 1), size: each(0, 1, slots - 1) }
  expect not Handle.at(place).is_inline() and Handle.at(place).place() == place
  expect Handle.at(place).size() == place.size
}
