fn directory_of(readers: Size) -> Directory {
  var directory = Directory.new()
  for at in 0..readers { directory.add_reader(at) }
  directory
}

test "a mark is noted for just one reader" {
  var directory = directory_of(65)
  marked = each(0, 1, 31, 32, 64)
  directory.note_mark(marked)
  for at in 0..65 { expect directory.is_blank(at) == (at != marked) }
}

test "a group remembers its last table" {
  var directory = directory_of(65)
  largest = (1 << extent_bits) - 1
  directory.note_table(31, largest)
  directory.note_table(33, 8)
  expect directory.likely_table(31) == largest and directory.likely_table(30) is none

  directory.note_table(30, 16)
  expect directory.likely_table(31) is none and directory.likely_table(30) == 16
  expect directory.likely_table(33) == 8 and directory.is_blank(30)
}
