fn directory_of(readers: Size) -> Directory {
  var directory = Directory.new()
  for at in 0..readers { directory.add_reader(at) }
  directory
}

test "a mark is noted for just one reader" {
  var directory = directory_of(257)
  marked = each(0, 1, 63, 64, 127, 128, 256)
  directory.note_mark(marked)
  for at in 0..257 { expect directory.is_blank(at) == (at != marked) }
}

test "a group remembers the tables of its last four readers" {
  var directory = directory_of(257)
  largest = (1 << 25) - 1
  directory.note_table(130, 8)
  for at in [1, 2, 3, 4, 1, 3] { directory.note_table(at, 100 + at) }
  directory.note_table(127, largest)
  expect [1, 2, 3, 4, 127].map(at => directory.likely_table(at)) == [101, none, 103, 104, largest]
  expect directory.likely_table(130) == 8 and directory.is_blank(130)
}
