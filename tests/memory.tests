// What `set_usage` and `slab_bytes` report at the edges of each way to store a set.

import ../tinysets { ReadMarks, SetUsage, Story }
import ./helpers { ann, bo, counts, page_of, rising_page, site }

test "a large table has room for 768 stories, and the next for 1,536" {
  var marks = site(readers: 1, stories: 1000)
  marks.mark_page_read(ann, rising_page(1, 750))
  expect marks.set_usage(ann) == SetUsage { size: 750, table_capacity: 768 }
  expect marks.slab_bytes() == 4128

  marks.mark_page_read(ann, rising_page(751, 768))
  expect marks.set_usage(ann).table_capacity == 768 and marks.slab_bytes() == 4128

  marks.mark_read(ann, Story(769))
  expect marks.set_usage(ann).table_capacity == 1536 and marks.slab_bytes() == 12_352
  expect marks.unread_count(ann) == 231
  expect ReadMarks.load(marks.save()).slab_bytes() == 8224
}

test "a handle holds a story beside an old cutoff only if the story is below 2^28" {
  var marks = ReadMarks.new()
  marks.catch_up(bo, Story(268_435_456))
  for reader in [ann, bo] { marks.mark_read_through(reader, Story(100)) }
  marks.mark_read(ann, Story(268_435_455))
  marks.mark_read(bo, Story(268_435_456))

  expect marks.set_usage(ann) == SetUsage { size: 1, table_capacity: 0 }
  expect marks.set_usage(bo) == SetUsage { size: 1, table_capacity: 7 }
  expect marks.slab_bytes() == 64
  expect counts(edit marks, readers: 2) == [268_435_355, 268_435_355]
}

test "a cutoff still takes room when all its stories are retired" {
  var marks = site(readers: 2, stories: 10)
  marks.mark_read_through(ann, Story(3))
  for story in rising_page(1, 3) { marks.retire(story) }
  for reader in [ann, bo] { marks.mark_page_read(reader, rising_page(5, 7)) }
  if each(false, true) { marks = ReadMarks.load(marks.save()) }

  expect counts(edit marks, readers: 2) == [4, 4]
  expect marks.set_usage(ann) == SetUsage { size: 3, table_capacity: 7 }
  expect marks.set_usage(bo) == SetUsage { size: 3, table_capacity: 0 }
  expect marks.slab_bytes() == 16
}

test "a wide table stays wide until its set moves" {
  var marks = site(readers: 1, stories: 100_000)
  newest = rising_page(99_991, 99_996)
  marks.mark_page_read(ann, page_of([1]) + newest)
  expect marks.slab_bytes() == 64

  marks.retire(Story(1))
  expect marks.unread_count(ann) == 99_993
  expect marks.set_usage(ann) == SetUsage { size: 6, table_capacity: 7 }
  expect marks.slab_bytes() == 64

  marks.mark_page_read(marks.add_reader(), newest)
  expect marks.slab_bytes() == 80

  marks = ReadMarks.load(marks.save())
  expect marks.slab_bytes() == 32 and counts(edit marks, readers: 2) == [99_993, 99_993]
}
