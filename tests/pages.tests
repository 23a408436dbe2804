// Marks whole pages as read.

import ../tinysets { ReadMarks, SetUsage, Story }
import ./helpers { ann, bo, counts, falling_page, page_of, rising_page, site }

fn open_each(edit marks: ReadMarks, page: [Story]) {
  for story in page { marks.mark_read(ann, story) }
}

test "a page takes a new reader's set to its table in one move" {
  var marks = site(readers: 2, stories: 40), in_turn = site(readers: 2, stories: 40)
  page = falling_page(40, 11)
  marks.mark_page_read(ann, page)
  open_each(edit in_turn, page)
  expect marks.set_usage(ann) == SetUsage { size: 30, table_capacity: 56 }
  expect marks.slab_bytes() == 128 and in_turn.slab_bytes() == 256
  expect counts(edit marks, 2) == [10, 40]
  expect marks.filter_unread(ann, page_of([12, 11, 10, 9])) == page_of([10, 9])
}

test "a set stays in a table that has just room for a page, and leaves one that hasn't" {
  var marks = site(readers: 1, stories: 100)
  open_each(edit marks, rising_page(1, 10))
  marks.mark_page_read(ann, page_of([20, 12, 17, 15]))
  expect marks.set_usage(ann) == SetUsage { size: 14, table_capacity: 14 }
  expect marks.unread_count(ann) == 86

  marks.mark_page_read(ann, rising_page(21, 70))
  expect marks.set_usage(ann) == SetUsage { size: 64, table_capacity: 112 }
  expect marks.unread_count(ann) == 36
}

test "a short page fits in the handle, and an empty one changes nothing" {
  var marks = site(readers: 1, stories: 10)
  marks.mark_read(ann, Story(2))
  for page in [page_of([9, 4, 7]), page_of([])] {
    marks.mark_page_read(ann, page)
    expect marks.set_usage(ann) == SetUsage { size: 4, table_capacity: 0 }
    expect marks.slab_bytes() == 0 and marks.unread_count(ann) == 6
  }
}

test "a page can have stories on both sides of a cutoff, repeats and retired stories" {
  var marks = site(readers: 1, stories: 60)
  marks.retire(Story(50))
  marks.mark_read_through(ann, Story(20))
  for story in rising_page(5, 6) { marks.mark_unread(ann, story) }
  open_each(edit marks, rising_page(31, 44))
  expect marks.set_usage(ann) == SetUsage { size: 16, table_capacity: 28 }
  expect marks.unread_count(ann) == 27

  marks.mark_page_read(ann, page_of([5, 10, 25, 25, 31, 50]))
  expect marks.set_usage(ann) == SetUsage { size: 16, table_capacity: 28 }
  expect marks.unread_count(ann) == 25
  expect marks.filter_unread(ann, page_of([50, 26, 25, 21, 10, 6, 5])) == page_of([26, 21, 6])
}

test "a page that's refused marks none of its stories" {
  var marks = site(readers: 1, stories: 10)
  before = marks.save()
  page = page_of([3, 11, 4])
  expect marks.mark_page_read(ann, page) fails :unknown_story(Story(11))
  expect marks.mark_page_read(bo, page) fails :unknown_reader(bo)
  expect marks.mark_page_read(bo, []) fails :unknown_reader(bo)
  expect marks.unread_count(ann) == 10 and marks.save() == before
}

test "marking and filtering both name a page's first unknown story" {
  var marks = site(readers: 1, stories: 10)
  page = page_of([3, 12, 0, 13, 11])
  expect marks.mark_page_read(ann, page) fails :unknown_story(Story(12))
  expect marks.filter_unread(ann, page) fails :unknown_story(Story(12))
}

test "a long page takes just one wide table" {
  var marks = site(readers: 1, stories: 1_000_000)
  var in_turn = copy marks
  page = List.filled_by(1000, at => Story((at + 1) * 1000))
  marks.mark_page_read(ann, page)
  open_each(edit in_turn, page)
  expect marks.set_usage(ann) == SetUsage { size: 1000, table_capacity: 1536 }
  expect marks.slab_bytes() == 8224 and marks.unread_count(ann) == 999_000
  expect marks.save() == in_turn.save()
}

test "a page needs no room for repeats, or for stories that are read or retired" {
  var marks = site(readers: 1, stories: 500)
  full = each(4, 7, 14, 224, 384)
  open_each(edit marks, rising_page(2, full))
  marks.retire(Story(500))
  (table_capacity, bytes) = (marks.set_usage(ann).table_capacity, marks.slab_bytes())

  marks.mark_page_read(ann, page_of([1, 500, 1]) + rising_page(1, full))
  expect marks.set_usage(ann) == SetUsage { size: full, table_capacity }
  expect marks.slab_bytes() == bytes
}

test "a full set stays where it is if it loses as many stories as a page adds" {
  var marks = site(readers: 1, stories: 1000)
  full = each(7, 56, 224, 384)
  marks.mark_read_through(ann, Story(500))
  for story in rising_page(1, full) { marks.mark_unread(ann, story) }

  // This leaves no free table, so a move to a smaller one would show in the slabs.
  marks = ReadMarks.load(marks.save())
  bytes = marks.slab_bytes()

  lost = rising_page(1, each(1, full - 5, full))
  var page = rising_page(501, 500 + lost.size)
  if each(false, true) {
    page += lost
  } else {
    for story in lost { marks.retire(story) }
  }

  marks.mark_page_read(ann, page)
  expect marks.set_usage(ann) == SetUsage { size: full, table_capacity: full }
  expect marks.slab_bytes() == bytes
}

test "a page that clears unread marks takes a set down in one move" {
  var marks = site(readers: 1, stories: 1000)
  marks.mark_all_read(ann)
  for story in rising_page(1, 1000) { marks.mark_unread(ann, story) }
  marks = ReadMarks.load(marks.save())
  bytes = marks.slab_bytes()

  (size, table_capacity, table_bytes) = each((0, 0, 0), (2, 0, 0), (3, 7, 16), (30, 56, 128))
  marks.mark_page_read(ann, rising_page(1, 1000 - size))
  expect marks.set_usage(ann) == SetUsage { size, table_capacity }
  expect marks.slab_bytes() == bytes + table_bytes and marks.unread_count(ann) == size
}

test "a page that a narrow table can't reach makes a set wide only if it has to be" {
  var marks = site(readers: 1, stories: 200_000)
  marks.mark_page_read(ann, rising_page(100_001, 100_005))
  (far, bytes) = each((90_000, 16), (1, 16 + 64), (200_000, 16 + 64))
  page = page_of([100_006, far])
  marks.mark_page_read(ann, page)
  expect marks.set_usage(ann) == SetUsage { size: 7, table_capacity: 7 }
  expect marks.slab_bytes() == bytes and marks.filter_unread(ann, page).is_empty()
}
