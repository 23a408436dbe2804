import ../tinysets { ReadMarks, Reader, SetUsage, Story }
import ./helpers { ann, bo, counts, example_site, falling_page, rising_page, site }

test "after a crash, no number is issued again, and a new reader's marks aren't an earlier one's" {
  var crashed = site(readers: 1, stories: 3)
  crashed.mark_read_through(ann, Story(2))
  bytes = crashed.save()
  expect crashed.add_reader() == bo
  expect crashed.publish() == Story(4) and crashed.publish() == Story(5)

  var marks = ReadMarks.load(bytes)
  marks.catch_up(bo, Story(5))
  expect counts(edit marks, readers: 2) == [3, 5]

  newcomer = marks.add_reader()
  expect newcomer == Reader(3) and marks.publish() == Story(6)
  marks.mark_read(newcomer, Story(4))
  expect counts(edit marks, readers: 3) == [4, 6, 5] and marks.is_unread(bo, Story(4))
}

test "numbers that are no higher than the site's own add nothing" {
  var marks = site(readers: 2, stories: 5)
  before = marks.save()
  (reader, story) = each((2, 5), (1, 3), (0, 0), (-1, -1), (Int.min_value(), Int.min_value()))
  marks.catch_up(Reader(reader), Story(story))
  expect marks.save() == before
}

test "a story number that's too high is refused, and adds no reader" {
  var marks = site(readers: 2, stories: 5)
  before = marks.save()
  too_high = Story(each(4_294_967_296, (1 << 32) + 6, Int.max_value()))
  expect marks.catch_up(Reader(9), too_high) fails :out_of_story_numbers
  expect marks.save() == before
}

test "a site can lack readers and no stories" {
  var marks = site(readers: 2, stories: 5)
  marks.catch_up(Reader(4), Story(3))
  expect marks.save() == site(readers: 4, stories: 5).save()
  expect marks.add_reader() == Reader(5) and marks.publish() == Story(6)
}

test "catching up makes the same site as adding and publishing in turn" {
  (readers, stories) = (each(0, 1, 300), each(0, 1, 70_000))
  var at_once = example_site(), in_turn = example_site()
  at_once.catch_up(Reader(3 + readers), Story(6 + stories))
  for _ in 0..readers { _ = in_turn.add_reader() }
  for _ in 0..stories { _ = in_turn.publish() }
  expect at_once == in_turn
}

test "catching up touches no set" {
  var marks = site(readers: 1, stories: 10)
  marks.mark_page_read(ann, rising_page(1, 6))
  for story in rising_page(1, 2) { marks.retire(story) }
  marks.catch_up(bo, Story(12))

  untouched = SetUsage { size: 6, table_capacity: 7 }
  expect marks.set_usage(ann) == untouched
  expect not marks.is_unread(ann, Story(3))
  expect marks.set_usage(ann) == untouched

  expect marks.unread_count(ann) == 6
  expect marks.set_usage(ann) == SetUsage { size: 4, table_capacity: 0 }
  expect marks.unread_count(bo) == 10
}

test "the stories that catching up adds are unread for a reader who marked everything" {
  var marks = site(readers: 1, stories: 100)
  marks.mark_all_read(ann)
  marks.catch_up(ann, Story(130))
  expect marks.filter_unread(ann, falling_page(115, 86)) == falling_page(115, 101)
  expect marks.unread_count(ann) == 30

  marks.mark_all_read(ann)
  marks.catch_up(ann, Story(131))
  expect marks.unread_count(ann) == 1
  expect marks.filter_unread(ann, falling_page(131, 102)) == [Story(131)]
}
