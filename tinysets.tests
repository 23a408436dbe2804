import ./sets/handle { Inline }
import ./sets/narrow { Limit }
import ./tests/helpers { ann, bo, falling_page, page_of, site, slots_for }

fn ReadMarks.unread_numbers(self, reader: Reader) -> List<Int> {
  List.filled_by(@catalog.newest, i => i + 1).filter(number => @is_unread(reader, Story(number)))
}

fn ReadMarks.set_of(self, reader: Reader) -> Handle { @readers[Int(reader) - 1] }

// These two are for tests/model.tests, which otherwise only makes the public calls.
pub fn with_narrow_limit(limit: Limit) -> ReadMarks {
  ReadMarks { ..ReadMarks.new(), pool: Pool.new(limit) }
}

pub fn has_wide_table(marks: ReadMarks, reader: Reader) -> Bool { marks.set_of(reader).is_wide() }

test "readers and stories are numbered from 1" {
  var marks = ReadMarks.new()
  expect marks.add_reader() == ann and marks.add_reader() == bo
  expect marks.unread_count(ann) == 0
  expect marks.publish() == Story(1) and marks.publish() == Story(2)
}

test "a story is read only for the reader who opened it" {
  var marks = site(readers: 2, stories: 3)
  marks.mark_read(ann, Story(2))
  marks.mark_read(ann, Story(2))
  expect not marks.is_unread(ann, Story(2)) and marks.unread_count(ann) == 2
  expect marks.is_unread(bo, Story(2)) and marks.unread_count(bo) == 3

  marks.mark_unread(ann, Story(2))
  marks.mark_unread(ann, Story(3))
  expect marks.is_unread(ann, Story(2)) and marks.unread_count(ann) == 3
}

test "a reader's first mark is counted, whatever kind it is" {
  var marks = site(readers: 2, stories: 3)
  match each(0..4) {
    0 => for number in 1..=3 { marks.mark_read(ann, Story(number)) }
    1 => marks.mark_read_through(ann, Story(3))
    2 => marks.mark_page_read(ann, [Story(1), Story(2), Story(3)])
    else => marks.mark_all_read(ann)
  }

  expect marks.unread_count(bo) == 3 and marks.unread_count(ann) == 0
}

test "marking everything as read leaves a cutoff and an empty set" {
  var marks = site(readers: 2, stories: 100)
  for number in 1..=40 { marks.mark_read(ann, Story(number)) }
  marks.mark_all_read(ann)
  expect marks.set_of(ann).unpack() == Inline { cutoff: 100, members: [0, 0, 0, 0] }
  expect marks.unread_count(ann) == 0 and marks.unread_count(bo) == 100

  _ = marks.publish()
  expect marks.unread_numbers(ann) == [101] and marks.unread_count(ann) == 1
}

test "the count has the stories that were marked unread after a cutoff" {
  var marks = site(readers: 2, stories: 100)
  marks.mark_all_read(ann)
  for _ in 0..3 { _ = marks.publish() }
  marks.mark_read(ann, Story(101))

  // The cutoff is itself one of them, and they're in the handle or in a table.
  reopened = each(1, 2, 7, 50, 100)
  for back in 0..reopened { marks.mark_unread(ann, Story(100 - back)) }
  expect marks.unread_count(ann) == reopened + 2
  marks.mark_read(ann, Story(100))
  expect marks.unread_count(ann) == reopened + 1
  marks.mark_all_read(ann)
  expect marks.unread_count(ann) == 0
}

test "marking through a story leaves the newer ones as they were" {
  var marks = site(readers: 2, stories: 8)
  for number in [2, 7] { marks.mark_read(ann, Story(number)) }
  marks.mark_read_through(ann, Story(5))
  expect marks.unread_numbers(ann) == [6, 8]

  // An old page's button doesn't take the cutoff back.
  for number in [1, 3, 4] { marks.mark_unread(ann, Story(number)) }
  marks.mark_read_through(ann, Story(3))
  expect marks.unread_numbers(ann) == [4, 6, 8] and marks.unread_count(ann) == 3
}

test "a retired story isn't unread for anyone, however it was or is marked" {
  var marks = site(readers: 2, stories: 2)
  if each(false, true) { marks.mark_all_read(ann) }
  marks.mark_unread(ann, Story(2))
  marks.mark(ann, Story(1), is_read: each(false, true))
  marks.retire(Story(1))
  expect marks.unread_numbers(ann) == [2] and marks.unread_count(ann) == 1

  marks.retire(Story(1))
  marks.mark(ann, Story(1), is_read: each(false, true))
  expect marks.unread_numbers(ann) == [2] and marks.unread_count(ann) == 1
  expect marks.unread_numbers(bo) == [2] and marks.unread_count(bo) == 1
}

test "retired stories stay in a set until it's touched" {
  var marks = site(readers: 2, stories: 100)
  (opened, retired) = each((4, 1), (4, 3), (90, 2), (90, 80))
  for reader in [ann, bo] {
    for number in 11..11 + opened { marks.mark_read(reader, Story(number)) }
  }

  for number in 11..11 + retired { marks.retire(Story(number)) }
  expect marks.set_usage(ann).size == opened

  // None of these adds a story or takes one out by itself.
  match each(0..6) {
    0 => marks.mark_read(ann, Story(11))
    1 => marks.mark_unread(ann, Story(1))
    2 => marks.mark_read_through(ann, Story(1))
    3 => _ = marks.filter_unread(ann, [])
    4 => marks.mark_page_read(ann, [])
    else => _ = marks.unread_count(ann)
  }

  expect marks.set_usage(ann).size == opened - retired and marks.set_usage(bo).size == opened
}

test "a story that's retired between two calls for one reader leaves their set" {
  var marks = site(readers: 2, stories: 3)
  marks.mark_read(ann, Story(1))
  marks.retire(Story(1))
  marks.mark_read(ann, Story(2))
  expect marks.set_usage(ann).size == 1
}

test "a full set stays where it is if a retired story makes room" {
  var marks = site(readers: 2, stories: 500)
  (full, next) = each((4, 7), (7, 14), (14, 28), (28, 56), (112, 224), (224, 384), (384, 768))
  for number in 1..=full { marks.mark_read(ann, Story(number)) }
  before = marks.set_of(ann)

  marks.retire(Story(1))
  marks.mark_read(ann, Story(499))
  expect marks.set_usage(ann).size == full
  expect if full == 4 { marks.set_of(ann).is_inline() } else { marks.set_of(ann) == before }

  marks.mark_read(ann, Story(500))
  expect marks.set_usage(ann).table_capacity == next
}

test "a set leaves a table once it's down to a quarter of its slots, however it shrinks" {
  // The table is narrow, or wide for being too far apart, or wide for being too many.
  (opened, stride) = each((200, 1), (200, 400), (2000, 1))
  var marks = site(readers: 2, stories: opened * stride)
  stories = List.filled_by(opened, at => Story((at + 1) * stride))
  for story in stories { marks.mark_read(ann, story) }

  way = each(0..3)
  for lost in stories.chunks(each(1, 70)) {
    for story in lost {
      match way {
        0 => marks.mark_unread(ann, story)
        1 => marks.mark_read_through(ann, story)
        else => marks.retire(story)
      }
    }

    _ = marks.unread_count(ann)
    usage = marks.set_usage(ann)
    expect usage.table_capacity <= 7 or 4 * usage.size > slots_for(usage.table_capacity)
  }

  expect marks.set_usage(ann) == SetUsage { size: 0, table_capacity: 0 }
}

test "a page keeps its order and its repeats, and loses read and retired stories" {
  var marks = site(readers: 2, stories: 6)
  marks.mark_read_through(ann, Story(3))
  marks.mark_unread(ann, Story(2))
  marks.mark_read(ann, Story(5))
  marks.retire(Story(4))
  page = page_of([6, 1, 2, 5, 4, 6, 3])
  expect marks.filter_unread(ann, page) == [Story(6), Story(2), Story(6)]
  expect marks.filter_unread(bo, page) == page.filter(story => story != Story(4))
  expect marks.filter_unread(ann, []).is_empty()
}

test "a long page is filtered in any order, however far apart its stories are" {
  var marks = site(readers: 2, stories: 300)
  marks.mark_read_through(ann, Story(each(1, 110, 300)))
  for number in [100, 104, 140, 300] { marks.mark(ann, Story(number), is_read: number != 104) }
  marks.retire(Story(120))

  var numbers = List.filled_by(30, at => 100 + at)
  numbers[each(0, 15, 29)] = each(1, 99, 104, 140, 163, 164, 300)
  if each(false, true) { numbers.reverse() }
  page = page_of(numbers)
  expect marks.filter_unread(ann, page) == page.filter(story => marks.is_unread(ann, story))
}

test "a page that has been filtered before is filtered afresh after a change" {
  var marks = site(readers: 2, stories: 100)
  page = falling_page(100, 71)
  expect marks.filter_unread(ann, page) == page and marks.filter_unread(ann, page) == page

  changed = Story(each(71, 100))
  match each(0..5) {
    0 => marks.mark_read(ann, changed)
    1 => marks.mark_read_through(ann, changed)
    2 => marks.mark_all_read(ann)
    3 => marks.mark_page_read(ann, [changed])
    else => marks.retire(changed)
  }

  for reader in [ann, ann, bo, ann] {
    expect marks.filter_unread(reader, page) == page.filter(story => marks.is_unread(reader, story))
  }
}

test "an unknown story is refused wherever it is on a long page" {
  var marks = site(readers: 2, stories: 100)
  var page = falling_page(100, 71)
  unknown = Story(each(Int.min_value(), 0, 101, (1 << 32) + 90, Int.max_value()))
  page[each(0, 7, 8, 23, 29)] = unknown
  expect marks.filter_unread(ann, page) fails :unknown_story(_)
  expect marks.mark_page_read(ann, page) fails :unknown_story(_)
  expect marks == site(readers: 2, stories: 100)
}

test "a refused call doesn't even clear out retired stories" {
  var marks = site(readers: 2, stories: 3)
  marks.mark_read(ann, Story(1))
  marks.retire(Story(1))
  before = marks
  expect marks.filter_unread(ann, [Story(2), Story(4)]) fails :unknown_story(_)
  expect marks.mark_page_read(ann, [Story(2), Story(4)]) fails :unknown_story(_)
  expect marks.mark_read(ann, Story(4)) fails :unknown_story(_)
  expect marks.mark_read_through(ann, Story(4)) fails :unknown_story(_)
  expect marks == before
}

test "only a set that outgrows its handle takes memory from the slabs" {
  var marks = site(readers: 2, stories: 7)
  for number in 1..=4 { marks.mark_read(ann, Story(number)) }
  expect marks.set_usage(ann) == SetUsage { size: 4, table_capacity: 0 } and marks.slab_bytes() == 0
  for number in 5..=7 { marks.mark_read(ann, Story(number)) }
  expect marks.set_usage(ann) == SetUsage { size: 7, table_capacity: 7 }
  expect marks.slab_bytes() == 16

  marks.mark_all_read(ann)
  for number in 1..=7 { marks.mark_read(bo, Story(number)) }
  expect marks.slab_bytes() == 16 and marks.unread_count(ann) == 0
}

test "an unknown reader is refused" {
  var marks = site(readers: 2, stories: 3)
  stranger = Reader(each(Int.min_value(), -1, 0, 3, Int.max_value()))
  expect marks.mark_read(stranger, Story(1)) fails :unknown_reader(_)
  expect marks.mark_unread(stranger, Story(1)) fails :unknown_reader(_)
  expect marks.mark_all_read(stranger) fails :unknown_reader(_)
  expect marks.mark_read_through(stranger, Story(1)) fails :unknown_reader(_)
  expect marks.is_unread(stranger, Story(1)) fails :unknown_reader(_)
  expect marks.filter_unread(stranger, []) fails :unknown_reader(_)
  expect marks.filter_unread(stranger, [Story(4)]) fails :unknown_reader(_)
  expect marks.mark_page_read(stranger, [Story(4)]) fails :unknown_reader(_)
  expect marks.set_usage(stranger) fails :unknown_reader(_)
  expect marks.unread_count(stranger) fails :unknown_reader(_)
  expect marks == site(readers: 2, stories: 3)
}

test "an unknown story is refused" {
  var marks = site(readers: 2, stories: 3)
  unknown = Story(each(Int.min_value(), -1, 0, 4, (1 << 32) + 1, Int.max_value()))
  expect marks.mark_read(ann, unknown) fails :unknown_story(_)
  expect marks.mark_unread(ann, unknown) fails :unknown_story(_)
  expect marks.mark_read_through(ann, unknown) fails :unknown_story(_)
  expect marks.retire(unknown) fails :unknown_story(_)
  expect marks.filter_unread(ann, [unknown]) fails :unknown_story(_)
  expect marks.is_unread(ann, unknown) fails :unknown_story(_)
  expect marks == site(readers: 2, stories: 3)
}

test "a retired story can't push a set from a narrow table to a wide one" {
  var marks = site(readers: 2, stories: 100_000)
  for number in 20_001..=20_005 { marks.mark_read(ann, Story(number)) }
  marks.mark_read(ann, Story(1))
  is_retired = each(false, true)
  if is_retired { marks.retire(Story(1)) }

  marks.mark_read(ann, Story(66_000))
  expect marks.set_usage(ann).table_capacity == 7 and marks.set_of(ann).is_narrow() == is_retired
}

test "a problem names what was wrong" {
  expect "{Problem.unknown_reader(Reader(7))}" == "there's no reader 7"
  expect "{Problem.unknown_story(Story(9))}" == "story 9 hasn't been published"
  expect "{Problem.out_of_story_numbers}" == "all 4,294,967,295 story numbers have been used"
}

test "a refusal to load says why" {
  expect "{LoadProblem.not_a_save}" == "this isn't a save of read marks"
  expect "{LoadProblem.unknown_version(2)}" == "the save has format version 2, which isn't known"
  expect "{LoadProblem.damaged}" == "the save is damaged"
}

test "a loaded reader is blank in the directory if they have no marks" {
  var saved = site(readers: 2, stories: 3)
  saved.mark_all_read(bo)
  marks = ReadMarks.load(saved.save())
  expect marks.directory.is_blank(0) and not marks.directory.is_blank(1)
}
