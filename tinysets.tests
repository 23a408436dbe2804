const ann = Reader(1)
const bo = Reader(2)

// Two readers, and stories numbered from 1.
fn site(stories: Size) -> ReadMarks {
  var marks = ReadMarks.new()
  for _ in 0..2 { _ = marks.add_reader() }
  for _ in 0..stories { _ = marks.publish() }
  marks
}

test "readers and stories are numbered from 1" {
  var marks = ReadMarks.new()
  expect marks.add_reader() == ann and marks.add_reader() == bo
  expect marks.unread_count(ann) == 0
  expect marks.publish() == Story(1) and marks.publish() == Story(2)
}

test "a story is read only for the reader who opened it" {
  var marks = site(3)
  marks.mark_read(ann, Story(2))
  marks.mark_read(ann, Story(2))
  expect not marks.is_unread(ann, Story(2)) and marks.unread_count(ann) == 2
  expect marks.is_unread(bo, Story(2)) and marks.unread_count(bo) == 3

  marks.mark_unread(ann, Story(2))
  marks.mark_unread(ann, Story(3))
  expect marks.is_unread(ann, Story(2)) and marks.unread_count(ann) == 3
}

test "an unknown reader is refused" {
  var marks = site(3)
  stranger = Reader(each(Int.min_value(), -1, 0, 3, Int.max_value()))
  expect marks.mark_read(stranger, Story(1)) fails :unknown_reader(_)
  expect marks.mark_unread(stranger, Story(1)) fails :unknown_reader(_)
  expect marks.is_unread(stranger, Story(1)) fails :unknown_reader(_)
  expect marks.unread_count(stranger) fails :unknown_reader(_)
  expect marks == site(3)
}

test "an unknown story is refused" {
  var marks = site(3)
  unknown = Story(each(Int.min_value(), -1, 0, 4, (1 << 32) + 1, Int.max_value()))
  expect marks.mark_read(ann, unknown) fails :unknown_story(_)
  expect marks.mark_unread(ann, unknown) fails :unknown_story(_)
  expect marks.is_unread(ann, unknown) fails :unknown_story(_)
  expect marks == site(3)
}

test "a problem names what was wrong" {
  expect "{Problem.unknown_reader(Reader(7))}" == "there's no reader 7"
  expect "{Problem.unknown_story(Story(9))}" == "story 9 hasn't been published"
}
