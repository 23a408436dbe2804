// The readers, sites and pages that tests share.

import ../tinysets { ReadMarks, Reader, Story }

pub const ann = Reader(1)
pub const bo = Reader(2)

// A site on which nobody has marked anything, and no story is retired.
pub fn site(readers: Size, stories: Size) -> ReadMarks {
  var marks = ReadMarks.new()
  for _ in 0..readers { _ = marks.add_reader() }
  for _ in 0..stories { _ = marks.publish() }
  marks
}

// The example in FORMAT.md.
pub fn example_site() -> ReadMarks {
  var marks = site(readers: 3, stories: 6)
  for number in [2, 5] { marks.mark_read(ann, Story(number)) }
  marks.mark_read_through(bo, Story(4))
  marks.mark_unread(bo, Story(3))
  marks.mark_read(bo, Story(6))
  marks.retire(Story(1))
  marks
}

// The unread counts of the first few readers.
pub fn counts(edit marks: ReadMarks, readers: Size) -> List<Int> {
  List.filled_by(readers, at => Int(marks.unread_count(Reader(at + 1))))
}

pub fn page_of(numbers: [Int]) -> List<Story> { numbers.map(number => Story(number)) }

// These two have every story from `first` to `last`, including both.
pub fn rising_page(first: Int, last: Int) -> List<Story> {
  List.filled_by(last - first + 1, at => Story(first + at))
}

pub fn falling_page(first: Int, last: Int) -> List<Story> { rising_page(last, first).reversed() }

// How many slots a table of this capacity has, as README.md gives it.
pub fn slots_for(capacity: Size) -> Size {
  if capacity <= 224 { capacity / 7 * 8 } else { capacity / 3 * 4 }
}
