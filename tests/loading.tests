import ../saves/format { sealed }
import ../tinysets { ReadMarks, Reader, SetUsage, Story }
import ./helpers { ann, bo, counts, example_site, page_of, site }

test "a site goes on after a restart" {
  var marks = ReadMarks.load(example_site().save())
  page = page_of([6, 5, 4, 3, 2, 1])
  expect marks.filter_unread(ann, page) == page_of([6, 4, 3])
  expect marks.filter_unread(bo, page) == page_of([5, 3])
  expect marks.filter_unread(Reader(3), page) == page_of([6, 5, 4, 3, 2])
  expect counts(edit marks, readers: 3) == [3, 2, 5]

  expect marks.unread_count(Reader(4)) fails :unknown_reader(_)
  expect marks.mark_read(ann, Story(7)) fails :unknown_story(_)
  expect marks.publish() == Story(7) and marks.add_reader() == Reader(4)

  marks.mark_unread(bo, Story(1))
  marks.retire(Story(3))
  expect counts(edit marks, readers: 4) == [3, 2, 5, 5]
}

test "sets that weren't touched keep their retired stories, and are loaded without them" {
  var saved = site(readers: 2, stories: 40)
  for number in 1..=20 { saved.mark_read(ann, Story(number)) }
  for number in 5..=24 { saved.mark_read(bo, Story(number)) }
  for number in 1..=17 { saved.retire(Story(number)) }

  untouched = SetUsage { size: 20, table_capacity: 28 }
  expect saved.set_usage(ann) == untouched and saved.set_usage(bo) == untouched
  var marks = ReadMarks.load(saved.save())
  expect saved.set_usage(ann) == untouched and saved.set_usage(bo) == untouched

  expect marks.set_usage(ann) == SetUsage { size: 3, table_capacity: 0 }
  expect marks.set_usage(bo) == SetUsage { size: 7, table_capacity: 7 }
  expect counts(edit marks, readers: 2) == [20, 16]

  marks.retire(Story(18))
  marks.mark_read(bo, Story(25))
  expect marks.set_usage(bo) == SetUsage { size: 7, table_capacity: 7 }
  marks.mark_read(bo, Story(26))
  expect marks.set_usage(bo) == SetUsage { size: 8, table_capacity: 14 }
  expect marks.unread_count(bo) == 14 and saved.unread_count(bo) == 16
}

test "a restart gives back the memory of free tables" {
  var saved = site(readers: 1000, stories: 300)
  for story in 1..=200 {
    for reader in 1..=1000 { saved.mark_read(Reader(reader), Story(story)) }
  }

  for reader in 2..=1000 { saved.mark_all_read(Reader(reader)) }
  var marks = ReadMarks.load(saved.save())
  expect saved.slab_bytes() == 1_008_128 and marks.slab_bytes() == 512
  expect counts(edit marks, readers: 1000) == [100] + List.filled(999, 0)
}

test "a wide table is loaded as a narrow one if it can be" {
  var saved = site(readers: 1, stories: 100_000)
  saved.mark_read(ann, Story(1))
  for number in 99_991..=99_996 { saved.mark_read(ann, Story(number)) }
  saved.retire(Story(1))

  var marks = ReadMarks.load(saved.save())
  expect marks.set_usage(ann) == SetUsage { size: 6, table_capacity: 7 }
  expect marks.slab_bytes() == 16 and marks.unread_count(ann) == 99_993
}

// A set's stories are this far apart. The capacities and bytes are the ones that README.md gives.
table Shape      | size: Int | stride: Int | capacity: Int | bytes: Int {
  blank          | 0         | 1           | 0             | 0
  full_handle    | 4         | 1           | 0             | 0
  smallest       | 5         | 1           | 7             | 16
  smallest_full  | 7         | 1           | 7             | 16
  second         | 8         | 1           | 14            | 32
  third          | 28        | 1           | 28            | 64
  fourth         | 29        | 1           | 56            | 128
  fifth          | 112       | 1           | 112           | 256
  largest_narrow | 113       | 1           | 224           | 512
  too_many       | 225       | 1           | 384           | 2080
  too_far_apart  | 8         | 10_000      | 14            | 96
}

test "each set gets the least table, and none is left over, in any order of sizes" (
  shapes: List<Shape>,
) {
  var saved = site(readers: shapes.size, stories: 70_001)
  for at, shape in shapes {
    for k in 0..shape.size { saved.mark_read(Reader(at + 1), Story(1 + k * shape.stride)) }
  }

  marks = ReadMarks.load(saved.save())
  expect marks.slab_bytes() == shapes.sum(shape => shape.bytes)
  for at, shape in shapes {
    expect marks.set_usage(Reader(at + 1))
      == SetUsage { size: shape.size, table_capacity: shape.capacity }
  }
}

test "a large set goes on losing retired stories" {
  var saved = site(readers: 1, stories: 1_000_000)
  saved.mark_read_through(ann, Story(500_000))
  for number in 1000..=500_000 by 1000 { saved.mark_unread(ann, Story(number)) }
  for number in 502_000..=1_000_000 by 2000 { saved.mark_read(ann, Story(number)) }
  bytes = saved.save()
  expect bytes.size < 10_000

  var marks = ReadMarks.load(bytes)
  expect marks.unread_count(ann) == 500_250
  marks.retire(Story(1000))
  expect marks.unread_count(ann) == 500_249
  marks.retire(Story(1_000_000))
  expect marks.unread_count(ann) == 500_249 and marks.set_usage(ann).size == 748
}

test "a site with nothing yet is saved and loaded" {
  var marks = ReadMarks.load(ReadMarks.new().save())
  expect marks.add_reader() == Reader(1) and marks.publish() == Story(1)
}

// saves/format.tests has many more.
test "a caller can tell the three refusals apart" {
  bytes = example_site().save()
  expect ReadMarks.load([]) fails :not_a_save
  expect ReadMarks.load("reader,story,opened") fails :not_a_save
  expect ReadMarks.load(bytes + [0]) fails :damaged
  expect ReadMarks.load(concat([bytes[..9], [2], bytes[10..]])) fails :unknown_version(2)

  // Bo has opened story 6, so there can't be just 5.
  after_newest = bytes[11..bytes.size - 4]
  expect sealed(concat([[6], after_newest])) == bytes
  expect ReadMarks.load(sealed(concat([[5], after_newest]))) fails :damaged
}

// A test may only take so many steps, and publishing these stories would take far more.
test "a save is refused before its billions of stories are published" {
  expect ReadMarks.load(sealed([0xff, 0xff, 0xff, 0xff, 0x0f, 1, 0, 1, 2, 0])) fails :damaged
}

test "bytes that pass the check load only if saving could have written them" {
  bytes = example_site().save()
  var body = copy bytes[10..bytes.size - 4]
  at = each(0..body.size)
  for byte in 0..=255 {
    body[at] = u8(byte)
    marks = ReadMarks.load(sealed(body)) catch :damaged { continue }
    expect marks.save() == sealed(body)
  }
}

// This would run out of steps if each retirement had to update the counts of the later stories.
test "a site whose stories are all retired takes no more than a few steps for each" {
  var saved = site(readers: 1, stories: 0)
  for _ in 0..16_000_000 { saved.retire(saved.publish()) }
  var marks = ReadMarks.load(saved.save())
  expect marks.unread_count(ann) == 0 and marks.publish() == Story(16_000_001)
}
