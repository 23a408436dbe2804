import codec
import ../tinysets { ReadMarks, Story }
import ./helpers { ann, bo, counts, example_site, site }

test "the example in FORMAT.md is saved as it says" {
  expect codec.hex(example_site().save())
    == "74696e797365747300" + "01060100030401020503020200" + "41acb7a0"
}

test "two ways to the same marks give the same bytes" {
  var one = site(readers: 2, stories: 40), other = site(readers: 2, stories: 40)
  for number in 1..=20 { one.mark_read(ann, Story(number)) }
  for number in [3, 9] { one.retire(Story(number)) }

  for number in [9, 3] { other.retire(Story(number)) }
  for number in reverse 1..=30 { other.mark_read(ann, Story(number)) }
  for number in 21..=30 { other.mark_unread(ann, Story(number)) }
  other.mark_read(bo, Story(5))
  other.mark_unread(bo, Story(5))

  expect one.save() == other.save()

  var loaded = ReadMarks.load(one.save())
  expect loaded.save() == other.save() and counts(edit loaded, readers: 2) == [20, 38]
}

test "a reader with no marks takes a byte, and a story takes none" {
  expect site(readers: 1_000_000, stories: 1_000_000).save().size <= 1_000_100
}
