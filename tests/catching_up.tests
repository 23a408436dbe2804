import ../tinysets { ReadMarks }
import ./sites { site }

test "a number that was issued after the last save isn't issued again" {
  var crashed = site(readers: 1, stories: 3)
  bytes = crashed.save()
  (reader, story) = (crashed.add_reader(), crashed.publish())

  var marks = ReadMarks.load(bytes)
  marks.catch_up(reader, story)
  expect marks.add_reader() != reader and marks.publish() != story
}
