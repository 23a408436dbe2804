// Retires every story of a large site, and of one that's a quarter of its size. The large one
// should take about four times as long, and would take sixteen if each retirement took time for the
// rest.

import tinysets { ReadMarks, Reader, Story }

data WrongCounts { counts: [Int; 2], expected: [Int; 2] }

// Retires the even stories from the oldest, and then the rest from the newest.
fn seconds_to_retire(stories: Int) -> F64 {
  var marks = ReadMarks.new()
  (ann, _) = (marks.add_reader(), marks.add_reader())
  for _ in 0..stories { _ = marks.publish() }
  marks.mark_read_through(ann, Story(stories / 4 * 3))
  marks.mark_unread(ann, Story(stories / 4 * 3 - 1))
  marks.mark_read(ann, Story(stories / 8 * 7 + 1))
  marks.mark_read(ann, Story(stories - 1))

  start = Clock.monotonic()
  for number in 2..=stories by 2 { marks.retire(Story(number)) }
  check_counts(edit marks, [stories / 8 - 1, stories / 2])
  for back in 1..stories by 2 { marks.retire(Story(stories - back)) }
  check_counts(edit marks, [0, 0])
  (Clock.monotonic() - start).float_seconds()
}

fn check_counts(edit marks: ReadMarks, expected: [Int; 2]) {
  counts = [Int(marks.unread_count(Reader(1))), Int(marks.unread_count(Reader(2)))]
  if counts != expected { fail WrongCounts { counts, expected } }
}

fn main() -> u8 {
  // Other work on the machine can hold up any one try.
  for _ in 0..3 {
    (small, large) = (seconds_to_retire(10_000_000), seconds_to_retire(40_000_000))
    Console.print("10 million took {small.to_fixed(2)} s, and 40 million {large.to_fixed(2)} s")
    if large < 8.0 * small { return 0 }
  }

  Log.line("retiring four times the stories should take about four times as long")
  1
}
