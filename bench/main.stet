// Times the package on millions of readers, beside a plain Set for each reader. README.md in this
// folder describes its four runs.

import random
import tinysets { ReadMarks, Reader, Story }

const reader_count = 5_000_000
const story_count = 20_000
const page_size = 30
const visit_count = 5_000_000

data Opening { reader: u32, story: u32 }

// Most readers open a few stories, and a few open hundreds. They all come in a random order.
fn draw_openings(edit rng: random.Rng) -> List<Opening> {
  var openings = List<Opening>()
  for reader in 1..=reader_count {
    most = match rng.below(1000) {
      0..=849 => 4
      850..=989 => 20
      else => 400
    }

    for _ in 0..rng.below(most + 1) {
      openings.push(Opening { reader: u32(reader), story: u32(1 + rng.below(story_count)) })
    }
  }

  rng.shuffle(edit openings)
  openings
}

// Prints the time for each call, and the work's answer, which both versions have to agree on.
fn time<E>(name: Str, calls: Size, work: fn() -> Int fails E) fails E {
  start = Clock.monotonic()
  answer = work()
  nanoseconds = (Clock.monotonic() - start).float_seconds() * 1e9 / F64(calls)
  Console.print("{name.pad_end(36)}{nanoseconds.to_fixed(1).pad_start(10)} ns  ({answer})")
}

fn time_package(openings: [Opening], visitors: [Int], page: [Int]) {
  var marks = ReadMarks.new()
  for _ in 0..reader_count { _ = marks.add_reader() }
  for _ in 0..story_count { _ = marks.publish() }
  stories = page.map(number => Story(number))

  time("mark read", openings.size, () => {
    for it in openings {
      marks.mark_read(Reader(Int(it.reader)), Story(Int(it.story)))
    }

    openings.size
  })

  time("unread count", visitors.size, () => visitors.sum(it => marks.unread_count(Reader(it))))
  time("filter a page", visitors.size, () => {
    visitors.sum(it => marks.filter_unread(Reader(it), stories).size)
  })

  for story in 1..=story_count / 10 { marks.retire(Story(story)) }
  time("count after retirements", visitors.size, () => {
    visitors.sum(it => marks.unread_count(Reader(it)))
  })

  time("mark half as read", visitors.size, () => {
    for it in visitors { marks.mark_read_through(Reader(it), Story(story_count / 2)) }
    visitors.size
  })

  time("count with a cutoff", visitors.size, () => {
    visitors.sum(it => marks.unread_count(Reader(it)))
  })

  Console.print("slabs: {marks.slab_bytes() / 1_000_000} MB")
}

fn time_plain(openings: [Opening], visitors: [Int], page: [Int]) {
  var opened = List.filled(reader_count + 1, Set<u32>())

  time("mark read", openings.size, () => {
    for it in openings { opened[it.reader].add(it.story) }
    openings.size
  })

  time("unread count", visitors.size, () => visitors.sum(it => story_count - opened[it].size))
  time("filter a page", visitors.size, () => {
    visitors.sum(it => page.filter(story => not opened[it].has(u32(story))).size)
  })

  last_retired = story_count / 10
  time("count after retirements", visitors.size, () => {
    visitors.sum(it => {
      opened[it].retain(story => story > last_retired)
      story_count - last_retired - opened[it].size
    })
  })
}

// The other extreme: one reader with a cutoff, and millions of stories in their set.
fn time_one_reader() {
  stories = 10_000_000
  var marks = ReadMarks.new()
  reader = marks.add_reader()
  for _ in 0..stories { _ = marks.publish() }
  marks.mark_all_read(reader)

  time("mark unread", stories, () => {
    for story in 1..=stories { marks.mark_unread(reader, Story(story)) }
    stories
  })

  time("unread count", 100, () => List.filled(100, reader).sum(it => marks.unread_count(it)))
  time("retire one and mark one", stories, () => {
    for story in 1..=stories {
      marks.retire(Story(story))
      marks.mark_unread(reader, Story(stories))
    }

    marks.unread_count(reader)
  })
}

// New readers mark a page, first in one call and then a story at a time.
fn time_pages(page: [Int]) {
  readers = 1_000_000
  var marks = ReadMarks.new()
  for _ in 0..story_count { _ = marks.publish() }
  stories = page.map(number => Story(number))

  time("mark a page", readers, () => {
    for _ in 0..readers { marks.mark_page_read(marks.add_reader(), stories) }
    marks.unread_count(Reader(readers))
  })

  time("mark its stories in turn", readers, () => {
    for _ in 0..readers {
      reader = marks.add_reader()
      for story in stories { marks.mark_read(reader, story) }
    }

    marks.unread_count(Reader(2 * readers))
  })
}

fn main() -> u8 {
  var rng = random.new(1)
  page = List.filled_by(page_size, back => story_count - back)
  visitors = List.filled_by(visit_count, _ => 1 + rng.below(reader_count))

  // Each is a run of its own, so that its peak memory can be measured.
  match Env.args() {
    ["package"] => time_package(draw_openings(edit rng), visitors, page)
    ["plain"] => time_plain(draw_openings(edit rng), visitors, page)
    ["one-reader"] => time_one_reader()
    ["pages"] => time_pages(page)
    else => {
      Log.line("usage: bench package | plain | one-reader | pages")
      return 2
    }
  }

  0
}
