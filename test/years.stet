// Runs five years of a news page, and checks every answer against a plain version that has a flag
// for each reader and story. On the way, story numbers outgrow 16 bits, and some sets outgrow
// narrow tables. It does that twice, the second time with a restart every 100 days.

import random
import tinysets { ReadMarks, Reader, Story }

const reader_count = 600
const first_stories = 20_000
const later_stories = 5 * 365 * 40
const stories_per_restart = 100 * 40
const page_size = 30

// Readers are numbered from 0 here. The first few are keen, and the first of those never mark
// everything as read.
const keen_readers = 30
const hoarders = 5

data WrongAnswer { reader: Int, newest: Int }

type Site {
  marks: ReadMarks = ReadMarks.new(),
  rng: random.Rng = random.new(1),

  // The stories that aren't retired, newest first.
  live: Deque<Story> = Deque(),

  // The plain version: whether each story is unread, by reader and then by number.
  unread: List<List<Bool>> = List.filled(reader_count, [false]),
}

fn Site.publish(edit self) {
  @live.push_front(@marks.publish())
  for edit flags in @unread { flags.push(true) }
}

fn Site.retire_one(edit self) {
  at = match @rng.below(20) {
    0 => @rng.below(@live.size)
    1 | 2 => @rng.below(100)
    else => @live.size - 1
  }

  story = @live.remove(at)
  @marks.retire(story)
  for edit flags in @unread { flags[Int(story)] = false }
}

fn Site.visit(edit self, who: Size) {
  reader = Reader(who + 1)
  start = if @rng.chance(0.1) { @rng.below(@live.size - page_size) } else { 0 }
  page = List.filled_by(page_size, at => @live[start + at])
  edit flags = @unread[who]
  if @marks.unread_count(reader) != flags.count(is_unread => is_unread)
      or @marks.filter_unread(reader, page) != page.filter(story => flags[Int(story)]) {
    fail WrongAnswer { reader: Int(reader), newest: flags.size - 1 }
  }

  for _ in 0..@rng.below(3) {
    story = page[@rng.below(page_size)]
    @marks.mark_read(reader, story)
    flags[Int(story)] = false
  }

  match @rng.below(100) {
    0 if who >= hoarders => {
      @marks.mark_all_read(reader)
      flags.fill(false)
    }
    1 if who >= hoarders => {
      @marks.mark_read_through(reader, page[0])
      flags[..Int(page[0]) + 1].fill(false)
    }
    2..=9 => {
      story = page[@rng.below(page_size)]
      @marks.mark_unread(reader, story)
      flags[Int(story)] = true
    }
    else => {}
  }
}

fn run(has_restarts: Bool) {
  var site = Site {}
  for _ in 0..reader_count { _ = site.marks.add_reader() }
  for _ in 0..first_stories { site.publish() }
  for done in 0..later_stories {
    if has_restarts and done % stories_per_restart == 0 {
      site.marks = ReadMarks.load(site.marks.save())
    }

    site.publish()
    site.retire_one()
    for _ in 0..site.rng.below(3) {
      site.visit(site.rng.below(if site.rng.chance(0.9) { keen_readers } else { reader_count }))
    }
  }

  Console.print("every answer agrees, and the first reader has {site.marks.set_usage(Reader(1))}")
}

fn main() {
  run(has_restarts: false)
  run(has_restarts: true)
}
