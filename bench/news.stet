// Times two years of a busy news page, with 30 million visits. The answers go to standard
// output, so that two builds can be compared, and the time and memory to standard error.

import io
import random
import tinysets { ReadMarks, Reader, Story }

const days = 730
const stories_a_day = 40
const page_size = 30
const visits_per_reader = 6

// One reader in this many is keen. Between them they make half of the visits.
const readers_per_keen = 50

// A story that's retired early is one of this many newest.
const recent_stories = 500

// How many stories a visit opens, with equal odds for each entry.
const openings = [0, 0, 0, 0, 0, 0, 0, 0, 0, 1, 1, 1, 1, 1, 1, 1, 1, 2, 2, 3]

type Site {
  marks: ReadMarks = ReadMarks.new(),
  readers: Size,
  rng: random.Rng = random.new(1),

  // The stories that aren't retired, newest first, and the pages that are made from them.
  live: Deque<Story> = Deque(),
  front_page: List<Story> = [],
  older_page: List<Story> = [],

  // The totals of the answers.
  counted: Int = 0,
  shown: Int = 0,
}

fn Site.new(readers: Size, earlier_stories: Size) -> Site {
  var site = Site { readers }
  for _ in 0..readers { _ = site.marks.add_reader() }
  for _ in 0..earlier_stories { site.marks.retire(site.marks.publish()) }
  for _ in 0..20_000 { site.live.push_front(site.marks.publish()) }
  site
}

fn Site.page(self, number: Size) -> List<Story> {
  List.filled_by(page_size, at => @live[number * page_size + at])
}

fn Site.replace_story(edit self) {
  @live.push_front(@marks.publish())
  at = if @rng.below(10) == 0 { @rng.below(recent_stories) } else { @live.size - 1 }
  @marks.retire(@live.remove(at))
  @front_page = @page(0)
}

// The keen readers are scattered among the rest by a hash, so that no layout is favored.
fn Site.draw_reader(edit self) -> Reader {
  drawn = u64(@rng.below(if @rng.below(2) == 0 { @readers / readers_per_keen } else { 1 << 62 }))
  mixed = drawn *% 0x9e37_79b9_7f4a_7c15
  Reader(1 + Int(((mixed ^ (mixed >> 32)) *% 0xbf58_476d_1ce4_e5b9).mul_high(u64(@readers))))
}

fn Site.visit(edit self) {
  reader = @draw_reader()
  is_older = @rng.below(10) == 0
  if is_older {
    @older_page = @page(@rng.between(1, @live.size / page_size - 1))
  }

  page = if is_older { @older_page[..] } else { @front_page[..] }

  @counted += @marks.unread_count(reader)
  @shown += @marks.filter_unread(reader, page).size
  for _ in 0..openings[@rng.below(openings.size)] {
    @marks.mark_read(reader, page[@rng.below(page_size)])
  }

  match @rng.below(100) {
    0 => @marks.mark_all_read(reader)
    1 => @marks.mark_read_through(reader, page[0])
    2 | 3 => @marks.mark_unread(reader, page[@rng.below(page_size)])
    else => {}
  }
}

pub fn run(readers: Size, earlier_stories: Size) -> ReadMarks {
  start = Clock.monotonic()
  var site = Site.new(readers, earlier_stories)
  visits = readers * visits_per_reader
  changes = days * stories_a_day
  for change in 0..changes {
    site.replace_story()
    for _ in visits * change / changes..visits * (change + 1) / changes { site.visit() }
  }

  elapsed = Clock.monotonic() - start
  Console.print("{visits} visits counted {site.counted} unread stories, and showed {site.shown}")
  Log.line("{elapsed.ms()} ms, {elapsed.micros() * 1000 / visits} ns a visit")
  Log.line("slabs: {site.marks.slab_bytes() / 1000} kB")
  site.marks
}

fn save(marks: ReadMarks, file: Path) {
  start = Clock.monotonic()
  bytes = marks.save()
  Log.line("saved {bytes.size / 1000} kB in {(Clock.monotonic() - start).ms()} ms")
  io.save(file, bytes)
}

fn load(file: Path) {
  bytes = io.read(file)
  start = Clock.monotonic()
  marks = ReadMarks.load(bytes)
  Log.line("loaded {bytes.size / 1000} kB in {(Clock.monotonic() - start).ms()} ms")
  Log.line("slabs: {marks.slab_bytes() / 1000} kB")
}

fn main() -> u8 {
  match Env.args() {
    [] => _ = run(5_000_000, earlier_stories: 0)
    ["small"] => _ = run(50_000, earlier_stories: 0)
    ["old-site"] => _ = run(5_000_000, earlier_stories: 500_000)
    ["save", file] => save(run(5_000_000, earlier_stories: 0), "{file}")
    ["load", file] => load("{file}")
    else => {
      Log.line("usage: news [small | old-site | save FILE | load FILE]")
      return 2
    }
  }

  0
}
