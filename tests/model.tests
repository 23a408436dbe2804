// Compares the package, through its public calls, with a plain version that's written from SPEC.md.

import random
import tinysets { ReadMarks, Reader, Story }

// Each reader has a Set of their unread stories, and there are no cutoffs.
type PlainMarks { unread: List<Set<Int>> }

fn PlainMarks.publish(edit self, story: Int) {
  for edit stories in @unread { stories.add(story) }
}

fn PlainMarks.retire(edit self, story: Int) {
  for edit stories in @unread { _ = stories.swap_remove(story) }
}

type Action =
  | publish
  | retire
  | open
  | mark_unread
  | read_all
  | read_through
  | count
  | filter
  | visit

// The package and the plain version side by side. Steps are only taken on `stories`. The rest were
// retired as soon as they were published.
type Trial {
  marks: ReadMarks,
  plain: PlainMarks,
  stories: List<Int> = [],
  newest: Int = 0,
  retired: Set<Int> = Set(),

  // These only say how large each set should be. No answer is worked out from them.
  cutoffs: [Int; reader_count] = [0; reader_count],
}

const reader_count = 3

fn Trial.new() -> Trial {
  var marks = ReadMarks.new()
  for _ in 0..reader_count { _ = marks.add_reader() }
  Trial { marks, plain: PlainMarks { unread: List.filled(reader_count, Set<Int>()) } }
}

fn Trial.skip(edit self, stories: Size) {
  for _ in 0..stories { @marks.retire(@marks.publish()) }
  @newest += stories
}

fn Trial.publish(edit self) {
  @newest += 1
  expect @marks.publish() == Story(@newest)
  @plain.publish(@newest)
  @stories.push(@newest)
}

fn Trial.act(edit self, action: Action, who: Size, story: Int) {
  reader = Reader(who + 1)
  match action {
    :publish => @publish()
    :retire => {
      @marks.retire(Story(story))
      @plain.retire(story)
      @retired.add(story)
    }
    :open => {
      @marks.mark_read(reader, Story(story))
      _ = @plain.unread[who].swap_remove(story)
    }
    :mark_unread => {
      @marks.mark_unread(reader, Story(story))
      if not @retired.has(story) { @plain.unread[who].add(story) }
    }
    :read_all => {
      @marks.mark_all_read(reader)
      @plain.unread[who] = Set()
      @cutoffs[who] = @newest
    }
    :read_through => {
      @marks.mark_read_through(reader, Story(story))
      @plain.unread[who].retain(other => other > story)
      @cutoffs[who] = max(@cutoffs[who], story)
    }
    :count => expect @marks.unread_count(reader) == @plain.unread[who].size
    :filter => @expect_page(who, List.filled_by(min(story, 1 + story % 70), back => story - back))
    :visit => {
      @act(:count, who, story)
      @expect_page(who, @stories.filter(it => not @retired.has(it)).last_items(8).reversed())
    }
  }
}

fn Trial.expect_page(edit self, who: Size, numbers: [Int]) {
  page = numbers.map(number => Story(number))
  expect @marks.filter_unread(Reader(who + 1), page)
    == page.filter(story => @plain.unread[who].has(Int(story)))
}

// Takes a step, and checks what it did to every reader. These checks don't touch the sets, so
// retirements can pile up between one reader's visits.
fn Trial.step(edit self, action: Action, who: Size, story: Int) {
  before = List.filled_by(reader_count, at => @marks.set_usage(Reader(at + 1)))
  @act(action, who, story)

  for at in 0..reader_count {
    expect @marks.is_unread(Reader(at + 1), Story(story)) == @plain.unread[at].has(story)
    usage = @marks.set_usage(Reader(at + 1))
    if at != who or action is :publish | :retire {
      expect usage == before[at]
    } else if usage.table_capacity > before[at].table_capacity {
      expect usage.size > before[at].table_capacity
    }
  }

  // A set that was touched has no retired stories, so it has just what a cutoff leaves over.
  if action is not :publish | :retire {
    expect @marks.set_usage(Reader(who + 1)).size == @exceptions_needed(who)
  }
}

fn Trial.exceptions_needed(self, who: Size) -> Size {
  var count = 0
  for story in @stories {
    if @retired.has(story) { continue }
    count += Int(@plain.unread[who].has(story) == (story <= @cutoffs[who]))
  }

  count
}

fn Trial.expect_agreement(edit self) {
  for who in 0..reader_count {
    @act(:count, who, @newest)
    @expect_page(who, @stories)
  }
}

type Who = Int where 0 <= it < reader_count

test "any few steps give the plain version's answers" (steps: List<(Action, Who, u8)>) {
  var trial = Trial.new()
  for _ in 0..4 { trial.publish() }
  for (action, who, pick) in steps { trial.step(action, who, 1 + Int(pick) % trial.newest) }
  trial.expect_agreement()
}

// Short runs never fill a table. These are long, and each has its own mix of actions.
test "long runs give the plain version's answers" (seed: u64) {
  set_time_limit(120s)
  var rng = random.new(seed)

  // The story numbers cross the points at which fewer of them fit in a handle, and may be too far
  // apart for a narrow table.
  var trial = Trial.new()
  for gaps in [[0, 1000, 45_020, 65_500], [0, 0, 0, 66_000]] {
    trial.skip(gaps[rng.below(4)])
    for _ in 0..1 + rng.below(60) { trial.publish() }
  }

  weights = [3.0, 4.0, 30.0, 20.0, 0.3, 0.5, 2.0, 2.0, 9.0].map(most => most * rng.float())
  for _ in 0..600 {
    action = Action.all[rng.weighted(weights) else panic("the weights aren't all zero")]
    trial.step(action, rng.below(reader_count), trial.stories[rng.below(trial.stories.size)])
  }

  trial.expect_agreement()
}
