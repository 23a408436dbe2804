// Compares the package, through its public calls, with a plain version that's written from SPEC.md.

import random
import ../saves/format { sealed_numbers }
import ../sets/handle { narrow_positions }
import ../sets/pool { fits_in_handle }
import ../tinysets { ReadMarks, Reader, Story, has_wide_table, with_narrow_limit }
import ./helpers { page_of, slots_for }

// Each reader has a Set of their unread stories, and there are no cutoffs.
type PlainMarks { unread: List<Set<Int>> }

fn PlainMarks.publish(edit self, story: Int) {
  for edit stories in @unread { stories.add(story) }
}

fn PlainMarks.retire(edit self, story: Int) {
  for edit stories in @unread { _ = stories.swap_remove(story) }
}

// How a set is stored. The sizes and limits here are the ones that README.md gives.
data Storage { size: Size, capacity: Size, is_wide: Bool }

fn Storage.bytes(self) -> Size {
  slots = slots_for(@capacity)
  if @is_wide { 32 + 4 * slots } else { 2 * slots }
}

fn Storage.has_room_for(self, cutoff: Int, stories: [Int]) -> Bool {
  if @capacity == 0 {
    return fits_in_handle(u32(cutoff), stories.map(story => u32(story)))
  }

  var numbers = copy stories
  if cutoff != 0 { numbers.push(cutoff) }
  spread = (numbers.max() else 0) - (numbers.min() else 0)
  stories.size <= @capacity and (@is_wide or spread < 49_152)
}

fn least_capacity(cutoff: Int, stories: [Int]) -> Int? {
  [0, 7, 14, 28, 56, 112, 224, 384].first_where(capacity => {
    Storage { size: 0, capacity, is_wide: true }.has_room_for(cutoff, stories)
  })
}

type Action =
  | publish
  | retire
  | open
  | mark_unread
  | read_all
  | read_through
  | count
  | filter
  | visit
  | read_page
  | catch_up

// The package and the plain version side by side. Steps are only taken on `stories`. The rest were
// retired as soon as they were published.
type Trial {
  marks: ReadMarks,
  plain: PlainMarks,
  stories: List<Int> = [],
  newest: Int = 0,
  last_reader: Int = starting_readers,
  retired: Set<Int> = Set(),

  // These only say how large each set should be. No answer is worked out from them.
  cutoffs: [Int; reader_count] = [0; reader_count],
}

// The readers who take steps. Some share a word of the directory, some a group, and some have the
// same place in different words or groups. The others never do anything.
const reader_count = 5
const readers: [Int; reader_count] = [1, 2, 65, 129, 256]
const starting_readers = 257

fn Trial.new(narrow_limit: Size = narrow_positions) -> Trial {
  var marks = with_narrow_limit(narrow_limit)
  for _ in 1..=starting_readers { _ = marks.add_reader() }
  Trial { marks, plain: PlainMarks { unread: List.filled(reader_count, Set<Int>()) } }
}

fn Trial.skip(edit self, stories: Size) {
  for _ in 0..stories { @marks.retire(@marks.publish()) }
  @newest += stories
}

fn Trial.publish(edit self) {
  @note_new_story()
  expect @marks.publish() == Story(@newest)
}

fn Trial.note_new_story(edit self) {
  @newest += 1
  @plain.publish(@newest)
  @stories.push(@newest)
}

fn Trial.act(edit self, action: Action, who: Size, story: Int) {
  reader = Reader(readers[who])
  match action {
    :publish => @publish()
    :catch_up => {
      // Each number is up to two below the site's own, or up to two above.
      (highest_reader, highest_story) = (@last_reader + who - 2, @newest + story % 5 - 2)
      @marks.catch_up(Reader(highest_reader), Story(highest_story))
      while @last_reader < highest_reader { @last_reader += 1 }
      while @newest < highest_story { @note_new_story() }
    }
    :retire => {
      @marks.retire(Story(story))
      @plain.retire(story)
      @retired.add(story)
    }
    :open => {
      @marks.mark_read(reader, Story(story))
      _ = @plain.unread[who].swap_remove(story)
    }
    :mark_unread => {
      @marks.mark_unread(reader, Story(story))
      if not @retired.has(story) { @plain.unread[who].add(story) }
    }
    :read_all => {
      @marks.mark_all_read(reader)
      @plain.unread[who] = Set()
      @cutoffs[who] = @newest
    }
    :read_through => {
      @marks.mark_read_through(reader, Story(story))
      @plain.unread[who].retain(other => other > story)
      @cutoffs[who] = max(@cutoffs[who], story)
    }
    :read_page => {
      page = @page_with(story)
      @marks.mark_page_read(reader, page_of(page))
      for number in page { _ = @plain.unread[who].swap_remove(number) }
    }
    :count => expect @marks.unread_count(reader) == @plain.unread[who].size
    :filter => @expect_page(who, List.filled_by(min(story, 1 + story % 70), back => story - back))
    :visit => {
      @act(:count, who, story)
      @expect_page(who, @stories.filter(it => not @retired.has(it)).last_items(8).reversed())
    }
  }
}

// A page in no order, which may have repeats and retired stories. Most are short.
fn Trial.page_with(self, story: Int) -> List<Int> {
  var rng = random.new(u64(story * @newest))
  List.filled_by(rng.below(1 << rng.below(8)), _ => @stories[rng.below(@stories.size)]) + [story]
}

fn Trial.expect_page(edit self, who: Size, numbers: [Int]) {
  page = page_of(numbers)
  expect @marks.filter_unread(Reader(readers[who]), page)
    == page.filter(story => @plain.unread[who].has(Int(story)))
}

// Takes a step, and checks what it did to every reader. These checks don't touch the sets, so
// retirements can pile up between one reader's visits.
fn Trial.step(edit self, action: Action, who: Size, story: Int) {
  before = List.filled_by(reader_count, at => @storage(at))
  @act(action, who, story)

  is_touched = action is not :publish | :retire | :catch_up
  for at in 0..reader_count {
    expect @marks.is_unread(Reader(readers[at]), Story(story)) == @plain.unread[at].has(story)
    if at != who or not is_touched { expect @storage(at) == before[at] }
  }

  // A set that was touched has no retired stories, so it has just what a cutoff leaves over.
  if is_touched {
    (now, needed) = (@storage(who), @exceptions_needed(who))
    expect now.size == needed.size
    if now.capacity > before[who].capacity { expect now.size > before[who].capacity }
    if now.bytes() > before[who].bytes() {
      expect not before[who].has_room_for(@cutoffs[who], needed)
    }

    if action == :read_page and now.capacity != before[who].capacity {
      expect least_capacity(@cutoffs[who], needed) == now.capacity
    }
  }
}

fn Trial.storage(self, who: Size) -> Storage {
  reader = Reader(readers[who])
  usage = @marks.set_usage(reader)
  Storage {
    size: usage.size,
    capacity: usage.table_capacity,
    is_wide: has_wide_table(@marks, reader),
  }
}

fn Trial.exceptions_needed(self, who: Size) -> List<Int> {
  @stories.filter(story => {
    not @retired.has(story) and @plain.unread[who].has(story) == (story <= @cutoffs[who])
  })
}

fn Trial.expect_agreement(edit self) {
  for who in 0..reader_count {
    @act(:count, who, @newest)
    @expect_page(who, @stories)
  }

  for idle in 1..=@last_reader {
    if not readers.has(idle) {
      expect @marks.unread_count(Reader(idle)) == @stories.size - @retired.size
    }
  }
}

type Who = Int where 0 <= it < reader_count

test "any few steps give the plain version's answers" (steps: List<(Action, Who, u8)>) {
  var trial = Trial.new()
  for _ in 0..4 { trial.publish() }
  for (action, who, pick) in steps { trial.step(action, who, 1 + Int(pick) % trial.newest) }
  trial.expect_agreement()
}

// Short runs never fill a table. This is long, and has its own mix of actions.
fn Trial.run_long(edit self, edit rng: random.Rng) {
  weights =
    [3.0, 4.0, 30.0, 20.0, 0.3, 0.5, 2.0, 2.0, 9.0, 3.0, 1.0].map(most => most * rng.float())
  for _ in 0..200 * reader_count {
    action = Action.all[rng.weighted(weights) else panic("the weights aren't all zero")]
    @step(action, rng.below(reader_count), @stories[rng.below(@stories.size)])
  }

  @expect_agreement()
}

fn Trial.for_long_run(edit rng: random.Rng) -> Trial {
  var trial =
    Trial.new(narrow_limit: if rng.chance(0.3) { rng.below(40) } else { narrow_positions })

  // The story numbers cross the points at which fewer of them fit in a handle, and may be too far
  // apart for a narrow table.
  for gaps in [[0, 1000, 45_020, 65_500], [0, 0, 0, 66_000]] {
    trial.skip(gaps[rng.below(4)])
    for _ in 0..1 + rng.below(60) { trial.publish() }
  }

  trial
}

test "long runs give the plain version's answers" (seed: u64) {
  set_time_limit(120s)
  var rng = random.new(seed)
  var trial = Trial.for_long_run(edit rng)
  trial.run_long(edit rng)
}

// Publishing a million stories is slow, so these runs share a start.
test "long runs give the plain version's answers as story numbers pass 2^20" {
  set_time_limit(120s)
  var start = Trial.new(), rng = random.new(1)
  start.skip((1 << 20) - 4)
  for stories in [2, 3, 4, 5, 6, 8, 12, 20, 40, 80] {
    var trial = copy start
    for _ in 0..stories { trial.publish() }
    trial.run_long(edit rng)
    trial.restart()
    trial.expect_agreement()
  }
}

// The save that FORMAT.md describes, worked out from the plain version.
fn Trial.expected_save(self) -> List<u8> {
  live = Set.of(@stories).difference(@retired)
  retired = List.filled_by(@newest, at => at + 1).filter(story => not live.has(story))
  var numbers: List<Int> = [@newest, retired.size] + passed_over(retired) + [@last_reader]
  for reader in 1..=@last_reader {
    if readers.find(reader) is some(who) {
      cutoff = [@cutoffs[who]].filter(story => story != 0)
      exceptions = @exceptions_needed(who)
      numbers.push(2 * exceptions.size + cutoff.size)
      numbers += passed_over(cutoff) + passed_over(exceptions)
    } else {
      numbers.push(0)
    }
  }

  sealed_numbers(numbers)
}

fn passed_over(stories: [Int]) -> List<Int> {
  List.filled_by(stories.size, at => stories[at] - (stories.get(at - 1) else 0) - 1)
}

// Goes on with a loaded site. The plain version isn't told.
fn Trial.restart(edit self) {
  bytes = @marks.save()
  expect bytes == @expected_save()
  @marks = ReadMarks.load(bytes)
  expect @marks.save() == bytes

  for who in 0..reader_count {
    (now, needed) = (@storage(who), @exceptions_needed(who))
    expect now.size == needed.size and least_capacity(@cutoffs[who], needed) == now.capacity
    if Storage { ..now, is_wide: false }.has_room_for(@cutoffs[who], needed) {
      expect not now.is_wide
    }
  }
}

test "restarts between any few steps change no answer" (steps: List<(Action, Who, u8, Bool)>) {
  var trial = Trial.new()
  for _ in 0..4 { trial.publish() }
  for (action, who, pick, should_restart) in steps {
    trial.step(action, who, 1 + Int(pick) % trial.newest)
    if should_restart { trial.restart() }
  }

  trial.expect_agreement()
}

test "a restart between long runs changes no answer" (seed: u64) {
  set_time_limit(120s)
  var rng = random.new(seed)
  var trial = Trial.for_long_run(edit rng)
  trial.run_long(edit rng)

  // These are still in their sets when the site is saved.
  for _ in 0..rng.below(40) {
    trial.step(:retire, 0, trial.stories[rng.below(trial.stories.size)])
  }

  trial.restart()
  trial.run_long(edit rng)
}
