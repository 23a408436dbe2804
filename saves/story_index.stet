// Says whether a story is in a rising list. A save's exceptions are looked up among its retired
// stories before there's a catalog to ask, since that would take memory for every story.

import ../proofs/lists { is_rising }

// The first stories have a flag each. A later one is searched for, which is slower in a long list.
pub type StoryIndex { pub readonly stories: [u32], flags: List<Bool> }
  claim is_rising(@stories)
  claim every story: u32 { story >= @flags.size or @flags[story] == @stories.has(story) }

pub fn StoryIndex.new(stories: [u32], flag_count: Size) -> StoryIndex {
  proved require is_rising(stories)
  claim result.stories == stories

  var flags = List.filled(flag_count, false)
  for story in stories {
    if story < flag_count { flags[story] = true }
  }

  StoryIndex { stories, flags }
}

pub inline fn StoryIndex.has(self, story: u32) -> Bool {
  claim result == @stories.has(story)

  if story < @flags.size { return @flags[story] }
  @stories.get(@stories.partition_point(other => other < story)) == story
}
