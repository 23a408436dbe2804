test "a story is found whether or not it has a flag" {
  stories: List<u32> = [1, 4, 5, 8, u32.max_value()]
  listed = stories[..each(0..=5)]
  index = StoryIndex.new(listed, flag_count: each(0..=10))
  for story in 1..=10 { expect index.has(u32(story)) == listed.has(u32(story)) }
  expect index.has(u32.max_value()) == (listed.size == 5)
}
