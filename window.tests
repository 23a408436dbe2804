import ./tests/helpers { page_of }

test "a page's mask has just its stories, wherever they are on it" {
  var numbers = List.filled(each(8, 9, 16, 30, 33), 100)
  expect page_mask(page_of(numbers), 100) == 1
  numbers[each(0..numbers.size)] = 163
  expect page_mask(page_of(numbers), 100) == 1 | (u64(1) << 63)
}

test "one story outside the window spoils the mask" {
  var numbers = List.filled(each(8, 9, 30), 100)
  numbers[each(0..numbers.size)] =
    each(Int.min_value(), Int.min_value() + 100, 0, 99, 164, (1 << 32) + 100, Int.max_value())

  expect page_mask(page_of(numbers), 100) == 0
}

test "a window never has a story that hasn't been published" {
  newest = each(0, 63, 64, 65, 200)
  page = page_of(List.filled(8, each(Int.min_value(), 0, 1, 2, 137, 138, 201, Int.max_value())))
  if likely_start(page, u32(newest)) is some(start) {
    expect 1 <= start and start + 63 <= newest
  } else {
    expect newest < 64 or Int(page[0]) < 1
  }
}

test "a cutoff's mask has just the later stories" {
  cutoff = u32(each(0, 99, 100, 101, 162, 163, 164, 0xffff_ffff))
  for story in 100..164 {
    expect ((after(cutoff, 100) & bit_of(u32(story), 100)) != 0) == (story > cutoff)
  }

  expect bit_of(99, 100) == 0 and bit_of(164, 100) == 0 and bit_of(0, 1) == 0
}
