import ./tests/helpers { falling_page }

test "only the very same page is copied" {
  var front = FrontPage.new(), page = falling_page(99 + each(8, 9, 16, 30, 64), 100)
  expect front.copy_if_unread(page, 0) is none and front.copy_if_unread([], 0) is none
  front.offer(page, 100)
  expect front.copy_if_unread(page, 99) == page and front.copy_if_unread(page, 100) is none
  expect front.copy_if_unread(page[..page.size - 1], 0) is none

  at = each(0..page.size)
  page[at] = Story(Int(page[at]) + each(-1, 1 << 32, Int.min_value()))
  expect front.copy_if_unread(page, 0) is none
}

test "an older page doesn't replace the front page" {
  var front = FrontPage.new()
  for oldest in [100, 101, 50] { front.offer(falling_page(oldest + 29, oldest), u32(oldest)) }
  expect front.copy_if_unread(falling_page(130, 101), 0) is not none
}

test "the front page is forgotten when one of its stories is retired" {
  var front = FrontPage.new()
  front.offer(falling_page(129, 100), 100)
  retired = each(99, 100, 129)
  front.retire(u32(retired))
  expect (front.copy_if_unread(falling_page(129, 100), 0) is none) == (retired >= 100)
}
