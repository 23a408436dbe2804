import leb128

// A save of any bytes, with a check that's right.
pub fn sealed(body: [u8]) -> List<u8> {
  var bytes = concat(["tinysets", [0, 1], body])
  bytes.put_le32(crc.crc32(0, bytes))
  bytes
}

pub fn sealed_numbers(numbers: [Int]) -> List<u8> {
  var body = List<u8>()
  for number in numbers { leb128.put(edit body, u64(number)) }
  sealed(body)
}

// The example in FORMAT.md.
const example: List<u8> = [6, 1, 0, 3, 4, 1, 2, 5, 3, 2, 2, 0]

test "a save gives its numbers" {
  bytes = sealed(example)
  save = read(bytes)
  expect save.newest == 6 and save.retired == [1] and save.reader_count == 3
}

test "the last story number can be retired, be a cutoff or be marked" {
  last = Int(u32.max_value())
  expect read(sealed_numbers([last, 1, last - 1, 1, 1, last - 1])).retired == [u32(last)]
  expect read(sealed_numbers([last, 0, 1, 2, last - 1])).newest == last
}

test "other bytes aren't a save" {
  expect read([]) fails :not_a_save
  expect read("reader,story,opened") fails :not_a_save
  expect read("tinysets is a package") fails :not_a_save
}

test "a save that's cut short is refused" {
  bytes = sealed(example)
  for size in 0..signature.size { expect read(bytes[..size]) fails :not_a_save }
  for size in signature.size..bytes.size { expect read(bytes[..size]) fails :damaged }

  // It doesn't rely on the check for that.
  for size in 0..example.size { expect read(sealed(example[..size])) fails :damaged }
}

test "a save with a byte added is damaged" {
  expect read(sealed(example) + [0]) fails :damaged
  expect read(sealed(example + [0])) fails :damaged
}

test "a save with any one byte changed is refused" {
  bytes = sealed(example)
  for at in 0..bytes.size {
    for flipped in 1..=255 {
      var changed = copy bytes
      changed[at] ^= u8(flipped)
      match at {
        0..=8 => expect read(changed) fails :not_a_save
        9 => expect read(changed) fails :unknown_version(_)
        else => expect read(changed) fails :damaged
      }
    }
  }
}

test "another version is named, whatever comes after it" {
  var bytes = sealed(example)
  bytes[9] += 1
  expect read(bytes) fails :unknown_version(2)
  expect read(bytes[..10]) fails :unknown_version(2)
}

test "a save of an impossible site is damaged" {
  // Each pair is a possible site, and then one that's a step too far.
  pairs: List<(List<Int>, List<Int>)> = [
    ([0xffff_ffff, 0, 0], [1 << 32, 0, 0]),        // The newest story
    ([6, 2, 0, 4, 0], [6, 2, 0, 5, 0]),            // A retirement
    ([6, 0, 1, 1, 5], [6, 0, 1, 1, 6]),            // A cutoff
    ([6, 0, 1, 4, 0, 4], [6, 0, 1, 4, 0, 5]),      // An exception
    ([6, 0, 1, 1, 0], [6, 0, 1, 1, 0xffff_ffff]),  // A cutoff that would wrap to none
    ([6, 0, 1, 2, 0], [6, 0, 1, 2, 1 << 32]),      // An exception that would wrap to story 1
  ]

  for (possible, impossible) in pairs {
    _ = read(sealed_numbers(possible))
    expect read(sealed_numbers(impossible)) fails :damaged
  }
}

test "an exception can't be on a retired story, though a cutoff can" {
  story = each(1..=6)
  _ = read(sealed_numbers([6, 3, 0, 2, 1, 1, 1, story - 1]))
  bytes = sealed_numbers([6, 3, 0, 2, 1, 1, 2, story - 1])
  if story is 1 | 4 | 6 { expect read(bytes) fails :damaged } else { _ = read(bytes) }
}

test "a padded number is damaged" {
  at = each(0..example.size)
  padded = concat([example[..at], [example[at] | 0x80, 0], example[at + 1..]])
  expect read(sealed(padded)) fails :damaged
}

// A test may only take so many steps, and this would take far more if it went by the counts.
test "counts that the bytes don't bear out are refused at once" {
  (last, count) = (0xffff_ffff, each(0xffff_fffe, 1 << 40, 1 << 56, Int.max_value()))
  expect read(sealed_numbers([last, count, 0, 0])) fails :damaged
  expect read(sealed_numbers([last, 0, count, 0])) fails :damaged
  expect read(sealed_numbers([last, 0, 1, count, 0])) fails :damaged
}
