// Why each number has just one form, and why a list can be read from its start.

part of fields

// Whether the bytes start with a number whose last byte is needed.
spec fn is_unpadded(bytes: [u8]) -> Bool {
  size = leb128.end(bytes, 0)
  size == 1 or (size > 1 and bytes[size - 1] != 0)
}

proof fn only_encodings_are_unpadded(bytes: [u8]) {
  claim if is_unpadded(bytes) {
    bytes[..leb128.end(bytes, 0)] == number_bytes(leb128.first(bytes))
  }

  if is_unpadded(bytes) {
    size = leb128.end(bytes, 0)
    only_last_byte_ends(bytes, 0)
    value_is_in_base_128(bytes, size)
    digits_are_encoding(bytes[..size])
  }
}

// The number whose digits in base 128 are the low bits of these bytes, lowest first.
spec fn from_digits(bytes: [u8]) -> Int {
  claim result >= 0

  if bytes.size == 0 { 0 } else { bytes[0] % 128 + 128 * from_digits(bytes[1..]) }
}

proof fn only_last_byte_ends(bytes: [u8], from: Size) {
  spec size = leb128.end(bytes, from)

  require size > 0
  decreases 10 - from

  claim from < size, bytes[size - 1] < if size == 10 { 2 } else { 128 }
  claim every at in from..size - 1 { bytes[at] >= 128 }

  if bytes[from] >= 128 { only_last_byte_ends(bytes, from + 1) }
}

proof fn value_is_in_base_128(bytes: [u8], size: Size) {
  require size <= min(10, bytes.size), size < 10 or bytes[9] < 2

  claim leb128.value(bytes, size) == from_digits(bytes[..size])
  claim from_digits(bytes[..size]) < place_value(size)

  if size > 0 {
    value_is_in_base_128(bytes, size - 1)
    last_digit_is_highest(bytes[..size])
    or_adds_a_digit(leb128.value(bytes, size - 1), bytes[size - 1], size - 1)
  }
}

spec fn place_value(place: Int) -> Int {
  claim result >= 1

  if place <= 0 { 1 } else { 128 * place_value(place - 1) }
}

proof fn last_digit_is_highest(bytes: [u8]) {
  require bytes.size > 0

  spec last = bytes.size - 1
  claim from_digits(bytes) == from_digits(bytes[..last]) + bytes[last] % 128 * place_value(last)

  if last > 0 { last_digit_is_highest(bytes[1..]) }
}

proof fn or_adds_a_digit(lower: u64, byte: u8, place: Size) {
  require place < 9 or (place == 9 and byte < 2), lower < place_value(place)

  claim lower | (u64(byte & 127) <<% (7 * place)) == lower + byte % 128 * place_value(place) by {
    unfold place_value 10
  }
}

proof fn digits_are_encoding(bytes: [u8]) {
  spec last = bytes.size - 1

  require last >= 0, bytes[last] < 128, last == 0 or bytes[last] != 0
  require every at in 0..last { bytes[at] >= 128 }

  claim bytes == number_bytes(from_digits(bytes)), bytes[last] == 0 or from_digits(bytes) > 0

  if last > 0 { digits_are_encoding(bytes[1..]) }
}

proof fn encodings_are_unpadded(bytes: [u8], number: Size) {
  require bytes.starts_with(number_bytes(number))

  claim is_unpadded(bytes), leb128.first(bytes) == number

  last_byte_is_needed(number)
}

proof fn last_byte_is_needed(number: Size) {
  claim number == 0 or number_bytes(number)[number_bytes(number).size - 1] != 0

  if number >= 128 { last_byte_is_needed(number / 128) }
}

proof fn first_stories_come_first(stories: [u32], count: Int) {
  require 0 <= count <= stories.size

  claim stories_bytes(stories).starts_with(stories_bytes(stories[..count]))

  if count < stories.size { first_stories_come_first(stories[..stories.size - 1], count) }
}
