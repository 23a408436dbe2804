// Restarts the benchmark's site after its two years, and checks all five million readers' counts.

import tinysets { ReadMarks, Reader }
import ../bench/news

const reader_count = 5_000_000
const handle_bytes = 8

fn main() -> u8 {
  var saved = news.run(reader_count, earlier_stories: 0)
  bytes = saved.save()
  if bytes.size >= reader_count * handle_bytes + saved.slab_bytes() {
    Log.line("the save takes {bytes.size} bytes, which is no less than the handles and slabs")
    return 1
  }

  var loaded = ReadMarks.load(bytes)
  for number in 1..=reader_count {
    if loaded.unread_count(Reader(number)) != saved.unread_count(Reader(number)) {
      Log.line("reader {number} has another count after the restart")
      return 1
    }
  }

  // Those counts cleared the retired stories out of every set.
  if saved.save() != bytes or loaded.save() != bytes {
    Log.line("the same marks gave another save")
    return 1
  }

  Console.print("{reader_count} readers agree, after a save of {bytes.size / 1000} kB")
  0
}
