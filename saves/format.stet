// A whole save, as FORMAT.md describes it. Nothing here knows how a site is kept in memory.

import crc
import ./fields { is_rising, put_number, put_stories }

const signature: [u8] = ['t', 'i', 'n', 'y', 's', 'e', 't', 's', 0]
const version: u8 = 1

// Returns the start of a save. Add an entry for each reader, and then call `finish`.
pub fn begin(newest: u32, retired: [u32], reader_count: Size) -> List<u8> {
  proved require is_rising(retired)

  var out = copy signature
  out.push(version)
  put_number(edit out, newest)
  put_number(edit out, retired.size)
  put_stories(edit out, retired)
  put_number(edit out, reader_count)
  out
}

pub fn finish(edit out: List<u8>) { out.put_le32(crc.crc32(0, out)) }
