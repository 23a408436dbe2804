// What the proofs about reading a save need.

part of format

// Whether these are a possible site's contents, and the bytes start with them.
spec fn Contents.starts(self, bytes: [u8]) -> Bool { @is_possible() and bytes.starts_with(@body()) }

spec fn starts_with_entries(
  bytes: [u8],
  entries: [Entry],
  count: Int,
  newest: u32,
  retired: [u32],
) -> Bool {
  entries.size == count
    and bytes.starts_with(entries.flat_map(entry_bytes))
    and every entry in entries { is_possible_entry(entry, newest, retired) }
}

proof fn entries_around(entries: [Entry], at: Int) {
  require 0 <= at < entries.size

  claim entries.flat_map(entry_bytes)
    == entries[..at].flat_map(entry_bytes)
      + entry_bytes(entries[at])
      + entries[at + 1..].flat_map(entry_bytes)
}
