// What `save` and `load` do together.

part of tinysets

import crc

// Every site's save loads, as a site with the same readers, stories and unread marks. The other
// calls' claims give their answers, and the marks that they leave, in just those terms.
pub proof fn restart_changes_no_answer(site: ReadMarks) {
  claim ReadMarks.load(site.save()).is_like(site)

  contents_are_possible(site)
  if ReadMarks.load(site.save()) returns loaded { contents_settle_answers(loaded, site) }
}

// A save doesn't depend on the order of calls, on the tables or on exceptions that are retired.
pub proof fn same_marks_give_same_bytes(a: ReadMarks, b: ReadMarks) {
  require a.is_like(b)

  claim a.save() == b.save()

  lists.only_one_order(a.contents().retired, b.contents().retired)
  prove every at in 0..a.readers.size { a.contents().entries[at] == b.contents().entries[at] } by {
    entry_gives_answers(a, at)
    entry_gives_answers(b, at)
    prove every story: u32 { a.has_unread_at(at, story) == b.has_unread_at(at, story) } by {
      prove a.has_unread(Reader(at + 1), story) == b.has_unread(Reader(at + 1), story)
    }

    lists.only_one_order(a.contents().entries[at].exceptions, b.contents().entries[at].exceptions)
  }
}

pub proof fn only_saves_load(bytes: [u8]) {
  claim if ReadMarks.load(bytes) returns site { site.save() == bytes }
}

pub proof fn cut_or_extended_save_is_refused(shorter: [u8], longer: [u8]) {
  require longer.starts_with(shorter), longer != shorter

  claim not (ReadMarks.load(shorter) succeeds and ReadMarks.load(longer) succeeds)
}

pub proof fn changed_byte_is_refused(bytes: [u8], changed: [u8], at: Size, byte: u8) {
  require at < bytes.size, byte != bytes[at], changed == bytes.with_item_at(at, byte)

  claim not (ReadMarks.load(bytes) succeeds and ReadMarks.load(changed) succeeds)

  if at < bytes.size - 4 { crc.crc32_shows_change(0, bytes[..bytes.size - 4], at, byte) }
}

proof fn contents_are_possible(site: ReadMarks) { claim site.contents().is_possible() }

proof fn contents_settle_answers(a: ReadMarks, b: ReadMarks) {
  require a.contents() == b.contents()

  claim a.is_like(b)

  prove every story: Int { a.catalog.is_live(story) == b.catalog.is_live(story) }
  prove every at in 0..a.readers.size {
    a.marks_at(at).cutoff == b.marks_at(at).cutoff
      and every story: Int { a.has_unread_at(at, story) == b.has_unread_at(at, story) }
  } by {
    entry_gives_answers(a, at)
    entry_gives_answers(b, at)
  }
}

proof fn entry_gives_answers(site: ReadMarks, at: Int) {
  require 0 <= at < site.readers.size

  spec entry = site.contents().entries[at]
  claim entry.cutoff == site.marks_at(at).cutoff, is_rising(entry.exceptions)
  claim every story: u32 {
    entry.exceptions.has(story)
      == (site.catalog.is_live(story) and (story <= entry.cutoff) == site.has_unread_at(at, story))
  }
}

proof fn entries_settle_contents(site: ReadMarks, saved: Contents) {
  require saved.is_possible(), site.readers.size == saved.entries.size
  require site.catalog.newest == saved.newest, site.catalog.retired == saved.retired
  require every at, entry in saved.entries { site.has_entry(at, entry) }

  claim site.contents() == saved

  lists.only_one_order(site.contents().retired, saved.retired)
  prove every at, entry in saved.entries {
    saved_entry(site.marks_at(at), site.catalog) == entry
  } by {
    lists.only_one_order(saved_entry(site.marks_at(at), site.catalog).exceptions, entry.exceptions)
  }
}
