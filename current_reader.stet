// Calls come in runs for one reader, and only the first has to look for retired stories. The
// current reader is the one whose set was last cleared of them. After a retirement it's nobody.

const nobody = -1

pub type CurrentReader {
  // Their position among the readers.
  pub readonly at: Int,

  // They have no mark on any story that's newer than this.
  pub readonly newest_mark: u32,
}

pub fn CurrentReader.new() -> CurrentReader { CurrentReader { at: nobody, newest_mark: 0 } }

pub spec fn CurrentReader.is_nobody(self) -> Bool { @at == nobody }

// Call this once a reader's set has no retired story.
pub inline fn CurrentReader.change_to(edit self, at: Size, newest_mark: u32) {
  self = CurrentReader { at, newest_mark }
}

pub inline fn CurrentReader.note_mark(edit self, story: u32) {
  @newest_mark = max(@newest_mark, story)
}

pub inline fn CurrentReader.forget(edit self) { @at = nobody }
