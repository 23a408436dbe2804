// A test that says `with restart` calls the example directly, on a disk in memory.

import system { FakeDisk, FakeLog, FakeStdout }

with Fs, Disk, FileInfo, FileControl = FakeDisk.new(),
  Console = FakeStdout.new(),
  Log = FakeLog.new()
