import system { FakeDisk, FakeLog, FakeStdout }
import tinysets { Reader }

with Fs, Disk, FileInfo, FileControl = FakeDisk.new(),
  Console = FakeStdout.new(),
  Log = FakeLog.new()

test "each run goes on from the last" {
  for _ in 0..3 { expect main() == 0 }
  expect Console.out.utf8_lossy().lines()
    == ["reader 1 has 0 unread", "reader 2 has 1 unread", "reader 3 has 2 unread"]
}

test "a save that's refused is left as it is" {
  expect main() == 0
  cut_short = copy io.read("marks.save")[..each(0, 12)]
  io.save("marks.save", cut_short)
  expect main() == 1 and io.read("marks.save") == cut_short
}

test "a save that can't be read isn't taken for none" {
  expect main() == 0
  Fs.denied = ["marks.save"]
  expect open_site("marks.save") fails io.Error { reason: :denied, .. }
}

test "a power cut at any point leaves the last save or the new one" {
  expect main() == 0
  Disk.power_loss_after = each(0..20)
  was_saved = main() == 0
  Disk.restart(each(0..10))

  var marks = open_site("marks.save")
  next = marks.add_reader()
  expect next == Reader(3) or (next == Reader(2) and not was_saved)
}
