// Keep these out of tests/. `stet add` copies whatever a test there imports, and a package that
// takes a lock has to be trusted by its importers.

import tinysets { Reader }
import server/scenarios { CommandResult, run_command, start_command }

test "each run goes on from the last" with restart {
  for _ in 0..3 { expect main() == 0 }
  expect Console.out.utf8_lossy().lines()
    == ["reader 1 has 0 unread", "reader 2 has 1 unread", "reader 3 has 2 unread"]
}

test "a save that's refused is left as it is" with restart {
  expect main() == 0
  cut_short = copy io.read("marks.save")[..each(0, 12)]
  io.save("marks.save", cut_short)
  expect main() == 1 and io.read("marks.save") == cut_short
}

test "a save that can't be read isn't taken for none" with restart {
  expect main() == 0
  Fs.denied = ["marks.save"]
  expect open_site("marks.save") fails io.Error { reason: :denied, .. }
}

test "a power cut at any point leaves the last save or the new one" with restart {
  expect main() == 0
  Disk.power_loss_after = each(0..20)
  was_saved = main() == 0
  Disk.restart(each(0..10))

  var marks = open_site("marks.save")
  next = marks.add_reader()
  expect next == Reader(3) or (next == Reader(2) and not was_saved)
}

fn greeting(reader: Int) -> Text { "reader {reader} has {reader - 1} unread\n" }

test "twenty runs that start together each get a reader of their own" with scenarios {
  scenarios.run(main, autostart: false, () => {
    runs = List.filled_by(20, _ => start_command(""))
    for run in runs { expect run.wait_for_exit(1m) == 0 }
    expect runs.map(run => run.stdout()).sorted()
      == List.filled_by(20, at => greeting(at + 1)).sorted()

    expect run_command("") == CommandResult { stdout: "reader 21 has 20 unread\n" }
  })
}

test "a run that's killed between loading and saving doesn't keep the next out" with scenarios {
  scenarios.run(main, autostart: false, () => {
    expect run_command("") == CommandResult { stdout: "reader 1 has 0 unread\n" }

    // This holds the run up once it has written its save, but before that replaces the last one.
    scenarios.set_disk_fault(:slow(10s))
    doomed = start_command("")
    expect doomed.wait_for_exit(1s) is none and scenarios.count_files_containing("tinysets") == 2
    doomed.signal(:kill)
    scenarios.set_disk_fault(:ok)

    expect run_command("") == CommandResult { stdout: "reader 2 has 1 unread\n" }
  })
}

test "a run that starts at any point of another gives what running them in turn does"
    with scenarios {
  has_save = each(false, true)
  scenarios.run(main, autostart: false, () => {
    if has_save { expect run_command("").exit_code == 0 }
    scenarios.check_concurrent("", "")
  })
}

test "a run that's stopped at any point leaves a save that the next goes on from" with scenarios {
  scenarios.run(main, autostart: false, () => {
    expect run_command("").exit_code == 0
    scenarios.check_all_or_nothing("")
  })
}
