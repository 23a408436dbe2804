import system { FakeLog, FakeStdout }

test "the demo stars each reader's unread stories" {
  var stdout = FakeStdout.new()
  code = with Console = edit stdout, Log = FakeLog.new() { main() }
  expect code == 0
  expect stdout.out.utf8_lossy().trim_end() == """
    Monday: Ann opens one story.
      Ann has 2 unread
          A new menu in the canteen
        * Changes to the pension plan
        * The car park is closed today
      Bo has 3 unread
        * A new menu in the canteen
        * Changes to the pension plan
        * The car park is closed today
    Tuesday: Bo marks everything as read, but keeps one for later.
      Bo has 1 unread
          A new menu in the canteen
        * Changes to the pension plan
          The car park is closed today
    Wednesday: one story is retired, and another is published.
      Ann has 2 unread
        * Quiz night is back
          A new menu in the canteen
        * Changes to the pension plan
      Bo has 2 unread
        * Quiz night is back
          A new menu in the canteen
        * Changes to the pension plan
    """
}
