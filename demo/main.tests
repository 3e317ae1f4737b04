import system { FakeLog, FakeStdout }

test "the demo frees the loop the day after the audit's link lapses" {
  var stdout = FakeStdout.new()
  code = with Console = edit stdout, Log = FakeLog.new() { main() }
  expect code == 0
  expect stdout.out.utf8_lossy().lines().last_items(5) == [
    "The calendar moves to 2028-12-31.",
    "  Freed the appeal, last kept on 2027-01-08.",
    "The calendar moves to 2029-01-01.",
    "  Freed the receipt, last kept on 2028-12-31.",
    "  Freed the tax return, last kept on 2028-12-31.",
  ]
}
