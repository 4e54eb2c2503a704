import system { FakeLog, FakeStdout }

test "the busy job is stopped, and the one that mostly waits is only warned" {
  var stdout = FakeStdout.new()
  code = with Console = edit stdout, Log = FakeLog.new() { main() }
  expect code == 0
  expect stdout.out.utf8_lossy().trim_end() == """
    270 ms: warned forecast at 2,000,496 ticks
    415 ms: warned forecast at 3,000,497 ticks
    550 ms: warned forecast at 4,000,498 ticks
    622 ms: stopped forecast at 4,500,497 ticks
    2410 ms: warned invoices at 2,000,000 ticks
    invoices finished in 2,400,000 ticks
    14 sums in all
    """
}
