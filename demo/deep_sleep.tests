import system { FakeLog, FakeStdout }

test "the device carries on" {
  var stdout = FakeStdout.new()
  with Console = edit stdout, Log = FakeLog.new() { expect main() == 0 }
  expect stdout.out.utf8_lossy().lines()
    == ["send_logs fired", "heartbeat fired", "heartbeat in 300s"]
}

test "the device starts afresh if it has no save" {
  var stdout = FakeStdout.new()
  with Console = edit stdout, Log = FakeLog.new() { start_again([], Moment.epoch()) }
  expect stdout.out.utf8_lossy() == "set the timers afresh, since the saved timers are damaged\n"
}
