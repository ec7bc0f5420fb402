import system { FakeLog, FakeStdout }

test "the station does eleven jobs in seven wakeups" {
  var stdout = FakeStdout.new()
  with Console = edit stdout, Log = FakeLog.new() { main() }
  expect stdout.out.utf8_lossy().lines() == [
    "minute 11, forced by measure: measure",
    "minute 18, forced by upload: upload",
    "minute 21, forced by measure: measure",
    "minute 31, forced by measure: send_logs, upload, measure",
    "minute 41, forced by measure: check_for_updates, measure",
    "minute 48, forced by upload: upload",
    "minute 51, forced by measure: measure, send_logs",
    "7 wakeups, 2 saved, 2 free rides",
  ]
}
