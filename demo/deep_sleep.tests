import system { FakeLog, FakeStdout }

const readme: [u8] = embed "../README.md"
const demo: [u8] = embed "deep_sleep.stet"

with Console = FakeStdout.new(), Log = FakeLog.new()

test "the device that's tested here is the one in README.md" {
  code = demo.utf8_lossy().cut_text("import wakeups").1 else panic("the demo imports the package")
  expect readme.contains("```stet\nimport power/wakeups{code}```")
}

test "the device carries on" {
  expect main() == 0
  expect Console.out.utf8_lossy().lines()
    == ["send_logs fired", "heartbeat fired", "heartbeat in 300s"]
}

test "the device starts afresh if it has no save" {
  expect start_again(Stored { timers: [], starts_at: Moment.epoch() }) is none
  expect Console.out.utf8_lossy() == "set the timers afresh, since the saved timers are damaged\n"
}
