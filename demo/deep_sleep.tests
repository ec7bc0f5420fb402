import system { FakeLog, FakeStdout }
import wakeups { Alarm, Firing, Totals, Wakeup }

const readme: [u8] = embed "../README.md"
const demo: [u8] = embed "deep_sleep.stet"

with Console = FakeStdout.new(), Log = FakeLog.new()

test "the device that's tested here is the one in README.md" {
  code = demo.utf8_lossy().cut_text("import wakeups").1 else panic("the demo imports the package")
  expect readme.contains("```stet\nimport power/wakeups{code}```")
}

test "the device carries on" {
  expect main() == 0
  expect Console.out.utf8_lossy().lines()
    == ["send_logs fired", "heartbeat fired", "heartbeat in 300s"]
}

test "the device starts afresh if it has no save" {
  expect start_again(Stored { timers: [], starts_at: Moment.epoch() }) is none
  expect Console.out.utf8_lossy() == "set the timers afresh, since the saved timers are damaged\n"
}

// This is 07:00 on 2027-01-06.
const seven = Moment.epoch() + 24h * 20_824 + 7h

fn two_minutes_to_seven() -> Device {
  var device = Device { timers: Scheduler.new(), started_at: seven - 2m }
  device.timers.set(:alarm, Schedule { due: seven, period: 24h, is_pinned: true })
  device.timers.set(:heartbeat, Schedule { due: seven + 3m, period: 5m })
  device
}

// Sleeps deeply, starts exactly when told, and returns how long it slept and the wakeup's report.
fn Device.sleep_and_wake(edit self) -> (Duration, Wakeup<Job>) {
  stored = @save() else panic("a waking timer is set")
  slept = max(stored.starts_at - @now(0s), 0s)
  self = start_again(stored) else panic("it was just saved")
  (slept, @timers.wake(@now(0s)))
}

fn Device.time_left(self, job: Job) -> Duration? { (try @timers.get(job)).due - @now(0s) }

test "a device fires the pinned alarm that it woke for" {
  var device = two_minutes_to_seven()
  (slept, wakeup) = device.sleep_and_wake()
  expect slept == 2m
  expect wakeup.fired == [Firing { key: Job.alarm, due: device.now(0s), occurrences: 1, missed: 0 }]
  expect device.timers.next_wakeup() == Alarm { at: device.now(0s) + 3m, forced_by: Job.heartbeat }
  expect device.time_left(:alarm) == 24h
}

test "a day with a deep sleep before every wakeup misses nothing, and saves nothing" {
  var device = two_minutes_to_seven(), real_time = seven - 2m
  var fired = Map<Job, List<Moment>>()
  for _ in 0..290 {
    (slept, wakeup) = device.sleep_and_wake()
    real_time += slept
    expect wakeup.fired.map(firing => (firing.occurrences, firing.missed)) == [(1, 0)]
    fired.get_or_insert(wakeup.fired[0].key, []).push(real_time)
  }

  expect fired.get(:alarm) == List.filled_by(2, day => seven + 24h * day)
  expect fired.get(:heartbeat) == List.filled_by(288, beat => seven + 3m + 5m * beat)
  expect device.timers.totals == Totals { wakeups: 290, saved: 0 }
}

test "an overdue timer doesn't delay the others" {
  (overdue, timeout) = (Job.send_logs, Job.alarm)
  var device = Device { timers: Scheduler.new(), started_at: Moment.epoch() + 8h }
  device.timers.set(overdue, Schedule { due: Moment.epoch() + 1h })
  device.timers.set(timeout, Schedule { due: Moment.epoch() + 8h + 30m })
  (slept, wakeup) = device.sleep_and_wake()
  expect slept == 0s
  expect device.time_left(timeout) == 30m
  due = device.now(0s) - 7h
  expect wakeup.fired == [Firing { key: overdue, due, occurrences: 1, missed: 1 }]
}
