import system { FakeLog, FakeStdout }
import wakeups { Alarm, Firing, OutOfRange, Period, Totals, Wakeup }
import ../tests/helpers { last_moment, start }

const readme: [u8] = embed "../README.md"
const demo: [u8] = embed "deep_sleep.stet"

with Console = FakeStdout.new(), Log = FakeLog.new()

test "the device that's tested here is the one in README.md" {
  code = demo.utf8_lossy().cut_text("import wakeups").1 else panic("the demo imports the package")
  expect readme.contains("```stet\nimport power/wakeups{code}```")
}

test "the device carries on" {
  expect main() == 0
  expect Console.out.utf8_lossy().lines() == [
    "power down for 120s",
    "  alarm fired",
    "power down for 180s",
    "  send_logs fired",
    "  heartbeat fired",
    "power down for 300s",
    "  heartbeat fired",
    "heartbeat at 2027-01-06T07:14:00.000Z",
    "alarm at 2027-01-07T07:00:00.000Z",
  ]
}

test "the device starts afresh if it has no save" {
  expect start_again(Stored { timers: [], starts_at: Moment.epoch() }) is none
  expect Console.out.utf8_lossy() == "set the timers afresh, since the saved timers are damaged\n"
}

// This is 07:00 on 2027-01-06.
const seven = Moment.epoch() + 24h * 20_824 + 7h

fn two_minutes_to_seven() -> Device {
  var device = Device { timers: Scheduler.new(), started_at: seven - 2m }
  device.timers.set(:alarm, Schedule { due: seven, period: 24h, is_pinned: true })
  device.timers.set(:heartbeat, Schedule { due: seven + 3m, period: 5m })
  device
}

// Sleeps deeply, starts exactly when told, and returns how long it slept and the wakeup's report.
fn Device.sleep_and_wake(edit self) -> (Duration, Wakeup<Job>) {
  stored = @save(0s)
  slept = @time_to_sleep(stored, 0s) else panic("a waking timer is set")
  self = start_again(stored) else panic("it was just saved")
  (slept, @timers.wake(@now(0s)))
}

fn Device.time_left(self, job: Job) -> Duration? { (try @timers.get(job)).due - @now(0s) }

test "a device fires the pinned alarm that it woke for" {
  var device = two_minutes_to_seven()
  (slept, wakeup) = device.sleep_and_wake()
  expect slept == 2m
  expect wakeup.fired == [Firing { key: Job.alarm, due: device.now(0s), occurrences: 1, missed: 0 }]
  expect device.timers.next_wakeup() == Alarm { at: device.now(0s) + 3m, forced_by: Job.heartbeat }
  expect device.time_left(:alarm) == 24h
}

test "a day with a deep sleep before every wakeup misses nothing, and saves nothing" {
  var device = two_minutes_to_seven(), real_time = seven - 2m
  var fired = Map<Job, List<Moment>>()
  for _ in 0..290 {
    (slept, wakeup) = device.sleep_and_wake()
    real_time += slept
    expect wakeup.fired.map(firing => (firing.occurrences, firing.missed)) == [(1, 0)]
    fired.get_or_insert(wakeup.fired[0].key, []).push(real_time)
  }

  expect fired.get(:alarm) == List.filled_by(2, day => seven + 24h * day)
  expect fired.get(:heartbeat) == List.filled_by(288, beat => seven + 3m + 5m * beat)
  expect device.timers.totals == Totals { wakeups: 290, saved: 0 }
}

test "on learning the real time, the heartbeat keeps its time left, and the alarm its time of day" {
  var device = two_minutes_to_seven()
  _ = device.sleep_and_wake()
  device.learn_time(seven + 1m, 0s)
  expect device.time_left(:heartbeat) == 3m and device.time_left(:alarm) == 23h + 59m
  expect device.sleep_and_wake().0 == 3m and device.now(0s) == seven + 4m
}

test "a device that's refused the real time keeps its own, and can learn it later" {
  var device = Device { timers: Scheduler.new(), started_at: start }
  device.timers.set(:heartbeat, Schedule { due: start + 5m })
  device.timers.set(:send_logs, Schedule { due: last_moment - 1s })
  expect device.learn_time(start + 1h, uptime: 1m) fails OutOfRange {}
  expect "{OutOfRange {}}" == "the change of the clock would move a timer out of range"
  expect device.now(1m) == start + 1m and device.timers.get(:heartbeat)?.due == start + 5m

  device.timers.cancel(:send_logs)
  device.learn_time(start + 1h, uptime: 1m)
  expect device.now(1m) == start + 1h and device.timers.get(:heartbeat)?.due == start + 1h + 4m
}

test "an overdue alarm doesn't delay the heartbeat" {
  var device = Device { timers: Scheduler.new(), started_at: Moment.epoch() + 8h }
  device.timers.set(:alarm, Schedule { due: Moment.epoch() + 1h })
  device.timers.set(:heartbeat, Schedule { due: Moment.epoch() + 8h + 30m })
  (slept, wakeup) = device.sleep_and_wake()
  expect slept == 0s
  expect device.time_left(:heartbeat) == 30m
  due = device.now(0s) - 7h
  expect wakeup.fired == [Firing { key: Job.alarm, due, occurrences: 1, missed: 1 }]
}

test "a slow write shortens the sleep, or keeps the device awake" {
  device = two_minutes_to_seven()
  stored = device.save(0s)
  expect device.time_to_sleep(stored, 1s) == 1m + 59s
  expect device.time_to_sleep(stored, 2m) == 0s
  expect device.time_to_sleep(stored, 2m + 1us) is none
}

test "a device saves after its last timer too, so a later start doesn't fire that again" {
  var device = Device { timers: Scheduler.new(), started_at: seven - 2m }
  device.timers.set(:alarm, Schedule { due: seven })
  expect device.sleep_and_wake().1.fired.size == 1
  stored = device.save(0s)
  expect device.time_to_sleep(stored, 0s) is none
  expect start_again(stored) is some(restarted) and restarted.timers.list().is_empty()
}

// The ranges are small, so that timers often overlap and are often overdue.
type Minutes = Int where 0 <= it <= 9
type Offset = Int where -20 <= it <= 20

// A timer with a period of 0 fires once.
data Setting {
  due_in: Offset,
  early: Minutes,
  late: Minutes,
  period: Minutes,
  is_deferrable: Bool,
  is_pinned: Bool,
}

// A sleep begins with a write to storage, which takes that many minutes.
type Step = set(Job, Setting) | cancel(Job) | work(Minutes) | learn_time(Offset) | sleep(Minutes)

fn Setting.schedule(self, now: Moment) -> Schedule {
  Schedule {
    due: now + 1m * @due_in,
    early: 1m * @early,
    late: 1m * @late,
    period: Period.of(1m * @period),
    is_deferrable: @is_deferrable,
    is_pinned: @is_pinned,
  }
}

// This says what fired without saying what either device's clock reads.
fn fire(edit timers: Scheduler<Job>, now: Moment) -> List<(Job, Duration, Int, Int)> {
  timers.wake(now).fired
    .map(firing => (firing.key, firing.due - now, Int(firing.occurrences), Int(firing.missed)))
}

test "a device fires the same timers at the same times as one that keeps its memory and its clock" (
  lead: Minutes,
  is_punctual: Bool,
  steps: List<Step>,
) {
  var twin = Scheduler<Job>.new(1m * lead, is_punctual), clock = seven
  var device = Device { timers: twin, started_at: clock }, uptime = 0s
  for step in steps + List.filled(3, Step.sleep(0)) {
    match step {
      :set(job, setting) => {
        device.timers.set(job, setting.schedule(device.now(uptime)))
        twin.set(job, setting.schedule(clock))
      }
      :cancel(job) => {
        device.timers.cancel(job)
        twin.cancel(job)
      }
      :work(minutes) => {
        uptime += 1m * minutes
        clock += 1m * minutes
      }
      :learn_time(error) => {
        real_time = clock + 1m * error
        device.learn_time(real_time, uptime)
        twin.change_clock(from: clock, to: real_time)
        clock = real_time
      }
      :sleep(writing) => {
        stored = device.save(uptime)
        uptime += 1m * writing
        clock += 1m * writing
        next = twin.next_wakeup() else {
          expect device.time_to_sleep(stored, uptime) is none
          continue
        }

        twin_wakes_at = max(next.at, clock)
        if device.time_to_sleep(stored, uptime) is some(left) {
          clock += left
          device = start_again(stored) else panic("it was just saved")
          uptime = 0s
        }

        expect clock == twin_wakes_at
        expect fire(edit device.timers, device.now(uptime)) == fire(edit twin, clock)
        expect device.timers.totals == twin.totals
      }
    }
  }
}
