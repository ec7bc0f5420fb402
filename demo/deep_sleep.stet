// A device that saves its timers, loses its memory and its clock, and carries on, as in README.md.

import wakeups { Schedule, Scheduler }

type Job = alarm | heartbeat | send_logs

// The device's own clock is at 0 on each start, so all that it gives is the `uptime`.
data Device { timers: Scheduler<Job>, started_at: Moment }

// A real device puts both of these in its storage, in one write.
data Stored { timers: List<u8>, starts_at: Moment }

// Set every timer, and wake, by this time.
fn Device.now(self, uptime: Duration) -> Moment { @started_at + uptime }

// Returns what to store. If the next wakeup has passed, the device is to start again at once.
fn Device.save(self, uptime: Duration) -> Stored {
  now = @now(uptime)
  wake_at = @timers.next_wakeup()?.at else now
  Stored { timers: @timers.save(), starts_at: max(wake_at, now) }
}

// Ask once the write is done. This is none, and the device stays awake, if the write ran past
// `starts_at` or no timer would end the sleep.
fn Device.time_to_sleep(self, stored: Stored, uptime: Duration) -> Duration? {
  left = stored.starts_at - @now(uptime)
  if left >= 0s and @timers.next_wakeup() is not none { left } else { none }
}

// The timers' time carries on from where it was, so there's no change of the clock to report.
fn start_again(stored: Stored) -> Device? {
  timers = Scheduler<Job>.restore(stored.timers) catch refusal {
    Console.print("set the timers afresh, since {refusal}")
    return none
  }

  Device { timers, started_at: stored.starts_at }
}

// Call this if the device ever learns the real time. If it fails, nothing changes.
fn Device.learn_time(edit self, real_time: Moment, uptime: Duration) {
  @timers.change_clock(from: @now(uptime), to: real_time)
  @started_at = real_time - uptime
}

fn main() {
  // A real device reads its clock wherever this is used.
  uptime = 0s

  seven = Moment.from_seconds(1_799_218_800)  // This is 07:00 on 2027-01-06.
  var device = Device { timers: Scheduler.new(), started_at: seven - 2m }
  device.timers.set(:alarm, Schedule { due: seven, period: 24h, is_pinned: true })
  device.timers.set(:heartbeat, Schedule { due: seven + 3m, period: 5m })
  device.timers.set(:send_logs, Schedule { due: seven + 1m, is_deferrable: true })

  for _ in 0..3 {
    stored = device.save(uptime)
    if device.time_to_sleep(stored, uptime) is some(left) {
      Console.print("power down for {left}")
      device = start_again(stored) else return
    }

    for firing in device.timers.wake(device.now(uptime)).fired {
      Console.print("  {firing.key.name} fired")
    }
  }

  // The device takes it for 07:08, and hears that it's 07:09.
  device.learn_time(seven + 9m, uptime)
  for timer in device.timers.list() { Console.print("{timer.key.name} at {timer.schedule.due}") }
}
