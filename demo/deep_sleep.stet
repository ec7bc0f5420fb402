// A device that saves its timers, loses its memory and its clock, and carries on, as in README.md.

import wakeups { Schedule, Scheduler }

type Job = alarm | heartbeat | send_logs

// The device's own clock is at 0 on each start, so all that it gives is the `uptime`.
data Device { timers: Scheduler<Job>, started_at: Moment }

// A real device puts both of these in its storage, in one write.
data Stored { timers: List<u8>, starts_at: Moment }

// Set every timer, and wake, by this time.
fn Device.now(self, uptime: Duration) -> Moment { @started_at + uptime }

// Returns what to store before a sleep, or none if no timer would end it.
fn Device.save(self) -> Stored? {
  next = try @timers.next_wakeup()
  Stored { timers: @timers.save(), starts_at: next.at }
}

fn start_again(stored: Stored) -> Device? {
  var timers = Scheduler<Job>.restore(stored.timers) catch refusal {
    Console.print("set the timers afresh, since {refusal}")
    return none
  }

  timers.change_clock(from: stored.starts_at, to: Moment.epoch())
  Device { timers, started_at: Moment.epoch() }
}

fn main() {
  uptime = 0s  // A real device reads its clock each time.
  var device = Device { timers: Scheduler.new(), started_at: Moment.epoch() + 8h }
  now = device.now(uptime)
  device.timers.set(:heartbeat, Schedule { due: now + 5m, early: 1m, period: 5m })
  device.timers.set(:send_logs, Schedule { due: now + 2m, is_deferrable: true })

  stored = device.save() else return
  device = start_again(stored) else return
  for firing in device.timers.wake(device.now(uptime)).fired {
    Console.print("{firing.key.name} fired")
  }

  for timer in device.timers.list() {
    Console.print("{timer.key.name} in {timer.schedule.due - device.now(uptime)}")
  }
}
