// A device that saves its timers, loses its memory and its clock, and carries on, as in README.md.

import wakeups { Schedule, Scheduler }

type Job = heartbeat | send_logs

fn main() {
  now = Moment.epoch() + 8h
  var timers = Scheduler<Job>.new()
  timers.set(:heartbeat, Schedule { due: now + 5m, early: 1m, period: 5m })
  timers.set(:send_logs, Schedule { due: now + 2m, is_deferrable: true })
  alarm = timers.next_wakeup() else return

  // A real device writes both of these to its storage, and then powers down until `alarm.at`.
  start_again(saved: timers.save(), old_time: alarm.at)
}

// The device has lost its memory, and its clock has restarted. The old one would read `old_time`.
fn start_again(saved: [u8], old_time: Moment) {
  now = Moment.epoch()
  var timers = Scheduler<Job>.restore(saved) catch refusal {
    Console.print("set the timers afresh, since {refusal}")
    return
  }

  timers.change_clock(from: old_time, to: now)
  for firing in timers.wake(now).fired { Console.print("{firing.key.name} fired") }
  for timer in timers.list() {
    Console.print("{timer.key.name} in {timer.schedule.due - now}")
  }
}
