// An hour in the life of a battery-powered weather station. Rather than sleep, it skips to each
// wakeup. real_clock.stet has the same loop on a real clock.

import wakeups { Schedule, Scheduler }

type Job = measure | upload | check_for_updates | send_logs

fn main() {
  start = Moment.epoch()
  var timers = Scheduler<Job>.new()
  timers.set(:measure, Schedule { due: start + 10m, early: 1m, late: 1m, period: 10m })
  timers.set(:upload, Schedule { due: start + 15m, early: 2m, late: 3m, period: 15m })
  timers.set(:check_for_updates, Schedule { due: start + 35m, late: 20m })
  timers.set(:send_logs, Schedule { due: start + 25m, period: 25m, is_deferrable: true })

  while timers.next_wakeup() is some(alarm) and alarm.at <= start + 1h {
    wakeup = timers.wake(alarm.at)
    jobs = wakeup.fired.map(firing => firing.key.name).join(", ")
    Console.print("minute {(alarm.at - start) / 1m}, forced by {alarm.forced_by.name}: {jobs}")
  }

  totals = timers.totals
  Console.print("{totals.wakeups} wakeups, {totals.saved} saved, {totals.free_rides} free rides")
}
