// The first example in README.md, which sleeps on the real clock.

import clock
import wakeups { Schedule, Scheduler }

fn main() {
  start = Clock.now()
  var timers = Scheduler<Text>.new(lead: 100ms)  // This device can take 100ms to wake.
  timers.set("poll", Schedule { due: start + 2s, early: 500ms, late: 500ms, period: 2s })
  timers.set("upload", Schedule { due: start + 3s, late: 2s })
  timers.set("logs", Schedule { due: start + 1s, is_deferrable: true })

  while timers.next_wakeup() is some(alarm) and alarm.at < start + 5s {
    if clock.sleep_until(alarm.at) is not :woke { return }
    wakeup = timers.wake(Clock.now())
    Console.print("woken by {wakeup.forced_by else "something else"}")
    for firing in wakeup.fired { Console.print("  {firing.key}") }
  }

  Console.print("{timers.totals.wakeups} wakeups, {timers.totals.saved} saved")
}
