// What the tests share.

import wakeups { Scheduler }

pub const start = Moment.epoch()

// The ends of a Moment's range, and the Duration between them. The tests don't take these from the
// package, so that they'd notice if it had them wrong.
pub const first_moment = start - 1us * (1 << 59)
pub const last_moment = start + 1us * (1 << 59)
pub const longest = last_moment - first_moment

// What happened at one wakeup.
pub data Woken {
  // This counts from `start`.
  at: Duration,
  forced_by: Text?,
  // This has a timer's key once for each occurrence that fired.
  fired: List<Text>,
  missed: Int = 0,
  saved: i128 = 0,
}

// Wakes for each alarm that's no later than `until`. The device's `alarm_clock` says when it really
// wakes, given the time that it was told.
pub fn wake_when_told(
  edit timers: Scheduler<Text>,
  until: Moment = last_moment,
  alarm_clock: fn(Moment) -> Moment = exactly,
) -> List<Woken> {
  var wakeups = List<Woken>()
  while timers.next_wakeup() is some(alarm) and alarm.at <= until {
    now = alarm_clock(alarm.at)
    wakeup = timers.wake(now)
    if now >= alarm.at { expect wakeup.forced_by == alarm.forced_by }
    wakeups.push(Woken {
      at: now - start,
      forced_by: wakeup.forced_by,
      fired: wakeup.fired.flat_map(firing => List.filled(firing.occurrences, firing.key)),
      missed: wakeup.fired.sum(firing => firing.missed),
      saved: wakeup.saved,
    })
  }

  wakeups
}

pub fn exactly(at: Moment) -> Moment { at }
