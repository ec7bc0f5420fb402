// Timers that share wakeups.
//
// Set timers on a Scheduler, sleep until its `next_wakeup`, and call `wake` to get the timers that
// fire. It never reads a clock or sleeps, so it works with any clock and any way of sleeping.

pub module

import ./schedule as schedules
import ./timetable { Timetable }

pub type Schedule = schedules.Schedule
pub type Tolerance = schedules.Tolerance
pub type Period = schedules.Period

// A set of timers. Each has a key of the caller's choosing, such as a name or a case of a variant.
pub type Scheduler<K: Key + Copy + Owned> {
  timetable: Timetable<K>,
  pub readonly lead: Tolerance,
  pub readonly totals: Totals = Totals {},
}

// When to wake, and the timer that can't wait any longer.
pub data Alarm<K: Owned> { at: Moment, forced_by: K }

// A timer that fired. If several of its occurrences had opened, as after a long sleep, they all
// come as one Firing.
pub data Firing<K: Owned> {
  key: K,
  // When the first of the occurrences was due.
  due: Moment,
  occurrences: Int,
  // How many of their windows had already closed.
  missed: Int,
}

// The report on one call of `wake`.
pub data Wakeup<K: Owned> {
  // This is none if no timer needed a wakeup yet, so the device was awake for some other reason.
  forced_by: K?,
  // These are in order of their due times.
  fired: List<Firing<K>>,
  // How many wakeups this saved, compared with giving each occurrence of a waking timer its own.
  saved: i128,
}

// The report on all calls of `wake` so far. Counts of occurrences have 128 bits, since a single
// timer can have 2^60.
pub data Totals {
  // How many wakeups were forced by a timer.
  wakeups: Int = 0,
  saved: i128 = 0,
  // How many occurrences of deferrable timers fired. They would never have woken the device, so
  // they aren't counted in `saved`.
  free_rides: i128 = 0,
}

// A real device wakes a little after it's told to, so give it a `lead` that covers the delay. Each
// wakeup is asked for that long before a window closes, or as near to that as costs no extra
// wakeup.
pub fn Scheduler.new(lead: Tolerance = 0s) -> Scheduler<K> {
  Scheduler { timetable: Timetable.new(), lead }
}

// Sets a timer, replacing any that has the same key. The next wakeup may now be sooner.
pub fn Scheduler.set(edit self, key: K, schedule: Schedule) { @timetable.put(key, schedule) }

// Removes a timer, and returns its schedule if it was set.
pub fn Scheduler.cancel(edit self, key: K) -> ignorable Schedule? { @timetable.remove(key) }

// Returns the schedule of a timer that has yet to fire. Its `due` is that of the next occurrence.
pub fn Scheduler.get(self, key: K) -> Schedule? { @timetable.get(key) }

// Says when to wake next, or returns none if no timer needs a wakeup. If that time has passed, wake
// at once.
pub fn Scheduler.next_wakeup(self) -> Alarm<K>? {
  // Waiting until the first window closes lets as many others open as can.
  (forced_by, deadline) = try @timetable.first_closing()

  // The lead mustn't leave one of those behind, or it could need a wakeup of its own.
  all_open = @timetable.last_opening(deadline) else panic("a window opens before it closes")
  Alarm { at: max(deadline - @lead, all_open), forced_by }
}

// Fires every timer whose window has opened. Call it when `next_wakeup` says to, and whenever else
// the device is awake, since timers that fire then need no wakeup of their own.
pub fn Scheduler.wake(edit self, now: Moment) -> Wakeup<K> {
  forced_by = @forcing_timer(now)
  var fired = List<Firing<K>>(), saved: i128 = 0
  while @timetable.find_opened(now) is some(key) {
    schedule = @timetable.remove(key) else panic("an indexed timer is in the table")
    if schedule.remaining_after(now) is some(rest) { @timetable.put(key, rest) }

    firing = firing_of(key, schedule, now)
    if schedule.is_deferrable {
      @totals.free_rides += firing.occurrences
    } else {
      saved += firing.wakeups_saved(forced_by)
    }

    fired.push(firing)
  }

  if forced_by is not none { @totals.wakeups += 1 }
  @totals.saved += saved
  fired.sort_by(firing => firing.due)
  Wakeup { forced_by, fired, saved }
}

fn Scheduler.forcing_timer(self, now: Moment) -> K? {
  alarm = try @next_wakeup()
  if alarm.at <= now { alarm.forced_by } else { none }
}

fn firing_of<K: Copy + Owned>(key: K, schedule: Schedule, now: Moment) -> Firing<K> {
  Firing {
    key,
    due: schedule.due,
    occurrences: schedule.opened_by(now),
    missed: schedule.closed_before(now),
  }
}

// Each occurrence saves a wakeup, unless it was missed or it's the one that forced this wakeup.
// That one is its timer's first, so if any were missed it's among them.
fn Firing.wakeups_saved<K: Key + Owned>(self, forced_by: K?) -> Int {
  if forced_by == @key and @missed == 0 { @occurrences - 1 } else { @occurrences - @missed }
}
