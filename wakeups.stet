// Timers that share wakeups.
//
// Set timers on a Scheduler, sleep until its `next_wakeup`, and call `wake` to get the timers that
// fire. It never reads a clock or sleeps, so it works with any clock and any way of sleeping.

pub module

import ./schedule as schedules
import ./timetable { Timetable }

pub type Schedule = schedules.Schedule
pub type Tolerance = schedules.Tolerance
pub type Period = schedules.Period

// A set of timers. Each has a key of the caller's choosing, such as a name or a case of a variant.
pub type Scheduler<K: Key + Copy + Owned> { timetable: Timetable<K> }

// When to wake, and the timer that can't wait any longer.
pub data Alarm<K: Owned> { at: Moment, forced_by: K }

// A timer that fired. If several of its occurrences had opened, as after a long sleep, they all
// come as one Firing.
pub data Firing<K: Owned> {
  key: K,
  // When the first of the occurrences was due.
  due: Moment,
  occurrences: Int,
  // How many of their windows had already closed.
  missed: Int,
}

pub fn Scheduler.new() -> Scheduler<K> { Scheduler { timetable: Timetable.new() } }

// Sets a timer, replacing any that has the same key. The next wakeup may now be sooner.
pub fn Scheduler.set(edit self, key: K, schedule: Schedule) { @timetable.put(key, schedule) }

// Removes a timer, and returns its schedule if it was set.
pub fn Scheduler.cancel(edit self, key: K) -> ignorable Schedule? { @timetable.remove(key) }

// Returns the schedule of a timer that has yet to fire. Its `due` is that of the next occurrence.
pub fn Scheduler.get(self, key: K) -> Schedule? { @timetable.get(key) }

// Says when to wake next, or returns none if no timer needs a wakeup. If that time has passed, wake
// at once.
pub fn Scheduler.next_wakeup(self) -> Alarm<K>? {
  // Waiting until the first window closes lets as many others open as can.
  (forced_by, at) = try @timetable.first_closing()
  Alarm { at, forced_by }
}

// Fires every timer whose window has opened, and returns them in order of their due times.
pub fn Scheduler.wake(edit self, now: Moment) -> List<Firing<K>> {
  var fired = List<Firing<K>>()
  while @timetable.find_opened(now) is some(key) {
    schedule = @timetable.remove(key) else panic("an indexed timer is in the table")
    if schedule.remaining_after(now) is some(rest) { @timetable.put(key, rest) }
    fired.push(firing_of(key, schedule, now))
  }

  fired.sort_by(firing => firing.due)
  fired
}

fn firing_of<K: Copy + Owned>(key: K, schedule: Schedule, now: Moment) -> Firing<K> {
  Firing {
    key,
    due: schedule.due,
    occurrences: schedule.opened_by(now),
    missed: schedule.closed_before(now),
  }
}
