// Timers that share wakeups.
//
// Set timers on a Scheduler, sleep until its `next_wakeup`, and call `wake` to get the timers that
// fire. It never reads a clock or sleeps, so it works with any clock and any way of sleeping.
//
// This file has the scheduling. Saving and restoring are in saving.stet.

pub module

part saving

must only panic explicitly

import ./schedule as schedules { first_moment, last_moment }
import ./timetable as timetables { Timetable }

pub type Schedule = schedules.Schedule
pub type Tolerance = schedules.Tolerance
pub type Period = schedules.Period
pub type Count = schedules.Count
pub type Timer<K: Owned> = timetables.Timer<K>

// A set of timers. Each has a key of the caller's choosing, such as a name or a case of a variant.
pub type Scheduler<K: Key + Copy + Owned> {
  timetable: Timetable<K>,
  // The timetable indexes its timers by the lead, and keeps a copy so that it can claim that
  // they're in order. This one is for callers, who can't see the timetable.
  pub readonly lead: Tolerance,
  pub readonly is_punctual: Bool = false,
  pub readonly totals: Totals = Totals {},
}
  claim @timetable.lead == @lead
  claim every pub method { @lead == old @lead and @is_punctual == old @is_punctual }
  claim every pub method except [wake] { @totals == old @totals }

// When to wake, and the timer that can't wait any longer.
pub data Alarm<K: Owned> { at: Moment, forced_by: K }

// A timer that fired. If several of its occurrences had opened, as after a long sleep, they all
// come as one Firing.
pub data Firing<K: Owned> {
  key: K,
  // When the first of the occurrences was due.
  due: Moment,
  occurrences: Count,
  // How many of their windows had already closed.
  missed: Count,
}

// The report on one call of `wake`.
pub data Wakeup<K: Owned> {
  // This is none if no timer needed a wakeup yet, so the device was awake for some other reason.
  forced_by: K?,
  // These are in order of their due times.
  fired: List<Firing<K>>,
  // How many wakeups this saved, compared with giving each occurrence of a waking timer its own.
  saved: i128,
}

// The report on all calls of `wake` so far. Counts of occurrences have 128 bits, since a single
// timer can have 2^60.
pub data Totals {
  // How many wakeups were forced by a timer.
  wakeups: Int = 0,
  saved: i128 = 0,
  // How many occurrences of deferrable timers fired. They would never have woken the device, so
  // they aren't counted in `saved`.
  free_rides: i128 = 0,
}

// A change of the clock would have moved a timer's next due time outside a Moment's range.
pub data OutOfRange {}

OutOfRange is Shown {
  fn text(self) -> LogLine { "the change of the clock would move a timer out of range" }
}

// A real device wakes a little after it's told to, so give it a `lead` that covers the delay. Each
// wakeup is asked for that long before a window closes, or as it opens if it's shorter than that.
// Windows that barely meet may then take two wakeups.
//
// A punctual scheduler asks for each wakeup when the timer that forces it is due, if that's sooner.
// While no waking timer repeats, it still waits for the others that could share the wakeup.
pub fn Scheduler.new(lead: Tolerance = 0s, is_punctual: Bool = false) -> Scheduler<K> {
  claim result.lead == lead and result.is_punctual == is_punctual
  claim result.totals == Totals { wakeups: 0, saved: 0, free_rides: 0 }
  claim every key: K { result.get(key) is none }

  Scheduler { timetable: Timetable.new(lead), lead, is_punctual }
}

// Sets a timer, replacing any that has the same key. The next wakeup may move either way, sooner or
// later, so ask for it again.
pub fn Scheduler.set(edit self, key: K, schedule: Schedule) {
  claim @get(key) == schedule
  claim every other: K { other == key or @get(other) == (old self).get(other) }

  @timetable.put(key, schedule)
}

// Removes a timer, and returns its schedule if it was set. The next wakeup may move either way,
// sooner or later, so ask for it again.
pub fn Scheduler.cancel(edit self, key: K) -> ignorable Schedule? {
  claim result == (old self).get(key) and @get(key) is none
  claim every other: K { other == key or @get(other) == (old self).get(other) }

  @timetable.remove(key)
}

// Returns the schedule of a timer that has yet to fire. Its `due` is that of the next occurrence.
pub fn Scheduler.get(self, key: K) -> Schedule? { @timetable.get(key) }

// Returns every timer that's set, in order of their due times, with ties as in a wakeup's report.
pub fn Scheduler.list(self) -> List<Timer<K>> {
  claim result.all_distinct(timer => timer.key)
  claim every timer in result { @get(timer.key) == timer.schedule }
  claim every key: K { @get(key) is none or result.any(timer => timer.key == key) }
  claim every at in 1..result.size { result[at - 1].schedule.due <= result[at].schedule.due }
  claim every later in 0..result.size {
    every earlier in 0..later { not @comes_before(result[later].key, result[earlier].key) }
  }

  // This has to agree with `wake`, so both claim the order of `comes_before`.
  var timers = @timetable.by_longest_wait()
  timers.sort_by(timer => list_order(timer.schedule))

  // The sort is stable, which leaves the last ties to the longest wait.
  prove every later in 0..timers.size {
    every earlier in 0..later {
      list_order(timers[earlier].schedule) != list_order(timers[later].schedule)
        or not @has_waited_longer(timers[later].key, timers[earlier].key)
    }
  }

  timers
}

fn list_order(schedule: Schedule) -> (Moment, Bool, Moment) {
  (schedule.due, schedule.is_deferrable, schedule.opens())
}

// Says when to wake next, or returns none if no timer needs a wakeup. If that time has passed, wake
// at once.
pub fn Scheduler.next_wakeup(self) -> Alarm<K>? {
  claim never panics

  // The wakeup comes in time for every waking timer.
  claim every key: K {
    if @get_waking(key) is some(schedule) {
      result is some(alarm) and not schedule.has_closed(0, alarm.at)
    }
  }

  // It's at the last safe moment of the waking timer that forces it, or no later if the scheduler
  // is punctual, and that one's window is open.
  claim if result is some(alarm) {
    @get_waking(alarm.forced_by) is some(cause)
      and alarm.at <= cause.last_safe_moment(@lead)
      and (@is_punctual or alarm.at == cause.last_safe_moment(@lead))
      and cause.has_opened(0, alarm.at)
  }

  // No waking timer's last safe moment is sooner, and in a tie, none closes sooner than that one.
  claim if result is some(alarm) and @get(alarm.forced_by) is some(cause) {
    every key: K {
      if @get_waking(key) is some(other) {
        (cause.last_safe_moment(@lead), cause.closes())
          <= (other.last_safe_moment(@lead), other.closes())
      }
    }
  }

  // A punctual wakeup is at that timer's due time, or its last safe moment if that's sooner. Only
  // one-time timers put it off, and then just until the last that can share it has opened.
  claim if @is_punctual and result is some(alarm) and @get(alarm.forced_by) is some(cause) {
    alarm.at == min(cause.due, cause.last_safe_moment(@lead))
      or (@are_one_time()
        and alarm.at > cause.due
        and any key: K { @get_waking(key)?.opens() == alarm.at })
  }

  // No one-time timer is left behind that waiting until the last safe moment would have fired.
  claim if @are_one_time() and result is some(alarm) and @get(alarm.forced_by) is some(cause) {
    every key: K {
      if @get_waking(key) is some(other) and other.opens() <= cause.last_safe_moment(@lead) {
        other.opens() <= alarm.at
      }
    }
  }

  // Waiting as long as is safe lets as many other windows open as can.
  (forced_by, last_safe) = try @timetable.most_urgent()
  at = if @is_punctual { @punctual_time(forced_by, last_safe) } else { last_safe }
  Alarm { at, forced_by }
}

fn Scheduler.punctual_time(self, forced_by: K, last_safe: Moment) -> Moment {
  cause = @get(forced_by) else panic("an indexed timer is in the table")
  on_time = min(cause.due, last_safe)
  if not @timetable.are_one_time() { return on_time }

  // One-time timers are promised the fewest wakeups, and one that's left behind could need another.
  opening =
    @timetable.last_opening_by(last_safe) else panic("a timer opens by its last safe moment")
  max(on_time, opening)
}

// Fires every timer whose window has opened. Call it when `next_wakeup` says to, and whenever else
// the device is awake, since timers that fire then need no wakeup of their own.
pub fn Scheduler.wake(edit self, now: Moment) -> Wakeup<K> {
  claim terminates

  // Nothing fires before its window opens.
  claim every firing in result.fired { (old self).may_fire(firing, now) }

  // Every timer whose window has opened fires, and only once.
  claim every key: K {
    if (old self).get(key) is some(schedule) and schedule.has_opened(0, now) {
      result.fired.count(firing => firing.key == key) == 1
    }
  }

  // All that's left is the occurrences that haven't opened.
  claim every key: K { @get(key) == (old self).get(key)?.remaining_after(now) }

  // The device can always go back to sleep.
  claim if @next_wakeup() is some(alarm) { now < alarm.at }

  // A caller who wakes when told, or sooner, misses no waking timer's window.
  claim if (old self).next_wakeup() is some(alarm) and now <= alarm.at {
    every firing in result.fired {
      firing.missed == 0 or (old self).get_waking(firing.key) is none
    }
  }

  claim if (old self).next_wakeup() is some(alarm) and alarm.at <= now {
    result.forced_by == alarm.forced_by and @totals.wakeups == old @totals.wakeups + 1
  } else {
    result.forced_by is none and @totals.wakeups == old @totals.wakeups
  }

  // However late the device is, the timer that forced the wakeup fires.
  claim if result.forced_by is some(cause) {
    result.fired.count(firing => firing.key == cause) == 1
  }

  // Each waking occurrence that fires in its window would have needed a wakeup of its own. If the
  // timer that forced this wakeup has any, one of them did need it.
  spec is_charged = (old self).hits_a_window(result.forced_by, now)
  claim result.saved == result.fired.sum(firing => (old self).waking_hits(firing)) - Int(is_charged)
  claim result.saved >= 0 and @totals.saved == old @totals.saved + result.saved

  // A timer that wakes the device for a single occurrence, and shares it with none, saves nothing.
  claim every firing in result.fired {
    if result.forced_by == firing.key
        and (old self).waking_hits(firing) == 1
        and result.fired.sum(each => (old self).waking_hits(each)) == 1 {
      result.saved == 0
    }
  }

  claim @totals.free_rides
    == old @totals.free_rides + result.fired.sum(firing => (old self).free_rides(firing))

  // A waking timer is only removed when it fires for the last time.
  claim @count_waking()
    == (old self).count_waking()
      - result.fired.count(firing => (old self).ends_waking(firing.key, now))

  claim every at in 1..result.fired.size { result.fired[at - 1].due <= result.fired[at].due }
  claim every later in 0..result.fired.size {
    every earlier in 0..later {
      not (old self).comes_before(result.fired[later].key, result.fired[earlier].key)
    }
  }

  forced_by = @forcing_timer(now)
  var fired = List<Firing<K>>(), saved: i128 = 0
  while @timetable.find_opened(now) is some(key) {
    decreases @timetable.count_opened(now)
    invariant every firing in fired { (old self).may_fire(firing, now) }
    invariant every other: K {
      if fired.count(firing => firing.key == other) == 0 {
        @get(other) == (old self).get(other)
      } else {
        fired.count(firing => firing.key == other) == 1
          and @get(other) == (old self).get(other)?.remaining_after(now)
      }
    }

    invariant @count_waking()
      == (old self).count_waking() - fired.count(firing => (old self).ends_waking(firing.key, now))
    invariant saved >= 0
    invariant saved
      == fired.sum(firing => (old self).waking_hits(firing))
        - if (old self).hits_a_window(forced_by, now) {
          fired.count(firing => forced_by == firing.key)
        } else {
          0
        }

    invariant @totals.free_rides
      == old @totals.free_rides + fired.sum(firing => (old self).free_rides(firing))

    // The timers that are left have kept their places, and none wins a tie with one that has fired.
    invariant every other: K {
      if @get(other) is some(schedule) and schedule.has_opened(0, now) {
        @timetable.serial_of(other) == (old self).timetable.serial_of(other)
          and every firing in fired { not (old self).timetable.wins_tie(other, firing.key) }
      }
    }

    invariant every later in 0..fired.size {
      every earlier in 0..later {
        not (old self).timetable.wins_tie(fired[later].key, fired[earlier].key)
      }
    }

    // This shows that the panic below can't happen.
    prove @get(key) is not none
    schedule = @timetable.remove(key) else panic("an indexed timer is in the table")
    if schedule.remaining_after(now) is some(rest) { @timetable.put(key, rest) }

    firing = firing_of(key, schedule, now)
    if schedule.is_deferrable {
      @totals.free_rides += firing.occurrences
    } else {
      saved += firing.wakeups_saved(forced_by)
    }

    fired.push(firing)
  }

  // The timer that forced the wakeup has fired once, which settles `saved` before the sort.
  prove if forced_by is some(cause) { fired.count(firing => firing.key == cause) == 1 }
  prove saved
    == fired.sum(firing => (old self).waking_hits(firing))
      - Int((old self).hits_a_window(forced_by, now))

  if forced_by is not none { @totals.wakeups += 1 }
  @totals.saved = @totals.saved.checked_add(saved) else panic("fewer than 2^127 wakeups are saved")

  // This has to agree with `list`, so both claim the order of `comes_before`. The sort is stable,
  // and `find_opened` gave out the timers in the order of ties, so their due times are all that it
  // needs.
  fired.sort_by(firing => firing.due)
  Wakeup { forced_by, fired, saved }
}

fn Scheduler.forcing_timer(self, now: Moment) -> K? {
  alarm = try @next_wakeup()
  if alarm.at <= now { alarm.forced_by } else { none }
}

fn firing_of<K: Copy + Owned>(key: K, schedule: Schedule, now: Moment) -> Firing<K> {
  Firing {
    key,
    due: schedule.due,
    occurrences: schedule.opened_by(now),
    missed: schedule.closed_before(now),
  }
}

// Each occurrence that's inside its window saves a wakeup, except that a forced wakeup is charged
// to one of its timer's.
fn Firing.wakeups_saved<K: Key + Owned>(self, forced_by: K?) -> Int {
  hits = @occurrences - @missed
  if forced_by == @key and hits > 0 { hits - 1 } else { hits }
}

// Reports that the clock was changed. `from` and `to` are the old and the new clock's readings of
// the same instant. Unpinned timers move by the difference, unless they're due at the last Moment,
// and nothing fires.
pub fn Scheduler.change_clock(edit self, from: Moment, to: Moment) fails OutOfRange {
  claim fails == any key: K {
    (old self).get(key) is some(schedule)
      and not schedule.stays_put()
      and not is_in_range(schedule.due.micros() + to.micros() - from.micros())
  }

  claim if fails { identical(self, old self) }

  // A clock can always be corrected, if it and each timer that will ever be due are near 1970.
  claim if fails and is_near_1970(from) and is_near_1970(to) {
    any key: K {
      (old self).get(key) is some(schedule)
        and schedule.due != last_moment
        and not is_near_1970(schedule.due)
    }
  }

  // A timer that's pinned or due at the last Moment keeps its due time, and any other keeps the
  // time that it has left.
  claim if succeeds {
    every key: K {
      if (old self).get(key) is some(before) {
        @get(key) is some(after)
          and after == Schedule { ..before, due: after.due }
          and if before.stays_put() {
            after.due == before.due
          } else {
            after.due - to == before.due - from
          }
      } else {
        @get(key) is none
      }
    }
  }

  claim every key: K {
    every other: K {
      if (old self).has_waited_longer(key, other) { @has_waited_longer(key, other) }
    }
  }

  var timers = @timetable.by_longest_wait()
  for edit timer in timers {
    timer.schedule = timer.schedule.after_jump(to - from) else fail OutOfRange {}
  }

  @timetable = Timetable.of(@lead, timers)
}

pub spec fn Scheduler.get_waking(self, key: K) -> Schedule? { @timetable.get_waking(key) }

pub spec fn Scheduler.are_one_time(self) -> Bool {
  every key: K {
    if @get_waking(key) is some(schedule) { schedule.period is none }
  }
}

// Both timers are set, and the first wins any tie that's decided by the longest wait.
pub spec fn Scheduler.has_waited_longer(self, key: K, other: K) -> Bool {
  @timetable.has_waited_longer(key, other)
}

// The order of the list, and of a wakeup's report.
spec fn Scheduler.comes_before(self, key: K, other: K) -> Bool {
  @get(key) is some(first)
    and @get(other) is some(second)
    and (first.due < second.due or (first.due == second.due and @timetable.wins_tie(key, other)))
}

pub spec fn Scheduler.count_waking(self) -> Int { @timetable.count_waking() }

// The key is that of a waking timer whose occurrences have all opened.
pub spec fn Scheduler.ends_waking(self, key: K, now: Moment) -> Bool {
  @get_waking(key) is some(schedule) and schedule.remaining_after(now) is none
}

// The firing is of a timer that's set, and holds exactly the occurrences that have opened.
spec fn Scheduler.may_fire(self, firing: Firing<K>, now: Moment) -> Bool {
  @get(firing.key) is some(schedule)
    and schedule.has_opened(0, now)
    and firing.due == schedule.due
    and firing.occurrences == schedule.opened_by(now)
    and firing.missed == schedule.closed_before(now)
}

// The key is that of a timer that has an occurrence whose window has opened and hasn't closed.
spec fn Scheduler.hits_a_window(self, key: K?, now: Moment) -> Bool {
  key is some(name)
    and @get(name) is some(schedule)
    and schedule.closed_before(now) < schedule.opened_by(now)
}

// Counts the firing's occurrences that are of a waking timer, and are inside their windows.
pub spec fn Scheduler.waking_hits(self, firing: Firing<K>) -> Int {
  if @get_waking(firing.key) is none { 0 } else { firing.occurrences - firing.missed }
}

spec fn Scheduler.free_rides(self, firing: Firing<K>) -> Int {
  if @get_waking(firing.key) is none { firing.occurrences } else { 0 }
}

spec fn is_in_range(micros: Int) -> Bool { first_moment.micros() <= micros <= last_moment.micros() }

// This allows about 4,500 years on each side.
spec fn is_near_1970(moment: Moment) -> Bool { moment.micros().abs() <= last_moment.micros() / 4 }
