// Laws about whole runs. Each is a function that makes the real calls, and is only here for its
// proof. The comment above each one states it, and its helpers follow it.

import ./envelope
import ./schedule as schedules { last_moment }
import ./wakeups { Alarm, Schedule, Scheduler, Tolerance }

// The other laws begin with any scheduler, such as this one. It has no timers, and asks for no
// wakeup.
pub fn start_afresh(lead: Tolerance, is_punctual: Bool) -> Scheduler<Int> {
  claim result.next_wakeup() is none and every key: Int { result.get(key) is none }

  Scheduler.new(lead, is_punctual)
}

// Wakes whenever it's told to until no waking timer is left, and returns the number of wakeups. For
// one-time timers, no rival plan has fewer if it wakes between each waking timer's opening and its
// last safe moment. With no lead, that's any plan that hits every window.
pub fn count_wakeups(edit timers: Scheduler<Int>, rival: [Moment]) -> Int {
  spec is_fair_rival = (old timers).are_one_time() and is_safe_for_every_timer(rival, old timers)

  claim terminates
  claim if is_fair_rival { result <= rival.size }
  claim timers.next_wakeup() is none and timers.totals.wakeups == old timers.totals.wakeups + result

  // Each wakeup is forced by a timer that opens after the previous one's last safe moment. So the
  // rival needs a different time for each of those timers.
  var wakeups = 0
  spec var reached: Moment? = none
  while timers.next_wakeup() is some(alarm) {
    decreases time_left(timers)
    invariant if is_fair_rival {
      timers.are_one_time() and is_safe_for_every_timer(rival, timers)
    }

    invariant if is_fair_rival {
      every key: Int {
        if timers.get_waking(key) is some(schedule) { not is_reached(schedule.opens(), reached) }
      }
    }

    invariant if is_fair_rival { wakeups <= rival.count(time => is_reached(time, reached)) }

    spec reached = timers.get(alarm.forced_by)?.last_safe_moment(timers.lead)
    _ = timers.wake(alarm.at)
    wakeups += 1
  }

  wakeups
}

// Each wakeup is later than the one before, and there's a last Moment.
spec fn time_left(timers: Scheduler<Int>) -> Int {
  if timers.next_wakeup() is some(alarm) { last_moment.micros() - alarm.at.micros() + 1 } else { 0 }
}

spec fn is_safe_for_every_timer(times: [Moment], timers: Scheduler<Int>) -> Bool {
  every key: Int {
    if timers.get_waking(key) is some(schedule) {
      any time in times {
        schedule.due - schedule.early
          <= time
          <= max(schedule.due + schedule.late - timers.lead, schedule.due - schedule.early)
      }
    }
  }
}

spec fn is_reached(time: Moment, reached: Moment?) -> Bool {
  reached is some(last) and time <= last
}

// Wakes whenever it's told to until no waking timer is left, and returns how many wakeups it
// reported as saved. For one-time timers those savings are real: they're one wakeup for each waking
// timer, less the wakeups that were made.
pub fn count_savings(edit timers: Scheduler<Int>) -> i128 {
  claim if (old timers).are_one_time() {
    result == (old timers).count_waking() - (timers.totals.wakeups - old timers.totals.wakeups)
  }

  var saved: i128 = 0
  while timers.next_wakeup() is some(alarm) {
    invariant if (old timers).are_one_time() { timers.are_one_time() }
    invariant if (old timers).are_one_time() {
      saved + timers.totals.wakeups + timers.count_waking()
        == old timers.totals.wakeups + (old timers).count_waking()
    }

    spec before = timers
    wakeup = timers.wake(alarm.at)
    prove if before.are_one_time() {
      every firing in wakeup.fired {
        before.waking_hits(firing) == Int(before.ends_waking(firing.key, alarm.at))
      }
    }

    prove if before.are_one_time() {
      wakeup.fired.sum(firing => before.waking_hits(firing))
        == wakeup.fired.count(firing => before.ends_waking(firing.key, alarm.at))
    }

    saved += wakeup.saved
  }

  saved
}

// Returns the next wakeups of a punctual and an ordinary scheduler. With the same timers and lead,
// both ask for one or neither does, and the punctual one's is no later.
pub fn compare_alarms(punctual: Scheduler<Int>, ordinary: Scheduler<Int>) -> (Moment?, Moment?) {
  claim if not ordinary.is_punctual
      and punctual.lead == ordinary.lead
      and (every key: Int { punctual.get(key) == ordinary.get(key) }) {
    if result.1 is some(usual) { result.0 is some(at) and at <= usual } else { result.0 is none }
  }

  (punctual.next_wakeup()?.at, ordinary.next_wakeup()?.at)
}

// Returns the next wakeup. If a punctual scheduler has no other waking timer than this one, that's
// at its due time or its last safe moment, whichever is sooner.
pub fn lone_alarm(timers: Scheduler<Int>, key: Int) -> Alarm<Int>? {
  claim if timers.is_punctual
      and timers.get_waking(key) is some(schedule)
      and (every other: Int { other == key or timers.get_waking(other) is none }) {
    result
      == Alarm { at: min(schedule.due, schedule.last_safe_moment(timers.lead)), forced_by: key }
  }

  timers.next_wakeup()
}

// One call that changes a scheduler. The next three laws hold for any list of these.
pub type Step<K: Owned> =
  | set(K, Schedule)
  | cancel(K)
  | wake(Moment)
  | change_clock(from: Moment, to: Moment)

// How a run on a slow device ended.
pub data Run {
  timers: Scheduler<Int>,
  now: Moment,
  // These timers were set with less than the delay left before their windows closed, and there's
  // been no wakeup since. Those that the run began with count as set at its start. A timer that's
  // pinned, or due at the last Moment, counts as set anew when the clock is changed forward.
  set_too_late: Set<Int>,
  // How many times any other waking timer fired after a window that was at least as long as the
  // delay.
  misses: Int,
}

// Takes any steps, from any scheduler, on a device that never sleeps more than `delay` past an
// alarm. If the lead covers that, no waking timer that was set in time, and whose window is at
// least as long as the delay, fires late or is still waiting when its window closes. With no delay,
// that's every waking timer that was set before its window closed.
pub fn run_slow_device(
  initial: Scheduler<Int>,
  delay: Tolerance,
  start: Moment,
  steps: [Step<Int>],
) -> Run {
  claim terminates
  claim if delay <= initial.lead {
    result.misses == 0 and all_can_wait(result.timers, result.now, delay, result.set_too_late)
  }

  var timers = copy initial, now = start, misses = 0
  var set_too_late = Set<Int>()
  overdue = timers.list().filter(timer => is_too_late(timer.schedule, start, delay))
  set_too_late.extend(overdue.map(timer => timer.key))
  for step in steps {
    invariant timers.lead == initial.lead
    invariant if delay <= initial.lead {
      misses == 0 and all_can_wait(timers, now, delay, set_too_late)
    }

    match step {
      :set(key, schedule) => {
        timers.set(key, schedule)
        if is_too_late(schedule, now, delay) {
          set_too_late.add(key)
        } else {
          set_too_late.swap_remove(key)
        }
      }
      :cancel(key) => timers.cancel(key)
      :change_clock(_, to) => {
        // The old clock reads `now`. If the change is refused, the device keeps it.
        timers.change_clock(now, to) catch _ { continue }
        if to > now {
          overtaken = timers.list().filter(timer => is_overtaken(timer.schedule, to, delay))
          set_too_late.extend(overtaken.map(timer => timer.key))
        }

        now = to
        prove if delay <= initial.lead { all_can_wait(timers, now, delay, set_too_late) }
      }
      :wake(end) => {
        // The alarm wakes the device if that's sooner. One that has already passed means "wake at
        // once", which takes the delay too.
        now = if timers.next_wakeup() is some(alarm) {
          min(end, max(now, alarm.at) + delay)
        } else {
          end
        }

        prove if delay <= initial.lead {
          every key: Int {
            if timers.get(key) is some(schedule) and wakes_with_room(schedule, delay) {
              set_too_late.has(key) or not schedule.has_closed(0, now)
            }
          }
        }

        before = copy timers
        fired = timers.wake(now).fired
        prove every firing in fired {
          if delay <= initial.lead and wakes_with_room(before.get(firing.key), delay) {
            firing.missed == 0 or set_too_late.has(firing.key)
          }
        }

        new_misses = fired.count(firing => {
          firing.missed > 0
            and wakes_with_room(before.get(firing.key), delay)
            and not set_too_late.has(firing.key)
        })

        prove if delay <= initial.lead { new_misses == 0 }
        misses += new_misses
        set_too_late.clear()
        prove if delay <= initial.lead { all_can_wait(timers, now, delay, set_too_late) }
      }
    }
  }

  Run { timers, now, set_too_late, misses }
}

// It's a waking timer, and its window is at least as long as the delay.
fn wakes_with_room(timer: Schedule?, delay: Tolerance) -> Bool {
  timer is some(schedule) and not schedule.is_deferrable and schedule.early + schedule.late >= delay
}

// Less than the delay is left before the window closes.
fn is_too_late(schedule: Schedule, now: Moment, delay: Tolerance) -> Bool {
  schedule.due.micros() + schedule.late.micros() < now.micros() + delay.micros()
}

// A change forward to `now` leaves the timer where it is, with less than the delay to spare.
fn is_overtaken(schedule: Schedule, now: Moment, delay: Tolerance) -> Bool {
  (schedule.is_pinned or schedule.due == last_moment) and is_too_late(schedule, now, delay)
}

spec fn all_can_wait(
  timers: Scheduler<Int>,
  now: Moment,
  delay: Tolerance,
  excused: Set<Int>,
) -> Bool {
  every key: Int {
    if timers.get(key) is some(schedule) and wakes_with_room(schedule, delay) {
      excused.has(key) or not is_too_late(schedule, now, delay)
    }
  }
}

// Sets a timer, takes any steps, at any times at all, that don't set it again, and returns how
// often it fired as missed. If its window reaches the last Moment, that never happens, however late
// it's set and however slow the device is. The promise lasts until the clock is changed.
pub fn count_misses_at_the_end(
  edit timers: Scheduler<Int>,
  key: Int,
  schedule: Schedule,
  steps: [Step<Int>],
) -> Int {
  claim terminates
  claim if never_closes(schedule) { result == 0 and never_closes(timers.get(key)) }

  timers.set(key, schedule)
  var misses = 0
  for step in steps {
    invariant if never_closes(schedule) { misses == 0 and never_closes(timers.get(key)) }

    match step {
      :set(other, its_schedule) => if other != key { timers.set(other, its_schedule) }
      :cancel(other) => timers.cancel(other)
      :wake(now) => {
        fired = timers.wake(now).fired
        prove if never_closes(schedule) {
          every firing in fired { firing.key != key or firing.missed == 0 }
        }

        misses += fired.count(firing => firing.key == key and firing.missed > 0)
      }
      :change_clock(from, to) => {
        // The run goes on after a change that's refused, and ends just before any other.
        unchanged = copy timers
        timers.change_clock(from, to) catch _ { continue }
        timers = unchanged
        break
      }
    }
  }

  misses
}

// If the timer is set, its window hasn't closed even at the last Moment.
spec fn never_closes(timer: Schedule?) -> Bool {
  if timer is some(schedule) {
    schedule.due.micros() + schedule.late.micros() >= last_moment.micros()
  }
}

// What has happened to a timer since it was set.
pub data Progress {
  occurrences: Int = 0,
  // How far the changes of the clock should have moved it, in microseconds.
  moved: i128 = 0,
}

// Sets a timer, and takes any steps, at any times at all, that don't set or cancel it. It never
// drifts, and no occurrence is lost or fires twice: it's next due one period later for each that
// has fired, apart from the changes of the clock, and it's only gone when it has no occurrence
// left.
pub fn follow_timer(
  edit timers: Scheduler<Text>,
  key: Text,
  schedule: Schedule,
  steps: [Step<Text>],
) -> Progress {
  claim has_advanced(schedule, result, timers.get(key))

  timers.set(key, schedule)
  var progress = Progress {}
  for step in steps {
    invariant has_advanced(schedule, progress, timers.get(key))

    match step {
      :set(other, its_schedule) => if other != key { timers.set(other, its_schedule) }
      :cancel(other) => if other != key { timers.cancel(other) }
      :wake(now) => {
        spec before = timers.get(key)
        firing = timers.wake(now).fired.first_where(each => each.key == key)
        occurrences = firing?.occurrences else 0
        prove occurrences == (before?.opened_by(now) else 0)
        prove timers.get(key) == before?.remaining_after(now)
        progress.occurrences += occurrences
        prove has_advanced(schedule, progress, timers.get(key))
      }
      :change_clock(from, to) => {
        should_move =
          not schedule.is_pinned and timers.get(key) is some(next) and next.due != last_moment
        timers.change_clock(from, to) catch _ { continue }
        if should_move { progress.moved += (to - from).micros() }
      }
    }
  }

  progress
}

spec fn has_advanced(first: Schedule, progress: Progress, current: Schedule?) -> Bool {
  due = first.due_micros(progress.occurrences) + progress.moved
  if current is some(next) {
    next.due.micros() == due
      and next == Schedule { ..first, due: next.due }
      and if first.period is none { progress.occurrences == 0 } else { progress.occurrences >= 0 }
  } else if first.period is none {
    progress.occurrences == 1
  } else {
    progress.occurrences > 0 and due > last_moment.micros()
  }
}

// What a loss of power can do to a save.
pub type Damage = cut_to(Size) | add(List<u8>) | change(Size, u8)

// Saves, does the damage, and returns false if bytes that differ from the save were accepted.
pub fn refuses_damage(timers: Scheduler<Int>, damage: Damage) -> Bool {
  claim if succeeds { result }

  saved = timers.save()
  var found = copy saved
  match damage {
    :cut_to(size) => found.truncate(size)
    :add(more) => found.extend(more)
    :change(at, byte) => if at < saved.size and saved[at] != byte {
      found[at] = byte
      proof envelope.changed_byte_shows(saved, at, byte)
    }
  }

  _ = Scheduler<Int>.restore(found) catch _ { return true }
  found == saved
}

// Saves and restores, and returns none if the save was refused.
pub fn save_and_restore(timers: Scheduler<Int>) -> Scheduler<Int>? {
  claim if succeeds {
    (result is not none)
      == (0 <= timers.totals.wakeups < 1 << 62
        and 0 <= timers.totals.saved < 1 << 126
        and 0 <= timers.totals.free_rides < 1 << 126)
  }

  claim if succeeds and result is some(restored) {
    restored.lead == timers.lead
      and restored.is_punctual == timers.is_punctual
      and restored.totals == timers.totals
      and every key: Int { restored.get(key) == timers.get(key) }
  }

  claim if succeeds and result is some(restored) {
    every key: Int {
      every other: Int {
        if timers.has_waited_longer(key, other) { restored.has_waited_longer(key, other) }
      }
    }
  }

  saved = timers.save()
  Scheduler<Int>.restore(saved) catch _ { return none }
}
