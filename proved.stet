// Laws about whole runs. Each is a function that makes the real calls, and is only here for its
// proof.

import ./wakeups { Firing, Schedule, Scheduler, Tolerance }

// Wakes whenever it's told to until no waking timer is left, and returns the number of wakeups. For
// one-time timers, no rival plan that hits every window has fewer.
pub fn count_wakeups(edit timers: Scheduler<Int>, rival: [Moment]) -> Int {
  spec is_fair_rival = are_one_time(old timers) and hits_every_window(rival, old timers)

  claim terminates
  claim if is_fair_rival { result <= rival.size }
  claim timers.next_wakeup() is none and timers.totals.wakeups == old timers.totals.wakeups + result

  // Each wakeup is forced by a timer that opens after the previous one's closed. So those windows
  // don't overlap, and the rival needs a different time in each.
  var wakeups = 0
  spec var reached: Moment? = none
  while timers.next_wakeup() is some(alarm) {
    decreases time_left(timers)
    invariant if is_fair_rival { are_one_time(timers) and hits_every_window(rival, timers) }
    invariant if is_fair_rival {
      every key: Int {
        if timers.get_waking(key) is some(schedule) { not is_reached(schedule.opens(), reached) }
      }
    }

    invariant if is_fair_rival { wakeups <= rival.count(time => is_reached(time, reached)) }

    spec reached = timers.get(alarm.forced_by)?.closes()
    _ = timers.wake(alarm.at)
    wakeups += 1
  }

  wakeups
}

// Each wakeup is later than the one before, and there's a last Moment.
spec fn time_left(timers: Scheduler<Int>) -> Int {
  if timers.next_wakeup() is some(alarm) { (1 << 59) - alarm.at.micros() + 1 } else { 0 }
}

spec fn are_one_time(timers: Scheduler<Int>) -> Bool {
  every key: Int {
    if timers.get_waking(key) is some(schedule) { schedule.period is none }
  }
}

spec fn hits_every_window(times: [Moment], timers: Scheduler<Int>) -> Bool {
  every key: Int {
    if timers.get_waking(key) is some(schedule) {
      any time in times {
        schedule.due - schedule.early <= time <= schedule.due + schedule.late
      }
    }
  }
}

spec fn is_reached(time: Moment, reached: Moment?) -> Bool {
  reached is some(last) and time <= last
}

// Makes the same run, and returns how many wakeups it reported as saved. For one-time timers those
// savings are real: they're one wakeup for each waking timer, less the wakeups that were made.
pub fn count_savings(edit timers: Scheduler<Int>) -> i128 {
  claim if are_one_time(old timers) {
    result == (old timers).count_waking() - (timers.totals.wakeups - old timers.totals.wakeups)
  }

  var saved: i128 = 0
  while timers.next_wakeup() is some(alarm) {
    invariant if are_one_time(old timers) { are_one_time(timers) }
    invariant if are_one_time(old timers) {
      saved + timers.totals.wakeups + timers.count_waking()
        == old timers.totals.wakeups + (old timers).count_waking()
    }

    spec before = timers
    wakeup = timers.wake(alarm.at)
    prove if are_one_time(before) {
      every firing in wakeup.fired {
        before.waking_hits(firing) == Int(before.ends_waking(firing.key, alarm.at))
      }
    }

    prove if are_one_time(before) {
      wakeup.fired.sum(firing => before.waking_hits(firing))
        == wakeup.fired.count(firing => before.ends_waking(firing.key, alarm.at))
    }

    saved += wakeup.saved
  }

  saved
}

// One thing that a caller does. A sleep ends at the given time, or at the alarm if that's sooner.
pub type Step = set(Int, Schedule) | cancel(Int) | sleep_until(Moment)

// How a run ended.
pub data Run {
  timers: Scheduler<Int>,
  now: Moment,
  // These timers were set after their windows had closed, and there's been no wakeup since.
  set_too_late: Set<Int>,
  // How many times any other waking timer fired after its window had closed.
  misses: Int,
}

// Sets and cancels timers in any order, and never sleeps past an alarm. No waking timer that was
// set in time fires late, or is still waiting when its window closes.
pub fn run_steps(lead: Tolerance, start: Moment, steps: [Step]) -> Run {
  claim terminates
  claim result.misses == 0
  claim none_is_overdue(result.timers, result.now, result.set_too_late)

  var timers = Scheduler<Int>.new(lead), now = start, set_too_late = Set<Int>(), misses = 0
  for step in steps {
    invariant misses == 0 and none_is_overdue(timers, now, set_too_late)

    match step {
      :set(key, schedule) => {
        timers.set(key, schedule)
        if schedule.closes() < now { set_too_late.add(key) } else { set_too_late.swap_remove(key) }
      }
      :cancel(key) => timers.cancel(key)
      :sleep_until(end) => {
        // An alarm that has already passed means "wake at once".
        now = if timers.next_wakeup() is some(alarm) { min(end, max(now, alarm.at)) } else { end }
        before = copy timers
        misses += timers.wake(now).fired.count(firing => {
          firing.missed > 0
            and before.get(firing.key)?.is_deferrable == false
            and not set_too_late.has(firing.key)
        })

        set_too_late.clear()
      }
    }
  }

  Run { timers, now, set_too_late, misses }
}

spec fn none_is_overdue(timers: Scheduler<Int>, now: Moment, excused: Set<Int>) -> Bool {
  every key: Int {
    if timers.get_waking(key) is some(schedule) {
      excused.has(key) or not schedule.has_closed(0, now)
    }
  }
}

// Wakes `delay` later than it was told to, as a real device does. A lead that covers the delay
// keeps it from missing a waking timer, unless some window opens within that lead of one that
// closes.
pub fn wake_slowly(edit timers: Scheduler<Int>, delay: Tolerance) -> List<Firing<Int>> {
  claim if delay <= timers.lead and leaves_room_for_lead(old timers) {
    every firing in result {
      firing.missed == 0 or (old timers).get_waking(firing.key) is none
    }
  }

  // However late it is, the timer that asked for the wakeup fires.
  claim if (old timers).next_wakeup() is some(alarm) {
    result.count(firing => firing.key == alarm.forced_by) == 1
  }

  alarm = timers.next_wakeup() else return []
  timers.wake(alarm.at + delay).fired
}

// The two keys may be the same, so this also rules out a window that's shorter than the lead.
spec fn leaves_room_for_lead(timers: Scheduler<Int>) -> Bool {
  every key: Int {
    every other: Int {
      if timers.get_waking(key) is some(closing) and timers.get_waking(other) is some(opening) {
        not (0s <= closing.closes() - opening.opens() < timers.lead)
      }
    }
  }
}

// Sets a timer, wakes at any times at all, and returns how many of its occurrences fired. Its next
// occurrence is then due exactly that many periods after its first, with the same tolerances.
pub fn count_occurrences(
  edit timers: Scheduler<Text>,
  key: Text,
  schedule: Schedule,
  times: [Moment],
) -> Int {
  claim has_advanced(schedule, result, timers.get(key))

  timers.set(key, schedule)
  var occurrences = 0
  for now in times {
    invariant occurrences >= 0 and has_advanced(schedule, occurrences, timers.get(key))

    if timers.wake(now).fired.first_where(firing => firing.key == key) is some(firing) {
      occurrences += firing.occurrences
    }
  }

  occurrences
}

spec fn has_advanced(first: Schedule, periods: Int, current: Schedule?) -> Bool {
  next = current else return not first.has_occurrence(periods)
  first.has_occurrence(periods)
    and next.due.micros() == first.due_micros(periods)
    and next == Schedule { ..first, due: next.due }
}
