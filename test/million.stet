// Runs a million timers, which would take hours if any call had to look at all of them.

import random
import wakeups { Schedule, Scheduler, Tolerance }

const timer_count = 1_000_000

data WrongCount { group_size: Int, fired: Int, wakeups: Int }
data WrongList {}
data WrongAlarm { key: Int }

// Sets the timers in a random order. The windows in a group overlap, and no others do.
fn set_in_groups(group_size: Int, lead: Tolerance, is_punctual: Bool = false) -> Scheduler<Int> {
  var keys = List.filled_by(timer_count, key => key), rng = random.new(1)
  rng.shuffle(edit keys)

  var timers = Scheduler<Int>.new(lead, is_punctual)
  for key in keys {
    due = Moment.epoch() + 1m * (key / group_size) + 1us * (key % group_size)
    timers.set(key, Schedule { due, early: 5s, late: 5s })
  }

  timers
}

fn run_in_groups(group_size: Int, lead: Tolerance, is_punctual: Bool = false) {
  var timers = set_in_groups(group_size, lead, is_punctual), fired = 0
  while timers.next_wakeup() is some(alarm) {
    fired += timers.wake(alarm.at).fired.count(firing => firing.missed == 0)
  }

  if fired != timer_count or timers.totals.wakeups != timer_count / group_size {
    fail WrongCount { group_size, fired, wakeups: timers.totals.wakeups }
  }
}

// Each window overlaps the next half million, and the next wakeup is asked for after every change.
fn run_staggered_punctually() {
  group_size = timer_count / 2
  var timers = Scheduler<Int>.new(is_punctual: true), fired = 0
  for key in 0..timer_count {
    timers.set(key, Schedule { due: Moment.epoch() + 1s * key, late: 1s * (group_size - 1) })
    if timers.next_wakeup()?.at != Moment.epoch() + 1s * min(key, group_size - 1) {
      fail WrongAlarm { key }
    }
  }

  while timers.next_wakeup() is some(alarm) { fired += timers.wake(alarm.at).fired.size }
  if fired != timer_count or timers.totals.wakeups != 2 {
    fail WrongCount { group_size, fired, wakeups: timers.totals.wakeups }
  }
}

fn restore_and_set_clock_back() {
  saved = set_in_groups(1, lead: 1s).save()
  var timers = Scheduler<Int>.restore(saved)
  timers.change_clock(from: Moment.epoch() + 1h, to: Moment.epoch())
  if timers.list().map(timer => (timer.key, timer.schedule.due))
      != List.filled_by(timer_count, key => (Int(key), Moment.epoch() + 1m * key - 1h)) {
    fail WrongList {}
  }
}

fn main() {
  for group_size in [1, timer_count] { run_in_groups(group_size, lead: 1s) }

  // This lead is longer than the windows, which are then indexed another way.
  run_in_groups(1, lead: 1m)

  run_in_groups(1, lead: 1s, is_punctual: true)
  run_staggered_punctually()

  restore_and_set_clock_back()
}
