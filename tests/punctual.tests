// Schedulers that wake when a timer is due.

import wakeups { Alarm, Firing, Schedule, Scheduler, Totals, Wakeup }
import ./helpers { Woken, first_moment, last_moment, longest, start, wake_when_told }

const poll = Schedule { due: start + 10m, early: 2m, late: 2m, period: 10m }

fn polling(is_punctual: Bool) -> Scheduler<Text> {
  var timers = Scheduler<Text>.new(lead: 100ms, is_punctual)
  timers.set("poll", poll)
  timers
}

test "a scheduler is only punctual if it's asked to be" {
  expect not Scheduler<Text>.new().is_punctual
  expect Scheduler<Text>.new(is_punctual: true).is_punctual
}

test "a poll runs when it's due, and otherwise almost two minutes late" {
  (is_punctual, lateness) = each((true, 0s), (false, 1m + 59.9s))
  var timers = polling(is_punctual)
  for due in [start + 10m, start + 20m, start + 30m] {
    expect timers.next_wakeup() == Alarm { at: due + lateness, forced_by: "poll" }
    fired: List<Firing<Text>> = [Firing { key: "poll", due, occurrences: 1, missed: 0 }]
    expect timers.wake(due + lateness) == Wakeup { forced_by: "poll", fired, saved: 0 }
  }
}

test "the lead is taken off a window's closing, and never off its due time" {
  (early, late, at) = each((1m, 0s, 4m + 59.9s), (1m, 40ms, 4m + 59.94s), (0s, 0s, 5m))
  var timers = Scheduler<Text>.new(lead: 100ms, is_punctual: true)
  timers.set("heartbeat", Schedule { due: start + 5m, early, late })
  expect timers.next_wakeup() == Alarm { at: start + at, forced_by: "heartbeat" }
}

test "the wakeup is at the due time of the timer that can't wait, and not at the first one" {
  var timers = Scheduler<Text>.new(is_punctual: true)
  timers.set("upload", Schedule { due: start + 10s, late: 60s })
  timers.set("poll", Schedule { due: start + 20s, early: 5s, late: 5s })
  expect wake_when_told(edit timers)
    == [Woken { at: 20s, forced_by: "poll", fired: ["upload", "poll"], saved: 1 }]
  expect timers.next_wakeup() is none and timers.totals == Totals { wakeups: 1, saved: 1 }
}

test "a deferrable timer rides on a punctual wakeup" {
  var timers = Scheduler<Text>.new(is_punctual: true)
  timers.set("a", Schedule { due: start + 10s, late: 5s })
  timers.set("b", Schedule { due: start + 60s, early: 5s, late: 5s })
  timers.set("logs", Schedule { due: start + 5s, late: 1m, is_deferrable: true })
  expect wake_when_told(edit timers) == [
    Woken { at: 10s, forced_by: "a", fired: ["logs", "a"] },
    Woken { at: 60s, forced_by: "b", fired: ["b"] },
  ]
  expect timers.totals == Totals { wakeups: 2, saved: 0, free_rides: 1 }
}

test "waking before the due time isn't forced, and waking after it is" {
  var timers = polling(is_punctual: true)
  early = timers.wake(start + 9m)
  expect early.forced_by is none and early.saved == 1
  expect early.fired == [Firing { key: "poll", due: start + 10m, occurrences: 1, missed: 0 }]
  expect timers.next_wakeup()?.at == start + 20m

  late = timers.wake(start + 21m)
  expect late.forced_by == "poll" and late.saved == 0
  expect late.fired == [Firing { key: "poll", due: start + 20m, occurrences: 1, missed: 0 }]
  expect timers.next_wakeup()?.at == start + 30m
  expect timers.totals == Totals { wakeups: 1, saved: 1 }
}

test "a scheduler is still punctual after a restore and a change of the clock" {
  var before = polling(is_punctual: true)
  _ = before.wake(start + 10m)
  var timers = Scheduler<Text>.restore(before.save())
  expect timers.is_punctual and timers.next_wakeup()?.at == start + 20m
  timers.change_clock(from: start + 12m, to: start)
  expect timers.is_punctual and timers.next_wakeup()?.at == start + 8m
}

// Waking when the first is due would take two wakeups, and waiting for the second takes one.
fn overlapping() -> Scheduler<Text> {
  var timers = Scheduler<Text>.new(is_punctual: true)
  timers.set("a", Schedule { due: start + 10s, late: 10s })
  timers.set("b", Schedule { due: start + 15s, late: 10s })
  timers
}

test "one-time timers still take the fewest wakeups" {
  var timers = overlapping()
  expect wake_when_told(edit timers)
    == [Woken { at: 15s, forced_by: "a", fired: ["a", "b"], saved: 1 }]
  expect timers.next_wakeup() is none
}

test "the wait for one-time timers is made even if a later wakeup could have taken one" {
  var timers = overlapping()
  timers.set("c", Schedule { due: start + 25s })
  expect wake_when_told(edit timers) == [
    Woken { at: 15s, forced_by: "a", fired: ["a", "b"], saved: 1 },
    Woken { at: 25s, forced_by: "c", fired: ["c"] },
  ]
}

test "a wakeup doesn't wait for a window that opens after the last safe moment" {
  (opens, at) = each((19s, 19s), (19s + 1us, 10s))
  var timers = Scheduler<Text>.new(lead: 1s, is_punctual: true)
  timers.set("a", Schedule { due: start + 10s, late: 10s })
  timers.set("b", Schedule { due: start + 1m, early: 1m - opens })
  expect timers.next_wakeup() == Alarm { at: start + at, forced_by: "a" }
}

test "a deferrable timer doesn't move a punctual wakeup, even if it repeats" {
  var timers = overlapping()
  timers.set("logs", Schedule { due: start + 18s, period: 1m, is_deferrable: true })
  expect timers.next_wakeup() == Alarm { at: start + 15s, forced_by: "a" }
}

test "a wakeup waits for no other timer while any waking timer repeats" {
  var timers = overlapping()
  timers.set("poll", poll)
  expect timers.next_wakeup() == Alarm { at: start + 10s, forced_by: "a" }
  if each(true, false) {
    timers.cancel("poll")
  } else {
    timers.set("poll", Schedule { ..poll, period: none })
  }

  expect timers.next_wakeup() == Alarm { at: start + 15s, forced_by: "a" }
}

test "a yearly timer turns one wakeup for 1,000 one-time timers into 1,000" {
  (has_yearly, wakeups) = each((false, 1), (true, 1000))
  year = 24h * 365
  var timers = Scheduler<Text>.new(is_punctual: true)
  for second in 1..=1000 {
    timers.set("{second}", Schedule { due: start + 1s * second, late: 1h })
  }

  if has_yearly {
    timers.set("yearly", Schedule { due: start + year, period: year })
  }

  woken = wake_when_told(edit timers, until: start + year - 1us)
  expect woken.sum(wakeup => wakeup.fired.size) == 1000 and timers.totals.wakeups == wakeups
}

test "repeating timers that always share a wakeup can share none on a punctual scheduler" {
  (is_punctual, wakeups, saved) = each((false, 144, 288), (true, 432, 0))
  var timers = Scheduler<Text>.new(is_punctual: is_punctual)
  for due in [1m, 2m, 3m] {
    timers.set("{due}", Schedule { due: start + due, late: 5m, period: 10m })
  }

  _ = wake_when_told(edit timers, until: start + 24h)
  expect timers.totals == Totals { wakeups, saved }
}

test "the wait for one-time timers begins once the last repeating timer has ended" {
  var timers = Scheduler<Text>.new(is_punctual: true)
  timers.set("poll", Schedule { due: last_moment - 100s, period: 1h })
  timers.set("a", Schedule { due: last_moment - 50s, late: 10s })
  timers.set("b", Schedule { due: last_moment - 45s, late: 10s })
  expect wake_when_told(edit timers) == [
    Woken { at: last_moment - 100s - start, forced_by: "poll", fired: ["poll"] },
    Woken { at: last_moment - 45s - start, forced_by: "a", fired: ["a", "b"], saved: 1 },
  ]

  expect timers.list().is_empty()
}

test "a change of the clock can bring a pinned timer close enough to wait for" {
  var timers = Scheduler<Text>.new(is_punctual: true)
  timers.set("a", Schedule { due: start + 10s, late: 10s })
  timers.set("b", Schedule { due: start + 75s, late: 10s, is_pinned: true })
  expect timers.next_wakeup() == Alarm { at: start + 10s, forced_by: "a" }
  timers.change_clock(from: start, to: start + 60s)
  expect wake_when_told(edit timers)
    == [Woken { at: 75s, forced_by: "a", fired: ["a", "b"], missed: 0, saved: 1 }]
}

test "a poll is on time, even if an upload opens just after it's due" {
  var timers = polling(is_punctual: true)
  timers.set("upload", Schedule { due: start + 11m, late: 5m })
  expect wake_when_told(edit timers, until: start + 11m) == [
    Woken { at: 10m, forced_by: "poll", fired: ["poll"] },
    Woken { at: 11m, forced_by: "upload", fired: ["upload"] },
  ]
}

test "the widest window is woken for when it's due, at either end of time" {
  due = each(first_moment, start, last_moment)
  var timers = Scheduler<Text>.new(is_punctual: true)
  timers.set("a", Schedule { due, early: longest, late: longest })
  expect wake_when_told(edit timers) == [Woken { at: due - start, forced_by: "a", fired: ["a"] }]
}

test "setting a timer can make the wakeup later, and canceling it can make it sooner" {
  var timers = Scheduler<Text>.new(is_punctual: true)
  timers.set("a", Schedule { due: start + 1m, late: 1h })
  timers.set("daily", Schedule { due: start + 24h, period: 24h })
  expect timers.next_wakeup() == Alarm { at: start + 1m, forced_by: "a" }
  timers.set("b", Schedule { due: start + 30m })
  expect timers.next_wakeup() == Alarm { at: start + 30m, forced_by: "b" }
  timers.cancel("b")
  expect timers.next_wakeup() == Alarm { at: start + 1m, forced_by: "a" }
}
