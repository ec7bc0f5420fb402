// What happens when a caller reports that the clock was changed.

import wakeups { Alarm, Firing, OutOfRange, Period, Schedule, Scheduler, Totals, Wakeup }
import ./helpers { Woken, first_moment, last_moment, start, wake_when_told }

const heartbeat = Schedule { due: start + 5m, early: 1m, period: 5m }

test "going from 1970 to 2027 fires no timeout, and misses no heartbeat" {
  today = start + 24h * 365 * 57
  var timers = Scheduler<Text>.new()
  timers.set("heartbeat", heartbeat)
  timers.set("timeout", Schedule { due: start + 30m })
  timers.change_clock(from: start, to: today)
  expect timers.wake(today).fired.is_empty()
  expect timers.get("heartbeat") == Schedule { ..heartbeat, due: today + 5m }
  expect timers.get("timeout") == Schedule { due: today + 30m }
}

test "a jump past a pinned timer's windows is like a long sleep, for that timer alone" {
  var timers = Scheduler<Text>.new()
  timers.set("heartbeat", heartbeat)
  timers.set("report", Schedule { due: start + 1h, late: 10m, period: 1h, is_pinned: true })
  timers.change_clock(from: start + 2m, to: start + 3h + 5m)
  expect timers.totals == Totals {}
  expect timers.next_wakeup()?.at == start + 1h + 10m
  expect timers.wake(start + 3h + 5m) == Wakeup<Text> {
    forced_by: "report",
    fired: [Firing { key: "report", due: start + 1h, occurrences: 3, missed: 2 }],
    saved: 0,
  }

  due = start + 3h + 8m
  expect timers.next_wakeup() == Alarm { at: due, forced_by: "heartbeat" }
  expect timers.wake(due).fired == [Firing { key: "heartbeat", due, occurrences: 1, missed: 0 }]
}

test "a jump past a pinned, deferrable timer's windows asks for no wakeup" {
  logs = Schedule { due: start + 1h, late: 10m, period: 1h, is_deferrable: true, is_pinned: true }
  var timers = Scheduler<Text>.new()
  timers.set("logs", logs)
  timers.change_clock(from: start, to: start + 3h + 5m)
  expect timers.next_wakeup() is none
  expect timers.wake(start + 3h + 5m) == Wakeup<Text> {
    forced_by: none,
    fired: [Firing { key: "logs", due: start + 1h, occurrences: 3, missed: 2 }],
    saved: 0,
  }

  expect timers.totals == Totals { wakeups: 0, saved: 0, free_rides: 3 }
  expect timers.get("logs")?.due == start + 4h
}

test "a wakeup on a clock that's a year fast silences a pinned alarm until it's set afresh" {
  next_year = start + 24h * 365
  alarm = Schedule { due: start + 7h, period: 24h, is_pinned: true }
  var timers = Scheduler<Text>.new()
  timers.set("alarm", alarm)
  timers.change_clock(from: start, to: next_year)
  expect timers.wake(next_year).fired
    == [Firing { key: "alarm", due: start + 7h, occurrences: 365, missed: 365 }]

  timers.change_clock(from: next_year, to: start)
  expect timers.next_wakeup()?.at == next_year + 7h
  timers.set("alarm", alarm)
  expect timers.next_wakeup()?.at == start + 7h
}

test "a change keeps who has waited longest, and the opposite change undoes it" {
  var timers = Scheduler<Text>.new()
  timers.set("a", Schedule { due: start + 10s, late: 5s })
  timers.set("b", Schedule { due: start + 70s, late: 5s, is_pinned: true })
  timers.set("c", Schedule { due: start + 10s, late: 5s })
  timers.change_clock(from: start, to: start + 60s)
  var undone = copy timers
  expect wake_when_told(edit timers)
    == [Woken { at: 75s, forced_by: "a", fired: ["a", "b", "c"], saved: 2 }]
  expect timers.totals == Totals { wakeups: 1, saved: 2 }

  undone.change_clock(from: start + 60s, to: start)
  expect wake_when_told(edit undone) == [
    Woken { at: 15s, forced_by: "a", fired: ["a", "c"], saved: 1 },
    Woken { at: 75s, forced_by: "b", fired: ["b"] },
  ]
}

test "a change that would move a timer past the last Moment is refused, and moves nothing" {
  var timers = Scheduler<Text>.new()
  timers.set("a", Schedule { due: start + 10s })
  timers.set("b", Schedule { due: last_moment - 1s, is_deferrable: each(false, true) })
  expect timers.change_clock(from: start, to: start + 2s) fails OutOfRange {}
  expect timers.list().map(timer => timer.schedule.due) == [start + 10s, last_moment - 1s]

  timers.change_clock(from: start, to: start + 1s)
  expect timers.list().map(timer => timer.schedule.due) == [start + 11s, last_moment]

  // Now that b is due at the last Moment, it stays there.
  timers.change_clock(from: start + 1s, to: start + 5s)
  expect timers.list().map(timer => timer.schedule.due) == [start + 15s, last_moment]
}

test "a timeout that's due at the last Moment stays there, unpinned, and stops no change" {
  today = start + 24h * 20_824  // This is 2027-01-06.
  timeout = Schedule {
    due: last_moment,
    period: each(Period.of(1h), none),
    is_deferrable: each(false, true),
  }

  var timers = Scheduler<Text>.new()
  timers.set("heartbeat", Schedule { due: start + 5m, period: 5m })
  timers.set("timeout", timeout)
  if each(false, true) { timers = Scheduler<Text>.restore(timers.save()) }

  timers.change_clock(from: start, to: today)
  expect timers.wake(today).fired.is_empty()
  expect timers.get("heartbeat")?.due == today + 5m and timers.get("timeout") == timeout

  timers.change_clock(from: today, to: start)
  expect timers.get("heartbeat")?.due == start + 5m and timers.get("timeout") == timeout
}

test "a repeating timer stays at the last Moment once its next occurrence is due then" {
  poll = Schedule { due: last_moment - 1h, early: 1m, late: 1m, period: 1h }
  var timers = Scheduler<Text>.new()
  timers.set("poll", poll)
  _ = timers.wake(poll.due)
  timers.change_clock(from: poll.due, to: each(first_moment, start, last_moment))
  expect timers.get("poll") == Schedule { ..poll, due: last_moment }
}

test "a pinned timer near the last Moment doesn't stop a change" {
  var timers = Scheduler<Text>.new()
  timers.set("a", Schedule { due: start + 10s })
  timers.set("b", Schedule { due: last_moment - 1s, is_pinned: true })
  timers.change_clock(from: start, to: start + 2s)
  expect timers.list().map(timer => timer.schedule.due) == [start + 12s, last_moment - 1s]
}

test "a timer can be moved across the range of times, with its whole window, but no further" {
  var timers = Scheduler<Text>.new()
  timers.set("a", Schedule { due: last_moment - 1us, early: 1s, late: 5s })
  timers.change_clock(from: last_moment - 1us, to: first_moment)
  expect timers.next_wakeup()?.at == first_moment + 5s
  expect timers.change_clock(from: start + 1us, to: start) fails OutOfRange {}
  expect timers.get("a") == Schedule { due: first_moment, early: 1s, late: 5s }
  timers.change_clock(from: first_moment, to: last_moment)
  expect timers.get("a") == Schedule { due: last_moment, early: 1s, late: 5s }
}
