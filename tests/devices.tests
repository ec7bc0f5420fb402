// What happens on devices that wake late, early or by a clock that's wrong, and to deferrable
// timers that no wakeup suits.

import wakeups { Alarm, Firing, Period, Schedule, Scheduler, Totals }
import ./helpers { start, wake_when_told }

const tomorrow = start + 24h

fn misses_in_a_day(edit timers: Scheduler<Text>, alarm_clock: fn(Moment) -> Moment) -> Int {
  wake_when_told(edit timers, tomorrow, alarm_clock).sum(wakeup => wakeup.missed)
}

test "a slow device misses no poll, even if an upload opens just as the poll closes" {
  var timers = Scheduler<Text>.new(lead: 100ms)
  timers.set("poll", Schedule { due: start, late: 1m, period: 10m })
  timers.set("upload", Schedule { due: start + each(1m, 1m + 1us), late: 9m + 30s, period: 10m })
  woken = wake_when_told(edit timers, tomorrow, at => at + 1ms)
  expect woken.sum(wakeup => wakeup.missed) == 0
  expect woken.sum(wakeup => wakeup.fired.size) == 287
  expect timers.totals == Totals { wakeups: 144, saved: 143 }
}

test "a wakeup that keeps its lead leaves the upload to share the next one" {
  var timers = Scheduler<Text>.new(lead: 100ms)
  timers.set("poll", Schedule { due: start, late: 1m, period: 10m })
  timers.set("upload", Schedule { due: start + 1m, late: 9m + 30s, period: 10m })
  expect timers.next_wakeup() == Alarm { at: start + 59.9s, forced_by: "poll" }
  first = timers.wake(start + 59.9s + 1ms)
  expect first.forced_by == "poll" and first.fired.map(firing => firing.key) == ["poll"]

  expect timers.next_wakeup() == Alarm { at: start + 10m + 29.9s, forced_by: "upload" }
  second = timers.wake(start + 10m + 29.9s + 1ms)
  expect second.forced_by == "upload" and second.saved == 1
  expect second.fired.map(firing => firing.key) == ["upload", "poll"]
}

test "a slow device misses no heartbeat, even if mail opens just as one closes" {
  var timers = Scheduler<Text>.new(lead: 100ms)
  timers.set("heartbeat", Schedule { due: start + 5m, early: 1m, period: 5m })
  timers.set("mail", Schedule { due: start + 15m, late: 5m, period: 15m })
  woken = wake_when_told(edit timers, tomorrow, at => at + 20ms)
  expect woken.sum(wakeup => wakeup.missed) == 0
  expect woken.sum(wakeup => wakeup.fired.size) == 383
  expect timers.totals == Totals { wakeups: 288, saved: 95 }
}

test "a slow device misses a timer that has no tolerance, whatever its lead" {
  var timers = Scheduler<Text>.new(lead: each(0s, 100ms, 1h))
  timers.set("poll", Schedule { due: start + 1m, period: 10m })
  expect misses_in_a_day(edit timers, at => at + 1ms) == 144
}

test "a lead separates occurrences of one timer whose windows only touch" {
  for (lead, wakeups, misses) in [(0s, 72, 72), (100ms, 144, 0)] {
    var timers = Scheduler<Text>.new(lead)
    timers.set("poll", Schedule { due: start, late: 10m, period: 10m })
    expect misses_in_a_day(edit timers, at => at + 1ms) == misses
    expect timers.totals.wakeups == wakeups
  }
}

test "an alarm that's rounded down is reported as a saving, and one that's rounded up isn't" {
  var down = Scheduler<Text>.new(lead: 1s)
  down.set("poll", Schedule { due: start + 500ms, late: 1m, period: 10m })
  var up = copy down
  expect misses_in_a_day(edit down, at => at.round_down(1s)) == 0
  expect down.totals == Totals { wakeups: 0, saved: 144 }
  expect misses_in_a_day(edit up, at => at.round_up(1s)) == 0
  expect up.totals == Totals { wakeups: 144, saved: 0 }
}

test "a wakeup isn't moved to hit a deferrable window, even if that would cost nothing" {
  var timers = Scheduler<Text>.new()
  timers.set("mail", Schedule { due: start, late: 60s })
  timers.set("logs", Schedule { due: start + 10s, late: 10s, is_deferrable: true })
  expect misses_in_a_day(edit timers, at => at) == 1
}

test "a deferrable timer that opens after the last wakeup is left waiting" {
  var timers = Scheduler<Text>.new(lead: 10s)
  timers.set("mail", Schedule { due: start, late: 60s })
  timers.set("logs", Schedule { due: start + 55s, late: 1h, is_deferrable: true })
  expect misses_in_a_day(edit timers, at => at) == 0
  expect timers.next_wakeup() is none and timers.get("logs") is not none
}

test "a lone timer that oversleeps into its next window saves nothing" {
  var timers = Scheduler<Text>.new()
  timers.set("poll", Schedule { due: start, late: 1m, period: 10m })
  wakeup = timers.wake(start + 10m)
  expect wakeup.forced_by == "poll"
  expect wakeup.fired == [Firing { key: "poll", due: start, occurrences: 2, missed: 1 }]
  expect wakeup.saved == 0
  expect timers.totals == Totals { wakeups: 1, saved: 0 }
}

test "a timer that shares an overslept wakeup saves one, whether or not the cause hit a window" {
  for (period, occurrences) in [(Period.of(10m), 2), (none, 1)] {
    var timers = Scheduler<Text>.new()
    timers.set("poll", Schedule { due: start, late: 1m, period })
    timers.set("mail", Schedule { due: start + 9m, late: 5m })
    wakeup = timers.wake(start + 10m)
    expect wakeup.forced_by == "poll"
    expect wakeup.fired[0] == Firing { key: "poll", due: start, occurrences, missed: 1 }
    expect wakeup.saved == 1
  }
}

test "one reading of a clock that's a year fast stops a repeating timer for a year" {
  next_year = start + 24h * 365
  poll = Schedule { due: start, period: 10m }
  var timers = Scheduler<Text>.new()
  timers.set("poll", poll)
  _ = timers.wake(next_year)
  expect timers.wake(start + 1h).fired.is_empty()
  expect timers.next_wakeup()?.at == next_year + 10m

  timers.set("poll", Schedule { ..poll, due: start + 70m })
  expect timers.next_wakeup()?.at == start + 70m
}
